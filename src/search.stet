// Searches for the cheapest timetable that she can afford.
//
// Sending two requests together saves a fee, but spends the later one's money sooner, when another
// household may need it. So the households can't be planned one by one. The search goes through the
// deadlines in order, and at each one tries every choice of how many of that household's later
// deadlines to pay in the same transfer. Those choices multiply, so it keeps only the `width` most
// promising drafts, and reports whether it had to drop any.
import ./budget { Budget }
import ./money { Amount, PositiveAmount, Tariff, max_amount }
import ./timetable { Timetable }

pub type Width = Int where it >= 1

// An amount that has to leave on a payday from `first_chance` to `last_chance`. No transfer may
// carry only small parts.
pub data Demand {
  household: Size,
  first_chance: Size,
  last_chance: Size,
  amount: PositiveAmount,
  is_small_part: Bool,
}

// If `is_exhaustive`, no timetable is cheaper, and none means that there isn't one.
pub data Finding { timetable: Timetable?, is_exhaustive: Bool }

// One household's deadlines, numbered in order. `due_by[payday]` is how many have come by then,
// and `open_by[payday]` is how many can be met by then without sending anything too early.
// A transfer that starts at `first` must reach `shortest[first]` to carry more than small parts.
// `costs[first][end]` is the least that such transfers cost with all of `first..end` in them, or 0
// if that's empty. It's the cost of just one, unless that would be too early for some of them.
data Deadlines {
  due_by: List<Size>,
  open_by: List<Size>,
  shortest: List<Size>,
  costs: List<List<Int>>,
  flat_fee: Amount,
}

fn Deadlines.new(demands: [Demand], tariff: Tariff, payday_count: Size) -> Deadlines {
  var totals: List<Amount> = [0], due_by = List<Size>(), shortest = List<Size>()
  for payday in 0..payday_count {
    due = demands.sum(demand => if demand.last_chance == payday { Int(demand.amount) } else { 0 })
    if due > 0 { totals.push(totals[totals.size - 1] + due) }
    due_by.push(totals.size - 1)
    if demands.any(demand => demand.last_chance == payday and not demand.is_small_part) {
      shortest.grow_to(totals.size - 1, totals.size - 1)
    }
  }

  var open_by = List<Size>.filled(payday_count, totals.size - 1)
  for demand in demands {
    earlier_deadlines = due_by[demand.last_chance] - 1
    for edit open in open_by[..demand.first_chance] { open = min(open, earlier_deadlines) }
  }

  // If only small parts are left, no transfer is long enough.
  shortest.grow_to(totals.size, totals.size)
  costs = List.filled_by(totals.size, first => List.filled_by(totals.size, end => {
    if end <= first { return 0 }
    total = totals.get(max(end, shortest[first])) else return more_than_any_income
    cost(tariff, total - totals[first])
  }))

  var deadlines = Deadlines { due_by, open_by, shortest, costs, flat_fee: tariff.flat_fee }
  deadlines.split_early_transfers()
  deadlines
}

// Where one transfer would be too early, counts the cost of several. Knowing of those fees ahead,
// the search drops most of the drafts that she can't afford as soon as they're made.
fn Deadlines.split_early_transfers(edit self) {
  for payday in reverse 0..@due_by.size {
    first = if payday == 0 { 0 } else { @due_by[payday - 1] }
    if first == @due_by[payday] { continue }

    longest = @open_by[payday]
    for end in longest + 1..@costs.size {
      var least = more_than_any_income
      for split in @shortest[first]..=longest {
        least = min(least, @costs[first][split] + @costs[split][end])
      }

      @costs[first][end] = least
    }
  }
}

const more_than_any_income = max_amount + 1

fn cost(tariff: Tariff, amount: Amount) -> Int {
  tariff.price(amount)?.total() else more_than_any_income
}

// A timetable up to some payday. `paid` is how many of each household's deadlines it has met, and
// `saved` is the flat fees that it has avoided by combining them.
data Draft { paid: List<Size>, spent: Amount, saved: i128, last_step: Size? }

// A transfer in a draft. Drafts share their earlier steps, by position in `Search.steps`.
data Step { household: Size, payday: Size, previous: Size? }

type Search { deadlines: List<Deadlines>, limits: List<Int>, steps: List<Step> = [] }

pub fn cheapest_timetable(budget: Budget, demands: [Demand], width: Width) -> Finding {
  var search = Search.new(budget, demands), is_exhaustive = true
  var drafts: List<Draft> = [
    Draft { paid: List.filled(budget.households.size, 0), spent: 0, saved: 0, last_step: none },
  ]

  for payday in 0..budget.paydays.size {
    for household in 0..budget.households.size {
      due = search.deadlines[household].due_by[payday]
      if drafts.all(draft => draft.paid[household] >= due) { continue }

      drafts = search.meet_deadline(drafts, household, payday)
      if drafts.size > width {
        drafts.sort_by(draft => (-draft.saved, draft.spent))
        drafts.truncate(width)
        is_exhaustive = false
      }
    }
  }

  cheapest = drafts.min_by(draft => draft.spent)
    else return Finding { timetable: none, is_exhaustive }
  Finding { timetable: search.timetable_of(cheapest), is_exhaustive }
}

fn Search.new(budget: Budget, demands: [Demand]) -> Search {
  deadlines = List.filled_by(
    budget.households.size,
    household => Deadlines.new(
      demands.filter(demand => demand.household == household),
      budget.households[household].tariff,
      budget.paydays.size,
    ),
  )
  Search { deadlines, limits: budget.spending_limits() }
}

// Gives a transfer to each draft that hasn't yet paid the household's deadline on this payday.
fn Search.meet_deadline(
  edit self,
  take drafts: List<Draft>,
  household: Size,
  payday: Size,
) -> List<Draft> {
  deadlines = @deadlines[household]
  var best = Map<List<Size>, Draft>()
  for draft in take drafts {
    first = draft.paid[household]
    if first >= deadlines.due_by[payday] {
      keep_if_cheapest(edit best, draft)
      continue
    }

    room = @room_for(household, draft, payday) else continue
    step = @steps.size
    @steps.push(Step { household, payday, previous: draft.last_step })
    for end in deadlines.shortest[first]..=deadlines.open_by[payday] {
      if not deadlines.may_fit(first, end, payday, room) { continue }
      var next = Draft {
        paid: draft.paid,
        spent: draft.spent + deadlines.costs[first][end],
        saved: draft.saved + i128(deadlines.flat_fee) * (end - first - 1),
        last_step: step,
      }

      next.paid[household] = end
      keep_if_cheapest(edit best, next)
    }
  }

  best.values()
}

// Drafts that have met the same deadlines face the same future, so only the cheapest matters.
fn keep_if_cheapest(edit best: Map<List<Size>, Draft>, take draft: Draft) {
  if best.get(draft.paid) is some(rival) and rival.spent <= draft.spent { return }
  best[copy draft.paid] = draft
}

// The most that could be spent on this household by each payday from now on, if each of the others
// cost the least that it could. It's none if even that is too much for her.
fn Search.room_for(self, household: Size, draft: Draft, now: Size) -> List<Int>? {
  var room = @limits[now..].map(limit => limit - draft.spent)
  for other, deadlines in @deadlines {
    if other == household { continue }
    costs = deadlines.costs[draft.paid[other]]
    for later, due in deadlines.due_by[now..] {
      room[later] -= costs[due]
      if room[later] < 0 { return none }
    }
  }

  room
}

// Whether a transfer now for `first..end` leaves room for the rest, at each later deadline.
fn Deadlines.may_fit(self, first: Size, end: Size, now: Size, room: [Int]) -> Bool {
  for later, due in @due_by[now..] {
    if @costs[first][end] + @costs[end][due] > room[later] { return false }
  }

  true
}

fn Search.timetable_of(self, draft: Draft) -> Timetable {
  var timetable = Timetable.new(@deadlines.size), next = draft.last_step
  while next is some(at) {
    timetable.add(@steps[at].household, @steps[at].payday)
    next = @steps[at].previous
  }

  timetable
}
