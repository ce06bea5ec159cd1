// Shares money among the flexible needs, one rank at a time. There are three sources of it: what
// the bills leave, fees that a narrow search saves late, and what she still holds at the end.
// `share_among` divides each in the same way.
import ./budget { Budget }
import ./cut_short
import ./money { Amount, PositiveAmount }
import ./plan { Plan }
import ./scheduler { Routes, Scheduler, amount_of, searches_only_if_allowed }
import ./search

// Gives each rank its turn. A need may have a new transfer, and others may be rearranged for it.
pub fn share_what_bills_leave(edit scheduler: Scheduler) {
  claim keeps_bills(scheduler.plan, old scheduler.plan)
  claim scheduler.owns_up(old scheduler)

  for needs in needs_by_rank(scheduler.plan.budget) {
    share_among(edit scheduler, needs, :any_found)
    if cut_short.should_share_saved_fees(scheduler) { share_saved_fees(edit scheduler, needs) }
  }
}

// Cuts the fees and gives these needs what that frees, for as long as they gain by it.
fn share_saved_fees(edit scheduler: Scheduler, needs: [Size]) {
  proved require are_flexible(scheduler.plan.budget, needs)
  claim keeps_bills(scheduler.plan, old scheduler.plan)
  claim scheduler.owns_up(old scheduler)

  while needs.any(need => scheduler.plan.answer(need) is :in_part(_, _) | :no_money) {
    before = scheduler.amounts()
    scheduler.cut_fees()
    share_among(edit scheduler, needs, :planned)
    if scheduler.amounts() == before { return }
  }
}

// What she still holds goes to the needs that are short, in transfers that are going anyway.
pub fn share_held_money(edit scheduler: Scheduler) {
  claim keeps_bills(scheduler.plan, old scheduler.plan)
  claim scheduler.owns_up(old scheduler)
  claim search.cheapest_timetable never called

  for needs in needs_by_rank(scheduler.plan.budget) { share_among(edit scheduler, needs, :planned) }
}

// The flexible needs of each rank, in order of priority.
fn needs_by_rank(budget: Budget) -> List<List<Size>> {
  claim every needs in result { are_flexible(budget, needs) }

  needs = budget.by_priority(:flexible)
  var ranks = needs.map(need => budget.requests[need].rank)
  ranks.dedup()
  ranks.map(rank => needs.filter(need => budget.requests[need].rank == rank))
}

// Every need gets the same fraction of what it asked for, as far as the paydays before its due date
// and the fees allow. `needs` are positions of requests, with the ones that are due first at the
// front. None gets less than it has.
fn share_among(edit scheduler: Scheduler, needs: [Size], routes: Routes) {
  proved require are_flexible(scheduler.plan.budget, needs)
  claim keeps_bills(scheduler.plan, old scheduler.plan)
  claim scheduler.owns_up(old scheduler) and searches_only_if_allowed(routes)

  give_small_part_limits(edit scheduler, needs, routes)
  sharers = give_crumb_limits(edit scheduler, needs, routes)
  raise_together(edit scheduler, sharers, routes)
  raise_one_by_one(edit scheduler, sharers, routes)
}

// Gives each need enough to travel alone. When money is too short for that, the first in line get
// it.
fn give_small_part_limits(edit scheduler: Scheduler, needs: [Size], routes: Routes) {
  proved require are_flexible(scheduler.plan.budget, needs)
  claim keeps_bills(scheduler.plan, old scheduler.plan)
  claim scheduler.owns_up(old scheduler) and searches_only_if_allowed(routes)

  loop {
    var may_free_money = false
    for need in needs {
      request = copy scheduler.plan.budget.requests[need]
      limit = scheduler.plan.budget.small_part_limit(request)
      if amount_of(scheduler.plan.promises[need]) >= limit { continue }
      if scheduler.try_amount(need, limit, routes)
          and sends_small_part(scheduler.plan, request.household) {
        may_free_money = true
      }
    }

    // A need may take over a higher rank's small part from a bill that left early to carry it. The
    // bill can then wait, so those that were refused get another try.
    if not may_free_money { return }
  }
}

fn sends_small_part(plan: Plan, household: Size) -> Bool {
  for at, request in plan.budget.requests {
    promise = plan.promises[at] else continue
    if request.household == household and plan.budget.is_small_part(request, promise.amount) {
      return true
    }
  }

  false
}

// Those that still have nothing get their crumb limits, in order, if there's a transfer to ride
// in. Returns all the needs that then have something.
fn give_crumb_limits(edit scheduler: Scheduler, needs: [Size], routes: Routes) -> List<Size> {
  proved require are_flexible(scheduler.plan.budget, needs)
  claim keeps_bills(scheduler.plan, old scheduler.plan)
  claim scheduler.owns_up(old scheduler) and searches_only_if_allowed(routes)
  claim are_flexible(scheduler.plan.budget, result)

  var sharers = List<Size>()
  for need in needs {
    limit = scheduler.plan.budget.crumb_limit(scheduler.plan.budget.requests[need])
    if scheduler.plan.promises[need] is not none or scheduler.try_amount(need, limit, routes) {
      sharers.push(need)
    }
  }

  sharers
}

// Raises the needs by the same fraction, leaving each behind when it can have no more.
fn raise_together(edit scheduler: Scheduler, needs: [Size], routes: Routes) {
  proved require are_flexible(scheduler.plan.budget, needs)
  claim keeps_bills(scheduler.plan, old scheduler.plan)
  claim scheduler.owns_up(old scheduler) and searches_only_if_allowed(routes)

  top = needs.map(need => scheduler.plan.budget.requests[need].amount).max() else return
  var rising = copy needs, level: Amount = 0
  while not rising.is_empty() {
    level = raise(edit scheduler, rising, level, top, routes)
    if level == top { return }

    // They can't all have more. Those that can, as by drawing on later paydays, go on together.
    level += 1
    var still_rising = List<Size>()
    for need in rising {
      own_routes = cut_short.routes_for_one(scheduler, routes)
      if try_level(edit scheduler, [need], level, top, own_routes) { still_rising.push(need) }
    }

    rising = still_rising
  }
}

// Raising them together may have stopped a need too soon, above all if a search was cut short. So
// each gets a last try, before the lower ranks have their turn.
fn raise_one_by_one(edit scheduler: Scheduler, needs: [Size], routes: Routes) {
  proved require are_flexible(scheduler.plan.budget, needs)
  claim keeps_bills(scheduler.plan, old scheduler.plan)
  claim scheduler.owns_up(old scheduler) and searches_only_if_allowed(routes)

  for at, need in needs {
    own_routes = cut_short.routes_for_last_try(scheduler, need, needs[at + 1..], routes)
    (has, asked) =
      (amount_of(scheduler.plan.promises[need]), scheduler.plan.budget.requests[need].amount)
    _ = raise(edit scheduler, [need], from: has, top: asked, routes: own_routes)
  }
}

// Raises the needs to the highest level that she can afford, and returns it. At a level, each gets
// `level / top` of what it asked for.
fn raise(
  edit scheduler: Scheduler,
  needs: [Size],
  from: Amount,
  top: PositiveAmount,
  routes: Routes,
) -> Amount {
  proved require are_flexible(scheduler.plan.budget, needs)
  claim keeps_bills(scheduler.plan, old scheduler.plan)
  claim scheduler.owns_up(old scheduler) and searches_only_if_allowed(routes)
  claim if result > from {
    is_raised(scheduler.plan, old scheduler.plan, needs, result, top)
  } else {
    identical(scheduler.plan, old scheduler.plan)
  }

  if from >= top or try_level(edit scheduler, needs, top, top, routes) { return top }

  // Often there's only a little more to give, and a refusal takes a whole search. So start small.
  var affordable: Amount = from, stride = 1
  while affordable + stride < top
      and try_level(edit scheduler, needs, affordable + stride, top, routes) {
    invariant if affordable > from {
      is_raised(scheduler.plan, old scheduler.plan, needs, affordable, top)
    } else {
      identical(scheduler.plan, old scheduler.plan)
    }

    proof shares_grow(scheduler.plan.budget, affordable, affordable + stride, top)
    affordable += stride
    stride *= 2
  }

  var too_high: Amount = min(affordable + stride, top)
  while too_high - affordable > 1 {
    invariant affordable >= from

    middle = affordable + (too_high - affordable) / 2
    if try_level(edit scheduler, needs, middle, top, routes) {
      proof shares_grow(scheduler.plan.budget, affordable, middle, top)
      affordable = middle
    } else {
      too_high = middle
    }
  }

  affordable
}

fn try_level(
  edit scheduler: Scheduler,
  needs: [Size],
  level: Amount,
  top: PositiveAmount,
  routes: Routes,
) -> Bool {
  proved require are_flexible(scheduler.plan.budget, needs)
  claim keeps_bills(scheduler.plan, old scheduler.plan)
  claim scheduler.owns_up(old scheduler) and searches_only_if_allowed(routes)
  claim if result {
    is_raised(scheduler.plan, old scheduler.plan, needs, level, top)
  } else {
    identical(scheduler.plan, old scheduler.plan)
  }

  var amounts = scheduler.amounts()
  for done, need in needs {
    invariant every at, request in scheduler.plan.budget.requests {
      had = amount_of(scheduler.plan.promises[at])
      amounts[at]
        == if needs[..done].has(at) { max(had, share_of(request.amount, level, top)) } else { had }
    }

    share = scheduler.plan.budget.requests[need].amount.mul_div(level, top, :floor)
      else panic("a share is at most the whole")
    amounts[need] = max(amounts[need], share)
  }

  scheduler.try_amounts(amounts, routes)
}

spec fn share_of(asked: Int, level: Int, top: PositiveAmount) -> Int { asked * level / top }

proof fn shares_grow(budget: Budget, level: Amount, higher: Amount, top: PositiveAmount) {
  require level <= higher
  claim every request in budget.requests {
    share_of(request.amount, level, top) <= share_of(request.amount, higher, top)
  }
}

// Each of the needs has `level / top` of what it asked for, rounded down, unless it already had
// more. No other request's amount has changed.
spec fn is_raised(now: Plan, before: Plan, needs: [Size], level: Int, top: PositiveAmount) -> Bool {
  identical(now.budget, before.budget) and every at, request in now.budget.requests {
    had = amount_of(before.promises[at])
    amount_of(now.promises[at])
      == if needs.has(at) { max(had, share_of(request.amount, level, top)) } else { had }
  }
}

spec fn are_flexible(budget: Budget, needs: [Size]) -> Bool {
  every need in needs {
    need < budget.requests.size and budget.requests[need].kind == :flexible
  }
}

// Every bill is funded now just as it was before.
pub spec fn keeps_bills(now: Plan, before: Plan) -> Bool {
  identical(now.budget, before.budget) and every at in 0..now.budget.requests.size {
    if now.budget.requests[at].kind == :bill {
      amount_of(now.promises[at]) == amount_of(before.promises[at])
    }
  }
}
