// Budgets for a whole year, and a model that's quick enough for them. It calls none of the
// library's logic.
import random
import ./budget { Budget, Household, Payday, Request }
import ./model
import ./money { Rate }
import ./repeats { Period, repeats_of }
import ./samples { bill, budget_of, day, home, need, payday }

// Monthly, fortnightly or weekly wages, which fall short of 25 to 40 requests. Half of the years
// are tight, so that a fee or a cent decides whether a bill fits.
pub fn year_without_limits(seed: u64) -> Budget {
  var rng = random.new(seed)
  days_apart = [30, 14, 7][rng.below(3)]
  households = List.filled_by(2 + rng.below(3), _ => any_household(edit rng))
  requests = List.filled_by(25 + rng.below(16), _ => any_request(edit rng, households))
  paydays = List.filled_by(364 / days_apart, at => {
    payday(1 + at * days_apart, days_apart * (40_00 + rng.below(10_00)), keep: days_apart * 35_00)
  })

  budget = budget_of(paydays, households, requests)
  if rng.below(2) == 0 { return budget }
  just_enough_for(
    budget,
    requests.map(request => if rng.below(8) == 0 { 0 } else { Int(request.amount) }),
    edit rng,
  )
}

// The same, but half of the years have limits on early money.
pub fn year_budget(seed: u64) -> Budget {
  budget = year_without_limits(seed)
  var rng = random.new(~seed), requests = copy budget.requests
  if rng.below(2) == 0 { model.limit_early_money(edit requests, 120, edit rng) }
  budget_of(budget.paydays, budget.households, requests)
}

// A few months in which most requests come round again, and her wages often fall short of them.
pub fn repeating_budget(seed: u64) -> Budget {
  var rng = random.new(seed), requests = List<Request>()
  days_apart = [30, 14, 7][rng.below(3)]
  households = List.filled_by(1 + rng.below(3), _ => any_household(edit rng))
  for _ in 0..2 + rng.below(4) {
    var request = Request { ..any_request(edit rng, households), due: day(1 + rng.below(60)) }
    if rng.below(2) == 0 { request.kind = :flexible }
    if rng.below(4) == 0 { request.days_early = u16(rng.below(40)) }
    if rng.below(4) == 0 {
      requests.push(request)
    } else {
      requests += repeats_of(request, Period.all[rng.below(3)], until: day(60 + rng.below(30)))
    }
  }

  paydays = List.filled_by(120 / days_apart, at => {
    payday(1 + at * days_apart, days_apart * (35_00 + rng.below(40_00)), keep: days_apart * 35_00)
  })

  budget_of(paydays, households, requests)
}

// Four households with ten deadlines each have 11^4 drafts, and no such year has more.
pub const exhaustive_width = 15_000

fn any_household(edit rng: random.Rng) -> Household {
  var household = home(flat_fee: rng.below(15_00), days_to_arrive: u16(rng.below(6)))
  household.tariff.rate = [
    Rate { sent: 1, received: 1 },
    Rate { sent: 100, received: 5625 },
    Rate { sent: 1, received: 254 },
  ][rng.below(3)]
  household.tariff.percent_fee = 75 * rng.below(3)
  household
}

fn any_request(edit rng: random.Rng, households: [Household]) -> Request {
  household = rng.below(households.size)
  rate = households[household].tariff.rate
  amount = 1 + rng.below(300_00 * rate.received / rate.sent)
  (due, rank) = (1 + rng.below(370), 1 + rng.below(4))
  if rng.below(4) == 0 {
    need(amount, due, rank, household)
  } else {
    bill(amount, due, rank, household)
  }
}

// Changes her wages, so that each payday has just what one way of sending these amounts needs.
fn just_enough_for(budget: Budget, amounts: [Int], edit rng: random.Rng) -> Budget {
  var paydays = budget.paydays.map(wages => Payday { ..wages, pay: wages.keep })
  for household, due in due_by_last_payday(budget, amounts) {
    var waiting = 0
    for on in reverse 0..due.size {
      waiting += due[on]
      is_first = due[..on].sum() == 0
      if due[on] > 0 and (is_first or rng.below(2) == 0) {
        paydays[on].pay += model.transfer_cost(budget.households[household].tariff, waiting)
        waiting = 0
      }
    }
  }

  budget_of(paydays, budget.households, budget.requests)
}

pub fn last_payday(budget: Budget, request: Int) -> Int? {
  for on in reverse 0..budget.paydays.size {
    if model.arrives_in_time(budget, request, on) { return on }
  }

  none
}

// For each household and payday, the amounts that can't wait any longer.
fn due_by_last_payday(budget: Budget, amounts: [Int]) -> List<List<Int>> {
  var due = List.filled(budget.households.size, List.filled(budget.paydays.size, 0))
  for at, request in budget.requests {
    if last_payday(budget, at) is some(on) { due[request.household][on] += amounts[at] }
  }

  due
}

// For each household and payday, the first payday on which all that's due then may go.
fn opening_paydays(budget: Budget, amounts: [Int]) -> List<List<Int>> {
  var opens = List.filled(budget.households.size, List.filled(budget.paydays.size, 0))
  for at, request in budget.requests {
    has_fee = budget.households[request.household].tariff.flat_fee > 0
    if amounts[at] == 0 or has_fee and request.days_early is none { continue }
    last = last_payday(budget, at) else continue
    var first = last
    while first > 0 and model.may_go_on(budget, at, first - 1) { first -= 1 }
    opens[request.household][last] = max(opens[request.household][last], first)
  }

  opens
}

// As `model.most_left_over`. It follows every way of combining each household's transfers for as
// long as she has the money, without looking ahead.
pub fn most_left_over(budget: Budget, amounts: [Int]) -> Int? {
  if not are_reachable(budget, amounts) or model.has_crumb(budget, amounts) { return none }
  due = due_by_last_payday(budget, amounts)
  carriers = due_by_last_payday(budget, without_small_parts(budget, amounts))
  opens = opening_paydays(budget, amounts)

  // From the payday up to which each household has been paid, to the most that she can have left.
  var ways = Map.of_pairs([(List.filled(due.size, -1), 0)])
  for on, wages in budget.paydays {
    for household, recipient in budget.households {
      var next = Map<List<Int>, Int>()
      for paid_up_to, had in ways {
        held = had + if household == 0 { wages.pay - wages.keep } else { 0 }
        if due[household][on] == 0 or paid_up_to[household] >= on {
          keep_best(edit next, paid_up_to, held)
          continue
        }

        for up_to in on..budget.paydays.size {
          if opens[household][up_to] > on { break }
          if due[household][up_to] == 0 or carriers[household][on..=up_to].sum() == 0 { continue }
          var paid = copy paid_up_to
          paid[household] = up_to
          keep_best(
            edit next,
            paid,
            held - model.transfer_cost(recipient.tariff, due[household][on..=up_to].sum()),
          )
        }
      }

      ways = next
    }
  }

  ways.values().max()
}

fn without_small_parts(budget: Budget, amounts: [Int]) -> List<Int> {
  List.filled_by(amounts.size, at => {
    if amounts[at] < model.small_part_limit(budget, at) { 0 } else { amounts[at] }
  })
}

// Whether she can send these amounts with no cleverness, each on the last payday that's in time.
pub fn fits_on_last_paydays(budget: Budget, amounts: [Int]) -> Bool {
  if not are_reachable(budget, amounts) { return false }
  due = due_by_last_payday(budget, amounts)
  var held = 0
  for on, wages in budget.paydays {
    held += wages.pay - wages.keep
    for household, recipient in budget.households {
      if due[household][on] > 0 {
        held -= model.transfer_cost(recipient.tariff, due[household][on])
      }
    }

    if held < 0 { return false }
  }

  true
}

fn are_reachable(budget: Budget, amounts: [Int]) -> Bool {
  every at, amount in amounts { amount == 0 or last_payday(budget, at) is not none }
}

fn keep_best(edit ways: Map<List<Int>, Int>, paid_up_to: [Int], held: Int) {
  if held > (ways.get(paid_up_to) else -1) { ways[copy paid_up_to] = held }
}

test "this model agrees with the one that tries every payday for every request" (seed: u64) {
  budget = model.small_budget(seed)
  in_full = budget.requests.map(request => Int(request.amount))
  for wanted in [in_full, model.mixed_amounts(budget, seed)] {
    var amounts = List.filled(budget.requests.size, 0)
    for at, amount in wanted {
      amounts[at] = amount
      left = most_left_over(budget, amounts)
      expect left == model.most_left_over(budget, amounts)
      if left is none { amounts[at] = 0 }
    }
  }
}
