// Budgets that are drawn from a seed, and variations on them, for the generated tests.
import random
import ./budget { Budget, Household, Payday, Request }
import ./model
import ./money { Rate }
import ./repeats { Period, repeats_of }
import ./samples { bill, budget_of, day, home, need, payday }
import ./year_model

// A small budget in which money is short, ranks tie and fees matter. Requests aren't in any order.
// Its figures are multiples of a step, so that they often fit exactly, whatever their size.
pub fn small_budget(seed: u64) -> Budget {
  var rng = random.new(seed), paydays = List<Payday>(), spare = 0
  step = [1, 20, 50][rng.below(3)]
  for week in 0..1 + rng.below(4) {
    pay = rng.below(120)
    keep = rng.below(min(spare + pay, 40) + 1)
    spare += pay - keep
    paydays.push(payday(1 + 7 * week, pay * step, keep * step))
  }

  var households = List<Household>()
  for _ in 0..1 + rng.below(3) {
    var household = home(flat_fee: step * rng.below(15), days_to_arrive: u16(rng.below(4)))
    if rng.below(3) == 0 {
      household.tariff.rate = Rate { sent: 1 + rng.below(3), received: 1 + rng.below(7) }
      household.tariff.percent_fee = rng.below(2000)
    }

    households.push(household)
  }

  var requests = List<Request>()
  for _ in 0..2 + rng.below(6) {
    (amount, due) = (step * (1 + rng.below(50)), 1 + rng.below(7 * paydays.size + 3))
    (rank, household) = (1 + rng.below(3), rng.below(households.size))
    requests.push(
      if rng.below(5) < 3 {
        bill(amount, due, rank, household)
      } else {
        need(amount, due, rank, household)
      }
    )
  }

  if rng.below(2) == 0 { limit_early_money(edit requests, 15, edit rng) }
  budget_of(paydays, households, requests)
}

// Fees take most of her money, and the lower a need's rank, the less it asks for. So a low one can
// often have a transfer that a high one couldn't afford.
pub fn costly_budget(seed: u64) -> Budget {
  var rng = random.new(seed), requests = List<Request>()
  paydays = List.filled_by(1 + rng.below(3), week => payday(1 + 7 * week, 20_00 + rng.below(40_00)))
  households = List.filled_by(1 + rng.below(2), _ => {
    var household = home(20_00 + rng.below(10_00))
    if rng.below(2) == 0 {
      household.tariff.rate = Rate { sent: 2 + rng.below(3), received: 2 + rng.below(3) }
      household.tariff.percent_fee = rng.below(2000)
    }

    household
  })

  for _ in 0..3 + rng.below(6) {
    (rank, household) = (1 + rng.below(3), rng.below(households.size))
    (amount, due) = (1 + rng.below([90_00, 50_00, 6_00][rank - 1]), 1 + rng.below(7 * paydays.size))
    requests.push(
      if rng.below(8) == 0 {
        bill(amount, due, rank, household)
      } else {
        need(amount, due, rank, household)
      }
    )
  }

  if rng.below(2) == 0 { limit_early_money(edit requests, 15, edit rng) }
  budget_of(paydays, households, requests)
}

// A year of wages and requests. Half of the years have limits on early money.
pub fn year_budget(seed: u64) -> Budget {
  budget = year_without_limits(seed)
  var rng = random.new(~seed), requests = copy budget.requests
  if rng.below(2) == 0 { limit_early_money(edit requests, 120, edit rng) }
  budget_of(budget.paydays, budget.households, requests)
}

// Monthly, fortnightly or weekly wages, which fall short of 25 to 40 requests. Half of the years
// are tight, so that a fee or a cent decides whether a bill fits.
fn year_without_limits(seed: u64) -> Budget {
  var rng = random.new(seed)
  days_apart = [30, 14, 7][rng.below(3)]
  households = List.filled_by(2 + rng.below(3), _ => any_household(edit rng))
  requests = List.filled_by(25 + rng.below(16), _ => any_request(edit rng, households))
  paydays = List.filled_by(364 / days_apart, at => {
    payday(1 + at * days_apart, days_apart * (40_00 + rng.below(10_00)), keep: days_apart * 35_00)
  })

  budget = budget_of(paydays, households, requests)
  if rng.below(2) == 0 { return budget }
  just_enough_for(
    budget,
    requests.map(request => if rng.below(8) == 0 { 0 } else { Int(request.amount) }),
    edit rng,
  )
}

// A few months in which most requests come round again, and her wages often fall short of them.
pub fn repeating_budget(seed: u64) -> Budget {
  var rng = random.new(seed), requests = List<Request>()
  days_apart = [30, 14, 7][rng.below(3)]
  households = List.filled_by(1 + rng.below(3), _ => any_household(edit rng))
  for _ in 0..2 + rng.below(4) {
    var request = Request { ..any_request(edit rng, households), due: day(1 + rng.below(60)) }
    if rng.below(2) == 0 { request.kind = :flexible }
    if rng.below(4) == 0 { request.days_early = u16(rng.below(40)) }
    if rng.below(4) == 0 {
      requests.push(request)
    } else {
      requests += repeats_of(request, Period.all[rng.below(3)], until: day(60 + rng.below(30)))
    }
  }

  paydays = List.filled_by(120 / days_apart, at => {
    payday(1 + at * days_apart, days_apart * (35_00 + rng.below(40_00)), keep: days_apart * 35_00)
  })

  budget_of(paydays, households, requests)
}

// Four households with ten deadlines each have 11^4 drafts, and no such year has more.
pub const exhaustive_width = 15_000

// Budgets of every kind in which needs fall short.
pub fn short_budgets(seed: u64) -> List<Budget> {
  List.filled_by(10, offset => costly_budget(seed +% u64(offset)))
    + [crowded(small_budget(seed)), crowded(year_budget(seed)), repeating_budget(seed)]
}

// Makes most of the requests flexible, and of two ranks, so that many have to share.
pub fn crowded(budget: Budget) -> Budget {
  requests = List.filled_by(budget.requests.size, at => {
    request = budget.requests[at]
    Request {
      ..request,
      kind: if at % 4 == 0 { :bill } else { :flexible },
      rank: 1 + request.rank / 3,
    }
  })

  Budget.new(budget.currency, budget.paydays, budget.households, requests)
}

// Gives most of the households a `round_to`, which may be tiny or more than she could ever send.
pub fn with_rounding(budget: Budget, seed: u64) -> Budget {
  var rng = random.new(seed +% 1), households = copy budget.households
  for edit household in households {
    if rng.below(4) > 0 { household.round_to = 1 + rng.below(10.pow(1 + rng.below(6))) }
  }

  Budget.new(budget.currency, budget.paydays, households, budget.requests)
}

// For each request: all of it, just its small-part limit, or less than that.
pub fn mixed_amounts(budget: Budget, seed: u64) -> List<Int> {
  var rng = random.new(seed)
  List.filled_by(budget.requests.size, at => {
    asked = budget.requests[at]
    if asked.kind == :bill { return Int(asked.amount) }
    (small, crumb) = (model.small_part_limit(budget, at), model.crumb_limit(budget, at))
    [Int(asked.amount), small, small - 1, crumb, crumb - 1, rng.below(small)][rng.below(6)]
  })
}

// Gives about half of the requests a `days_early` that's less than `days`.
fn limit_early_money(edit requests: List<Request>, days: Int, edit rng: random.Rng) {
  for edit request in requests {
    if rng.below(2) == 0 { request.days_early = u16(rng.below(days)) }
  }
}

fn any_household(edit rng: random.Rng) -> Household {
  var household = home(flat_fee: rng.below(15_00), days_to_arrive: u16(rng.below(6)))
  household.tariff.rate = [
    Rate { sent: 1, received: 1 },
    Rate { sent: 100, received: 5625 },
    Rate { sent: 1, received: 254 },
  ][rng.below(3)]
  household.tariff.percent_fee = 75 * rng.below(3)
  household
}

fn any_request(edit rng: random.Rng, households: [Household]) -> Request {
  household = rng.below(households.size)
  rate = households[household].tariff.rate
  amount = 1 + rng.below(300_00 * rate.received / rate.sent)
  (due, rank) = (1 + rng.below(370), 1 + rng.below(4))
  if rng.below(4) == 0 {
    need(amount, due, rank, household)
  } else {
    bill(amount, due, rank, household)
  }
}

// Changes her wages, so that each payday has just what one way of sending these amounts needs.
fn just_enough_for(budget: Budget, amounts: [Int], edit rng: random.Rng) -> Budget {
  var paydays = budget.paydays.map(wages => Payday { ..wages, pay: wages.keep })
  for household, due in year_model.due_by_last_payday(budget, amounts) {
    var waiting = 0
    for on in reverse 0..due.size {
      waiting += due[on]
      is_first = due[..on].sum() == 0
      if due[on] > 0 and (is_first or rng.below(2) == 0) {
        paydays[on].pay += model.transfer_cost(budget.households[household].tariff, waiting)
        waiting = 0
      }
    }
  }

  budget_of(paydays, budget.households, budget.requests)
}
