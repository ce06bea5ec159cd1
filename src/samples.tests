// Short ways to write budgets and read plans in tests. Dates are days of January 2027, and may run
// past its end.
import time { Date }
import ./budget { Budget, Household, Payday, Request }
import ./ledger { Promise }
import ./money { Currency, Rate, Tariff }
import ./plan { Answer, Plan }
import ./planner

pub fn day(number: Int) -> Date {
  Date { year: 2027, month: 1, day: 1 }.plus_days(number - 1) else panic("a day is near 2027")
}

pub fn date(text: Str) -> Date { Date.parse(text) else panic("{text} isn't a date") }

pub fn payday(on: Int, pay: Int, keep: Int = 0) -> Payday { Payday { date: day(on), pay, keep } }

// A household whose money is worth the same as hers.
pub fn home(flat_fee: Int = 0, days_to_arrive: u16 = 0) -> Household {
  Household {
    name: "home",
    currency: Currency { code: "USD" },
    tariff: Tariff { rate: Rate { sent: 1, received: 1 }, flat_fee },
    days_to_arrive,
  }
}

pub fn rounding_to(step: Int, household: Household) -> Household {
  Household { ..household, round_to: step }
}

pub fn bill(amount: Int, due: Int, rank: Int = 1, household: Int = 0) -> Request {
  Request { name: "bill", household, kind: :bill, rank, amount, due: day(due) }
}

pub fn need(amount: Int, due: Int, rank: Int = 1, household: Int = 0) -> Request {
  Request { name: "need", household, kind: :flexible, rank, amount, due: day(due) }
}

pub fn at_most_early(days: u16, request: Request) -> Request {
  Request { ..request, days_early: days }
}

pub fn budget_of(paydays: [Payday], households: [Household], requests: [Request]) -> Budget {
  Budget.new(Currency { code: "USD" }, copy paydays, copy households, copy requests)
}

// The budget without the other requests, such as those of the lower ranks.
pub fn keeping_only(budget: Budget, is_kept: fn(Request) -> Bool) -> Budget {
  Budget.new(budget.currency, budget.paydays, budget.households, budget.requests.filter(is_kept))
}

pub fn promise(amount: Int, payday: Int, household: Int = 0) -> Promise {
  Promise { household, payday, amount }
}

// What the plan for this budget tells each request.
pub fn answers(paydays: [Payday], households: [Household], requests: [Request]) -> List<Answer> {
  plan = planner.make_plan(budget_of(paydays, households, requests)).plan
  List.filled_by(requests.size, request => plan.answer(request))
}

pub fn amounts_sent(plan: Plan) -> List<Int> {
  plan.promises.map(promise => Int(promise?.amount else 0))
}

// For each payday and household, what its transfer delivers, or 0.
pub fn sums_sent(plan: Plan) -> List<List<Int>> {
  plan.statements.map(statement => {
    var sums = List.filled(plan.budget.households.size, 0)
    for transfer in statement.transfers { sums[transfer.household] = transfer.delivers }
    sums
  })
}
