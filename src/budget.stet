// What she enters: paydays, households and requests, and the checks that make them a budget.
part part_limits, priority, timing

import time { Date }
import ./money { Amount, Currency, PositiveAmount, Tariff, max_amount }

// `keep` is her own living costs until the next payday. If it's more than `pay`, earlier paydays
// make up the difference.
pub data Payday { date: Date, pay: Amount, keep: Amount }

// Its transfers are rounded up to deliver a multiple of `round_to`, which is in its own currency.
pub data Household {
  name: Text,
  currency: Currency,
  tariff: Tariff,
  days_to_arrive: u16 = 0,
  round_to: PositiveAmount? = none,
}

// A bill is all or nothing. Any part of a flexible need helps.
pub type Kind = bill | flexible

// Rank 1 matters most.
pub type Rank = Int where it >= 1

// `household` is a position in the budget's households, and `amount` is in that one's currency.
// Its money arrives at most `days_early` before it's due, unless no later payday is in time.
pub data Request {
  name: Text,
  household: Size,
  kind: Kind,
  rank: Rank,
  amount: PositiveAmount,
  due: Date,
  days_early: u16? = none,
  repeat: Repeat? = none,
}

// Marks a request as one of a series, in which the first is number 1. The last one has a `next_due`
// too, unless that would be past the end of the calendar.
pub data Repeat { number: Size, next_due: Date? }

// Paydays, households and requests are known elsewhere by their positions in these lists.
pub type Budget {
  pub readonly currency: Currency,
  pub readonly paydays: List<Payday>,
  pub readonly households: List<Household>,
  pub readonly requests: List<Request>,
}
  claim every at in 1..@paydays.size { @paydays[at - 1].date < @paydays[at].date }
  claim every request in @requests { request.household < @households.size }
  claim can_live_on(@paydays)

// Her pay so far always covers her own costs so far, and her whole income is an Amount.
spec fn can_live_on(paydays: [Payday]) -> Bool {
  paydays.sum(payday => payday.pay) <= max_amount
    and every count in 0..=paydays.size { spare_from(paydays[..count]) >= 0 }
}

pub spec fn spare_from(paydays: [Payday]) -> Int { paydays.sum(payday => payday.pay - payday.keep) }

pub type BudgetError =
  | paydays_out_of_order
  | too_much_income
  | cannot_live(on: Date, short: Amount)
  | no_such_household(request: Size)
  | too_much_asked(household: Size)

// `currency` is that of her wages. Paydays go in order, with one for each date.
pub fn Budget.new(
  take currency: Currency,
  take paydays: List<Payday>,
  take households: List<Household>,
  take requests: List<Request>,
) -> Budget fails BudgetError {
  for at in 1..paydays.size {
    if paydays[at - 1].date >= paydays[at].date { fail BudgetError.paydays_out_of_order }
  }

  if requests.find_where(request => request.household >= households.size) is some(request) {
    fail BudgetError.no_such_household(request)
  }

  check_wages(paydays)
  check_totals_asked(requests, households.size)
  Budget { currency, paydays, households, requests }
}

// If her wages don't cover her own costs, then no plan can leave those costs untouched.
fn check_wages(paydays: [Payday]) {
  claim succeeds == can_live_on(paydays)

  var income: Amount = 0, spare = 0
  for at, payday in paydays {
    invariant income == paydays[..at].sum(each => each.pay) and spare == spare_from(paydays[..at])

    income = Amount.of(income + payday.pay) else fail BudgetError.too_much_income
    spare += payday.pay - payday.keep
    if spare < 0 { fail BudgetError.cannot_live(on: payday.date, short: -spare) }
  }
}

// One transfer may carry all that a household asked for, so that has to be an Amount too.
fn check_totals_asked(requests: [Request], household_count: Size) {
  var totals = List.filled(household_count, 0)
  for request in requests {
    totals[request.household] += request.amount
    if totals[request.household] > max_amount { fail BudgetError.too_much_asked(request.household) }
  }
}

// For each payday, the most that she can have spent on transfers by then.
pub fn Budget.spending_limits(self) -> List<Int> {
  claim result.size == @paydays.size
  claim every at in 0..result.size { result[at] == spare_from(@paydays[..at + 1]) }

  var limits = List<Int>()
  for payday in @paydays {
    limits.push((limits.last() else 0) + payday.pay - payday.keep)
  }

  limits
}
