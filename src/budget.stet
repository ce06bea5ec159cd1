// What she enters: paydays, households and requests.
import time { Date }
import ./money { Amount, Currency, PositiveAmount, Tariff, max_amount }

// `keep` is her own living costs until the next payday. If it's more than `pay`, earlier paydays
// make up the difference.
pub data Payday { date: Date, pay: Amount, keep: Amount }

// Its transfers are rounded up to deliver a multiple of `round_to`, which is in its own currency.
pub data Household {
  name: Text,
  currency: Currency,
  tariff: Tariff,
  days_to_arrive: u16 = 0,
  round_to: PositiveAmount? = none,
}

// A bill is all or nothing. Any part of a flexible need helps.
pub type Kind = bill | flexible

// Rank 1 matters most.
pub type Rank = Int where it >= 1

// `household` is a position in the budget's households, and `amount` is in that one's currency.
// Its money arrives at most `days_early` before it's due, unless no later payday is in time.
pub data Request {
  name: Text,
  household: Size,
  kind: Kind,
  rank: Rank,
  amount: PositiveAmount,
  due: Date,
  days_early: u16? = none,
  repeat: Repeat? = none,
}

// Marks a request as one of a series, in which the first is number 1. The last one has a `next_due`
// too, unless that would be past the end of the calendar.
pub data Repeat { number: Size, next_due: Date? }

// Paydays, households and requests are known elsewhere by their positions in these lists.
pub type Budget {
  pub readonly currency: Currency,
  pub readonly paydays: List<Payday>,
  pub readonly households: List<Household>,
  pub readonly requests: List<Request>,
}
  claim every at in 1..@paydays.size { @paydays[at - 1].date < @paydays[at].date }
  claim every request in @requests { request.household < @households.size }
  claim can_live_on(@paydays)

// Her pay so far always covers her own costs so far, and her whole income is an Amount.
spec fn can_live_on(paydays: [Payday]) -> Bool {
  paydays.sum(payday => payday.pay) <= max_amount
    and every count in 0..=paydays.size { spare_from(paydays[..count]) >= 0 }
}

pub spec fn spare_from(paydays: [Payday]) -> Int { paydays.sum(payday => payday.pay - payday.keep) }

pub type BudgetError =
  | paydays_out_of_order
  | too_much_income
  | cannot_live(on: Date, short: Amount)
  | no_such_household(request: Size)
  | too_much_asked(household: Size)

// `currency` is that of her wages. Paydays go in order, with one for each date.
pub fn Budget.new(
  take currency: Currency,
  take paydays: List<Payday>,
  take households: List<Household>,
  take requests: List<Request>,
) -> Budget fails BudgetError {
  for at in 1..paydays.size {
    if paydays[at - 1].date >= paydays[at].date { fail BudgetError.paydays_out_of_order }
  }

  if requests.find_where(request => request.household >= households.size) is some(request) {
    fail BudgetError.no_such_household(request)
  }

  check_wages(paydays)
  check_totals_asked(requests, households.size)
  Budget { currency, paydays, households, requests }
}

// If her wages don't cover her own costs, then no plan can leave those costs untouched.
fn check_wages(paydays: [Payday]) {
  claim succeeds == can_live_on(paydays)

  var income: Amount = 0, spare = 0
  for at, payday in paydays {
    invariant income == paydays[..at].sum(each => each.pay) and spare == spare_from(paydays[..at])

    income = Amount.of(income + payday.pay) else fail BudgetError.too_much_income
    spare += payday.pay - payday.keep
    if spare < 0 { fail BudgetError.cannot_live(on: payday.date, short: -spare) }
  }
}

// One transfer may carry all that a household asked for, so that has to be an Amount too.
fn check_totals_asked(requests: [Request], household_count: Size) {
  var totals = List.filled(household_count, 0)
  for request in requests {
    totals[request.household] += request.amount
    if totals[request.household] > max_amount { fail BudgetError.too_much_asked(request.household) }
  }
}

// The day on which a transfer that leaves on this payday arrives, as a `Date.day_number`.
pub fn Budget.arrival_day(self, payday: Size, household: Size) -> Int {
  require payday < @paydays.size, household < @households.size

  Int(@paydays[payday].date.day_number()) + Int(@households[household].days_to_arrive)
}

// Money that arrives on the due date is in time.
pub fn Budget.is_in_time(self, payday: Size, request: Request) -> Bool {
  require payday < @paydays.size, request.household < @households.size

  @arrival_day(payday, request.household) <= request.due.day_number()
}

// The rule for `is_in_time`, stated apart from the code.
pub spec fn Budget.reaches(self, payday: Int, request: Request) -> Bool {
  0 <= payday < @paydays.size
    and request.household < @households.size
    and @paydays[payday].date.day_number() + @households[request.household].days_to_arrive
      <= request.due.day_number()
}

// The last payday that's in time for the request, or -1 if there's none.
pub spec fn Budget.last_payday(self, request: Request) -> Int {
  claim result == -1 or @reaches(result, request)
  claim every payday in result + 1..@paydays.size { not @reaches(payday, request) }

  for payday in reverse 0..@paydays.size {
    if @reaches(payday, request) { return payday }
  }

  -1
}

// Returns the last payday whose transfer would arrive in time, or none if even the first is too
// late.
pub fn Budget.last_chance(self, request: Request) -> Size? {
  claim if result is some(payday) {
    payday == @last_payday(request)
  } else {
    @last_payday(request) == -1
  }

  for payday in reverse 0..@paydays.size {
    if @is_in_time(payday, request) { return payday }
  }

  none
}

// The last payday that's in time for a request is never too early for it. Any other is, if there's
// no flat fee to save.
pub fn Budget.is_too_early(self, payday: Size, request: Request) -> Bool {
  require payday < @paydays.size, request.household < @households.size

  should_wait = @households[request.household].tariff.flat_fee == 0
    or request.days_early is some(days)
      and @arrival_day(payday, request.household) + days < request.due.day_number()
  should_wait and payday + 1 < @paydays.size and @is_in_time(payday + 1, request)
}

// Returns the first payday that isn't too early for the request.
pub fn Budget.first_chance(self, request: Request) -> Size {
  require request.household < @households.size

  var payday: Size = 0
  while payday < @paydays.size and @is_too_early(payday, request) { payday += 1 }
  payday
}

// Whether `amount` is only part of the request, and is worth less than `worth` of her wages.
pub fn Budget.is_part_under(self, request: Request, amount: Amount, worth: Amount) -> Bool {
  require request.household < @households.size

  rate = @households[request.household].tariff.rate
  amount < request.amount and i128(amount) * rate.sent < i128(worth) * rate.received
}

// What `worth` of her wages is at the request's household, or all that it asks for if that's less.
fn Budget.part_worth(self, request: Request, worth: PositiveAmount) -> PositiveAmount {
  require request.household < @households.size
  claim result <= request.amount and not @is_part_under(request, result, worth)
  claim @is_part_under(request, result - 1, worth)

  rate = @households[request.household].tariff.rate
  at_home = worth.mul_div(rate.received, rate.sent, :ceiling) else return request.amount
  min(at_home, request.amount)
}

// No part is worth less than this many of her currency's smallest unit.
const smallest_worth = 100

// A crumb is too little to tell a relative about, so it's never sent.
pub fn Budget.is_crumb(self, request: Request, amount: Amount) -> Bool {
  require request.household < @households.size

  @is_part_under(request, amount, smallest_worth)
}

pub fn Budget.smallest_part(self, request: Request) -> PositiveAmount {
  require request.household < @households.size

  @part_worth(request, smallest_worth)
}

fn Household.least_worth(self) -> PositiveAmount { max(@tariff.flat_fee, smallest_worth) }

// A small part is less than the request's least amount, and can't have a transfer of its own.
pub fn Budget.is_small_part(self, request: Request, amount: Amount) -> Bool {
  require request.household < @households.size

  @is_part_under(request, amount, @households[request.household].least_worth())
}

// What its household's flat fee is worth, but at least its smallest part and at most all of it.
pub fn Budget.least_amount(self, request: Request) -> PositiveAmount {
  require request.household < @households.size
  claim result <= request.amount and not @is_small_part(request, result)
  claim @is_small_part(request, result - 1)

  @part_worth(request, @households[request.household].least_worth())
}

// For each payday, the most that she can have spent on transfers by then.
pub fn Budget.spending_limits(self) -> List<Int> {
  claim result.size == @paydays.size
  claim every at in 0..result.size { result[at] == spare_from(@paydays[..at + 1]) }

  var limits = List<Int>()
  for payday in @paydays {
    limits.push((limits.last() else 0) + payday.pay - payday.keep)
  }

  limits
}

// Bills come before flexible needs, and then the higher rank. Within a rank, what's due sooner
// comes first, and then what she listed first.
pub spec fn Budget.is_ahead(self, request: Int, other: Int) -> Bool {
  if not (0 <= request < @requests.size and 0 <= other < @requests.size) { return false }
  (this, that) = (@requests[request], @requests[other])
  if this.kind != that.kind { return this.kind == :bill }
  if this.rank != that.rank { return this.rank < that.rank }
  if this.due.day_number() != that.due.day_number() {
    return this.due.day_number() < that.due.day_number()
  }

  request < other
}

// The positions of all the requests of one kind, in order of priority.
pub fn Budget.by_priority(self, kind: Kind) -> List<Size> {
  claim every at in result { at < @requests.size and @requests[at].kind == kind }
  claim every at in 0..@requests.size {
    if @requests[at].kind == kind { result.has(at) }
  }

  claim every later in 0..result.size {
    every earlier in 0..later { @is_ahead(result[earlier], result[later]) }
  }

  var positions = List<Size>()
  for at, request in @requests {
    invariant every position in positions { position < at }
    invariant every later in 0..positions.size {
      every earlier in 0..later { positions[earlier] < positions[later] }
    }

    if request.kind == kind { positions.push(at) }
  }

  positions.sorted_by(at => (@requests[at].rank, @requests[at].due.day_number()))
}
