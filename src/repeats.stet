// Turns a request that comes round again into its repeats. Each is then a request like any other.
import time { Date }
import ./budget { Repeat, Request }

// `days_early` is for a request that doesn't give its own.
pub table Period | days_early: u16 {
  week           | 7
  fortnight      | 14
  month          | 30
}

pub const max_repeats = 120

pub type RepeatError = until_before_due | too_many_repeats

// Returns one repeat on the request's due date, and one each period after, up to and including
// `until`.
pub fn repeats_of(request: Request, period: Period, until: Date) -> List<Request>
    fails RepeatError {
  spec first = request.due
  claim (fails RepeatError.until_before_due) == (until < first)
  claim succeeds == (first <= until and not is_due_by(period, first, 120, until))

  // They're the whole series, and differ from the request only in being repeats of it.
  claim if succeeds {
    result.size >= 1 and not is_due_by(period, first, result.size, until)
  }

  claim if succeeds {
    every at, one in result { is_repeat(one, request, period, at) and one.due <= until }
  }

  if until < request.due { fail RepeatError.until_before_due }

  days_early = request.days_early else period.days_early
  var repeats = List<Request>(), next: Date? = request.due
  while next is some(due) and due <= until {
    invariant repeats.size <= max_repeats and next == due_date(period, first, repeats.size)
    invariant every at, one in repeats { is_repeat(one, request, period, at) and one.due <= until }

    if repeats.size == max_repeats { fail RepeatError.too_many_repeats }
    number = repeats.size + 1
    next = period.after(request.due, number)
    repeats.push(Request { ..request, due, days_early, repeat: Repeat { number, next_due: next } })
  }

  repeats
}

// Counting from the first date brings the 31st back after a shorter month. It's none past the end
// of the calendar.
fn Period.after(self, first: Date, count: Size) -> Date? {
  match self {
    :week => first.plus_days(7 * count)
    :fortnight => first.plus_days(14 * count)
    :month => first.plus_months(count)
  }
}

// The rule for when a repeat is due, stated apart from the code. The first is at position 0.
spec fn due_date(period: Period, first: Date, at: Int) -> Date? {
  if not (0 <= at <= 120) { return none }
  if period == :month { return first.plus_months(at) }
  first.plus_days(at * if period == :week { 7 } else { 14 })
}

spec fn is_due_by(period: Period, first: Date, at: Int, until: Date) -> Bool {
  due_date(period, first, at) is some(due) and due <= until
}

spec fn is_repeat(one: Request, request: Request, period: Period, at: Int) -> Bool {
  usual_days: u16 = match period {
    :week => 7
    :fortnight => 14
    :month => 30
  }

  due_date(period, request.due, at) == one.due
    and one.days_early == (request.days_early else usual_days)
    and one.repeat is some(repeat)
    and repeat.number == at + 1
    and repeat.next_due == due_date(period, request.due, at + 1)
    and one == Request { ..request, due: one.due, days_early: one.days_early, repeat }
}
