// Turns a request that comes round again into its repeats. Each is then a request like any other.
import time { Date }
import ./budget { Repeat, Request }

// `days_early` is for a request that doesn't give its own.
pub table Period | days_early: u16 {
  week           | 7
  fortnight      | 14
  month          | 30
}

pub const max_repeats = 120

pub type RepeatError = until_before_due | too_many_repeats

// Returns one repeat on the request's due date, and one each period after, up to and including
// `until`.
pub fn repeats_of(request: Request, period: Period, until: Date) -> List<Request>
    fails RepeatError {
  if until < request.due { fail RepeatError.until_before_due }

  days_early = request.days_early else period.days_early
  var repeats = List<Request>(), next: Date? = request.due
  while next is some(due) and due <= until {
    if repeats.size == max_repeats { fail RepeatError.too_many_repeats }
    number = repeats.size + 1
    next = period.after(request.due, number)
    repeats.push(Request { ..request, due, days_early, repeat: Repeat { number, next_due: next } })
  }

  repeats
}

// Counting from the first date brings the 31st back after a shorter month. It's none past the end
// of the calendar.
fn Period.after(self, first: Date, count: Size) -> Date? {
  match self {
    :week => first.plus_days(7 * count)
    :fortnight => first.plus_days(14 * count)
    :month => first.plus_months(count)
  }
}
