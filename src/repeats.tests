import ./money { max_amount }
import ./samples { at_most_early, bill, budget_of, date, day, home }

fn rent(due: Str) -> Request { Request { ..bill(50, due: 1), due: date(due) } }

fn dates(due: Str, period: Period, until: Str) -> Text {
  repeats_of(rent(due), period, date(until)).map(request => "{request.due}").join(" ")
}

test "there's a repeat on the due date and each period after, up to and including until" {
  expect dates("2027-01-22", :week, "2027-02-05") == "2027-01-22 2027-01-29 2027-02-05"
  expect dates("2027-01-22", :week, "2027-02-04") == "2027-01-22 2027-01-29"
  expect dates("2027-01-22", :fortnight, "2027-02-19") == "2027-01-22 2027-02-05 2027-02-19"
  expect dates("2027-01-22", each(Period.all), "2027-01-22") == "2027-01-22"
}

test "a monthly repeat keeps its day, or takes the last day of a shorter month" {
  expect dates("2027-12-31", :month, "2028-04-30")
    == "2027-12-31 2028-01-31 2028-02-29 2028-03-31 2028-04-30"
  expect dates("2027-02-28", :month, "2027-03-31") == "2027-02-28 2027-03-28"
}

test "each repeat is the whole request, and knows when the next is due or would have been" {
  expect repeats_of(rent("2027-01-31"), :month, date("2027-02-28")) == [
    Request {
      ..rent("2027-01-31"),
      days_early: 30,
      repeat: Repeat { number: 1, next_due: date("2027-02-28") },
    },
    Request {
      ..rent("2027-02-28"),
      days_early: 30,
      repeat: Repeat { number: 2, next_due: date("2027-03-31") },
    },
  ]
}

test "a repeat may be one period early, unless its request says otherwise" {
  (period, days) = each((Period.week, 7), (Period.fortnight, 14), (Period.month, 30))
  expect repeats_of(bill(1, due: 1), period, day(99)).all(one => one.days_early == u16(days))

  own = each(u16(0), 65535)
  expect repeats_of(at_most_early(own, bill(1, due: 1)), period, day(99))
    .all(one => one.days_early == own)
}

test "a request has from 1 to 120 repeats" {
  expect repeats_of(bill(1, due: 2), :week, day(1)) fails :until_before_due
  expect repeats_of(bill(1, due: 1), :week, day(120 * 7)).size == 120
  expect repeats_of(bill(1, due: 1), :week, day(120 * 7 + 1)) fails :too_many_repeats
  expect repeats_of(
    rent("0000-01-01"),
    each(Period.all),
    date("9999-12-31"),
  ) fails :too_many_repeats
}

test "repeats stop at the end of the calendar" {
  expect repeats_of(rent("9999-12-25"), each(Period.all), date("9999-12-31")).map(one => one.repeat)
    == [Repeat { number: 1, next_due: none }]
}

test "every repeat counts toward what its household asks for" {
  half = bill(max_amount / 2, due: 1)
  expect budget_of([], [home()], repeats_of(half, :week, day(8))).requests.size == 2
  expect budget_of([], [home()], repeats_of(half, :week, day(15))) fails :too_much_asked(
    household: 0
  )
}
