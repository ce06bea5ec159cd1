import ./samples { bill, budget_of, day, home, payday }

test "a lean payday draws on the ones before it" {
  budget = budget_of([payday(1, 100, keep: 30), payday(8, 10, keep: 60)], [], [])
  expect budget.spending_limits() == [70, 20]
}

test "living costs can't be paid from later wages" {
  expect budget_of([payday(1, 100, keep: 130), payday(8, 500)], [], []) fails :cannot_live(
    on: day(1),
    short: 30,
  )
}

test "paydays go in order, one for each date" {
  expect budget_of([payday(8, 100), payday(each(1, 8), 100)], [], []) fails :paydays_out_of_order
}

test "a request names a household that's there" {
  expect budget_of(
    [],
    [home()],
    [bill(1, due: 1), bill(1, due: 1, household: 1)],
  ) fails :no_such_household(request: 1)
}

test "a budget is refused if its income, or what a household asks for, is too large" {
  expect budget_of([payday(1, max_amount), payday(2, 1)], [], []) fails :too_much_income
  expect budget_of([], [home()], [bill(max_amount, due: 1), bill(1, due: 1)]) fails :too_much_asked(
    household: 0
  )
}
