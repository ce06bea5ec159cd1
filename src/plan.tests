import ./samples { bill, budget_of, day, home, need, payday }

fn empty_plan() -> Plan {
  Plan.empty(
    budget_of(
      [payday(1, 100, keep: 40), payday(15, 100, keep: 40)],
      [home(5, days_to_arrive: 2), home(5)],
      [bill(30, due: 16), need(200, due: 17), bill(1, due: 2)],
    )
  )
}

fn promise(amount: Int, payday: Int, household: Int = 0) -> Promise? {
  Promise { household, payday, amount }
}

test "an empty plan leaves her everything, and says why each request is unmet" {
  plan = empty_plan()
  expect plan.totals() == Totals { income: 200, kept: 80, sent: 0, fees: 0, left_over: 120 }
  expect [plan.answer(0), plan.answer(1), plan.answer(2)] == [:no_money, :no_money, :too_soon]
}

test "each relative is told the day that their money arrives" {
  var plan = empty_plan()
  expect plan.revise([promise(30, 0), promise(70, 1), none])
  expect plan.answer(0) == :in_full(day(3))
  expect plan.answer(1) == :in_part(70, day(17))
  expect plan.totals() == Totals { income: 200, kept: 80, sent: 100, fees: 10, left_over: 10 }
}

test "a bill isn't paid in part, too much, late or to the wrong household" {
  var plan = empty_plan()
  wrong = each(
    promise(29, 0),
    promise(31, 0),
    promise(30, 1),
    promise(30, 2),
    promise(30, 0, household: 1),
  )
  expect not plan.revise([wrong, none, none])
  expect plan == empty_plan()
}

test "promises that she can't afford are refused" {
  var plan = empty_plan()
  expect not plan.revise([promise(30, 0), promise(81, 1), none])
  expect plan == empty_plan()
}

test "a transfer is refused unless it carries a request's least amount" {
  var plan = Plan.empty(
    budget_of(
      [payday(1, 100), payday(8, 100)],
      [home(10), home(10)],
      [need(50, due: 8), need(50, due: 8), bill(1, due: 8), bill(30, due: 8, household: 1)],
    )
  )
  expect not plan.revise([promise(9, 0), none, none, none])
  expect not plan.revise([promise(9, 0), promise(9, 0), none, none])
  expect not plan.revise([promise(9, 0), none, promise(1, 1), none])
  expect not plan.revise([promise(9, 0), none, none, promise(30, 0, household: 1)])

  expect plan.revise([promise(10, 0), none, none, none])
  expect plan.revise([promise(9, 0), promise(10, 0), none, none])
  expect plan.revise([promise(1, 0), promise(1, 0), promise(1, 0), none])
}
