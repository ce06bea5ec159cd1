import ./samples { at_most_early, bill, budget_of, day, home, need, payday, promise }

fn empty_plan() -> Plan {
  Plan.empty(
    budget_of(
      [payday(1, 1000, keep: 400), payday(15, 1000, keep: 400)],
      [home(50, days_to_arrive: 2), home(50)],
      [bill(300, due: 16), need(2000, due: 17), bill(1, due: 2)],
    )
  )
}

test "an empty plan leaves her everything, and says why each request is unmet" {
  plan = empty_plan()
  expect plan.totals() == Totals { income: 2000, kept: 800, sent: 0, fees: 0, left_over: 1200 }
  expect [plan.answer(0), plan.answer(1), plan.answer(2)] == [:no_money, :no_money, :too_soon]
}

test "each relative is told the day that their money arrives" {
  var plan = empty_plan()
  expect plan.revise([promise(300, 0), promise(700, 1), none])
  expect plan.answer(0) == :in_full(day(3))
  expect plan.answer(1) == :in_part(700, day(17))
  expect plan.totals() == Totals { income: 2000, kept: 800, sent: 1000, fees: 100, left_over: 100 }
}

test "a bill isn't paid in part, too much, late or to the wrong household" {
  var plan = empty_plan()
  wrong = each(
    promise(299, 0),
    promise(301, 0),
    promise(300, 1),
    promise(300, 2),
    promise(300, 0, household: 1),
  )
  expect not plan.revise([wrong, none, none])
  expect plan == empty_plan()
}

test "promises that she can't afford are refused" {
  var plan = empty_plan()
  expect not plan.revise([promise(300, 0), promise(801, 1), none])
  expect plan == empty_plan()
}

test "a transfer is refused unless it carries a request's small-part limit" {
  var plan = Plan.empty(
    budget_of(
      [payday(1, 100_00), payday(8, 100_00)],
      [home(10_00), home(10_00)],
      [
        need(50_00, due: 8),
        need(50_00, due: 8),
        bill(1_00, due: 8),
        bill(30_00, due: 8, household: 1),
      ],
    )
  )
  expect not plan.revise([promise(9_99, 0), none, none, none])
  expect not plan.revise([promise(9_99, 0), promise(9_99, 0), none, none])
  expect not plan.revise([promise(9_99, 0), none, promise(1_00, 1), none])
  expect not plan.revise([promise(9_99, 0), none, none, promise(30_00, 0, household: 1)])

  expect plan.revise([promise(10_00, 0), none, none, none])
  expect plan.revise([promise(9_99, 0), promise(10_00, 0), none, none])
  expect plan.revise([promise(1_00, 0), promise(1_00, 0), promise(1_00, 0), none])
}

test "a crumb is refused, even beside a bill" {
  var plan = empty_plan()
  expect not plan.revise([promise(300, 0), promise(99, 0), none])
  expect plan.revise([promise(300, 0), promise(100, 0), none])
}

test "money that's too early is refused, unless no later payday is in time" {
  var plan = Plan.empty(
    budget_of(
      [payday(1, 100), payday(8, 100), payday(15, 100), payday(22, 100)],
      [home(5, days_to_arrive: 2)],
      [at_most_early(10, bill(30, due: 20)), at_most_early(0, bill(30, due: 20))],
    )
  )
  expect not plan.revise([promise(30, 0), none])
  expect not plan.revise([none, promise(30, 1)])
  expect plan.revise([promise(30, 1), promise(30, 2)])
}
