// The crumb limit and the small-part limit, as they show in a plan.
import ./samples { answers, bill, day, home, need, payday }

test "a part that's worth less than its fee isn't sent alone, but a small need is met in full" {
  expect answers([payday(1, 19_99)], [home(10_00)], [need(50_00, due: 1)]) == [:no_money]
  expect answers([payday(1, 20_00)], [home(10_00)], [need(50_00, due: 1)])
    == [:in_part(10_00, day(1))]
  expect answers([payday(1, 19_00)], [home(10_00)], [need(3_00, due: 1)]) == [:in_full(day(1))]
}

test "however low the flat fee, a part is worth at least 100 cents" {
  fee = each(0, 99)
  expect answers([payday(1, fee + 99)], [home(fee)], [need(5_00, due: 1)]) == [:no_money]
  expect answers([payday(1, fee + 100)], [home(fee)], [need(5_00, due: 1)])
    == [:in_part(100, day(1))]
}

test "a need that asks for less than 100 cents gets all or nothing" {
  requests = [bill(10_00, due: 1), need(80, due: 1)]
  expect answers([payday(1, 15_79)], [home(5_00)], requests) == [:in_full(day(1)), :no_money]
  expect answers([payday(1, 15_80)], [home(5_00)], requests) == [:in_full(day(1)), :in_full(day(1))]
}
