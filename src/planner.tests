import ./budget { Household, Payday, Request }
import ./plan { Answer }
import ./samples { bill, budget_of, day, home, payday }

fn answers(paydays: [Payday], households: [Household], requests: [Request]) -> List<Answer> {
  plan = make_plan(budget_of(paydays, households, requests))
  List.filled_by(requests.size, request => plan.answer(request))
}

test "money is set aside over several paydays for a large bill" {
  paydays = [payday(1, 100, keep: 40), payday(8, 100, keep: 40), payday(15, 100, keep: 40)]
  expect answers(paydays, [home(5)], [bill(115, due: 14)]) == [:in_full(day(8))]
  expect answers(paydays, [home(5)], [bill(116, due: 14)]) == [:no_money]
}

test "a lower bill that's due sooner doesn't take a higher bill's money" {
  requests = [bill(60, due: 1, rank: 2), bill(150, due: 8, rank: 1)]
  expect answers([payday(1, 100), payday(8, 100)], [home()], requests)
    == [:no_money, :in_full(day(8))]
}

test "a bill that can't be met leaves its money for lower ones" {
  requests = [bill(101, due: 1, rank: 1), bill(60, due: 1, rank: 2)]
  expect answers([payday(1, 100)], [home()], requests) == [:no_money, :in_full(day(1))]
}

test "a tie goes to the bill that's due first, and then to the one that's listed first" {
  requests = [bill(60, due: 9), bill(60, due: 5), bill(60, due: 5)]
  expect answers([payday(1, 100)], [home()], requests) == [:no_money, :in_full(day(1)), :no_money]
}

test "with no paydays or no requests there's still a plan" {
  expect answers([], [home()], [bill(1, due: 1)]) == [:too_soon]
  expect answers([payday(1, 100)], [], []) == []
}
