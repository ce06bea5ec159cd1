import ./budget { Household, Payday, Request }
import ./plan { Answer }
import ./samples { bill, budget_of, day, home, payday }

fn answers(paydays: [Payday], households: [Household], requests: [Request]) -> List<Answer> {
  plan = make_plan(budget_of(paydays, households, requests)).plan
  List.filled_by(requests.size, request => plan.answer(request))
}

test "money is set aside over several paydays for a large bill" {
  paydays = [payday(1, 100, keep: 40), payday(8, 100, keep: 40), payday(15, 100, keep: 40)]
  expect answers(paydays, [home(5)], [bill(115, due: 14)]) == [:in_full(day(8))]
  expect answers(paydays, [home(5)], [bill(116, due: 14)]) == [:no_money]
}

test "a lower bill that's due sooner doesn't take a higher bill's money" {
  requests = [bill(60, due: 1, rank: 2), bill(150, due: 8, rank: 1)]
  expect answers([payday(1, 100), payday(8, 100)], [home()], requests)
    == [:no_money, :in_full(day(8))]
}

test "a bill that can't be met leaves its money for lower ones" {
  requests = [bill(101, due: 1, rank: 1), bill(60, due: 1, rank: 2)]
  expect answers([payday(1, 100)], [home()], requests) == [:no_money, :in_full(day(1))]
}

test "a tie goes to the bill that's due first, and then to the one that's listed first" {
  requests = [bill(60, due: 9), bill(60, due: 5), bill(60, due: 5)]
  expect answers([payday(1, 100)], [home()], requests) == [:no_money, :in_full(day(1)), :no_money]
}

test "with no paydays or no requests there's still a plan" {
  expect answers([], [home()], [bill(1, due: 1)]) == [:too_soon]
  expect answers([payday(1, 100)], [], []) == []
}

test "two bills for one household share a transfer when she can pay both early" {
  requests = [bill(30, due: 8, rank: 1), bill(30, due: 1, rank: 2)]
  plan = make_plan(budget_of([payday(1, 100), payday(8, 100)], [home(5)], requests)).plan
  expect [plan.answer(0), plan.answer(1)] == [:in_full(day(1)), :in_full(day(1))]
  expect plan.totals().fees == 5
}

test "a bill isn't sent early to save a fee if another household needs that money" {
  requests = [bill(30, due: 1), bill(30, due: 8), bill(60, due: 1, rank: 2, household: 1)]
  expect answers([payday(1, 100), payday(8, 35)], [home(5), home(5)], requests)
    == [:in_full(day(1)), :in_full(day(8)), :in_full(day(1))]
}

// The first payday can pay one household's second bill early. Only the second household's saved fee
// is enough for the last bill.
fn tight_budget() -> Budget {
  budget_of(
    [payday(1, 65), payday(8, 50)],
    [home(5), home(10), home()],
    [
      bill(10, due: 1),
      bill(10, due: 1, household: 1),
      bill(30, due: 8, rank: 2),
      bill(30, due: 8, rank: 2, household: 1),
      bill(15, due: 8, rank: 3, household: 2),
    ],
  )
}

test "transfers are rearranged when the fee that's saved pays for one more bill" {
  proposal = make_plan(tight_budget())
  expect proposal.plan.answer(4) == :in_full(day(8))
  expect proposal.plan.totals().left_over == 0 and proposal.is_exhaustive
}

test "a search that's cut short says so" {
  proposal = make_plan(tight_budget(), width: 1)
  expect proposal.plan.answer(4) == :no_money and not proposal.is_exhaustive
}
