// What she still holds after every rank's turn, which `sharing.share_held_money` gives out.
import ./generators { costly_budget, short_budgets }
import ./model
import ./plan { Plan }
import ./planner
import ./samples { amounts_sent, answers, at_most_early, bill, day, home, need, payday, sums_sent }
import ./scheduler { amount_of }
import ./sharing_helpers { after_turns, beyond_rounding, share, sharers }

test "a small part may move into a lower rank's transfer, and then gets what's still held" {
  (paydays, homes) = ([payday(1, 128_00), payday(8, 46_00)], [home(25_00)])
  requests = [bill(100_00, due: 1), need(60_00, due: 8), need(10_00, due: 8, rank: 2)]
  expect answers(paydays, homes, requests)
    == [:in_full(day(1)), :in_part(14_00, day(8)), :in_full(day(8))]
  expect answers([payday(1, 49_00)], homes, requests[1..])
    == [:in_part(14_00, day(1)), :in_full(day(1))]
}

// The last need's transfer, on the second payday, is the only one that she can afford.
test "what's held goes in no transfer that's too late or too early, or to another household" {
  (paydays, homes) = ([payday(1, 0), payday(8, 45_00), payday(15, 0)], [home(25_00), home(25_00)])
  low = need(5_00, due: 8, rank: 2)
  expect answers(paydays, homes, [at_most_early(7, need(60_00, due: 15)), low])
    == [:in_part(15_00, day(8)), :in_full(day(8))]

  out_of_reach = each(
    need(60_00, due: 7),
    at_most_early(6, need(60_00, due: 15)),
    need(60_00, due: 8, household: 1),
  )
  expect answers(paydays, homes, [out_of_reach, low]) == [:no_money, :in_full(day(8))]
}

test "what's held is shared evenly within a rank, unless a lean payday needs it" {
  requests = [need(60_00, due: 1), need(30_00, due: 1), need(5_00, due: 1, rank: 2)]
  expect answers([payday(1, 45_00)], [home(25_00)], requests)
    == [:in_part(10_00, day(1)), :in_part(5_00, day(1)), :in_full(day(1))]
  expect answers([payday(1, 45_00), payday(8, 0, keep: 13_50)], [home(25_00)], requests)
    == [:in_part(1_50, day(1)), :no_money, :in_full(day(1))]
}

// The first two needs have 25.00 and 10.00 after their turn, which is 62% and 50%.
test "what's held goes first to the need of a rank that has the smallest fraction" {
  requests = [need(40_00, due: 1), need(20_00, due: 8), need(1_00, due: 8, rank: 2)]
  expect answers([payday(1, 60_00), payday(8, 28_00)], [home(25_00)], requests)
    == [:in_part(25_00, day(1)), :in_part(12_00, day(8)), :in_full(day(8))]
  expect answers([payday(1, 60_00), payday(8, 34_00)], [home(25_00)], requests)
    == [:in_part(28_67, day(1)), :in_part(14_33, day(8)), :in_full(day(8))]
}

test "she holds nothing that a short need could have in a transfer that's going anyway" (
  seed: u64,
) {
  width = each(1, planner.default_width)
  for budget in short_budgets(seed) {
    plan = planner.make_plan(budget, width).plan
    for need, request in budget.requests {
      var amounts = amounts_sent(plan)
      if request.kind != :flexible or amounts[need] == request.amount { continue }
      amounts[need] = max(amounts[need] + 1, model.crumb_limit(budget, need))
      expect not model.fits_in_transfers(budget, sums_sent(plan), amounts)
    }
  }
}

test "what she still holds makes no new transfer, moves no request and takes from none" (
  seed: u64,
) {
  width = each(1, planner.default_width)
  for budget in short_budgets(seed) {
    (before, proposal) = (planner.take_turns(budget, width), planner.make_plan(budget, width))
    expect proposal.is_exhaustive == before.is_exhaustive
    expect recipients(proposal.plan) == recipients(before.plan)
    for at, had in before.plan.promises {
      expect amount_of(proposal.plan.promises[at]) >= amount_of(had)
      expect had is none or proposal.plan.promises[at]?.payday == had?.payday
    }
  }
}

fn recipients(plan: Plan) -> List<List<Size>> {
  plan.statements.map(statement => statement.transfers.map(transfer => transfer.household))
}

test "what's held goes by rank, and no need goes short for an equal's larger fraction" (seed: u64) {
  for offset in 0..u64(20) {
    budget = costly_budget(seed +% offset)
    (before, plan) = (amounts_sent(after_turns(budget)), planner.make_plan(budget).plan)
    for need, asked in budget.requests {
      if asked.kind != :flexible { continue }
      var amounts = amounts_sent(plan)
      for other, request in budget.requests {
        if request.rank > asked.rank { amounts[other] = before[other] }
      }

      amounts[need] = max(amounts[need] + 1, model.crumb_limit(budget, need))
      if amounts[need] > asked.amount { continue }
      expect not model.fits_in_transfers(budget, sums_sent(plan), amounts)

      if plan.promises[need] is none { continue }
      amounts[need] = beyond_rounding(plan, need)
      if amounts[need] > asked.amount { continue }
      for other in sharers(plan, asked.rank).filter(other => other != need) {
        even = share(plan, other, amounts[need], asked.amount)
        amounts[other] = min(amounts[other], max(even, before[other]))
      }

      expect not model.fits_in_transfers(budget, sums_sent(plan), amounts)
    }
  }
}
