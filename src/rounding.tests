// Which transfers are rounded up, and by how much.
import ./budget { Payday }
import ./generators { repeating_budget, small_budget, with_rounding, year_budget }
import ./model
import ./money { Rate }
import ./planner { default_width, make_plan }
import ./samples { bill, budget_of, home, need, payday, rounding_to, sums_sent }

// What each transfer delivers, and how much of that is extra.
fn delivered(paydays: [Payday], households: [Household], requests: [Request]) -> List<(Int, Int)> {
  make_plan(budget_of(paydays, households, requests)).plan.statements
    .flat_map(statement => statement.transfers)
    .map(transfer => (Int(transfer.delivers), Int(transfer.extra)))
}

test "a transfer is rounded up as a whole, unless it's a multiple already" {
  (paydays, homes) = ([payday(1, 1000)], [rounding_to(100, home(5))])
  expect delivered(paydays, homes, [bill(110, due: 1), bill(91, due: 1)]) == [(300, 99)]
  expect delivered(paydays, homes, [bill(110, due: 1), bill(90, due: 1)]) == [(200, 0)]
}

test "a transfer stays as it is if rounding it would touch what she keeps" {
  (homes, requests) = ([rounding_to(100, home(5))], [bill(150, due: 1)])
  expect delivered([payday(1, 905, keep: 700)], homes, requests) == [(200, 50)]
  expect delivered([payday(1, 904, keep: 700), payday(8, 900)], homes, requests) == [(150, 0)]
}

test "rounding doesn't spend what's held for a lean payday or a later request" {
  homes = [rounding_to(100, home(5)), home()]
  first = bill(150, due: 1)
  expect delivered([payday(1, 900), payday(8, 0, keep: 695)], homes, [first]) == [(200, 50)]
  expect delivered([payday(1, 900), payday(8, 0, keep: 696)], homes, [first]) == [(150, 0)]
  expect delivered([payday(1, 900), payday(8, 0)], homes, [first, need(696, due: 8, household: 1)])
    == [(150, 0), (696, 0)]
}

test "rounding that costs nothing needs no leftovers" {
  var household = rounding_to(100, home())
  household.tariff.rate = Rate { sent: 1, received: 250 }
  expect delivered([payday(1, 2)], [household], [bill(301, due: 1)]) == [(400, 99)]
}

test "if she can't round every transfer, the earlier payday and the first household come first" {
  homes = List.filled(3, rounding_to(100, home()))
  expect delivered([payday(1, 150), payday(8, 0)], homes, [
    bill(50, due: 8),
    bill(50, due: 1, household: 1),
  ]) == [(100, 50), (50, 0)]

  // The second is passed over, which leaves enough for the third.
  requests = [bill(90, due: 1, household: 2), bill(50, due: 1, household: 1), bill(50, due: 1)]
  expect delivered([payday(1, 250)], homes, requests) == [(100, 50), (50, 0), (100, 10)]
}

test "a transfer stays as it is if the round sum or its price is too large for an amount" {
  paydays = [payday(1, max_amount)]
  var household = rounding_to(max_amount, home())
  expect delivered(paydays, [household], [bill(1, due: 1)]) == [(max_amount, max_amount - 1)]

  household.tariff.rate = Rate { sent: 2, received: 1 }
  expect delivered(paydays, [household], [bill(1, due: 1)]) == [(1, 0)]

  household.tariff.rate = Rate { sent: 1, received: 1000 }
  household.round_to = max_amount - 1
  expect delivered(paydays, [household], [bill(max_amount, due: 1)]) == [(max_amount, 0)]
}

test "rounding changes no request's amount or date, and is done wherever she can afford it" (
  seed: u64,
) {
  width = each(1, default_width)
  for plain in [small_budget(seed), year_budget(seed), repeating_budget(seed)] {
    budget = with_rounding(plain, seed)
    (exact, rounded) = (make_plan(plain, width), make_plan(budget, width))
    expect rounded.plan.promises == exact.plan.promises
    expect rounded.is_exhaustive == exact.is_exhaustive

    sums = model.round_sums(budget, sums_sent(exact.plan))
    expect sums_sent(rounded.plan) == sums
    expect rounded.plan.statements.map(statement => Int(statement.held))
      == model.holdings(budget, sums)
  }
}
