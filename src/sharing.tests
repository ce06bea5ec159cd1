// What flexible needs get in their ranks' turns. Examples come first, and then generated budgets,
// judged by what the models say that she can afford.
import ./budget { Request }
import ./budget_file
import ./generators { crowded, repeating_budget, short_budgets, small_budget, year_budget }
import ./model
import ./planner
import ./samples { answers, bill, day, home, keeping_only, need, payday }
import ./sharing_helpers { after_turns, beyond_rounding, share, sharers }
import ./year_model

test "bills are set aside first, and flexible needs get the rest by rank" {
  requests = [
    need(30_00, due: 1, rank: 1),
    need(90_00, due: 1, rank: 2),
    bill(40_00, due: 1, rank: 3),
    need(9_00, due: 1, rank: 4),
  ]
  expect answers([payday(1, 100_00)], [home(5_00)], requests)
    == [:in_full(day(1)), :in_part(25_00, day(1)), :in_full(day(1)), :no_money]
}

test "needs of one rank get the same fraction, after each household's fee" {
  requests = [need(200_00, due: 1), need(100_00, due: 1, household: 1)]
  expect answers([payday(1, 100_00)], [home(5_00), home(5_00)], requests)
    == [:in_part(60_00, day(1)), :in_part(30_00, day(1))]
}

test "a cent that can't be split goes to the first in line" {
  expect answers([payday(1, 11_01)], [home()], [need(50_00, due: 1), need(50_00, due: 1)])
    == [:in_part(5_51, day(1)), :in_part(5_50, day(1))]
}

test "a need that's due early doesn't hold down the others of its rank" {
  requests = [need(100_00, due: 1), need(100_00, due: 8), need(200_00, due: 8)]
  expect answers([payday(1, 10_00), payday(8, 150_00)], [home()], requests)
    == [:in_part(10_00, day(1)), :in_part(50_00, day(8)), :in_part(100_00, day(8))]
}

// The last need rides with the bill, and she can't afford a transfer of its own to send it more.
test "a need that's held down by a fee doesn't stop the others from sharing evenly" {
  requests = [
    bill(10_00, due: 1),
    need(100_00, due: 8, household: 1),
    need(100_00, due: 8, household: 1),
    need(100_00, due: 15),
  ]
  expect answers(
    [payday(1, 40_00), payday(8, 49_00), payday(15, 0)],
    [home(10_00), home()],
    requests,
  ) == [:in_full(day(1)), :in_part(24_50, day(8)), :in_part(24_50, day(8)), :in_part(20_00, day(1))]
}

test "if there isn't 100 cents for each need of a rank, the first in line share it all" {
  requests = [need(9_00, due: 2), need(9_00, due: 2), need(9_00, due: 1), bill(10_00, due: 1)]
  fee = each(0, 5_00)
  expect answers([payday(1, fee + 12_50)], [home(fee)], requests)
    == [:in_part(1_25, day(1)), :no_money, :in_part(1_25, day(1)), :in_full(day(1))]
}

// The bill goes early to carry the first need's part, which leaves nothing on the first payday. The
// last need can carry that part instead.
test "a need gets its small-part limit if a later one of its rank frees the money for it" {
  requests = [
    bill(100_00, due: 8),
    need(60_00, due: 1),
    need(50_00, due: 1, rank: 2, household: 1),
    need(1_00, due: 1, rank: 2),
  ]
  expect answers([payday(1, 130_00), payday(8, 40_00)], [home(25_00), home(5_00)], requests)
    == [:in_full(day(8)), :in_part(5_00, day(1)), :in_part(9_00, day(1)), :in_full(day(1))]
}

// For the same fees, the last need and the bill could go on the second payday, without the part.
test "a small part isn't left alone when a lower rank's transfer could take its bill away" {
  requests = [bill(100_00, due: 15), need(60_00, due: 1), need(1_00, due: 8, rank: 2)]
  expect answers([payday(1, 130_00), payday(8, 40_00), payday(15, 0)], [home(25_00)], requests)
    == [:in_full(day(15)), :in_part(19_00, day(1)), :in_full(day(1))]
}

// The plan's amounts without the flexible needs that rank below this one.
fn without_lower_ranks(plan: Plan, rank: Int) -> List<Int> {
  List.filled_by(plan.promises.size, at => {
    request = plan.budget.requests[at]
    if request.kind == :flexible and request.rank > rank {
      0
    } else {
      Int(amount_of(plan.promises[at]))
    }
  })
}

// Each need's part can be sent without the lower ranks, and one more unit, its crumb limit or
// its small-part limit couldn't be.
fn expect_all_that_is_left(plan: Plan, most_left_over: fn(Budget, [Int]) -> Int?) {
  for need, request in plan.budget.requests {
    if request.kind != :flexible { continue }
    var amounts = without_lower_ranks(plan, request.rank)
    expect most_left_over(plan.budget, amounts) is not none

    sent = amounts[need]
    if sent == request.amount { continue }
    for more in [
      1,
      model.crumb_limit(plan.budget, need),
      model.small_part_limit(plan.budget, need),
    ] {
      amounts[need] = max(sent + 1, more)
      expect most_left_over(plan.budget, amounts) is none
    }
  }
}

test "a flexible need gets all that's left by those ahead of it or beside it" (seed: u64) {
  for offset in 0..u64(10) {
    budget = small_budget(seed +% offset)
    for variant in [budget, crowded(budget)] {
      expect_all_that_is_left(after_turns(variant, planner.default_width), model.most_left_over)
    }
  }
}

test "over a year, a need gets all that's left by those ahead of it or beside it" (seed: u64) {
  expect_all_that_is_left(after_turns(crowded(year_budget(seed))), year_model.most_left_over)
}

test "each repeat of a need gets all that's left by those ahead of it or beside it" (seed: u64) {
  expect_all_that_is_left(after_turns(repeating_budget(seed)), year_model.most_left_over)
}

test "the needs of a rank get their small-part limits in order, and then their crumb limits" (
  seed: u64,
) {
  for offset in 0..u64(10) {
    plan = after_turns(crowded(small_budget(seed +% offset)))
    for rank in 1..=2 {
      var amounts = without_lower_ranks(plan, rank - 1)
      expect_in_order(plan, rank, edit amounts, model.small_part_limit)
      expect_in_order(plan, rank, edit amounts, model.crumb_limit)
    }
  }
}

// Each need of the rank that has nothing in `amounts` gets `part`, if that fits with those ahead.
fn expect_in_order(plan: Plan, rank: Int, edit amounts: List<Int>, part: fn(Budget, Int) -> Int) {
  for need in model.pecking_order(plan.budget) {
    request = plan.budget.requests[need]
    if request.kind != :flexible or request.rank != rank or amounts[need] > 0 { continue }
    amounts[need] = part(plan.budget, need)
    if year_model.most_left_over(plan.budget, amounts) is none { amounts[need] = 0 }
    expect amount_of(plan.promises[need]) >= amounts[need]
  }
}

test "each need gets at least any fraction that its whole rank could have" (seed: u64) {
  for offset in 0..u64(10) {
    plan = after_turns(crowded(small_budget(seed +% offset)))
    for rank in 1..=2 {
      needs = sharers(plan, rank)
      top = needs.map(need => plan.budget.requests[need].amount).max() else continue
      var amounts = without_lower_ranks(plan, rank)
      for level in 1..=top {
        for need in needs { amounts[need] = share(plan, need, level, top) }
        if year_model.most_left_over(plan.budget, amounts) is none { break }
        expect needs.all(need => amount_of(plan.promises[need]) >= amounts[need])
      }
    }
  }
}

// No need could have more if the others of its rank were held to the same fraction as it.
fn expect_no_favorites(plan: Plan, rank: Int) {
  (budget, needs) = (plan.budget, sharers(plan, rank))
  for need in needs {
    asked = budget.requests[need]
    var amounts = without_lower_ranks(plan, rank)
    more = beyond_rounding(plan, need)
    if more > asked.amount { continue }
    for other in needs {
      amounts[other] = min(amounts[other], share(plan, other, more, asked.amount))
    }

    amounts[need] = more
    expect year_model.most_left_over(budget, amounts) is none
  }
}

test "no need goes short because another of its rank has a larger fraction" (seed: u64) {
  for budget in [small_budget(seed), year_budget(seed)] {
    plan = after_turns(crowded(budget))
    for rank in 1..=2 { expect_no_favorites(plan, rank) }
  }
}

const one_need_stops_rising: Str = embed "cases/one_need_stops_rising.json"

test "needs go on rising when another that's due on the same payday can't" {
  expect_no_favorites(after_turns(budget_file.read(one_need_stops_rising)), rank: 2)
}

// A narrow search can stop a need too soon, so its second try has to come before the lower ranks.
test "dropping the lower needs changes nothing that another gets in its turn, at any width" (
  seed: u64,
) {
  budget = crowded(year_budget(seed))
  higher = keeping_only(budget, is_bill_or_top_need)
  for width in [1, 2, 10] {
    expect amounts_for_bills_and_top_needs(after_turns(budget, width))
      == amounts_for_bills_and_top_needs(after_turns(higher, width))
  }
}

fn is_bill_or_top_need(request: Request) -> Bool { request.kind == :bill or request.rank == 1 }

fn amounts_for_bills_and_top_needs(plan: Plan) -> List<Int> {
  var amounts = List<Int>()
  for at, request in plan.budget.requests {
    if is_bill_or_top_need(request) { amounts.push(amount_of(plan.promises[at])) }
  }

  amounts
}

fn expect_no_loss_to_lower_ranks(budget: Budget, width: Int) {
  higher = keeping_only(budget, is_bill_or_top_need)
  alone = amounts_for_bills_and_top_needs(planner.make_plan(higher, width).plan)
  for at, amount in amounts_for_bills_and_top_needs(planner.make_plan(budget, width).plan) {
    expect amount >= alone[at]
  }
}

test "no need gets less than it would with the lower needs left out, at any width" (seed: u64) {
  width = each(1, 2, planner.default_width)
  for budget in short_budgets(seed) { expect_no_loss_to_lower_ranks(budget, width) }
}

const fees_saved_late: Str = embed "cases/fees_saved_late.json"

test "a need loses nothing to a lower rank when a narrow search saves fees after its turn" {
  expect_no_loss_to_lower_ranks(budget_file.read(fees_saved_late), width: 1)
}
