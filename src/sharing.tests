// What flexible needs get, judged by what the models say that she can afford.
import ./budget { Request }
import ./budget_file
import ./generators {
  costly_budget, crowded, exhaustive_width, repeating_budget, short_budgets, small_budget,
  year_budget,
}
import ./model
import ./planner
import ./samples { amounts_sent, keeping_only, sums_sent }
import ./year_model

// The plan's amounts without the flexible needs that rank below this one.
fn without_lower_ranks(plan: Plan, rank: Int) -> List<Int> {
  List.filled_by(plan.promises.size, at => {
    request = plan.budget.requests[at]
    if request.kind == :flexible and request.rank > rank {
      0
    } else {
      Int(amount_of(plan.promises[at]))
    }
  })
}

// The flexible needs of this rank that get something.
fn sharers(plan: Plan, rank: Int) -> List<Int> {
  model.pecking_order(plan.budget).filter(at => {
    request = plan.budget.requests[at]
    request.kind == :flexible and request.rank == rank and plan.promises[at] is not none
  })
}

// This fraction of a need, or else what it starts from: its small-part limit, or its crumb limit if
// it has less than that.
fn share(plan: Plan, need: Int, numerator: Int, denominator: Int) -> Int {
  (asked, limit) = (plan.budget.requests[need].amount, model.small_part_limit(plan.budget, need))
  start = if amount_of(plan.promises[need]) >= limit {
    limit
  } else {
    model.crumb_limit(plan.budget, need)
  }

  min(asked, max(asked * numerator / denominator, start))
}

// The plan once every rank has had its turn, before what she still holds is shared out.
fn after_turns(budget: Budget, width: Int = exhaustive_width) -> Plan {
  planner.take_turns(budget, width).plan
}

// Each need's part can be sent without the lower ranks, and one more unit, its crumb limit or
// its small-part limit couldn't be.
fn expect_all_that_is_left(plan: Plan, most_left_over: fn(Budget, [Int]) -> Int?) {
  for need, request in plan.budget.requests {
    if request.kind != :flexible { continue }
    var amounts = without_lower_ranks(plan, request.rank)
    expect most_left_over(plan.budget, amounts) is not none

    sent = amounts[need]
    if sent == request.amount { continue }
    for more in [
      1,
      model.crumb_limit(plan.budget, need),
      model.small_part_limit(plan.budget, need),
    ] {
      amounts[need] = max(sent + 1, more)
      expect most_left_over(plan.budget, amounts) is none
    }
  }
}

test "a flexible need gets all that's left by those ahead of it or beside it" (seed: u64) {
  for offset in 0..u64(10) {
    budget = small_budget(seed +% offset)
    for variant in [budget, crowded(budget)] {
      expect_all_that_is_left(after_turns(variant, planner.default_width), model.most_left_over)
    }
  }
}

test "so it does over a whole year" (seed: u64) {
  expect_all_that_is_left(after_turns(crowded(year_budget(seed))), year_model.most_left_over)
}

test "and so does each repeat" (seed: u64) {
  expect_all_that_is_left(after_turns(repeating_budget(seed)), year_model.most_left_over)
}

test "the needs of a rank get their small-part limits in order, and then their crumb limits" (
  seed: u64,
) {
  for offset in 0..u64(10) {
    plan = after_turns(crowded(small_budget(seed +% offset)))
    for rank in 1..=2 {
      var amounts = without_lower_ranks(plan, rank - 1)
      expect_in_order(plan, rank, edit amounts, model.small_part_limit)
      expect_in_order(plan, rank, edit amounts, model.crumb_limit)
    }
  }
}

// Each need of the rank that has nothing in `amounts` gets `part`, if that fits with those ahead.
fn expect_in_order(plan: Plan, rank: Int, edit amounts: List<Int>, part: fn(Budget, Int) -> Int) {
  for need in model.pecking_order(plan.budget) {
    request = plan.budget.requests[need]
    if request.kind != :flexible or request.rank != rank or amounts[need] > 0 { continue }
    amounts[need] = part(plan.budget, need)
    if year_model.most_left_over(plan.budget, amounts) is none { amounts[need] = 0 }
    expect amount_of(plan.promises[need]) >= amounts[need]
  }
}

test "each need gets at least any fraction that its whole rank could have" (seed: u64) {
  for offset in 0..u64(10) {
    plan = after_turns(crowded(small_budget(seed +% offset)))
    for rank in 1..=2 {
      needs = sharers(plan, rank)
      top = needs.map(need => plan.budget.requests[need].amount).max() else continue
      var amounts = without_lower_ranks(plan, rank)
      for level in 1..=top {
        for need in needs { amounts[need] = share(plan, need, level, top) }
        if year_model.most_left_over(plan.budget, amounts) is none { break }
        expect needs.all(need => amount_of(plan.promises[need]) >= amounts[need])
      }
    }
  }
}

// What the need gets, plus what can't be split evenly in its rank: a unit of each need's currency,
// and a cent for rounding its fee.
fn beyond_rounding(plan: Plan, need: Int) -> Int {
  (budget, asked) = (plan.budget, plan.budget.requests[need])
  uneven = sharers(plan, asked.rank).sum(other => {
    rate = budget.households[budget.requests[other].household].tariff.rate
    rate.sent.ceil_div(rate.received) + 1
  })

  rate = budget.households[asked.household].tariff.rate
  amount_of(plan.promises[need]) + (uneven * rate.received).ceil_div(rate.sent)
}

// No need could have more if the others of its rank were held to the same fraction as it.
fn expect_no_favorites(plan: Plan, rank: Int) {
  (budget, needs) = (plan.budget, sharers(plan, rank))
  for need in needs {
    asked = budget.requests[need]
    var amounts = without_lower_ranks(plan, rank)
    more = beyond_rounding(plan, need)
    if more > asked.amount { continue }
    for other in needs {
      amounts[other] = min(amounts[other], share(plan, other, more, asked.amount))
    }

    amounts[need] = more
    expect year_model.most_left_over(budget, amounts) is none
  }
}

test "no need goes short because another of its rank has a larger fraction" (seed: u64) {
  for budget in [small_budget(seed), year_budget(seed)] {
    plan = after_turns(crowded(budget))
    for rank in 1..=2 { expect_no_favorites(plan, rank) }
  }
}

const one_need_stops_rising: Str = embed "cases/one_need_stops_rising.json"

test "needs go on rising when another that's due on the same payday can't" {
  expect_no_favorites(after_turns(budget_file.read(one_need_stops_rising)), rank: 2)
}

// A narrow search can stop a need too soon, so its second try has to come before the lower ranks.
test "dropping the lower needs changes nothing that another gets in its turn, at any width" (
  seed: u64,
) {
  budget = crowded(year_budget(seed))
  higher = keeping_only(budget, is_bill_or_top_need)
  for width in [1, 2, 10] {
    expect amounts_for_bills_and_top_needs(after_turns(budget, width))
      == amounts_for_bills_and_top_needs(after_turns(higher, width))
  }
}

fn is_bill_or_top_need(request: Request) -> Bool { request.kind == :bill or request.rank == 1 }

fn amounts_for_bills_and_top_needs(plan: Plan) -> List<Int> {
  var amounts = List<Int>()
  for at, request in plan.budget.requests {
    if is_bill_or_top_need(request) { amounts.push(amount_of(plan.promises[at])) }
  }

  amounts
}

test "she holds nothing that a short need could have in a transfer that's going anyway" (
  seed: u64,
) {
  width = each(1, planner.default_width)
  for budget in short_budgets(seed) {
    plan = planner.make_plan(budget, width).plan
    for need, request in budget.requests {
      var amounts = amounts_sent(plan)
      if request.kind != :flexible or amounts[need] == request.amount { continue }
      amounts[need] = max(amounts[need] + 1, model.crumb_limit(budget, need))
      expect not model.fits_in_transfers(budget, sums_sent(plan), amounts)
    }
  }
}

test "what she still holds makes no new transfer, moves no request and takes from none" (
  seed: u64,
) {
  width = each(1, planner.default_width)
  for budget in short_budgets(seed) {
    (before, proposal) = (planner.take_turns(budget, width), planner.make_plan(budget, width))
    expect proposal.is_exhaustive == before.is_exhaustive
    expect recipients(proposal.plan) == recipients(before.plan)
    for at, had in before.plan.promises {
      expect amount_of(proposal.plan.promises[at]) >= amount_of(had)
      expect had is none or proposal.plan.promises[at]?.payday == had?.payday
    }
  }
}

fn recipients(plan: Plan) -> List<List<Size>> {
  plan.statements.map(statement => statement.transfers.map(transfer => transfer.household))
}

test "it goes by rank, and within a rank no need goes short for another's larger fraction" (
  seed: u64,
) {
  for offset in 0..u64(20) {
    budget = costly_budget(seed +% offset)
    (before, plan) = (amounts_sent(after_turns(budget)), planner.make_plan(budget).plan)
    for need, asked in budget.requests {
      if asked.kind != :flexible { continue }
      var amounts = amounts_sent(plan)
      for other, request in budget.requests {
        if request.rank > asked.rank { amounts[other] = before[other] }
      }

      amounts[need] = max(amounts[need] + 1, model.crumb_limit(budget, need))
      if amounts[need] > asked.amount { continue }
      expect not model.fits_in_transfers(budget, sums_sent(plan), amounts)

      if plan.promises[need] is none { continue }
      amounts[need] = beyond_rounding(plan, need)
      if amounts[need] > asked.amount { continue }
      for other in sharers(plan, asked.rank).filter(other => other != need) {
        even = share(plan, other, amounts[need], asked.amount)
        amounts[other] = min(amounts[other], max(even, before[other]))
      }

      expect not model.fits_in_transfers(budget, sums_sent(plan), amounts)
    }
  }
}

fn expect_no_loss_to_lower_ranks(budget: Budget, width: Int) {
  higher = keeping_only(budget, is_bill_or_top_need)
  alone = amounts_for_bills_and_top_needs(planner.make_plan(higher, width).plan)
  for at, amount in amounts_for_bills_and_top_needs(planner.make_plan(budget, width).plan) {
    expect amount >= alone[at]
  }
}

test "no need gets less than it would with the lower needs left out, at any width" (seed: u64) {
  width = each(1, 2, planner.default_width)
  for budget in short_budgets(seed) { expect_no_loss_to_lower_ranks(budget, width) }
}

const fees_saved_late: Str = embed "cases/fees_saved_late.json"

test "nor does it when a narrow search only finds lower fees after its rank has been shared" {
  expect_no_loss_to_lower_ranks(budget_file.read(fees_saved_late), width: 1)
}
