// Equal shares, judged by what the models say that she can afford.
import ./model
import ./planner
import ./years

// The plan's amounts without the flexible needs that rank below this one.
fn without_lower_ranks(plan: Plan, rank: Int) -> List<Int> {
  List.filled_by(plan.promises.size, at => {
    request = plan.budget.requests[at]
    if request.kind == :flexible and request.rank > rank {
      0
    } else {
      Int(amount_of(plan.promises[at]))
    }
  })
}

// The flexible needs of this rank that get something.
fn sharers(plan: Plan, rank: Int) -> List<Int> {
  model.pecking_order(plan.budget).filter(at => {
    request = plan.budget.requests[at]
    request.kind == :flexible and request.rank == rank and plan.promises[at] is not none
  })
}

// This fraction of a need, or else the least that's worth sending.
fn share(budget: Budget, need: Int, numerator: Int, denominator: Int) -> Int {
  request = budget.requests[need]
  tariff = budget.households[request.household].tariff
  least = (tariff.flat_fee * tariff.rate.received).ceil_div(tariff.rate.sent)
  min(request.amount, max(request.amount * numerator / denominator, max(least, 1)))
}

// Makes most of the requests flexible, and of two ranks, so that many have to share.
fn crowded(budget: Budget) -> Budget {
  requests = List.filled_by(budget.requests.size, at => {
    request = budget.requests[at]
    Request {
      ..request,
      kind: if at % 4 == 0 { :bill } else { :flexible },
      rank: 1 + request.rank / 3,
    }
  })

  Budget.new(budget.currency, budget.paydays, budget.households, requests)
}

fn planned(budget: Budget) -> Plan { planner.make_plan(budget, years.exhaustive_width).plan }

test "each need gets at least any fraction that its whole rank could have" (seed: u64) {
  for offset in 0..u64(10) {
    plan = planned(crowded(model.small_budget(seed +% offset)))
    for rank in 1..=2 {
      needs = sharers(plan, rank)
      top = needs.map(need => plan.budget.requests[need].amount).max() else continue
      var amounts = without_lower_ranks(plan, rank)
      for level in 1..=top {
        for need in needs { amounts[need] = share(plan.budget, need, level, top) }
        if years.most_left_over(plan.budget, amounts) is none { break }
        expect needs.all(need => amount_of(plan.promises[need]) >= amounts[need])
      }
    }
  }
}

// No need could have more if the others of its rank were held to the same fraction as it. The
// margin is what can't be split evenly: a unit of each need's currency, and a cent for rounding its
// fee.
fn expect_no_favorites(plan: Plan, rank: Int) {
  (budget, needs) = (plan.budget, sharers(plan, rank))
  uneven = needs.sum(need => {
    rate = budget.households[budget.requests[need].household].tariff.rate
    rate.sent.ceil_div(rate.received) + 1
  })

  for need in needs {
    asked = budget.requests[need]
    rate = budget.households[asked.household].tariff.rate
    var amounts = without_lower_ranks(plan, rank)
    more = amounts[need] + (uneven * rate.received).ceil_div(rate.sent)
    if more > asked.amount { continue }
    for other in needs {
      amounts[other] = min(amounts[other], share(budget, other, more, asked.amount))
    }

    amounts[need] = more
    expect years.most_left_over(budget, amounts) is none
  }
}

test "no need goes short because another of its rank has a larger fraction" (seed: u64) {
  for budget in [model.small_budget(seed), years.year_budget(seed)] {
    plan = planned(crowded(budget))
    for rank in 1..=2 { expect_no_favorites(plan, rank) }
  }
}

test "needs go on rising when another that's due on the same payday can't" {
  expect_no_favorites(planned(crowded(years.year_budget(17770517507418969680))), rank: 2)
}

// A narrow search can stop a need too soon, so its second try has to come before the lower ranks.
test "dropping the lower needs changes no other request's amount, at any width" (seed: u64) {
  budget = crowded(years.year_budget(seed))
  requests = budget.requests.filter(request => is_above_rank_2(request))
  higher = Budget.new(budget.currency, budget.paydays, budget.households, requests)
  for width in [1, 2, 10] {
    expect amounts_above_rank_2(planner.make_plan(budget, width).plan)
      == amounts_above_rank_2(planner.make_plan(higher, width).plan)
  }
}

fn is_above_rank_2(request: Request) -> Bool { request.kind == :bill or request.rank == 1 }

fn amounts_above_rank_2(plan: Plan) -> List<Int> {
  var amounts = List<Int>()
  for at, request in plan.budget.requests {
    if is_above_rank_2(request) { amounts.push(amount_of(plan.promises[at])) }
  }

  amounts
}
