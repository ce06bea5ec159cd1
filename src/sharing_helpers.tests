// What the tests of sharing and of held money both need to judge a share.
import ./budget { Budget }
import ./generators { exhaustive_width }
import ./model
import ./plan { Plan }
import ./planner
import ./scheduler { amount_of }

// The plan once every rank has had its turn, before what she still holds is shared out.
pub fn after_turns(budget: Budget, width: Int = exhaustive_width) -> Plan {
  planner.take_turns(budget, width).plan
}

// The flexible needs of this rank that get something.
pub fn sharers(plan: Plan, rank: Int) -> List<Int> {
  model.pecking_order(plan.budget).filter(at => {
    request = plan.budget.requests[at]
    request.kind == :flexible and request.rank == rank and plan.promises[at] is not none
  })
}

// This fraction of a need, or else what it starts from: its small-part limit, or its crumb limit if
// it has less than that.
pub fn share(plan: Plan, need: Int, numerator: Int, denominator: Int) -> Int {
  (asked, limit) = (plan.budget.requests[need].amount, model.small_part_limit(plan.budget, need))
  start = if amount_of(plan.promises[need]) >= limit {
    limit
  } else {
    model.crumb_limit(plan.budget, need)
  }

  min(asked, max(asked * numerator / denominator, start))
}

// What the need gets, plus what can't be split evenly in its rank: a unit of each need's currency,
// and a cent for rounding its fee.
pub fn beyond_rounding(plan: Plan, need: Int) -> Int {
  (budget, asked) = (plan.budget, plan.budget.requests[need])
  uneven = sharers(plan, asked.rank).sum(other => {
    rate = budget.households[budget.requests[other].household].tariff.rate
    rate.sent.ceil_div(rate.received) + 1
  })

  rate = budget.households[asked.household].tariff.rate
  amount_of(plan.promises[need]) + (uneven * rate.received).ceil_div(rate.sent)
}
