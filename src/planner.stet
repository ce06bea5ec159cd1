// Decides who gets what. This is the library's way in.
import ./budget { Budget, Kind }
import ./plan { Plan }
import ./scheduler { Scheduler }

pub fn make_plan(budget: Budget) -> Plan {
  claim identical(result.budget, budget)

  var scheduler = Scheduler.new(budget)
  bills = by_priority(budget, :bill)
  for at, bill in bills {
    invariant identical(scheduler.plan.budget, budget)
    invariant every other in 0..budget.requests.size {
      if scheduler.plan.promises[other] is not none { bills[..at].has(other) }
    }

    decide_bill(edit scheduler, bill)
  }

  scheduler.plan
}

// Within a rank, what's due sooner comes first, and then what she listed first.
fn by_priority(budget: Budget, kind: Kind) -> List<Size> {
  claim every at in result {
    at < budget.requests.size and budget.requests[at].kind == kind
  }

  claim every later in 0..result.size {
    every earlier in 0..later {
      budget.requests[result[earlier]].rank <= budget.requests[result[later]].rank
    }
  }

  var positions = List<Size>()
  for at, request in budget.requests {
    if request.kind == kind { positions.push(at) }
  }

  positions.sorted_by(at => (budget.requests[at].rank, budget.requests[at].due.day_number()))
}

// Funds the bill if it can be paid along with those that are already funded.
fn decide_bill(edit scheduler: Scheduler, bill: Size) {
  // Nothing of a lower priority has any money yet, so it can't be why this bill fails.
  proved require holds_only_bills_ahead(scheduler.plan, bill)
  claim identical(scheduler.plan.budget, old scheduler.plan.budget)
  claim every other in 0..scheduler.plan.promises.size {
    if other != bill {
      (scheduler.plan.promises[other] is none) == ((old scheduler.plan.promises)[other] is none)
    }
  }

  var amounts = scheduler.amounts()
  amounts[bill] = scheduler.plan.budget.requests[bill].amount
  _ = scheduler.try_amounts(amounts)
}

spec fn holds_only_bills_ahead(plan: Plan, bill: Size) -> Bool {
  requests = plan.budget.requests
  bill < requests.size and every other in 0..requests.size {
    if plan.promises[other] is not none {
      requests[other].kind == :bill and requests[other].rank <= requests[bill].rank
    }
  }
}
