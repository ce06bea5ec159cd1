// Decides who gets what. This is the library's way in.
import ./budget { Budget }
import ./plan { Plan }
import ./scheduler { Scheduler, amount_of, no_search_gave_up }
import ./search { Width }
import ./sharing { keeps_bills }

pub const default_width = 500

// If `is_exhaustive` is false, the budget had too many ways to combine transfers for all of them to
// be tried. The plan still keeps every rule, but a wider search might save a fee and send more.
pub data Proposal { plan: Plan, is_exhaustive: Bool }

// `width` is how many ways of combining transfers are kept in view at once.
pub fn make_plan(budget: Budget, width: Width = default_width) -> Proposal {
  claim identical(result.plan.budget, budget)

  // She's told if any search gave up without trying everything, or if the last one, which settles
  // the fees, was cut short at all.
  claim if result.is_exhaustive { no_search_gave_up() }
  claim if result.is_exhaustive {
    last search.cheapest_timetable returned finding and finding.is_exhaustive
  }

  var scheduler = Scheduler.new(budget, width)
  set_aside_for_bills(edit scheduler)

  spec with_bills = scheduler.plan
  share_the_rest(edit scheduler)
  scheduler.cut_fees()

  // Nothing after the bills were decided has changed what any of them gets.
  prove keeps_bills(scheduler.plan, with_bills)

  Proposal { plan: scheduler.plan, is_exhaustive: scheduler.is_exhaustive }
}

fn set_aside_for_bills(edit scheduler: Scheduler) {
  proved require every promise in scheduler.plan.promises { promise is none }
  claim identical(scheduler.plan.budget, old scheduler.plan.budget)
  claim scheduler.owns_up(old scheduler)

  bills = scheduler.plan.budget.by_priority(:bill)
  for bill in bills { decide_bill(edit scheduler, bill) }
}

fn share_the_rest(edit scheduler: Scheduler) {
  claim keeps_bills(scheduler.plan, old scheduler.plan)
  claim scheduler.owns_up(old scheduler)

  budget = copy scheduler.plan.budget
  needs = budget.by_priority(:flexible)
  var ranks = needs.map(need => budget.requests[need].rank)
  ranks.dedup()
  for rank in ranks {
    sharing.share_among(edit scheduler, needs.filter(need => budget.requests[need].rank == rank))
  }
}

// Funds the bill if it can be paid along with those that are already funded.
fn decide_bill(edit scheduler: Scheduler, bill: Size) {
  // Nothing of a lower priority has any money yet, so it can't be why this bill fails.
  proved require holds_only_bills_ahead(scheduler.plan, bill)
  claim identical(scheduler.plan.budget, old scheduler.plan.budget)
  claim every other in 0..scheduler.plan.promises.size {
    if other != bill {
      amount_of(scheduler.plan.promises[other]) == amount_of((old scheduler.plan.promises)[other])
    }
  }

  _ = scheduler.try_amount(bill, scheduler.plan.budget.requests[bill].amount)
}

spec fn holds_only_bills_ahead(plan: Plan, bill: Size) -> Bool {
  requests = plan.budget.requests
  bill < requests.size and every other in 0..requests.size {
    if plan.promises[other] is not none {
      requests[other].kind == :bill and requests[other].rank <= requests[bill].rank
    }
  }
}
