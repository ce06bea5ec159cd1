// Makes a plan in stages: the bills, the flexible needs, the cheapest transfers, the money that she
// still holds, and then rounding. The bills are decided here.
import ./budget { Budget }
import ./money { Amount }
import ./plan { Plan, is_rounded_where_affordable }
import ./scheduler { Scheduler, amount_of, fits_on_last_paydays, no_search_gave_up }
import ./search { Width }
import ./sharing { keeps_bills }

pub const default_width = 500

// If `is_exhaustive` is false, the budget had too many ways to combine transfers for all of them to
// be tried. The plan still keeps every rule, but a wider search might save a fee and send more.
pub data Proposal { plan: Plan, is_exhaustive: Bool }

// `width` is how many ways of combining transfers are kept in view at once.
pub fn make_plan(budget: Budget, width: Width = default_width) -> Proposal {
  claim identical(result.plan.budget, budget)
  claim every request in 0..budget.requests.size { had_its_chance(result.plan, request) }
  claim is_rounded_where_affordable(result.plan)

  // She's told if any search gave up without trying everything, or if the last one, which settles
  // the fees, was cut short at all.
  claim if result.is_exhaustive { no_search_gave_up() }
  claim if result.is_exhaustive {
    last search.cheapest_timetable returned finding and finding.is_exhaustive
  }

  var scheduler = take_turns(budget, width)

  spec after_turns = scheduler.plan
  sharing.share_held_money(edit scheduler)

  // This comes last, so that it has no say in what a request gets, or when.
  var made = scheduler.plan
  made.round_up()

  prove every request in 0..budget.requests.size { had_its_chance(made, request) } by {
    only_those_ahead_matter(made, after_turns, request)
  }

  Proposal { plan: made, is_exhaustive: scheduler.is_exhaustive }
}

// Gives the bills their turn and then each rank of needs, and settles which transfers to make.
pub fn take_turns(budget: Budget, width: Width) -> Scheduler {
  claim identical(result.plan.budget, budget)
  claim every request in 0..budget.requests.size { had_its_chance(result.plan, request) }
  claim if result.is_exhaustive { no_search_gave_up() }
  claim if result.is_exhaustive {
    last search.cheapest_timetable returned finding and finding.is_exhaustive
  }

  var scheduler = Scheduler.new(budget, width)
  set_aside_for_bills(edit scheduler)

  spec with_bills = scheduler.plan
  sharing.share_what_bills_leave(edit scheduler)
  scheduler.cut_fees()

  // Nothing after the bills were decided has changed what any of them gets.
  prove keeps_bills(scheduler.plan, with_bills)
  prove every request in 0..budget.requests.size { had_its_chance(scheduler.plan, request) } by {
    only_those_ahead_matter(scheduler.plan, with_bills, request)
  }

  scheduler
}

fn set_aside_for_bills(edit scheduler: Scheduler) {
  proved require every promise in scheduler.plan.promises { promise is none }
  claim identical(scheduler.plan.budget, old scheduler.plan.budget)
  claim scheduler.owns_up(old scheduler)
  claim every request in 0..scheduler.plan.promises.size { had_its_chance(scheduler.plan, request) }

  bills = scheduler.plan.budget.by_priority(:bill)
  for turn, bill in bills {
    // A later bill isn't ahead of an earlier one, so it can't reopen that one's case.
    invariant every done in 0..turn { had_its_chance(scheduler.plan, bills[done]) }

    spec before = scheduler.plan
    decide_bill(edit scheduler, bill)
    prove every done in 0..turn { had_its_chance(scheduler.plan, bills[done]) } by {
      only_those_ahead_matter(scheduler.plan, before, bills[done])
    }
  }
}

// Funds the bill if it can be paid along with those that are already funded.
fn decide_bill(edit scheduler: Scheduler, bill: Size) {
  // Nothing of a lower priority has any money yet, so it can't be why this bill fails.
  proved require holds_only_bills_ahead(scheduler.plan, bill)
  claim identical(scheduler.plan.budget, old scheduler.plan.budget)
  claim every other in 0..scheduler.plan.promises.size {
    if other != bill {
      amount_of(scheduler.plan.promises[other]) == amount_of((old scheduler.plan.promises)[other])
    }
  }

  claim had_its_chance(scheduler.plan, bill)

  spec before = scheduler.plan
  _ = scheduler.try_amount(bill, scheduler.plan.budget.requests[bill].amount, :any_found)
  prove with_those_ahead(scheduler.plan, bill)
    == before.promises
      .map(promise => amount_of(promise))
      .with_item_at(bill, before.budget.requests[bill].amount)
}

spec fn holds_only_bills_ahead(plan: Plan, bill: Size) -> Bool {
  requests = plan.budget.requests
  bill < requests.size and every other in 0..requests.size {
    if plan.promises[other] is not none {
      requests[other].kind == :bill
        and requests[other].rank <= requests[bill].rank
        and plan.budget.is_ahead(other, bill)
    }
  }
}

// At any width, a bill is unmet only if she couldn't pay it and the funded bills ahead of it, each
// on its last payday. Nothing of a lower priority comes into that.
spec fn had_its_chance(plan: Plan, request: Int) -> Bool {
  0 <= request < plan.promises.size
    and if plan.budget.requests[request].kind == :bill and plan.promises[request] is none {
      not fits_on_last_paydays(plan.budget, with_those_ahead(plan, request))
    }
}

// For each request: all that it asks for if it's this bill, what it gets if it's ahead, or else 0.
spec fn with_those_ahead(plan: Plan, bill: Int) -> [Amount] {
  range_list(0, plan.promises.size).map(at => amount_beside(plan, at, bill))
}

spec fn amount_beside(plan: Plan, request: Int, bill: Int) -> Amount {
  asked = plan.budget.requests.get(request) else return 0
  if request == bill { return asked.amount }
  if plan.budget.is_ahead(request, bill) { amount_of(plan.promises[request]) } else { 0 }
}

proof fn only_those_ahead_matter(now: Plan, before: Plan, bill: Int) {
  require identical(now.budget, before.budget), had_its_chance(before, bill)
  require if now.budget.requests[bill].kind == :bill {
    every at in 0..now.promises.size {
      if at == bill or now.budget.is_ahead(at, bill) {
        amount_of(now.promises[at]) == amount_of(before.promises[at])
      }
    }
  }

  claim had_its_chance(now, bill)

  prove if now.budget.requests[bill].kind == :bill {
    with_those_ahead(now, bill) == with_those_ahead(before, bill)
  }
}
