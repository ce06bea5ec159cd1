// All that changes in sharing once a search has been cut short. Until then, a search is made
// wherever one could help. Afterward the plan can't be called the best anyway, so there are fewer
// searches for single needs, and fees are cut after each rank's turn.
//
// Needs still get a search when they rise together, and for the amounts that they start from.
import ./scheduler { Routes, Scheduler }

// The routes for raising one need by itself. There may be hundreds to try one by one, and a search
// seldom finds more for just one, so they go without.
pub fn routes_for_one(scheduler: Scheduler, routes: Routes) -> Routes {
  if routes == :any_found and not scheduler.is_exhaustive { :obvious } else { routes }
}

// The routes for a need's last try, with the `waiting` ones of its rank still to have theirs. The
// last for each household can draw on the most paydays, so that one is always worth a search.
pub fn routes_for_last_try(
  scheduler: Scheduler,
  need: Size,
  waiting: [Size],
  routes: Routes,
) -> Routes {
  requests = scheduler.plan.budget.requests
  is_last = waiting.all(other => requests[other].household != requests[need].household)
  if is_last { routes } else { routes_for_one(scheduler, routes) }
}

// Cutting the fees may still free money that a rank's turn missed. Its needs would get that if
// theirs were the last rank, so they have to get it before a lower rank can.
pub fn should_share_saved_fees(scheduler: Scheduler) -> Bool { not scheduler.is_exhaustive }
