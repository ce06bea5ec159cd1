// Finds paydays for the amounts that the planner wants to send.
import ./budget { Budget }
import ./ledger { Promise }
import ./money { Amount }
import ./plan { Plan }
import ./timetable { Timetable }

// `last_chances` is `Budget.last_chance` for each request.
pub type Scheduler { pub readonly plan: Plan, last_chances: List<Size?> }

pub fn Scheduler.new(budget: Budget) -> Scheduler {
  claim identical(result.plan.budget, budget)
  claim every promise in result.plan.promises { promise is none }

  Scheduler {
    plan: Plan.empty(budget),
    last_chances: budget.requests.map(request => budget.last_chance(request)),
  }
}

pub fn amount_of(promise: Promise?) -> Amount { promise?.amount else 0 }

// What the plan now sends for each request.
pub fn Scheduler.amounts(self) -> List<Amount> { @plan.promises.map(promise => amount_of(promise)) }

// Changes the plan to send these amounts, one for each request, if there's a way to afford them.
pub fn Scheduler.try_amounts(edit self, amounts: [Amount]) -> Bool {
  require amounts.size == @plan.promises.size
  claim identical(@plan.budget, old @plan.budget)
  claim if result { sends(@plan, amounts) } else { identical(@plan, old @plan) }

  // The transfers that are already planned cost no more fees.
  var timetable = @current_timetable()
  if @try_timetable(amounts, timetable) { return true }

  for at, request in @plan.budget.requests {
    if amounts[at] == amount_of(@plan.promises[at]) { continue }
    timetable.add(request.household, @last_chances[at] else return false)
  }

  @try_timetable(amounts, timetable)
}

pub spec fn sends(plan: Plan, amounts: [Amount]) -> Bool {
  amounts.size == plan.promises.size
    and every at in 0..amounts.size { amount_of(plan.promises[at]) == amounts[at] }
}

fn Scheduler.current_timetable(self) -> Timetable {
  var timetable = Timetable.new(@plan.budget.households.size)
  for payday, statement in @plan.statements {
    for transfer in statement.transfers { timetable.add(transfer.household, payday) }
  }

  timetable
}

fn Scheduler.try_timetable(edit self, amounts: [Amount], timetable: Timetable) -> Bool {
  require amounts.size == @plan.promises.size
  claim identical(@plan.budget, old @plan.budget)
  claim if result { sends(@plan, amounts) } else { identical(@plan, old @plan) }

  var promises = List<Promise?>.filled(amounts.size, none)
  for at, amount in amounts {
    if amount == 0 { continue }
    household = @plan.budget.requests[at].household
    last_chance = @last_chances[at] else return false
    payday = timetable.last_transfer(household, last_chance) else return false
    promises[at] = Promise { household, payday, amount }
  }

  @plan.revise(promises)
}
