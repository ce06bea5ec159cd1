// Finds paydays for the amounts that the planner wants to send.
import ./budget { Budget }
import ./ledger { Promise, held_before }
import ./money { Amount }
import ./plan { Plan, is_possible }
import ./search { Demand, Width }
import ./timetable { Timetable }

// Which transfers a change may use.
pub type Routes =
  | planned    // only those that the plan already makes
  | obvious    // those, and ones on the last paydays that are in time
  | any_found  // any that a search finds

pub type Scheduler {
  pub readonly plan: Plan,
  pub readonly is_exhaustive: Bool = true,  // No answer has rested on a search that was cut short.
  first_chances: List<Size>,                // `Budget.first_chance` for each request
  last_chances: List<Size?>,                // `Budget.last_chance` for each request
  width: Width,
}
  claim @last_chances.size == @plan.budget.requests.size
  claim every at, request in @plan.budget.requests {
    if @last_chances[at] is some(payday) {
      payday == @plan.budget.last_payday(request)
    } else {
      @plan.budget.last_payday(request) == -1
    }
  }
  claim every pub method { @owns_up(old self) }

// Each search so far has either found a timetable or tried them all.
pub spec fn no_search_gave_up() -> Bool {
  every search.cheapest_timetable returned finding {
    finding.timetable is not none or finding.is_exhaustive
  }
}

// A search that gives up clears `is_exhaustive`, and nothing sets it again.
pub spec fn Scheduler.owns_up(self, before: Scheduler) -> Bool {
  if @is_exhaustive { before.is_exhaustive and no_search_gave_up() } else { true }
}

pub spec fn searches_only_if_allowed(routes: Routes) -> Bool {
  routes == :any_found or search.cheapest_timetable never called
}

pub fn Scheduler.new(budget: Budget, width: Width) -> Scheduler {
  claim identical(result.plan.budget, budget)
  claim every promise in result.plan.promises { promise is none }

  Scheduler {
    plan: Plan.empty(budget),
    first_chances: budget.requests.map(request => budget.first_chance(request)),
    last_chances: budget.requests.map(request => budget.last_chance(request)),
    width,
  }
}

pub fn amount_of(promise: Promise?) -> Amount { promise?.amount else 0 }

// What the plan now sends for each request.
pub fn Scheduler.amounts(self) -> List<Amount> { @plan.promises.map(promise => amount_of(promise)) }

// Each amount leaves on the last payday that's in time for it. If there's no such payday it's given
// the first, which makes these promises impossible.
pub spec fn on_last_paydays(budget: Budget, amounts: [Amount]) -> [Promise?] {
  range_list(0, budget.requests.size).map(at => last_minute(budget, at, amounts.get(at) else 0))
}

spec fn last_minute(budget: Budget, request: Int, amount: Amount) -> Promise? {
  asked = try budget.requests.get(request)
  if amount == 0 { return none }
  Promise { household: asked.household, payday: max(budget.last_payday(asked), 0), amount }
}

// She can send these amounts without sending anything early to save a fee.
pub spec fn fits_on_last_paydays(budget: Budget, amounts: [Amount]) -> Bool {
  is_possible(budget, on_last_paydays(budget, amounts))
}

// For a request that has been given an amount.
fn Scheduler.last_chance(self, request: Size) -> Size {
  @last_chances[request] else panic("only a request that can be reached in time has an amount")
}

// Changes what the plan sends for one request, if there's a way to afford it.
pub fn Scheduler.try_amount(edit self, request: Size, amount: Amount, routes: Routes) -> Bool {
  require request < @plan.promises.size
  claim searches_only_if_allowed(routes)
  claim identical(@plan.budget, old @plan.budget)
  claim every other in 0..@plan.promises.size {
    if other != request {
      amount_of(@plan.promises[other]) == amount_of((old @plan.promises)[other])
    }
  }

  spec wanted =
    (old @plan.promises).map(promise => amount_of(promise)).with_item_at(request, amount)
  claim if result {
    amount_of(@plan.promises[request]) == amount
  } else {
    routes == :planned or not fits_on_last_paydays(@plan.budget, wanted)
  }

  var amounts = @amounts()
  amounts[request] = amount
  @try_amounts(amounts, routes)
}

// Changes the plan to send these amounts, one for each request, if there's a way to afford them.
pub fn Scheduler.try_amounts(edit self, amounts: [Amount], routes: Routes) -> Bool {
  require amounts.size == @plan.promises.size
  claim identical(@plan.budget, old @plan.budget)
  claim if result { sends(@plan, amounts) } else { identical(@plan, old @plan) }
  claim result or routes == :planned or not fits_on_last_paydays(@plan.budget, amounts)
  claim searches_only_if_allowed(routes)

  if amounts == @amounts() { return true }

  // First try the transfers that are already planned, and then one more for each changed request.
  // That's quick, and means that a search which is cut short can't refuse what's plainly
  // affordable.
  var timetable = @current_timetable()
  if @try_timetable(amounts, timetable) { return true }
  if routes == :planned { return false }

  for at, request in @plan.budget.requests {
    if amounts[at] == amount_of(@plan.promises[at]) { continue }
    timetable.add(request.household, @last_chances[at] else return false)
  }

  if @try_timetable(amounts, timetable) { return true }
  if routes == :obvious { return @try_last_paydays(amounts) }

  finding = search.cheapest_timetable(@plan.budget, @demands(amounts), @width)
  if finding.timetable is some(found) and @try_timetable(amounts, found) { return true }
  if not finding.is_exhaustive { @is_exhaustive = false }

  // A narrow search favors saving fees, so it may have dropped the way that sends nothing early.
  @try_last_paydays(amounts)
}

// Sends the same amounts for the least in fees.
pub fn Scheduler.cut_fees(edit self) {
  claim identical(@plan.budget, old @plan.budget)
  claim every at in 0..@plan.promises.size {
    amount_of(@plan.promises[at]) == amount_of((old @plan.promises)[at])
  }

  claim left_over(@plan) >= left_over(old @plan)
  claim if @is_exhaustive {
    last search.cheapest_timetable returned finding and finding.is_exhaustive
  }

  amounts = @amounts()
  finding = search.cheapest_timetable(@plan.budget, @demands(amounts), @width)
  if not finding.is_exhaustive { @is_exhaustive = false }
  timetable = finding.timetable else return

  // A search that was cut short may have done worse than the plan that she has.
  before = copy @plan
  if @try_timetable(amounts, timetable) and @plan.totals().left_over < before.totals().left_over {
    @plan = before
  }
}

spec fn left_over(plan: Plan) -> Int { held_before(plan.statements, plan.statements.size) }

fn Scheduler.demands(self, amounts: [Amount]) -> List<Demand> {
  var demands = List<Demand>()
  for at, amount in amounts {
    if amount == 0 { continue }
    request = @plan.budget.requests[at]
    demands.push(Demand {
      household: request.household,
      first_chance: @first_chances[at],
      last_chance: @last_chance(at),
      amount,
      is_small_part: @plan.budget.is_small_part(request, amount),
    })
  }

  demands
}

pub spec fn sends(plan: Plan, amounts: [Amount]) -> Bool {
  amounts.size == plan.promises.size
    and every at in 0..amounts.size { amount_of(plan.promises[at]) == amounts[at] }
}

fn Scheduler.current_timetable(self) -> Timetable {
  var timetable = Timetable.new(@plan.budget.households.size)
  for payday, statement in @plan.statements {
    for transfer in statement.transfers { timetable.add(transfer.household, payday) }
  }

  timetable
}

fn Scheduler.try_timetable(edit self, amounts: [Amount], timetable: Timetable) -> Bool {
  require amounts.size == @plan.promises.size
  claim identical(@plan.budget, old @plan.budget)
  claim if result { sends(@plan, amounts) } else { identical(@plan, old @plan) }

  var promises = List<Promise?>.filled(amounts.size, none)
  for at, amount in amounts {
    if amount == 0 { continue }
    household = @plan.budget.requests[at].household
    last_chance = @last_chances[at] else return false
    payday = timetable.last_transfer(household, last_chance) else return false
    promises[at] = Promise { household, payday, amount }
  }

  @plan.revise(promises)
}

fn Scheduler.try_last_paydays(edit self, amounts: [Amount]) -> Bool {
  require amounts.size == @plan.promises.size
  claim identical(@plan.budget, old @plan.budget)
  claim if result { sends(@plan, amounts) } else { identical(@plan, old @plan) }
  claim result == fits_on_last_paydays(@plan.budget, amounts)

  var promises = List<Promise?>.filled(amounts.size, none)
  for at, amount in amounts {
    invariant every done in 0..at {
      promises[done] == last_minute(@plan.budget, done, amounts[done])
    }

    if amount == 0 { continue }
    payday = @last_chances[at] else return false
    promises[at] = Promise { household: @plan.budget.requests[at].household, payday, amount }
  }

  prove promises == on_last_paydays(@plan.budget, amounts)
  @plan.revise(promises)
}
