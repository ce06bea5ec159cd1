// A plan, and the rules that every plan keeps. The planner only proposes changes, so however it
// searches, it can't break them.
part rounding

import time { Date }
import ./budget { Budget, Household, Request }
import ./ledger { Promise, Statement, Transfer, accounts_for, can_afford, held_before }
import ./money { Amount, PositiveAmount, max_amount }

// `promises` has an entry for each request, and `statements` one for each payday.
pub type Plan {
  pub readonly budget: Budget,
  pub readonly promises: List<Promise?>,
  pub readonly statements: List<Statement>,
}
  claim @promises.size == @budget.requests.size
  claim every at in 0..@promises.size {
    if @promises[at] is some(promise) { honors(promise, @budget.requests[at], @budget) }
  }
  claim accounts_for(@statements, @budget, @promises.filter_map(promise => promise))
  claim no_small_part_is_alone(@budget, @promises)

// The money goes to the right household by the due date, and not too long before it. It's never
// more than was asked, and for a bill it's never less.
spec fn honors(promise: Promise, request: Request, budget: Budget) -> Bool {
  promise.household == request.household
    and promise.household < budget.households.size
    and promise.payday < budget.paydays.size
    and arrival(budget, promise) <= request.due.day_number()
    and waits_long_enough(promise, request, budget)
    and is_early_only_for_a_flat_fee(promise, request, budget)
    and promise.amount <= request.amount
    and is_worth_telling(promise, request, budget)
    and if request.kind == :bill { promise.amount == request.amount }
}

// No money arrives earlier than its request allows, unless no later payday is in time for it.
spec fn waits_long_enough(promise: Promise, request: Request, budget: Budget) -> Bool {
  require promise.payday < budget.paydays.size, promise.household < budget.households.size

  allowed = request.days_early else return true
  request.due.day_number() - arrival(budget, promise) <= allowed
    or every later in promise.payday + 1..budget.paydays.size { not budget.reaches(later, request) }
}

// Money for a household with no flat fee leaves on the last payday that's in time.
spec fn is_early_only_for_a_flat_fee(promise: Promise, request: Request, budget: Budget) -> Bool {
  require promise.household < budget.households.size

  budget.households[promise.household].tariff.flat_fee > 0
    or promise.payday == budget.last_payday(request)
}

// It's all that was asked for, or is worth at least 100 of her currency's smallest unit.
spec fn is_worth_telling(promise: Promise, request: Request, budget: Budget) -> Bool {
  require promise.household < budget.households.size

  rate = budget.households[promise.household].tariff.rate
  promise.amount == request.amount or promise.amount * rate.sent >= 100 * rate.received
}

spec fn arrival(budget: Budget, promise: Promise) -> Int {
  require promise.payday < budget.paydays.size, promise.household < budget.households.size

  budget.paydays[promise.payday].date.day_number()
    + budget.households[promise.household].days_to_arrive
}

// Every transfer carries a request that gets its small-part limit or more.
spec fn no_small_part_is_alone(budget: Budget, promises: [Promise?]) -> Bool {
  promises.size == budget.requests.size and every at in 0..promises.size {
    if promises[at] is some(promise) { has_ride(promise, promises, budget) }
  }
}

// She never pays a flat fee to send less than it's worth, unless that transfer gives someone all
// that they asked for.
pub proof fn no_fee_is_wasted(plan: Plan, payday: Size, transfer: Transfer) {
  require payday < plan.statements.size, plan.statements[payday].transfers.has(transfer)

  spec tariff = plan.budget.households[transfer.household].tariff
  spec for_requests = transfer.delivers - transfer.extra
  claim for_requests * tariff.rate.sent >= tariff.flat_fee * tariff.rate.received
    or any at, request in plan.budget.requests {
      request.household == transfer.household
        and plan.promises[at] is some(promise)
        and promise.payday == payday
        and promise.amount == request.amount
    }

  (made, household) = (plan.promises.filter_map(promise => promise), transfer.household)
  ledger.is_made_of_promises(made, payday, household)
  prove every promise in made { has_ride(promise, plan.promises, plan.budget) }

  prove every at, request in plan.budget.requests {
    if plan.promises[at] is some(promise)
        and promise.payday == payday
        and promise.household == household {
      request.household == household and promise.amount <= for_requests
    }
  }

  prove every at, request in plan.budget.requests {
    if plan.promises[at] is some(promise)
        and promise.payday == payday
        and promise.household == household
        and not plan.budget.is_small_part(request, promise.amount) {
      promise.amount == request.amount
        or for_requests * tariff.rate.sent >= tariff.flat_fee * tariff.rate.received
    }
  }
}

// A plan that sends nothing.
pub fn Plan.empty(take budget: Budget) -> Plan {
  claim identical(result.budget, old budget)
  claim every promise in result.promises { promise is none }

  promises = List<Promise?>.filled(budget.requests.size, none)
  statements = ledger.settle(budget, promises.filter_map(promise => promise))
    else panic("a budget's wages cover her living costs")
  Plan { budget, promises, statements }
}

pub spec fn is_possible(budget: Budget, promises: [Promise?]) -> Bool {
  promises.size == budget.requests.size
    and can_afford(budget, promises.filter_map(promise => promise))
    and no_small_part_is_alone(budget, promises)
    and every at in 0..promises.size {
      if promises[at] is some(promise) { honors(promise, budget.requests[at], budget) }
    }
}

// Replaces the promises, unless the new ones break a request's terms, leave a small part with
// nothing to ride with, or cost more than she can afford. The new transfers aren't rounded up.
pub fn Plan.revise(edit self, promises: [Promise?]) -> Bool {
  require promises.size == @promises.size
  claim identical(@budget, old @budget)
  claim if result { @promises == promises } else { identical(self, old self) }
  claim result == is_possible(@budget, promises)

  for at, request in @budget.requests {
    if promises[at] is some(promise) and not meets_terms(promise, request, @budget) { return false }
  }

  if leaves_small_part_alone(promises, @budget) { return false }
  @statements = ledger.settle(@budget, promises.filter_map(promise => promise)) else return false
  @promises = copy promises
  true
}

fn meets_terms(promise: Promise, request: Request, budget: Budget) -> Bool {
  require request.household < budget.households.size
  claim result == honors(promise, request, budget)

  if promise.household != request.household or promise.payday >= budget.paydays.size {
    return false
  }

  if budget.is_too_early(promise.payday, request) { return false }
  budget.is_in_time(promise.payday, request) and match request.kind {
    :bill => promise.amount == request.amount
    :flexible => promise.amount <= request.amount and not budget.is_crumb(request, promise.amount)
  }
}

fn leaves_small_part_alone(promises: [Promise?], budget: Budget) -> Bool {
  require promises.size == budget.requests.size
  claim result == not no_small_part_is_alone(budget, promises)

  for at, request in budget.requests {
    promise = promises[at] else continue
    if budget.is_small_part(request, promise.amount) and not has_ride(promise, promises, budget) {
      return true
    }
  }

  false
}

// Whether this promise's transfer carries anything but small parts.
fn has_ride(promise: Promise, promises: [Promise?], budget: Budget) -> Bool {
  any at, request in budget.requests {
    promises.get(at) is some(some(beside))
      and beside.household == promise.household
      and beside.payday == promise.payday
      and not budget.is_small_part(request, beside.amount)
  }
}

// What to tell a relative. `too_soon` means that no payday's transfer would arrive in time.
pub type Answer =
  | in_full(arrives: Date)
  | in_part(amount: PositiveAmount, arrives: Date)
  | no_money
  | too_soon

pub fn Plan.answer(self, request: Size) -> Answer {
  require request < @promises.size
  spec asked = @budget.requests[request]
  claim match result {
    :in_full(arrives) => @sends(request, asked.amount, arrives)
    :in_part(amount, arrives) => @sends(request, amount, arrives) and amount < asked.amount
    :no_money => @promises[request] is none and @budget.last_payday(asked) >= 0
    :too_soon => @promises[request] is none and @budget.last_payday(asked) == -1
  }

  claim if asked.kind == :bill { result is not :in_part(_, _) }

  wanted = @budget.requests[request]
  promise = @promises[request] else {
    return if @budget.last_chance(wanted) is none { :too_soon } else { :no_money }
  }

  arrives = Date.from_day_number(@budget.arrival_day(promise.payday, promise.household))
  if promise.amount == wanted.amount {
    :in_full(arrives)
  } else {
    :in_part(promise.amount, arrives)
  }
}

// This amount leaves for this request, and arrives on this date, which isn't after it's due.
spec fn Plan.sends(self, request: Size, amount: Int, arrives: Date) -> Bool {
  request < @promises.size
    and @promises[request] is some(promise)
    and promise.amount == amount
    and arrives.day_number() == arrival(@budget, promise)
    and arrives.day_number() <= @budget.requests[request].due.day_number()
}

pub data Totals { income: Amount, kept: Amount, sent: Amount, fees: Amount, left_over: Amount }

pub fn Plan.totals(self) -> Totals {
  claim result.income == @budget.paydays.sum(payday => payday.pay)
  claim result.kept == @budget.paydays.sum(payday => payday.keep)
  claim result.sent == @statements.sum(each => each.transfers.sum(transfer => transfer.price.sent))
  claim result.fees == @statements.sum(each => each.transfers.sum(transfer => transfer.price.fee))
  claim result.kept + result.sent + result.fees + result.left_over == result.income

  var totals = Totals { income: 0, kept: 0, sent: 0, fees: 0, left_over: 0 }
  for at, statement in @statements {
    invariant totals.left_over == held_before(@statements, at)
    invariant totals.kept + totals.sent + totals.fees + totals.left_over == totals.income

    totals.income += @budget.paydays[at].pay
    totals.kept += @budget.paydays[at].keep
    totals.sent += statement.transfers.sum(transfer => transfer.price.sent)
    totals.fees += statement.transfers.sum(transfer => transfer.price.fee)
    totals.left_over = statement.held
  }

  totals
}
