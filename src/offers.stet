// Later dates for what the plan can't send in time, so that "no" can come with "but I could by…".
import time { Date }
import ./budget { Budget, Request }
import ./money { Amount, PositiveAmount, Price, Tariff, max_amount }
import ./plan { Plan }

// All that a request still lacks. It isn't part of the plan, and would be paid from the plan's
// leftovers. If it `joins` the transfer for another request, its price has no flat fee.
pub data Offer {
  request: Size,
  amount: PositiveAmount,
  payday: Size,
  arrives: Date,
  price: Price,
  joins: Size?,
}

// Gives each short request the first date after its deadline that the leftovers can meet, in order
// of priority. A request that they can't cover has no offer. A remainder that's worth less than the
// flat fee has to wait for a transfer to join. A repeat of a need lapses when the next is due.
pub fn late_offers(plan: Plan) -> List<Offer> {
  // She could make good every offer at once, and still keep to the plan.
  claim every payday in 0..plan.statements.size {
    cost_by(result, payday) <= plan.statements[payday].held
  }

  claim every offer in result {
    is_truthful(offer, plan, result) and makes_up_the_rest(offer, plan)
  }

  claim every offer in result { wastes_no_fee(offer, plan) }
  claim every offer in result { is_still_wanted(plan, offer.request, offer.arrives) }

  // They're in order of priority, so no request has two.
  claim every later in 0..result.size {
    every earlier in 0..later {
      plan.budget.is_ahead(result[earlier].request, result[later].request)
    }
  }

  claim every request in 0..plan.promises.size { is_offered_soonest(plan, result, request) }

  var offers = List<Offer>(), spare: List<Amount> = plan.statements.map(statement => statement.held)
  queue = plan.budget.by_priority(:bill) + plan.budget.by_priority(:flexible)

  for turn, request in queue {
    // Every offer so far is ahead of those still to come, so they may join it.
    invariant every offer in offers {
      every rest in turn..queue.size { plan.budget.is_ahead(offer.request, queue[rest]) }
    }

    invariant every done in 0..turn { is_offered_soonest(plan, offers, queue[done]) }
    invariant every payday in 0..spare.size {
      spare[payday] == plan.statements[payday].held - cost_by(offers, payday)
    }

    prove every payday in 0..spare.size {
      cost_ahead(plan.budget, offers, request, payday) == cost_by(offers, payday)
    }

    offer = first_offer(plan, offers, request, spare) else continue
    spec before = offers
    for payday in offer.payday..spare.size { spare[payday] -= offer.price.total() }
    offers.push(offer)
    prove every payday in 0..spare.size {
      cost_ahead(plan.budget, offers, request, payday) == cost_by(before, payday)
    }

    // A request can't join its own offer.
    prove every payday in 0..spare.size {
      can_join(plan, offers, request, payday) == can_join(plan, before, request, payday)
    }

    // So any payday that would do for it now is one that `first_offer` weighed.
    prove every payday in 0..spare.size {
      if is_late_chance(plan, offers, request, payday) and has_room(plan, offers, request, payday) {
        offer.payday <= payday
      }
    }

    prove every done in 0..turn { is_offered_soonest(plan, offers, queue[done]) } by {
      stays_soonest(plan, before, offer, queue[done])
    }
  }

  offers
}

fn first_offer(plan: Plan, ahead: [Offer], request: Size, spare: [Amount]) -> Offer? {
  proved require request < plan.promises.size, spare.size == plan.statements.size
  proved require every offer in ahead { plan.budget.is_ahead(offer.request, request) }
  claim if result is some(offer) {
    offer.request == request
      and is_truthful(offer, plan, ahead)
      and makes_up_the_rest(offer, plan)
      and wastes_no_fee(offer, plan)
      and is_still_wanted(plan, request, offer.arrives)
  }

  claim every payday in 0..spare.size {
    if is_late_chance(plan, ahead, request, payday) and every later in payday..spare.size {
      cost_of_the_rest(plan, ahead, request, payday) <= spare[later]
    } {
      result is some(offer) and offer.payday <= payday
    }
  }

  for payday in 0..spare.size {
    offer = offer_on(plan, ahead, request, payday) else continue
    if spare[payday..].all(held => held >= offer.price.total()) { return offer }
  }

  none
}

// What it would take to send the rest of the request late, on this payday.
fn offer_on(plan: Plan, ahead: [Offer], request: Size, payday: Size) -> Offer? {
  proved require request < plan.promises.size, payday < plan.statements.size
  proved require every offer in ahead { plan.budget.is_ahead(offer.request, request) }
  spec cost = cost_of_the_rest(plan, ahead, request, payday)
  claim if result is some(offer) {
    offer.request == request
      and offer.payday == payday
      and offer.price.sent + offer.price.fee == cost
      and is_truthful(offer, plan, ahead)
      and makes_up_the_rest(offer, plan)
      and wastes_no_fee(offer, plan)
      and is_still_wanted(plan, request, offer.arrives)
  } else {
    not is_late_chance(plan, ahead, request, payday) or cost > max_amount
  }

  asked = plan.budget.requests[request]
  if plan.budget.is_in_time(payday, asked) { return none }
  amount = try PositiveAmount.of(asked.amount - (plan.promises[request]?.amount else 0))
  household = plan.budget.households[asked.household]
  arrives = try plan.budget.paydays[payday].date.plus_days(household.days_to_arrive)
  if has_lapsed(asked, arrives) { return none }

  joins = request_sent_to(plan, ahead, asked.household, payday)
  if joins is none and plan.budget.is_part_under(asked, amount, household.tariff.flat_fee) {
    return none
  }

  tariff = if joins is none { household.tariff } else { Tariff { ..household.tariff, flat_fee: 0 } }
  prove (joins is not none) == can_join(plan, ahead, request, payday)
  Offer { request, amount, payday, arrives, price: try tariff.price(amount), joins }
}

fn has_lapsed(request: Request, on: Date) -> Bool {
  request.kind == :flexible and request.repeat?.next_due is some(next_due) and on >= next_due
}

// A request whose money goes to this household on this payday, by the plan or else by an offer.
fn request_sent_to(plan: Plan, offers: [Offer], household: Size, payday: Size) -> Size? {
  for request, promise in plan.promises {
    if promise?.household == household and promise?.payday == payday { return request }
  }

  for offer in offers {
    if plan.budget.requests[offer.request].household == household and offer.payday == payday {
      return offer.request
    }
  }

  none
}

spec fn cost_by(offers: [Offer], payday: Int) -> Int {
  offers.sum(offer => if offer.payday <= payday { offer.price.sent + offer.price.fee } else { 0 })
}

// The plan, or an offer ahead of this request, already sends to its household on this payday.
spec fn can_join(plan: Plan, offers: [Offer], request: Int, payday: Int) -> Bool {
  asked = plan.budget.requests.get(request) else return false
  (any promise in plan.promises {
    promise is some(planned) and planned.payday == payday and planned.household == asked.household
  })
    or any offer in offers {
      plan.budget.is_ahead(offer.request, request)
        and offer.payday == payday
        and plan.budget.requests[offer.request].household == asked.household
    }
}

// A household's flat fee is paid just once on a payday.
spec fn tariff_on(plan: Plan, offers: [Offer], request: Int, payday: Int) -> Tariff {
  require 0 <= request < plan.budget.requests.size

  tariff = plan.budget.households[plan.budget.requests[request].household].tariff
  if can_join(plan, offers, request, payday) { Tariff { ..tariff, flat_fee: 0 } } else { tariff }
}

// The other request's money goes to the offer's household on the offer's payday, by the plan or by
// an offer ahead of this one.
spec fn shares_transfer(offer: Offer, other: Int, plan: Plan, offers: [Offer]) -> Bool {
  asked = plan.budget.requests.get(offer.request) else return false
  named = plan.budget.requests.get(other) else return false
  named.household == asked.household
    and (plan.promises[other]?.payday == offer.payday
      or plan.budget.is_ahead(other, offer.request)
        and any ahead in offers { ahead.request == other and ahead.payday == offer.payday })
}

// The offer has its household's price, names a transfer that it really can join, and has the date
// on which that payday's transfer would arrive.
spec fn is_truthful(offer: Offer, plan: Plan, offers: [Offer]) -> Bool {
  budget = plan.budget
  if offer.request >= budget.requests.size or offer.payday >= budget.paydays.size { return false }
  household = budget.households[budget.requests[offer.request].household]
  tariff_on(plan, offers, offer.request, offer.payday).charges(offer.price, offer.amount)
    and (offer.joins is not none) == can_join(plan, offers, offer.request, offer.payday)
    and (if offer.joins is some(other) { shares_transfer(offer, other, plan, offers) })
    and offer.arrives.day_number()
      == budget.paydays[offer.payday].date.day_number() + household.days_to_arrive
}

// She never pays a flat fee to send less than it's worth, unless that's all that was asked for.
spec fn wastes_no_fee(offer: Offer, plan: Plan) -> Bool {
  asked = plan.budget.requests.get(offer.request) else return false
  tariff = plan.budget.households[asked.household].tariff
  offer.joins is not none
    or offer.amount == asked.amount
    or offer.amount * tariff.rate.sent >= tariff.flat_fee * tariff.rate.received
}

// A bill is still owed on any date, and so is a request that doesn't repeat. A repeat of a need is
// wanted only before the next is due.
spec fn is_still_wanted(plan: Plan, request: Int, on: Date) -> Bool {
  asked = plan.budget.requests.get(request) else return false
  repeat = asked.repeat else return true
  next_due = repeat.next_due else return true
  asked.kind == :bill or on < next_due
}

spec fn lacks(plan: Plan, request: Int) -> Int {
  if not (0 <= request < plan.promises.size) { return 0 }
  plan.budget.requests[request].amount - (plan.promises[request]?.amount else 0)
}

// The offer is for just what the request lacks, and would arrive after it's due.
spec fn makes_up_the_rest(offer: Offer, plan: Plan) -> Bool {
  offer.amount == lacks(plan, offer.request)
    and offer.arrives.day_number() > plan.budget.requests[offer.request].due.day_number()
}

// The request is short, and this payday's transfer would arrive late, on a date that the calendar
// has and when it's still wanted. If it needs a transfer of its own, it has had nothing or lacks
// the flat fee's worth.
spec fn is_late_chance(plan: Plan, offers: [Offer], request: Int, payday: Int) -> Bool {
  asked = plan.budget.requests.get(request) else return false
  wages = plan.budget.paydays.get(payday) else return false
  tariff = plan.budget.households[asked.household].tariff
  lacks(plan, request) > 0
    and not plan.budget.reaches(payday, asked)
    and wages.date.plus_days(plan.budget.households[asked.household].days_to_arrive)
      is some(arrives)
    and is_still_wanted(plan, request, arrives)
    and (can_join(plan, offers, request, payday)
      or plan.promises[request] is none
      or lacks(plan, request) * tariff.rate.sent >= tariff.flat_fee * tariff.rate.received)
}

spec fn cost_of_the_rest(plan: Plan, offers: [Offer], request: Int, payday: Int) -> Int {
  if not (0 <= request < plan.budget.requests.size) { return 0 }
  tariff_on(plan, offers, request, payday).cost(lacks(plan, request))
}

// What the offers to those ahead of this request would have cost by a payday.
spec fn cost_ahead(budget: Budget, offers: [Offer], request: Int, payday: Int) -> Int {
  offers.sum(offer => if budget.is_ahead(offer.request, request) and offer.payday <= payday {
    offer.price.sent + offer.price.fee
  } else {
    0
  })
}

// From this payday on, the leftovers cover the rest of this request, and the offers ahead of it.
spec fn has_room(plan: Plan, offers: [Offer], request: Int, payday: Int) -> Bool {
  every later in max(payday, 0)..plan.statements.size {
    cost_of_the_rest(plan, offers, request, payday)
        + cost_ahead(plan.budget, offers, request, later)
      <= plan.statements[later].held
  }
}

// If the rest could be sent late on some payday, it's offered then or sooner.
spec fn is_offered_soonest(plan: Plan, offers: [Offer], request: Int) -> Bool {
  every payday in 0..plan.statements.size {
    if is_late_chance(plan, offers, request, payday) and has_room(plan, offers, request, payday) {
      any offer in offers { offer.request == request and offer.payday <= payday }
    }
  }
}

// An offer makes no difference to the requests that are ahead of it.
proof fn stays_soonest(plan: Plan, offers: [Offer], added: Offer, request: Int) {
  require is_offered_soonest(plan, offers, request), plan.budget.is_ahead(request, added.request)
  claim is_offered_soonest(plan, offers + [added], request)
}
