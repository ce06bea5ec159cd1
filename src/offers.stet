// Later dates for what the plan can't send in time, so that "no" can come with "but I could by…".
import time { Date }
import ./budget { Budget }
import ./money { Amount, PositiveAmount, Price }
import ./plan { Plan }

// A transfer of its own for all that a request still lacks. It isn't part of the plan, and would be
// paid from the plan's leftovers.
pub data Offer { request: Size, amount: PositiveAmount, payday: Size, arrives: Date, price: Price }

// Gives each short request the first date after its deadline that the leftovers can meet, in order
// of priority. A request that they can't cover has no offer.
pub fn late_offers(plan: Plan) -> List<Offer> {
  // She could make good every offer at once, and still keep to the plan.
  claim every payday in 0..plan.statements.size {
    cost_by(result, payday) <= plan.statements[payday].held
  }

  claim every offer in result { is_truthful(offer, plan.budget) }

  var offers = List<Offer>(), spare: List<Amount> = plan.statements.map(statement => statement.held)
  for request in plan.budget.by_priority(:bill) + plan.budget.by_priority(:flexible) {
    invariant spare.size == plan.statements.size
    invariant every payday in 0..spare.size {
      spare[payday] == plan.statements[payday].held - cost_by(offers, payday)
    }

    offer = first_offer(plan, request, spare) else continue
    for payday in offer.payday..spare.size { spare[payday] -= offer.price.total() }
    offers.push(offer)
  }

  offers
}

fn first_offer(plan: Plan, request: Size, spare: [Amount]) -> Offer? {
  claim if result is some(offer) { is_truthful(offer, plan.budget) }

  asked = plan.budget.requests[request]
  amount = try PositiveAmount.of(asked.amount - (plan.promises[request]?.amount else 0))
  household = plan.budget.households[asked.household]
  price = try household.tariff.price(amount)
  for payday, wages in plan.budget.paydays {
    if plan.budget.is_in_time(payday, asked) { continue }
    if spare[payday..].any(held => held < price.total()) { continue }
    arrives = try wages.date.plus_days(household.days_to_arrive)
    return Offer { request, amount, payday, arrives, price }
  }

  none
}

spec fn cost_by(offers: [Offer], payday: Int) -> Int {
  offers.sum(offer => if offer.payday <= payday { offer.price.sent + offer.price.fee } else { 0 })
}

// The offer has its household's price, and the date on which that payday's transfer would arrive.
spec fn is_truthful(offer: Offer, budget: Budget) -> Bool {
  if offer.request >= budget.requests.size or offer.payday >= budget.paydays.size { return false }
  household = budget.households[budget.requests[offer.request].household]
  household.tariff.charges(offer.price, offer.amount)
    and offer.arrives.day_number()
      == budget.paydays[offer.payday].date.day_number() + household.days_to_arrive
}
