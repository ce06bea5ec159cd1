// A slow, plain model of what she can afford, which tries every payday for every request. It calls
// none of the library's logic.
import time
import ./budget { Budget }
import ./money { Tariff }

// `sums[payday][household]` is what goes there then. Each in turn is rounded up, and put back if
// she could no longer get through every payday.
pub fn round_sums(budget: Budget, take sums: List<List<Int>>) -> List<List<Int>> {
  for on in 0..sums.size {
    for household, recipient in budget.households {
      exact = sums[on][household]
      sums[on][household] = exact.round_up(recipient.round_to else 1)
      if holdings(budget, sums).any(held => held < 0) { sums[on][household] = exact }
    }
  }

  sums
}

// Whether she can send these amounts with no transfers but those in `sums`, each in the last one
// that's in time for it.
pub fn fits_in_transfers(budget: Budget, sums: [List<Int>], amounts: [Int]) -> Bool {
  var new_sums = List.filled(sums.size, List.filled(budget.households.size, 0))
  for at, request in budget.requests {
    if amounts[at] == 0 { continue }
    on = List
        .filled_by(sums.size, on => Int(on))
        .find_last_where(on => sums[on][request.household] > 0 and arrives_in_time(budget, at, on))
      else return false
    if not may_go_on(budget, at, on) { return false }
    new_sums[on][request.household] += amounts[at]
  }

  not has_crumb(budget, amounts) and holdings(budget, new_sums).all(held => held >= 0)
}

// What she holds after each payday, if she sends these sums.
pub fn holdings(budget: Budget, sums: [List<Int>]) -> List<Int> {
  var held = 0, all = List<Int>()
  for on, wages in budget.paydays {
    held += wages.pay - wages.keep
    for household, sum in sums[on] {
      if sum > 0 {
        held -= transfer_cost(budget.households[household].tariff, sum)
      }
    }

    all.push(held)
  }

  all
}

pub fn transfer_cost(tariff: Tariff, amount: Int) -> Int {
  sent = (amount * tariff.rate.sent).ceil_div(tariff.rate.received)
  sent + tariff.flat_fee + (sent * tariff.percent_fee).ceil_div(10_000)
}

// When part of a transfer is priced by itself, the exchange and the percent fee are each rounded up
// once more, and the fee is charged on that extra cent.
pub const most_lost_to_rounding = 3

// What 100 cents are worth, or all that it asks for if that's less.
pub fn crumb_limit(budget: Budget, request: Int) -> Int {
  asked = budget.requests[request]
  rate = budget.households[asked.household].tariff.rate
  min((100 * rate.received).ceil_div(rate.sent), asked.amount)
}

// What its household's flat fee or 100 cents are worth, or all that it asks for if that's less.
pub fn small_part_limit(budget: Budget, request: Int) -> Int {
  asked = budget.requests[request]
  tariff = budget.households[asked.household].tariff
  min((max(tariff.flat_fee, 100) * tariff.rate.received).ceil_div(tariff.rate.sent), asked.amount)
}

// The most that she can have left after sending these amounts, or none if she can't send them. It
// tries every payday for every request.
pub fn most_left_over(budget: Budget, amounts: [Int]) -> Int? {
  if has_crumb(budget, amounts) { return none }
  best_after(budget, amounts, [])
}

pub fn has_crumb(budget: Budget, amounts: [Int]) -> Bool {
  any at, amount in amounts { 0 < amount < crumb_limit(budget, at) }
}

fn best_after(budget: Budget, amounts: [Int], chosen: [Int]) -> Int? {
  if chosen.size == amounts.size { return left_over(budget, amounts, chosen) }
  if amounts[chosen.size] == 0 { return best_after(budget, amounts, chosen + [-1]) }

  var results = List<Int>()
  for on in 0..budget.paydays.size {
    if not may_go_on(budget, chosen.size, on) { continue }
    if best_after(budget, amounts, chosen + [on]) is some(left) { results.push(left) }
  }

  results.max()
}

pub fn arrives_in_time(budget: Budget, request: Int, on: Int) -> Bool {
  asked = budget.requests[request]
  time.days_between(budget.paydays[on].date, asked.due)
    >= budget.households[asked.household].days_to_arrive
}

// It arrives within the days that the request allows. If no payday's transfer would, or its
// household has no flat fee, it goes on the last that's in time.
pub fn may_go_on(budget: Budget, request: Int, on: Int) -> Bool {
  has_fee = budget.households[budget.requests[request].household].tariff.flat_fee > 0
  if has_fee and arrives_within_its_days(budget, request, on) { return true }
  paydays = List.filled_by(budget.paydays.size, at => Int(at))
  not (has_fee and paydays.any(other => arrives_within_its_days(budget, request, other)))
    and paydays.filter(other => arrives_in_time(budget, request, other)).last() == on
}

fn arrives_within_its_days(budget: Budget, request: Int, on: Int) -> Bool {
  asked = budget.requests[request]
  early = time.days_between(budget.paydays[on].date, asked.due)
    - budget.households[asked.household].days_to_arrive
  early >= 0 and (asked.days_early is none or early <= (asked.days_early else 0))
}

fn left_over(budget: Budget, amounts: [Int], chosen: [Int]) -> Int? {
  var held = 0
  for on, wages in budget.paydays {
    held += wages.pay - wages.keep
    for household, recipient in budget.households {
      var total = 0, has_carrier = false, has_small_part = false
      for at, request in budget.requests {
        if request.household != household or amounts[at] == 0 { continue }
        if amounts[at] < small_part_limit(budget, at) { has_small_part = true }
        if chosen[at] != on { continue }
        total += amounts[at]
        if amounts[at] >= small_part_limit(budget, at) { has_carrier = true }
      }

      if total == 0 { continue }
      if not has_carrier { return none }
      could_gain = rounds(recipient.tariff) or has_small_part
      if could_gain and passes_over(budget, chosen, household, on) { return none }
      held -= transfer_cost(recipient.tariff, total)
    }

    if held < 0 { return none }
  }

  held
}

fn rounds(tariff: Tariff) -> Bool { tariff.rate.received > 1 or tariff.percent_fee > 0 }

// Whether a request left earlier, though this transfer is in time for it. NOTES.md rules that out.
// It could only gain by how cents are rounded or by giving a small part a ride, so elsewhere the
// model tries it anyway.
fn passes_over(budget: Budget, chosen: [Int], household: Int, on: Int) -> Bool {
  for at, request in budget.requests {
    if request.household == household and 0 <= chosen[at] < on and arrives_in_time(budget, at, on) {
      return true
    }
  }

  false
}

// The requests' positions: bills first, and then by rank, due date and the order they're listed in.
pub fn pecking_order(budget: Budget) -> List<Int> {
  List
    .filled_by(budget.requests.size, at => Int(at))
    .sorted_by(
      at => (
        budget.requests[at].kind != :bill,
        budget.requests[at].rank,
        budget.requests[at].due,
        at,
      )
    )
}
