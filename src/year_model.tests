// A second model of what she can afford, which is quick enough for a whole year. It takes prices,
// limits and dates from the first model, but has a search of its own. It calls none of the
// library's logic.
import ./budget { Budget }
import ./generators { mixed_amounts, small_budget }
import ./model

pub fn last_payday(budget: Budget, request: Int) -> Int? {
  for on in reverse 0..budget.paydays.size {
    if model.arrives_in_time(budget, request, on) { return on }
  }

  none
}

// For each household and payday, the amounts that can't wait any longer.
pub fn due_by_last_payday(budget: Budget, amounts: [Int]) -> List<List<Int>> {
  var due = List.filled(budget.households.size, List.filled(budget.paydays.size, 0))
  for at, request in budget.requests {
    if last_payday(budget, at) is some(on) { due[request.household][on] += amounts[at] }
  }

  due
}

// For each household and payday, the first payday on which all that's due then may go.
fn opening_paydays(budget: Budget, amounts: [Int]) -> List<List<Int>> {
  var opens = List.filled(budget.households.size, List.filled(budget.paydays.size, 0))
  for at, request in budget.requests {
    has_fee = budget.households[request.household].tariff.flat_fee > 0
    if amounts[at] == 0 or has_fee and request.days_early is none { continue }
    last = last_payday(budget, at) else continue
    var first = last
    while first > 0 and model.may_go_on(budget, at, first - 1) { first -= 1 }
    opens[request.household][last] = max(opens[request.household][last], first)
  }

  opens
}

// As `model.most_left_over`. It follows every way of combining each household's transfers for as
// long as she has the money, without looking ahead.
pub fn most_left_over(budget: Budget, amounts: [Int]) -> Int? {
  if not are_reachable(budget, amounts) or model.has_crumb(budget, amounts) { return none }
  due = due_by_last_payday(budget, amounts)
  carriers = due_by_last_payday(budget, without_small_parts(budget, amounts))
  opens = opening_paydays(budget, amounts)

  // From the payday up to which each household has been paid, to the most that she can have left.
  var ways = Map.of_pairs([(List.filled(due.size, -1), 0)])
  for on, wages in budget.paydays {
    for household, recipient in budget.households {
      var next = Map<List<Int>, Int>()
      for paid_up_to, had in ways {
        held = had + if household == 0 { wages.pay - wages.keep } else { 0 }
        if due[household][on] == 0 or paid_up_to[household] >= on {
          keep_best(edit next, paid_up_to, held)
          continue
        }

        for up_to in on..budget.paydays.size {
          if opens[household][up_to] > on { break }
          if due[household][up_to] == 0 or carriers[household][on..=up_to].sum() == 0 { continue }
          var paid = copy paid_up_to
          paid[household] = up_to
          keep_best(
            edit next,
            paid,
            held - model.transfer_cost(recipient.tariff, due[household][on..=up_to].sum()),
          )
        }
      }

      ways = next
    }
  }

  ways.values().max()
}

fn without_small_parts(budget: Budget, amounts: [Int]) -> List<Int> {
  List.filled_by(amounts.size, at => {
    if amounts[at] < model.small_part_limit(budget, at) { 0 } else { amounts[at] }
  })
}

// Whether she can send these amounts with no cleverness, each on the last payday that's in time.
pub fn fits_on_last_paydays(budget: Budget, amounts: [Int]) -> Bool {
  if not are_reachable(budget, amounts) { return false }
  due = due_by_last_payday(budget, amounts)
  var held = 0
  for on, wages in budget.paydays {
    held += wages.pay - wages.keep
    for household, recipient in budget.households {
      if due[household][on] > 0 {
        held -= model.transfer_cost(recipient.tariff, due[household][on])
      }
    }

    if held < 0 { return false }
  }

  true
}

fn are_reachable(budget: Budget, amounts: [Int]) -> Bool {
  every at, amount in amounts { amount == 0 or last_payday(budget, at) is not none }
}

fn keep_best(edit ways: Map<List<Int>, Int>, paid_up_to: [Int], held: Int) {
  if held > (ways.get(paid_up_to) else -1) { ways[copy paid_up_to] = held }
}

test "the model for a year agrees with the one that tries every payday for every request" (
  seed: u64,
) {
  budget = small_budget(seed)
  in_full = budget.requests.map(request => Int(request.amount))
  for wanted in [in_full, mixed_amounts(budget, seed)] {
    var amounts = List.filled(budget.requests.size, 0)
    for at, amount in wanted {
      amounts[at] = amount
      left = most_left_over(budget, amounts)
      expect left == model.most_left_over(budget, amounts)
      if left is none { amounts[at] = 0 }
    }
  }
}
