// Turns promises into transfers, and accounts for every cent of each paycheck.
import ./budget { Budget, Household, Payday, spare_from }
import ./money { Amount, PositiveAmount, Price, max_amount }

// Money for one request, in the household's currency, and the payday on which it leaves.
pub data Promise { household: Size, payday: Size, amount: PositiveAmount }

// `delivers` is in the household's currency. It includes `extra`, which was added to make a round
// sum and belongs to no request. It's 0 until rounding.stet sets it.
pub data Transfer { household: Size, delivers: PositiveAmount, price: Price, extra: Amount = 0 }

// One payday. `held` is what remains afterward, apart from what she keeps for herself.
pub data Statement { transfers: List<Transfer>, held: Amount }

spec fn cost_of(transfers: [Transfer]) -> Int {
  transfers.sum(transfer => transfer.price.sent + transfer.price.fee)
}

spec fn promised(promises: [Promise], payday: Int, household: Int) -> Int {
  promises
    .filter(promise => promise.payday == payday)
    .sum(promise => if promise.household == household { promise.amount } else { 0 })
}

// What a household is promised on a payday comes from some promise, and covers each one.
pub proof fn is_made_of_promises(promises: [Promise], payday: Int, household: Int) {
  spec total = promised(promises, payday, household)
  claim total == 0
    or any promise in promises { promise.payday == payday and promise.household == household }
  claim every promise in promises {
    if promise.payday == payday and promise.household == household { promise.amount <= total }
  }
}

// A household gets one transfer if it was promised anything, and otherwise none. The transfer
// delivers all that was promised and its extra, at the household's tariff.
pub spec fn carries(
  transfers: [Transfer],
  budget: Budget,
  promises: [Promise],
  payday: Int,
) -> Bool {
  (every household in 0..budget.households.size {
    transfers.count(transfer => transfer.household == household)
      == if promised(promises, payday, household) > 0 { 1 } else { 0 }
  })
    and every transfer in transfers {
      transfer.household < budget.households.size
        and transfer.delivers == promised(promises, payday, transfer.household) + transfer.extra
        and has_fair_extra(transfer, budget.households[transfer.household])
        and budget.households[transfer.household].tariff.charges(transfer.price, transfer.delivers)
    }
}

// An extra is less than the household's `round_to`, and makes the transfer a multiple of that.
spec fn has_fair_extra(transfer: Transfer, household: Household) -> Bool {
  transfer.extra == 0
    or household.round_to is some(step) and transfer.extra < step and transfer.delivers % step == 0
}

pub spec fn held_before(statements: [Statement], payday: Int) -> Int {
  if 1 <= payday <= statements.size { statements[payday - 1].held } else { 0 }
}

// What she had and what she's paid are kept, spent on transfers or held. Since what's held is never
// negative, transfers use neither what she keeps nor wages that are still to come.
pub spec fn Statement.balances(self, had: Int, payday: Payday) -> Bool {
  had + payday.pay == payday.keep + cost_of(@transfers) + @held
}

pub spec fn accounts_for(statements: [Statement], budget: Budget, promises: [Promise]) -> Bool {
  statements.size == budget.paydays.size and every payday in 0..statements.size {
    carries(statements[payday].transfers, budget, promises, payday)
      and statements[payday].balances(held_before(statements, payday), budget.paydays[payday])
  }
}

// What one payday's transfers to the first `household_count` households cost.
spec fn cost_on(budget: Budget, promises: [Promise], payday: Int, household_count: Int) -> Int {
  claim result >= 0

  if household_count <= 0 or household_count > budget.households.size { return 0 }
  last = household_count - 1
  cost_on(budget, promises, payday, last)
    + budget.households[last].tariff.cost(promised(promises, payday, last))
}

spec fn spent_before(budget: Budget, promises: [Promise], payday: Int) -> Int {
  claim result >= 0

  if payday <= 0 { return 0 }
  spent_before(budget, promises, payday - 1)
    + cost_on(budget, promises, payday - 1, budget.households.size)
}

// On every payday, the transfers so far cost no more than she has had to spare so far.
pub spec fn can_afford(budget: Budget, promises: [Promise]) -> Bool {
  every count in 1..=budget.paydays.size {
    spent_before(budget, promises, count) <= spare_from(budget.paydays[..count])
  }
}

// Returns a statement for each payday, or none if she can't afford these promises.
pub fn settle(budget: Budget, promises: [Promise]) -> List<Statement>? {
  claim if result is some(statements) { accounts_for(statements, budget, promises) }
  claim (result is not none) == can_afford(budget, promises)

  var statements = List<Statement>(), held: Amount = 0
  for at, payday in budget.paydays {
    invariant statements.size == at and held == held_before(statements, at)
    invariant held == spare_from(budget.paydays[..at]) - spent_before(budget, promises, at)

    prove spare_from(budget.paydays[..at + 1]) <= budget.paydays[..at + 1].sum(each => each.pay)
    prove spent_before(budget, promises, at + 1)
      == spent_before(budget, promises, at) + cost_on(budget, promises, at, budget.households.size)

    transfers = try transfers_on(budget, promises, at)
    held = try left_after(transfers, held + payday.pay - payday.keep)
    statements.push(Statement { transfers, held })
  }

  statements
}

// Subtracts one transfer at a time, since their total might overflow.
fn left_after(transfers: [Transfer], available: Int) -> Amount? {
  claim if result is some(rest) { rest == available - cost_of(transfers) }
  claim (result is none) == (available < cost_of(transfers))

  var left = available
  for transfer in transfers {
    left -= transfer.price.total()
    if left < 0 { return none }
  }

  if left < 0 { none } else { Amount(left) }
}

// Returns none if a transfer would cost more than any income.
fn transfers_on(budget: Budget, promises: [Promise], payday: Size) -> List<Transfer>? {
  claim if result is some(transfers) { carries(transfers, budget, promises, payday) }
  spec cost = cost_on(budget, promises, payday, budget.households.size)
  claim if result is some(transfers) { cost_of(transfers) == cost } else { cost > max_amount }

  leaving = promises.filter(promise => promise.payday == payday)
  var transfers = List<Transfer>()
  for household in 0..budget.households.size {
    invariant cost_of(transfers) == cost_on(budget, promises, payday, household)

    delivers =
      leaving.sum(promise => if promise.household == household { Int(promise.amount) } else { 0 })
    if delivers == 0 { continue }
    price = try budget.households[household].tariff.price(delivers)
    transfers.push(Transfer { household, delivers, price })
  }

  transfers
}
