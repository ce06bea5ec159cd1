// Rounds a settled plan's transfers up to sums that a cash counter can pay, from what she has left
// over. What a transfer's extra may be is among the ledger's rules, as `has_fair_extra`.
part of plan

// Whether the transfer delivers a multiple of any `round_to` that its household has.
pub fn is_round(transfer: Transfer, household: Household) -> Bool {
  step = household.round_to else return true
  transfer.delivers % step == 0
}

// Rounds up each transfer that the leftovers allow, the earliest first.
pub fn Plan.round_up(edit self) {
  claim identical(@budget, old @budget) and @promises == old @promises
  claim is_rounded_where_affordable(self)

  spec made = @promises.filter_map(promise => promise)
  for payday in 0..@statements.size {
    for at in 0..@statements[payday].transfers.size {
      round_up_transfer(edit @statements, @budget, proof_only(made), payday, at)
    }
  }
}

// Rounds one of a payday's transfers up, and pays for that from what she holds. If she'd then run
// short, on that payday or a later one, it stays as it is.
fn round_up_transfer(
  edit statements: List<Statement>,
  budget: Budget,
  promises: ProofOnly<List<Promise>>,
  payday: Size,
  at: Size,
) {
  proved require accounts_for(statements, budget, promises)
  require payday < statements.size, at < statements[payday].transfers.size
  claim accounts_for(statements, budget, promises)
  claim is_round_if_affordable(statements, budget, payday, at)

  // The other transfers stay as they were, and she never holds more.
  claim every on, before in old statements {
    statements[on].held <= before.held
      and statements[on].transfers.size == before.transfers.size
      and every other, transfer in before.transfers {
        on == payday and other == at or statements[on].transfers[other] == transfer
      }
  }

  transfer = statements[payday].transfers[at]
  rounded = rounded_up(transfer, budget.households[transfer.household]) else return
  cost = rounded.price.total() - transfer.price.total()
  if statements[payday..].any(statement => statement.held < cost) { return }

  statements[payday].transfers[at] = rounded
  for later in payday..statements.size { statements[later].held -= cost }
}

// Returns none if there's nothing to round, or if the round sum or its price is too large.
fn rounded_up(transfer: Transfer, household: Household) -> Transfer? {
  if is_round(transfer, household) { return none }
  step = try household.round_to
  extra = step - transfer.delivers % step
  delivers = try PositiveAmount.of(transfer.delivers + extra)
  Transfer { ..transfer, delivers, price: try household.tariff.price(delivers), extra }
}

// No transfer is left unrounded that she could still afford to round.
pub spec fn is_rounded_where_affordable(plan: Plan) -> Bool {
  every payday, statement in plan.statements {
    every at in 0..statement.transfers.size {
      is_round_if_affordable(plan.statements, plan.budget, payday, at)
    }
  }
}

// The transfer is a multiple of any `round_to` that its household has. Or else the next multiple is
// too large, or would cost more than she holds on this payday or a later one.
spec fn is_round_if_affordable(
  statements: [Statement],
  budget: Budget,
  payday: Int,
  at: Int,
) -> Bool {
  statement = statements.get(payday) else return false
  transfer = statement.transfers.get(at) else return false
  household = budget.households.get(transfer.household) else return false
  step = household.round_to else return true
  round_sum = (transfer.delivers / step + 1) * step
  cost = household.tariff.cost(round_sum)
  transfer.delivers % step == 0
    or round_sum > max_amount
    or cost > max_amount
    or any later in payday..statements.size {
      statements[later].held + transfer.price.sent + transfer.price.fee < cost
    }
}
