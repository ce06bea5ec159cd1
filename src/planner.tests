// Which bills are funded, and what their transfers cost.
import ./budget { Request }
import ./generators { exhaustive_width, repeating_budget, small_budget, year_budget }
import ./model
import ./samples { amounts_sent, answers, bill, budget_of, day, home, keeping_only, payday }
import ./year_model

test "money is set aside over several paydays for a large bill" {
  paydays = [payday(1, 100, keep: 40), payday(8, 100, keep: 40), payday(15, 100, keep: 40)]
  expect answers(paydays, [home(5)], [bill(115, due: 14)]) == [:in_full(day(8))]
  expect answers(paydays, [home(5)], [bill(116, due: 14)]) == [:no_money]
}

test "a lower bill that's due sooner doesn't take a higher bill's money" {
  requests = [bill(60, due: 1, rank: 2), bill(150, due: 8, rank: 1)]
  expect answers([payday(1, 100), payday(8, 100)], [home()], requests)
    == [:no_money, :in_full(day(8))]
}

test "a bill that can't be met leaves its money for lower ones" {
  requests = [bill(101, due: 1, rank: 1), bill(60, due: 1, rank: 2)]
  expect answers([payday(1, 100)], [home()], requests) == [:no_money, :in_full(day(1))]
}

test "a tie goes to the bill that's due first, and then to the one that's listed first" {
  requests = [bill(60, due: 9), bill(60, due: 5), bill(60, due: 5)]
  expect answers([payday(1, 100)], [home()], requests) == [:no_money, :in_full(day(1)), :no_money]
}

test "with no paydays or no requests there's still a plan" {
  expect answers([], [home()], [bill(1, due: 1)]) == [:too_soon]
  expect answers([payday(1, 100)], [], []) == []
}

test "two bills for one household share a transfer when she can pay both early" {
  requests = [bill(30, due: 8, rank: 1), bill(30, due: 1, rank: 2)]
  plan = make_plan(budget_of([payday(1, 100), payday(8, 100)], [home(5)], requests)).plan
  expect [plan.answer(0), plan.answer(1)] == [:in_full(day(1)), :in_full(day(1))]
  expect plan.totals().fees == 5
}

test "a bill isn't sent early to save a fee if another household needs that money" {
  requests = [bill(30, due: 1), bill(30, due: 8), bill(60, due: 1, rank: 2, household: 1)]
  expect answers([payday(1, 100), payday(8, 35)], [home(5), home(5)], requests)
    == [:in_full(day(1)), :in_full(day(8)), :in_full(day(1))]
}

// The first payday can pay one household's second bill early. Only the second household's saved fee
// is enough for the last bill.
fn tight_budget() -> Budget {
  budget_of(
    [payday(1, 65), payday(8, 50)],
    [home(5), home(10), home()],
    [
      bill(10, due: 1),
      bill(10, due: 1, household: 1),
      bill(30, due: 8, rank: 2),
      bill(30, due: 8, rank: 2, household: 1),
      bill(15, due: 8, rank: 3, household: 2),
    ],
  )
}

test "transfers are rearranged when the fee that's saved pays for one more bill" {
  proposal = make_plan(tight_budget())
  expect proposal.plan.answer(4) == :in_full(day(8))
  expect proposal.plan.totals().left_over == 0 and proposal.is_exhaustive
}

test "a search that's cut short says so" {
  proposal = make_plan(tight_budget(), width: 1)
  expect proposal.plan.answer(4) == :no_money and not proposal.is_exhaustive
}

// Only with the last bill is there a choice of transfers, so the final search for fees isn't cut
// short.
test "a bill that's refused by a search that was cut short comes with the warning" {
  (paydays, homes) = ([payday(1, 40), payday(8, 10), payday(15, 25)], [home(1), home(10)])
  ahead: List<Request> = [
    bill(10, due: 1),
    bill(10, due: 8, household: 1),
    bill(30, due: 15, household: 1),
  ]
  expect make_plan(budget_of(paydays, homes, ahead), width: 1).is_exhaustive

  proposal = make_plan(budget_of(paydays, homes, ahead + [bill(10, due: 8, rank: 2)]), width: 1)
  expect proposal.plan.answer(3) == :no_money and not proposal.is_exhaustive
}

// Paying the first household's bills together saves a fee, but leaves too little on the third
// payday.
test "a narrow search doesn't refuse a bill that fits if nothing is sent early" {
  budget = budget_of(
    [payday(1, 40), payday(8, 10), payday(15, 25), payday(22, 10)],
    [home(1), home(10)],
    [
      bill(10, due: 1),
      bill(10, due: 22),
      bill(10, due: 8, household: 1),
      bill(30, due: 15, rank: 2, household: 1),
    ],
  )
  expect make_plan(budget, width: 1).plan.answer(3) == :in_full(day(15))
}

// Each generated test takes this many budgets from its seed, since close calls are rare.
const budgets_per_seed: u64 = 10

test "a bill is unmet only if no paydays at all could pay it with those ahead of it" (seed: u64) {
  for offset in 0..budgets_per_seed {
    budget = small_budget(seed +% offset)
    sent = amounts_sent(make_plan(budget).plan)
    var ahead = List.filled(sent.size, 0)
    for at in model.pecking_order(budget) {
      if budget.requests[at].kind != :bill { continue }
      ahead[at] = budget.requests[at].amount
      if model.most_left_over(budget, ahead) is none { ahead[at] = 0 }
      expect sent[at] == ahead[at]
    }
  }
}

test "no other choice of paydays sends a plan's amounts for less" (seed: u64) {
  for offset in 0..budgets_per_seed {
    budget = small_budget(seed +% offset)
    turns = take_turns(budget, default_width)
    expect turns.is_exhaustive
    expect model.most_left_over(budget, amounts_sent(turns.plan)) == turns.plan.totals().left_over
  }
}

test "dropping everything of a lower rank changes no bill's fate, at any width" (seed: u64) {
  budget = small_budget(seed)
  (rank, width) = (each(1, 2), each(1, 2, default_width))
  higher = keeping_only(budget, request => request.rank <= rank)
  expect bills_paid(make_plan(higher, width).plan, rank)
    == bills_paid(make_plan(budget, width).plan, rank)
}

fn bills_paid(plan: Plan, lowest_rank: Int) -> List<Bool> {
  var paid = List<Bool>()
  for at, request in plan.budget.requests {
    if request.kind == :bill and request.rank <= lowest_rank {
      paid.push(plan.answer(at) is :in_full(_))
    }
  }

  paid
}

// For each unmet bill, its amount along with those of the funded bills that are ahead of it.
fn refused_amounts(plan: Plan) -> List<List<Int>> {
  sent = amounts_sent(plan)
  var refused = List<List<Int>>(), ahead = List.filled(sent.size, 0)
  for at in model.pecking_order(plan.budget) {
    if plan.budget.requests[at].kind != :bill { continue }
    ahead[at] = plan.budget.requests[at].amount
    if sent[at] == 0 { refused.push(ahead) }
    ahead[at] = sent[at]
  }

  refused
}

test "over a year, a bill is unmet only if it can't be paid, and no other transfers cost less" (
  seed: u64,
) {
  budget = year_budget(seed)
  turns = take_turns(budget, exhaustive_width)
  expect turns.is_exhaustive
  expect_the_best(turns.plan)
}

test "a narrow search finds the best plan, or else says that it was cut short" (seed: u64) {
  for budget in [year_budget(seed), repeating_budget(seed), small_budget(seed)] {
    for width in [1, 2, 10, default_width] {
      turns = take_turns(budget, width)
      if turns.is_exhaustive { expect_the_best(turns.plan) }
    }
  }
}

test "bills and fees are the best that they can be when a household has no flat fee" (seed: u64) {
  for budget in [year_budget(seed), repeating_budget(seed)] {
    var households = copy budget.households
    households[0].tariff.flat_fee = 0
    free = budget_of(budget.paydays, households, budget.requests)
    expect_the_best(take_turns(free, exhaustive_width).plan)
  }
}

fn expect_the_best(plan: Plan) {
  for amounts in refused_amounts(plan) {
    expect year_model.most_left_over(plan.budget, amounts) is none
  }

  expect year_model.most_left_over(plan.budget, amounts_sent(plan)) == plan.totals().left_over
}

test "however narrow the search, a bill is paid if each could go on its last payday" (seed: u64) {
  for width in [1, 2, 10] {
    plan = make_plan(year_budget(seed), width).plan
    for amounts in refused_amounts(plan) {
      expect not year_model.fits_on_last_paydays(plan.budget, amounts)
    }
  }
}

test "however narrow the search, a bill is paid if what she holds covers a transfer for it" (
  seed: u64,
) {
  budget = year_budget(seed)
  var scheduler = Scheduler.new(budget, width: 1)
  for at in model.pecking_order(budget) {
    request = budget.requests[at]
    if request.kind != :bill { continue }
    on = year_model.last_payday(budget, at) else continue
    spare = scheduler.plan.statements[on..].map(statement => statement.held).min() else 0
    cost = model.transfer_cost(budget.households[request.household].tariff, request.amount)
    expect scheduler.try_amount(at, request.amount, :any_found)
      or spare < cost + model.most_lost_to_rounding
  }
}
