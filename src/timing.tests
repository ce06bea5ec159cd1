// How early a plan sends money.
import ./generators { year_budget }
import ./model
import ./money { Rate }
import ./planner { default_width, make_plan }
import ./samples { answers, at_most_early, bill, budget_of, day, home, need, payday }
import ./year_model

test "the last chance allows for the days that a transfer takes" {
  budget = budget_of([payday(1, 100), payday(15, 100)], [home(days_to_arrive: 3)], [])
  expect budget.last_chance(bill(1, due: 3)) is none
  expect budget.last_chance(bill(1, due: each(4, 17))) == 0
  expect budget.last_chance(bill(1, due: each(18, 2_000_000))) == 1
}

test "a bill is unmet if only a transfer that's too early for it would save the fee" {
  paydays = [payday(1, 65), payday(8, 0)]
  expect answers(paydays, [home(5)], [bill(30, due: 1), at_most_early(7, bill(30, due: 8))])
    == [:in_full(day(1)), :in_full(day(1))]
  expect answers(paydays, [home(5)], [bill(30, due: 1), at_most_early(6, bill(30, due: 8))])
    == [:in_full(day(1)), :no_money]
}

test "a small part can't ride too early, and nor can a bill leave too early to carry it" {
  (paydays, homes) = ([payday(1, 128_00), payday(8, 0)], [home(25_00)])
  expect answers(paydays, homes, [bill(100_00, due: 1), at_most_early(7, need(60_00, due: 8))])
    == [:in_full(day(1)), :in_part(3_00, day(1))]
  expect answers(paydays, homes, [bill(100_00, due: 1), at_most_early(6, need(60_00, due: 8))])
    == [:in_full(day(1)), :no_money]
  expect answers(paydays, homes, [at_most_early(6, bill(100_00, due: 8)), need(60_00, due: 1)])
    == [:in_full(day(8)), :no_money]
}

// Together the two would cost 2 cents. Apart, each is rounded up, and they cost 3.
test "with no flat fee a request waits, even if the cent loses a bill or makes a share smaller" {
  var household = home()
  household.tariff.rate = Rate { sent: 1, received: 10 }
  expect answers([payday(1, 2), payday(8, 0)], [household], [bill(5, due: 1), bill(15, due: 8)])
    == [:in_full(day(1)), :no_money]
  expect answers([payday(1, 201), payday(8, 0)], [household], [bill(5, due: 1), need(9000, due: 8)])
    == [:in_full(day(1)), :in_part(2000, day(8))]
}

test "money leaves as late as its transfer can, in the last transfer that's in time" (seed: u64) {
  budget = year_budget(seed)
  plan = make_plan(budget, width: each(1, default_width)).plan
  for on, statement in plan.statements {
    for transfer in statement.transfers {
      var cannot_wait = false
      for at, request in budget.requests {
        promise = plan.promises[at] else continue
        if request.household != transfer.household { continue }
        if promise.payday == on { expect model.may_go_on(budget, at, on) }
        if promise.payday < on { expect not model.arrives_in_time(budget, at, on) }
        if promise.payday == on and year_model.last_payday(budget, at) == on { cannot_wait = true }
      }

      expect cannot_wait
    }
  }
}
