import ./generators { exhaustive_width, mixed_amounts, small_budget, year_budget }
import ./samples { bill, budget_of, home, need, payday }
import ./year_model

// The payday on which each of these amounts leaves, if they can all be sent.
fn paydays_for(budget: Budget, amounts: [Amount]) -> List<Size?>? {
  var scheduler = Scheduler.new(budget, exhaustive_width)
  if not scheduler.try_amounts(amounts, :any_found) { return none }
  scheduler.plan.promises.map(promise => promise?.payday)
}

test "a small part rides with an earlier bill or a later one, whichever she can afford" {
  requests = [bill(20_00, due: 1), need(50_00, due: 8), bill(30_00, due: 15)]
  early = budget_of([payday(1, 39_00), payday(8, 0), payday(15, 40_00)], [home(10_00)], requests)
  expect paydays_for(early, [20_00, 9_00, 30_00]) == [0, 0, 2]

  late = budget_of([payday(1, 38_99), payday(8, 40_01), payday(15, 0)], [home(10_00)], requests)
  expect paydays_for(late, [20_00, 9_00, 30_00]) == [0, 1, 1]

  neither =
    budget_of([payday(1, 38_99), payday(8, 40_00), payday(15, 99_00)], [home(10_00)], requests)
  expect paydays_for(neither, [20_00, 9_00, 30_00]) is none
}

test "small parts are sent just when the model can send them, and as cheaply" (seed: u64) {
  for budget in [small_budget(seed), year_budget(seed)] {
    var scheduler = Scheduler.new(budget, exhaustive_width)
    var amounts = List.filled(budget.requests.size, 0)
    for at, amount in mixed_amounts(budget, seed) {
      amounts[at] = amount
      is_affordable = year_model.most_left_over(budget, amounts) is not none
      expect scheduler.try_amount(at, amount, :any_found) == is_affordable
      if not is_affordable { amounts[at] = 0 }
    }

    scheduler.cut_fees()
    expect year_model.most_left_over(budget, amounts) == scheduler.plan.totals().left_over
  }
}
