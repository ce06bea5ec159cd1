import ./budget { Payday, Request }
import ./generators { repeating_budget, small_budget, year_budget }
import ./model
import ./planner
import ./repeats { repeats_of }
import ./samples { bill, budget_of, day, home, need, payday, rounding_to }

fn weekly() -> List<Payday> {
  [payday(1, 50_00), payday(8, 50_00), payday(15, 50_00), payday(22, 50_00)]
}

// Each offer's request, amount and date. A transfer costs 5.00 and takes 2 days.
fn offered(paydays: [Payday], requests: [Request]) -> List<(Int, Int, Date)> {
  plan = planner.make_plan(budget_of(paydays, [home(5_00, days_to_arrive: 2)], requests)).plan
  late_offers(plan).map(offer => (Int(offer.request), Int(offer.amount), offer.arrives))
}

test "an unmet bill is offered the first date that covers it and its fee" {
  expect offered(weekly(), [bill(95_00, due: 3)]) == [(0, 95_00, day(10))]
  expect offered(weekly(), [bill(95_01, due: 3)]) == [(0, 95_01, day(17))]
  expect offered(weekly(), [bill(195_01, due: 3)]) == []
}

test "a bill that's already overdue is offered the first payday" {
  expect offered(weekly(), [bill(10_00, due: -30)]) == [(0, 10_00, day(3))]
}

test "a need is offered what it still lacks, and one that's met has no offer" {
  expect offered(weekly(), [need(80_00, due: 3), need(10_00, due: 30)]) == [(0, 35_00, day(10))]
}

test "the same leftovers aren't offered twice, and the higher rank has them first" {
  expect offered(weekly(), [bill(90_00, due: 3, rank: 2), bill(90_00, due: 3, rank: 1)])
    == [(1, 90_00, day(10)), (0, 90_00, day(24))]
}

test "money that's held for a later bill isn't offered" {
  expect offered(weekly(), [bill(60_00, due: 3), bill(120_00, due: 17, rank: 2)])
    == [(0, 60_00, day(24))]
}

test "an offer needs no second fee on a payday that already has a transfer to its household" {
  requests = [bill(100_00, due: 3), bill(200_00, due: 10, rank: 2)]
  expect offered([payday(1, 50_00), payday(8, 255_00)], requests) == [(0, 100_00, day(10))]
  expect offered([payday(1, 50_00), payday(8, 254_99)], requests) == []
}

test "two offers to one household on one payday share a fee" {
  requests = [bill(100_00, due: 3), bill(100_00, due: 3)]
  expect offered([payday(1, 0), payday(8, 205_00)], requests)
    == [(0, 100_00, day(10)), (1, 100_00, day(10))]
  expect offered([payday(1, 0), payday(8, 204_99)], requests) == [(0, 100_00, day(10))]
}

test "an offer names the transfer that it joins, which is the plan's if there is one" {
  requests = [bill(100, due: 3), bill(100, due: 3), bill(200, due: 10, rank: 2)]
  paydays = [payday(1, 0), payday(8, 500)]
  with_planned = planner.make_plan(budget_of(paydays, [home(5)], requests)).plan
  expect late_offers(with_planned).map(offer => offer.joins) == [2, 2]

  alone = planner.make_plan(budget_of(paydays, [home(5)], requests[..2])).plan
  expect late_offers(alone).map(offer => offer.joins) == [none, 0]
}

test "a small remainder joins an offer ahead of it, but not one behind it" {
  paydays = [payday(1, 50_00), payday(8, 200_00)]
  expect offered(paydays, [need(49_00, due: 3), bill(100_00, due: 3)])
    == [(1, 100_00, day(10)), (0, 4_00, day(10))]
  expect offered(paydays, [need(49_00, due: 3), need(100_00, due: 3, rank: 2)])
    == [(1, 100_00, day(10))]
}

test "a small remainder passes over a transfer if the leftovers can't cover it yet" {
  requests = [need(49_00, due: 3), bill(100_00, due: 10), bill(100_00, due: 17)]
  expect offered([payday(1, 50_00), payday(8, 109_00), payday(15, 200_00)], requests)
    == [(0, 4_00, day(10))]
  expect offered([payday(1, 50_00), payday(8, 108_99), payday(15, 200_00)], requests)
    == [(0, 4_00, day(17))]
}

test "a remainder that's worth the flat fee has its own transfer, even if it's under 100 cents" {
  budget = budget_of([payday(1, 4_80), payday(8, 5_00)], [home(30)], [need(5_00, due: 1)])
  expect late_offers(planner.make_plan(budget).plan).map(offer => (offer.amount, offer.joins))
    == [(50, none)]
}

test "a repeat of a need lapses when the next would have been due, but a bill doesn't" {
  needs = repeats_of(need(50_00, due: 3), :week, until: day(3))
  expect offered([payday(1, 0), payday(7, 55_00)], needs) == [(0, 50_00, day(9))]
  expect offered([payday(1, 0), payday(8, 55_00)], needs) == []

  bills = repeats_of(bill(50_00, due: 3), :week, until: day(3))
  expect offered([payday(1, 0), payday(8, 55_00)], bills) == [(0, 50_00, day(10))]
}

test "what a lapsed repeat would have had is free for another offer" {
  requests = repeats_of(need(50_00, due: 3), :week, until: day(3)) + [need(50_00, due: 3, rank: 2)]
  expect offered([payday(1, 0), payday(7, 55_00)], requests) == [(0, 50_00, day(9))]
  expect offered([payday(1, 0), payday(8, 55_00)], requests) == [(1, 50_00, day(10))]
}

test "an offer that joins a round sum is for all that's lacking, whatever the extra" {
  budget = budget_of(
    [payday(1, 0), payday(8, 50_00)],
    [rounding_to(10_00, home(5_00))],
    [bill(1_23, due: 1), bill(12_00, due: 8)],
  )
  plan = planner.make_plan(budget).plan
  expect plan.statements[1].transfers.map(transfer => transfer.extra) == [8_00]
  expect late_offers(plan).map(offer => (offer.amount, offer.price, offer.joins))
    == [(1_23, Price { sent: 1_23, fee: 0 }, some(1))]
}

test "no date is offered past the end of the calendar" {
  last = Payday { date: Date { year: 9999, month: 12, day: 31 }, pay: 50_00, keep: 0 }
  expect offered([last], [bill(10_00, due: 3)]) == []
}

test "all that goes to a household on a payday is quoted at the cost of one transfer" (seed: u64) {
  for budget in [small_budget(seed), year_budget(seed), repeating_budget(seed)] {
    plan = planner.make_plan(budget).plan
    late = late_offers(plan)
    for on, statement in plan.statements {
      for household, recipient in budget.households {
        planned = statement.transfers.filter(transfer => transfer.household == household)
        added = late.filter(offer => {
          offer.payday == on and budget.requests[offer.request].household == household
        })

        if added.is_empty() { continue }
        amount = planned.sum(transfer => transfer.delivers) + added.sum(offer => offer.amount)
        quoted =
          planned.sum(transfer => transfer.price.total()) + added.sum(offer => offer.price.total())
        excess = quoted - model.transfer_cost(recipient.tariff, amount)
        expect 0 <= excess <= model.most_lost_to_rounding * (planned.size + added.size - 1)
      }
    }
  }
}
