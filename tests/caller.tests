// Uses the library as another project would. From this folder, only what it exports can be seen.
import sendhome { Budget, Currency, Household, Payday, Rate, Request, Tariff }
import time { Date }

const family: Str = embed "../examples/family.json"
const family_plan: Str = embed "../examples/family.txt"

test "a caller can read a budget, plan it and get what the command prints" {
  budget = sendhome.read_budget(family)
  proposal = sendhome.make_plan(budget)
  expect proposal.is_exhaustive and sendhome.report_text(proposal.plan) == family_plan
  expect not sendhome.make_plan(budget, width: 1).is_exhaustive
  expect sendhome.read_budget("") fails sendhome.Invalid { .. }
}

test "a caller can ask for a request's two limits, by their present and former names" {
  budget = sendhome.read_budget(family)
  roof = budget.requests[4]
  expect budget.crumb_limit(roof) == 56_25 and budget.smallest_part(roof) == 56_25
  expect budget.small_part_limit(roof) == 280_69 and budget.least_amount(roof) == 280_69
}

fn january(day: u8) -> Date { Date { year: 2027, month: 1, day } }

// Her wages and her one household are both in dollars, and a transfer costs 5.00.
fn budget_for_nanay(
  take paydays: List<Payday>,
  take requests: List<Request>,
  round_to: sendhome.PositiveAmount? = none,
) -> Budget {
  dollars = Currency.iso("USD")
  tariff = Tariff { rate: Rate { sent: 1, received: 1 }, flat_fee: 5_00 }
  nanay = Household { name: "Nanay", currency: dollars, tariff, round_to }
  Budget.new(dollars, paydays, [nanay], requests)
}

test "a caller can build a budget, and get its answers, transfers, totals and offers" {
  budget = budget_for_nanay(
    [
      Payday { date: january(1), pay: 100_00, keep: 40_00 },
      Payday { date: january(8), pay: 100_00, keep: 40_00 },
    ],
    [
      Request {
        name: "Food",
        household: 0,
        kind: :flexible,
        rank: 1,
        amount: 80_00,
        due: january(2),
      },
    ],
  )

  plan = sendhome.make_plan(budget).plan
  expect plan.answer(0) == :in_part(55_00, january(1))
  expect plan.statements[0].transfers.map(transfer => transfer.price.total()) == [60_00]
  expect plan.totals().left_over == 60_00
  expect sendhome.late_offers(plan).map(offer => offer.arrives) == [january(8)]
}

test "a caller can have transfers rounded up, and see each one's extra" {
  budget = budget_for_nanay(
    [Payday { date: january(1), pay: 100_00, keep: 40_00 }],
    [Request { name: "Power", household: 0, kind: :bill, rank: 1, amount: 23_47, due: january(2) }],
    round_to: 10_00,
  )

  plan = sendhome.make_plan(budget).plan
  transfer = plan.statements[0].transfers[0]
  expect transfer.delivers == 30_00 and transfer.extra == 6_53
  expect plan.totals().left_over == 25_00
}

test "a caller can enter repeats and limits, and tell which repeat each answer is for" {
  rent = Request {
    name: "Rent",
    household: 0,
    kind: :bill,
    rank: 1,
    amount: 50_00,
    due: january(2),
    days_early: 8,
  }

  budget = budget_for_nanay(
    [1, 8, 15].map(day => Payday { date: january(u8(day)), pay: 110_00, keep: 0 }),
    sendhome.repeats_of(rent, :week, until: january(16)),
  )

  plan = sendhome.make_plan(budget).plan
  expect budget.requests.map(request => request.repeat?.number) == [1, 2, 3]
  expect budget.requests[1].due == january(9) and plan.answer(1) == :in_full(january(1))
  expect budget.requests[2].due == january(16) and plan.answer(2) == :in_full(january(15))
  expect sendhome.repeats_of(rent, :week, until: january(1)) fails :until_before_due
}
