import ./money { max_amount }
import ./samples { budget_of, home, payday, promise }

fn two_paydays() -> Budget {
  budget_of([payday(1, 100, keep: 40), payday(15, 100, keep: 40)], [home(5), home(7)], [])
}

test "promises to one household on one payday share a transfer and its fee" {
  expect settle(two_paydays(), [promise(10, 0), promise(3, 0, household: 1), promise(20, 0)]) == [
    Statement {
      transfers: [
        Transfer { household: 0, delivers: 30, price: Price { sent: 30, fee: 5 } },
        Transfer { household: 1, delivers: 3, price: Price { sent: 3, fee: 7 } },
      ],
      held: 15,
    },
    Statement { transfers: [], held: 75 },
  ]
}

test "she can spend to the last cent, and no further" {
  expect settle(two_paydays(), [promise(55, 0), promise(55, 1)]) is not none
  expect settle(two_paydays(), [promise(115, 1)]) is not none
  expect settle(two_paydays(), [promise(56, 0)]) is none
  expect settle(two_paydays(), [promise(116, 1)]) is none
}

test "money that a lean payday needs isn't sent before it" {
  budget = budget_of([payday(1, 100), payday(8, 0, keep: 60)], [home()], [])
  expect settle(budget, [promise(40, 0)]) is not none
  expect settle(budget, [promise(41, 0)]) is none
}

test "thousands of the largest transfers don't overflow" {
  budget = budget_of([payday(1, max_amount)], List.filled(10_000, home()), [])
  expect settle(budget, List.filled_by(10_000, household => promise(max_amount, 0, household)))
    is none
}
