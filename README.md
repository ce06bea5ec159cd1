# Money to Send Home

Shares a migrant worker's coming paychecks among relatives' needs. It tells her what to send on each
payday, and gives her an honest date to tell each relative. It's a library, with a small command.

    stet build
    tmp/main examples/family.json

The plan begins and goes on like this ([examples/family.txt](examples/family.txt) has all of it):

```text
WHAT TO SEND (USD)
2027-01-15: paid 1,400.00, keep 900.00
  Send 195.56 + 4.99 fee to Nanay: 11,000.00 PHP for Medicine, Groceries
  Hold 299.45
…
Rosa
  School fees, 28,000.00 PHP by 2027-02-01: all of it arrives on 2027-01-30
  Laptop, 22,000.00 PHP by 2027-02-05: UNMET, there isn't enough by then
    If it can wait, 22,000.00 PHP could arrive on 2027-02-27 (send 391.12 + 6.91 fee on 2027-02-26)
```

## How it decides

1. Her own living costs come out first.
2. **Bills** are taken by rank. Each is funded if it can be paid in time along with those ahead of it,
   even if their transfers have to be rearranged. Otherwise it's unmet and gets nothing.
3. **Flexible needs** share the rest, by rank. Those of one rank get the same fraction of what they
   asked for, as far as their due dates and the fees allow.
4. Transfers to one household are combined to cost the least.
5. Whatever falls short gets a later date, if the leftovers can cover it. That's only an offer: the
   money stays in her leftovers.

Dates and amounts are only as good as the rates and delivery times that she assumes.
[NOTES.md](NOTES.md) has the finer rules and the open questions.

## The budget file

The command reads JSON from a file or standard input, as in [examples/family.json](examples/family.json).

| Field | Meaning |
|-|-|
| `currency` | The ISO code of her wages' currency |
| `rates` | For each other currency, how much of it 1 of hers buys |
| `paydays` | Each has a `date`, the `pay`, and what she'll `keep` to live on. If `keep` is more than `pay`, earlier paydays cover it. Enter savings as a payday |
| `households` | Each has a `name` and a `currency`. It may have a `flat_fee` (in her currency) and a `percent_fee`, both paid on top of each transfer, and `days_to_arrive`. Those are 0 if left out |
| `requests` | Each has a `name`, a `household`, a `kind` (`bill` or `flexible`), a `rank` (1 is highest), an `amount` in the household's currency, and a `due` date |

It exits with 0 for a plan, even one with unmet requests, 1 for a mistake in the budget, 2 for a bad
command line or an unreadable file, and 3 if the output was lost.

The ways to combine transfers multiply quickly, so the search keeps the best 500 in view, or as many as
`--width N` says. That's usually all of them for a year with a few households and a few dozen
requests, which takes well under a second. When it isn't, the plan says so: its promises still hold,
but a wider search might save fees and meet more. Two years with 10 households and 300 requests take
about 12 seconds, and less with a smaller width.

## The library

It uses no files or clock. Amounts are whole numbers of a currency's smallest unit. Get a budget from
`Budget.new` or `budget_file.read`, and pass it to `planner.make_plan`. From a module in src/:

```stet
import io
import ./budget_file
import ./planner

fn main() {
  budget = budget_file.read(io.read("examples/family.json"))
  plan = planner.make_plan(budget).plan
  for at, request in budget.requests { Console.print("{request.name}: {plan.answer(at)}") }
}
```

`plan.statements` has each payday's transfers, `plan.totals()` adds them up, `offers.late_offers(plan)`
gives the later dates, and `report.text(plan)` is what the command prints.

## What's proved, and what's tested

Proved of every plan that the library returns:

- On each payday, what she held and what she's paid equal what she keeps, sends, pays in fees and still
  holds, which is never negative. So her own money is never touched, and the totals equal her income.
- A bill gets its whole amount by its due date, or nothing. A flexible need never gets more than it asked
  for, and never gets it late.
- When a bill is decided, only bills of its rank or higher have been given money, and no later step
  changes what it gets.
- A household gets at most one transfer on a payday. That delivers all it was promised from that payday,
  at its rate and with its fees.
- The date in an answer is the day on which that request's transfer arrives.
- She could pay for all the later offers together from the leftovers, and each one's date is the day
  its transfer would arrive.

A plan that sent nothing would meet those too. That it sends all it can is only tested, on small
budgets, against a model that tries every payday for every request: a bill is unmet only if it can't be
paid with those ahead of it, a flexible need gets all that's left for it, and no choice of paydays costs
less. Another test removes the lower ranks, and expects no higher bill's fate to change.

Equal shares within a rank, the amounts and earliest dates of offers, reading the file and printing the
plan are only tested. Overflow and indexes are checked at run time where they aren't proved.
