# Money to Send Home

This program helps a migrant worker share her coming paychecks among her relatives' needs. She enters
her paydays and what she's been asked for. It tells her what to send on each payday, and gives her an
honest date to tell each relative. It's a library, with a small command.

## A first plan

She's paid twice, and can spare 200 dollars each time. Her mother has asked for medicine and for help
with the roof. This budget is in [examples/small.json](examples/small.json):

```json
{
  "currency": "USD",
  "rates": {"PHP": 50},
  "paydays": [
    {"date": "2027-01-15", "pay": 1100, "keep": 900},
    {"date": "2027-01-29", "pay": 1100, "keep": 900}
  ],
  "households": [
    {"name": "Nanay", "currency": "PHP", "flat_fee": 5, "days_to_arrive": 2}
  ],
  "requests": [
    {"name": "Medicine", "household": "Nanay", "kind": "bill", "rank": 1, "amount": 6000, "due": "2027-01-20"},
    {"name": "Roof", "household": "Nanay", "kind": "flexible", "rank": 2, "amount": 10000, "due": "2027-01-25"}
  ]
}
```

Build the command, and give it the budget:

    stet build
    tmp/main examples/small.json

It prints this plan:

```text
WHAT TO SEND (USD)
2027-01-15: paid 1,100.00, keep 900.00
  Send 195.00 + 5.00 fee to Nanay: 9,750.00 PHP for Medicine, Roof
  Hold 0.00
2027-01-29: paid 1,100.00, keep 900.00
  Hold 200.00

WHAT TO TELL THEM
Nanay
  Medicine, 6,000.00 PHP by 2027-01-20: all of it arrives on 2027-01-17
  Roof, 10,000.00 PHP by 2027-01-25: PART, 3,750.00 PHP arrives on 2027-01-17
    If it can wait, 6,250.00 PHP could arrive on 2027-01-31 (send 125.00 + 5.00 fee on 2027-01-29)

WHERE IT ALL GOES (USD)
Kept for yourself  1,800.00
Sent                 195.00
Fees                   5.00
Left over            200.00
Income             2,200.00
```

The medicine is paid in full, and the roof gets the rest of the first paycheck, in the same transfer.
The second paycheck comes too late for the roof, so the plan offers a later date for what's missing.

## How it decides

A request is either a *bill*, which is all or nothing, or a *flexible need*, for which any part helps.
There are two limits on how little a need may get. Neither is ever more than all that it asks for.

- Its *crumb limit* is what 100 of her currency's smallest unit is worth, such as 1.00 USD. Anything less
  is a *crumb*, and the plan never sends one.
- Its *small-part limit* is what its household's flat fee is worth, or the crumb limit if that's more.
  Anything less is a *small part*, which never has a transfer of its own. It can only *ride*, which is
  to go in the same transfer as a bill, or as a need that gets its small-part limit or more.

The plan is made in seven steps.

1. Her own living costs come out first.
2. Bills are taken by rank, ahead of every flexible need, so a need that mustn't wait should be entered
   as a bill. Each is funded if it can be paid in time along with those ahead of it, even if their
   transfers have to be rearranged. Otherwise it's unmet and gets nothing.
3. Flexible needs share the rest, by rank. Those of one rank get the same fraction of what they asked
   for, as far as their due dates, the fees and the two limits allow.
4. Transfers to one household are combined to cost the least, without sending anything earlier than
   its request allows. For a household with no flat fee, each request goes on the last payday that's in
   time for it. Cents are rounded up once for each transfer, so that can leave a share a little smaller,
   or lose a bill that would just have fitted.
5. What she still holds goes to the flexible needs that fall short, by rank, and is shared as in step 3.
   It travels only in transfers that are going anyway, whatever the ranks in them, and no request gets
   less. So a lower rank's transfer may add to a higher need.
6. A transfer to a household that collects cash is rounded up, if the leftovers can pay for that.
7. Whatever falls short gets a later date, if the leftovers can cover all that it lacks. That's only an
   *offer*: the money stays in her leftovers. If that payday has a transfer to the household, the offer
   joins it. The rest of a need is offered only that way if it's worth less than the flat fee.

Dates and amounts are only as good as the rates and delivery times that she assumes.
[NOTES.md](NOTES.md) has the finer rules.

## The budget file

The command reads JSON from a file or standard input. [examples/family.json](examples/family.json) is a
larger budget, and [examples/dong.json](examples/dong.json) has currencies with different decimals.

| Field | Meaning |
|-|-|
| `currency` | The ISO code of her wages' currency |
| `rates` | For each other currency, how much of it 1 of hers buys, throughout the plan |
| `paydays` | Each has a `date`, the `pay`, and what she'll `keep` to live on. If `keep` is more than `pay`, earlier paydays cover it. Enter savings as a payday. Paydays on one date are added up, but two with the same `date`, `pay` and `keep` are a mistake in the budget, so enter two equal wages as one |
| `households` | Each has a `name` and a `currency`. It may have a `flat_fee` (in her currency) and a `percent_fee`, both paid on top of each transfer, and `days_to_arrive`. Those are 0 if left out. It may also have `round_to` |
| `requests` | Each has a `name`, a `household`, a `kind` (`bill` or `flexible`), a `rank` (1 is highest), an `amount` in the household's currency, and a `due` date. It may have `every` with `until`, and `days_early` |

A request that comes round again is entered once. This is a monthly need:

```json
{"name": "Groceries", "household": "Nanay", "kind": "flexible", "rank": 2, "amount": 5000,
 "due": "2027-01-31", "every": "month", "until": "2027-12-31"}
```

`every` is `week`, `fortnight` or `month`. The request stands for one *repeat* on `due` and one each
period after, up to and including `until`, and at most 120. Each is planned as a request of its own,
and a transfer names it with its date, as in `Groceries (2027-02-28)`. A repeat of a flexible need is
offered only a date before the next one is due.

`days_early`, from 0 to 65535, is the most days before it's due that a request's money may arrive. If
it's left out, a repeat has 7, 14 or 30 by its period, and any other request has no limit. If no
payday's transfer would arrive within those days, it goes on the last payday that's in time.

`round_to` is for a household that collects cash. It's an amount above zero in that household's
currency, such as 100, and each transfer there is rounded up, as a whole, to deliver a multiple of it:

```text
  Send 48.00 + 5.00 fee to Nanay: 2,400.00 PHP for Power, plus 52.15 PHP to round up
```

What she sends and the percent fee are reckoned from the round sum. The extra is a gift, so each request
gets the same amount on the same date as it would without `round_to`. It's paid for from her leftovers,
earlier paydays first, and **a transfer that they can't cover goes unrounded.** Its line then ends
with `, not rounded up`, and no request gets less to make it round. That's usual when a flexible need
takes all that she has. Offers aren't rounded, and come from what the rounding leaves.

The command exits with 0 for a plan, even one with unmet requests, 1 for a mistake in the budget, 2 for a bad
command line or an unreadable file, and 3 if the output was lost.

## Width, and how long it takes

The program searches for the best way to combine transfers, and the ways multiply quickly. The *width* is
how many of them the search keeps in view at once. It's 500, unless she gives another with `--width N`.
That's usually enough to keep them all for a year with a few households and a few dozen requests, which
takes well under a second.

If there are more ways than that, the search is *cut short*: it keeps only the most promising, and fewer
searches are made from then on. The plan then ends with a warning. Its promises still hold, but a wider
search might save fees and meet more.

| Budget | Time |
|-|-|
| A year of 52 paydays, with ten monthly requests among four households | under a second, or up to 3 s if they all have a `days_early` of several months |
| Two years, with 300 requests among ten households | 10 to 15 s |
| Two years of weekly needs in four households, with savings and `days_early` 30 | 5 s |
| The same in eight households, with `days_early` 21 | 12 s, or about 35 s if she can't give each need even its fee's worth |
| The same with `days_early` 14 | 4 minutes |

A search that fits in the width always runs to its end, however long that takes. The last budget is slow
because its ways only just fit. To save time she can give a smaller width: `--width 50` cuts that search
short, and gets the same totals in 5 s. A narrower search is quicker in general, but may send less.

## The library

The library uses no files or clock. Amounts are whole numbers of a currency's smallest unit. Add it to a project
with `stet add FOLDER me/sendhome`. Get a budget from `Budget.new` or `read_budget`, and pass it to
`make_plan`:

```stet
import io
import me/sendhome

fn main() {
  budget = sendhome.read_budget(io.read("family.json"))
  plan = sendhome.make_plan(budget).plan
  for at, request in budget.requests { Console.print("{request.name}: {plan.answer(at)}") }
}
```

To enter a repeating request without a file, list `repeats_of(request, :month, until)` among the
requests for `Budget.new`. Either way `budget.requests` has an entry for each repeat, with its own `due`
and its `repeat.number`, and answers and offers go by position in that list.

A `Household` has a `round_to` too. A transfer's `extra` is how much of what it `delivers` was added to
round it up.

`plan.statements` has each payday's transfers, `plan.totals()` adds them up, `late_offers(plan)` gives
the later dates, and `report_text(plan)` is the plan as the command prints it. That text has no warning
of a search that was cut short, so look at `is_exhaustive` in what `make_plan` returns.
[sendhome.stet](sendhome.stet) has all that a caller can use.

## What's proved, and what's tested

In short, it's proved that a plan never touches her own money, gives a bill all or nothing, and has honest
dates. It's only tested that a plan is the best one, and that the budget is read and the plan is printed
correctly. The lists below go through this by subject.

The proofs are about the plan that `make_plan` returns, at any width, and its offers. They start from
the budget that was read, and stop before the plan is written out as text. It isn't proved that a call
never panics or always ends. Overflow and indexes are checked at run time where they aren't proved.

### Money and dates

These are proved:

- On each payday, what she held plus her pay equals what she keeps, sends, pays in fees and still holds.
  She never holds less than nothing. So her own money is never touched, and the totals equal her income.
- A bill gets its whole amount by its due date, or nothing.
- A flexible need is never sent late, sent a crumb, or given more than it asked for.
- No money arrives earlier than its request allows, unless no later payday is in time for it.
- Money for a household with no flat fee leaves on the last payday that's in time for it.
- A household gets at most one transfer on a payday. It delivers what its requests were promised, plus
  any extra from rounding, at that household's rate and fees.
- She never pays a flat fee to send less than it's worth, unless that transfer gives someone all that
  they asked for. This holds for offers too.
- The date that a relative is told is the day that their transfer arrives. They're told "no payday is
  soon enough" exactly when that's so.

They hold because every change that the planner proposes is checked first, and that check is proved to
accept exactly the changes that keep them. A plan that a caller changes with `Plan.revise` still keeps
them, but it's unrounded, and what the next section says of bills no longer applies.

### Which bills are paid, and the fees

These are proved:

- Bills are decided in order of priority, before any flexible need, and nothing that's decided later
  changes what a bill gets.
- A bill is funded if she could pay it and the funded bills ahead of it, sending each on the last payday
  that's in time.

These are only tested:

- Unless the search was cut short, a bill is unmet only if it can't be paid with those ahead of it, even
  by sending something early.
- Unless the search was cut short, no other transfers cost less for the amounts of steps 2 and 3.
- Even a narrow search funds a bill that her leftovers cover when it's decided, with three cents to spare.

The tests compare plans with slow models that try every choice, on budgets of up to 52 paydays, 4
households and 40 requests, and on a few months of repeats. The models also put each request in the last
transfer that's in time for it, and send nothing early where there's no flat fee. That can cost a few
cents, so a bill that would fit to the cent can be shown as unmet, with no warning.

### How much flexible needs get

It's proved only that each step which raises needs together gives them the same fraction, unless one
already had more. These are only tested:

- Within a rank, needs get their small-part limits first, in order, and then the others get their crumb
  limits.
- In its rank's turn, each need gets all that could reach it without riding with a lower rank.
- Shares are even, apart from a few cents, as far as due dates and fees allow.
- At any width, no need gets less than it would with all the lower-ranked needs left out.
- At any width, before rounding, she holds nothing that a short need could have in the last transfer
  that's in time for it. That money goes by rank, adds no transfer and takes from no request.

If the search is cut short, shares may be less even, and a small part may miss its ride.

### Rounding

These are proved:

- Rounding takes nothing from a transfer, and changes no request's amount or date.
- An extra is less than `round_to`, and makes the transfer a multiple of it. A household without
  `round_to` gets no extra.
- A transfer goes unrounded only if rounding it would cost more than she holds on that payday or a later
  one, or if the round sum or its price is too large for an amount.

It's only tested that `round_to` has no effect on the steps before rounding, and which transfers are
rounded when she can't afford to round them all.

### Offers

These are proved:

- An offer is for exactly what the request lacks, and she could pay for all the offers together.
- A request that falls short gets one offer, if any later date will do. It's for the earliest arrival
  that the leftovers allow, after the offers ahead of it. The rest of a need has to join a transfer if
  it's worth less than the flat fee, and a repeat of a need has to arrive before the next is due.
- An offer has no flat fee exactly when the plan, or an offer ahead of it, already sends to its
  household on that payday. It then names a request in that transfer.

### Repeats

These are proved:

- `repeats_of` gives the whole series with the right dates, and fails only if there would be none or
  more than 120. Each repeat has the request's terms, and its period's `days_early` if it gave none.
- Every rule that's proved of a request holds for each repeat.

### Reading, printing and the warning

These are proved:

- The text that the command prints is the report for the budget that it read.
- The command ends with the warning if a search reports that it gave up with nothing found, or that it
  may have missed lower fees for the final plan.

These are only tested:

- The file is read correctly for each mix of decimals, and a payday that's listed twice is refused.
- The report says what's in the plan. Tests read generated plans back from their text, with currencies of
  0 to 3 decimals, and expect every figure, name and date, and each `not rounded up`.
- A search reports truthfully whether it was cut short.
- sendhome.stet passes a caller's arguments and answers on unchanged.
