# Reviews

## 2027-01-07, after "Round sums for the cash counter"

**No bug found.**

### What I tried

- 30,000 generated budgets through the built command, in eight currencies of 0 to 3 decimals, with
  repeats, `days_early` and `round_to`. A checker written from NOTES.md worked out each Send line, Hold
  line and offer again. Each budget was also planned without `round_to`, and a fifth at `--width 1`.
  For the smaller half it tried every payday for every request, looking for lower fees, a bill that
  would fit, or more for a need. It flagged 16 plans that hold money which a short need could use. I
  read eight, and all were case 2 below.
- 40,000 more, with little money and mostly needs of one rank, looking for uneven shares.
- Bad and extreme values of `round_to`, rates, amounts and dates. A file that's empty, cut short or
  doubled, keys and entries given twice, and names with accents, joiners and control characters.
- The library, from a caller: rounding twice, revising a rounded plan, and a narrow search.
- Speed, on 210 years of ten monthly requests and 40 other budgets of up to 710 requests. The times
  were within what README.md says.

### For the owner to decide

Each follows NOTES.md or README.md, but could hurt. Unless it says otherwise, wages are in USD, 1 USD
buys 50 PHP, there's one household with a flat fee of 5, and the pay is what's left after `keep`.

1. **A transfer goes unrounded, and nothing says so** (the open question in NOTES.md). At 56.25 PHP,
   with `round_to` 100 and pay of 100 on 2027-01-15, enter Power, a bill of 2,347.85, and Roof, a need
   of 60,000 and rank 9, both due 2027-01-20. She's told to send 5,343.75 PHP, which the counter can't
   pay in notes. Giving the roof 43.75 less would make it round. Any need that takes all that's left
   can do this.
2. **A high need is told "there isn't enough" while a low one is paid and money is held.** With a flat
   fee of 25 and pay of 45 on 2027-01-15, enter two needs due 2027-01-20: Medicine, 2,000 of rank 1, and
   Phone, 250 of rank 9. Phone is sent, Medicine is unmet, and she holds 15.00. That would put 750 PHP
   of medicine in the same transfer for no more fee, and it does if Phone has rank 1. A small part may
   not rest on a lower rank, though step 3 in README.md doesn't mention that. Should it get what's
   still held once all the ranks have had their turn?
3. **A gift can cost an overdue bill its only date.** With pay of 60 on 2027-01-15 and 40 on 2027-01-29,
   enter two bills: School, 2,500 of rank 1 due 2027-01-10, and Power, 2,100 of rank 2 due 2027-02-01.
   School is offered 2027-01-29. With `round_to` 1000, Power gets 900 PHP extra and School has no offer.
   The ticket asks for this order.
4. **Taking an offer makes a round sum uneven.** With `round_to` 100 and pay of 200 on 2027-01-29, enter
   two bills: Power, 2,347.85 due 2027-02-01, and Pills, 40 due 2027-01-20. She's offered to add 40 PHP
   to the 2,400 PHP transfer, making 2,440, though its extra of 52.15 would have covered the pills.
5. **Repeats that run past the last payday are all sent on it.** With pay of 1,000 on 2027-01-15 and on
   2027-01-29, a monthly bill of 2,000 from 2027-01-31 until 2027-06-30 has all six months sent on
   2027-01-29. Nothing hints that she has entered too few paydays.
6. **A longer `days_early` on weekly needs can take the time from a second to over a minute.** At 56.25
   PHP, take 52 weekly paydays from 2027-01-08 with pay of 200, and 2,200 on the first. Eight households
   each have a weekly need of 2,000 and rank 1, from 2027-01-10 until 2027-12-31. That takes 0.9 s, but
   82 s with `days_early` 21. `--width 50` gets the same totals in 9 s.
7. **`report_text` has no warning of a search that was cut short.** For examples/family.json at width 1,
   a caller who only prints the report doesn't learn that a wider search might meet more.
8. **A bill that fits to the cent can be unmet** (the owner has accepted this). At 56 PHP, with pay of
   130 on 2027-01-15 and 105 on 2027-01-29, enter bills in this order of rank: 5,000 due 2027-01-20, and
   2,000 and 5,600 due 2027-02-01. The last is unmet, though the plan ends holding the 105.00 it costs.
