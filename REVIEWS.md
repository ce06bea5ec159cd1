# Reviews

## 2027-01-07, after "Round sums for the cash counter"

**No bug found.**

### What I tried

- 30,000 generated budgets through the built command, in eight currencies of 0 to 3 decimals, with
  repeats, `days_early` and `round_to`. A checker written from NOTES.md worked out each Send line, Hold
  line and offer again. Each budget was also planned without `round_to`, and a fifth at `--width 1`.
  For the smaller half it tried every payday for every request, looking for lower fees, a bill that
  would fit, or more for a need. It flagged 16 plans that hold money which a short need could use. I
  read eight, and all were case 2 below.
- 40,000 more, with little money and mostly needs of one rank, looking for uneven shares.
- Bad and extreme values of `round_to`, rates, amounts and dates. A file that's empty, cut short or
  doubled, keys and entries given twice, and names with accents, joiners and control characters.
- The library, from a caller: rounding twice, revising a rounded plan, and a narrow search.
- Speed, on 210 years of ten monthly requests and 40 other budgets of up to 710 requests. The times
  were within what README.md says.

### For the owner to decide

Each follows NOTES.md or README.md, but could hurt. Unless it says otherwise, wages are in USD, 1 USD
buys 50 PHP, there's one household with a flat fee of 5, and the pay is what's left after `keep`.

1. **A transfer goes unrounded, and nothing says so** (the open question in NOTES.md). At 56.25 PHP,
   with `round_to` 100 and pay of 100 on 2027-01-15, enter Power, a bill of 2,347.85, and Roof, a need
   of 60,000 and rank 9, both due 2027-01-20. She's told to send 5,343.75 PHP, which the counter can't
   pay in notes. Giving the roof 43.75 less would make it round. Any need that takes all that's left
   can do this.
2. **A high need is told "there isn't enough" while a low one is paid and money is held.** With a flat
   fee of 25 and pay of 45 on 2027-01-15, enter two needs due 2027-01-20: Medicine, 2,000 of rank 1, and
   Phone, 250 of rank 9. Phone is sent, Medicine is unmet, and she holds 15.00. That would put 750 PHP
   of medicine in the same transfer for no more fee, and it does if Phone has rank 1. A small part may
   not rest on a lower rank, though step 3 in README.md doesn't mention that. Should it get what's
   still held once all the ranks have had their turn?
3. **A gift can cost an overdue bill its only date.** With pay of 60 on 2027-01-15 and 40 on 2027-01-29,
   enter two bills: School, 2,500 of rank 1 due 2027-01-10, and Power, 2,100 of rank 2 due 2027-02-01.
   School is offered 2027-01-29. With `round_to` 1000, Power gets 900 PHP extra and School has no offer.
   The ticket asks for this order.
4. **Taking an offer makes a round sum uneven.** With `round_to` 100 and pay of 200 on 2027-01-29, enter
   two bills: Power, 2,347.85 due 2027-02-01, and Pills, 40 due 2027-01-20. She's offered to add 40 PHP
   to the 2,400 PHP transfer, making 2,440, though its extra of 52.15 would have covered the pills.
5. **Repeats that run past the last payday are all sent on it.** With pay of 1,000 on 2027-01-15 and on
   2027-01-29, a monthly bill of 2,000 from 2027-01-31 until 2027-06-30 has all six months sent on
   2027-01-29. Nothing hints that she has entered too few paydays.
6. **A longer `days_early` on weekly needs can take the time from a second to over a minute.** At 56.25
   PHP, take 52 weekly paydays from 2027-01-08 with pay of 200, and 2,200 on the first. Eight households
   each have a weekly need of 2,000 and rank 1, from 2027-01-10 until 2027-12-31. That takes 0.9 s, but
   82 s with `days_early` 21. `--width 50` gets the same totals in 9 s.
7. **`report_text` has no warning of a search that was cut short.** For examples/family.json at width 1,
   a caller who only prints the report doesn't learn that a wider search might meet more.
8. **A bill that fits to the cent can be unmet** (the owner has accepted this). At 56 PHP, with pay of
   130 on 2027-01-15 and 105 on 2027-01-29, enter bills in this order of rank: 5,000 due 2027-01-20, and
   2,000 and 5,600 due 2027-02-01. The last is unmet, though the plan ends holding the 105.00 it costs.

## 2027-01-07, a second review of the same code

**One bug, of speed. No wrong plan found.**

### Bug: eight weekly needs over two years take over six minutes

This is case 6 above, run for a second year, where it passes what README.md allows.

- **Input.** Wages are in USD, and 1 USD buys 56.25 PHP. There are 104 weekly paydays from 2027-01-08,
  with `keep` 0 and `pay` 200, but 4,400 on the first. Eight households each have a flat fee of 5 and one
  flexible need of 2,000 PHP and rank 1, due 2027-01-10, `every` week `until` 2028-12-31, with
  `days_early` 21. That's 832 repeats. Run it with no options.
- **Right answer.** A plan in seconds, or at worst the "couple of minutes" that README.md gives for
  hundreds of requests. Seconds would do: `--width 5` sends the same total for the same fees in 15 s,
  with shares that range from 1,589.62 to 1,594.12 PHP, against 1,592.06 to 1,594.12.
- **What it did.** It printed nothing for 377 s, and for 386 s on a second run. Its plan then ended by
  suggesting a larger `--width`. Without `days_early` it takes 7 s.
- **Smaller families.** With `days_early` 30 and the pay scaled to match, six households take 185 s. Four
  take 84 s, where `--width 5` gets the same totals in 2 s.

### What I tried

- 25,600 budgets built from a known timetable with just enough pay for it, of up to 52 paydays and 10
  households, about a third of them full of ties. Every request was met in full, even where the search
  was cut short.
- The same budgets with less pay, changing one thing at a time. Dropping the lower ranks never changed
  a higher one's amount. Where the search wasn't cut short, shuffling households and paydays changed no
  amount or total, and more pay never made the bills fare worse in order of priority. Two plans held
  money that a short need's own transfer could carry. One is case 14 below, and the other was at
  `--width 2` and had the warning.
- The ticket's second "must hold": for all of those, the output was the same to the byte as that of a
  build from before the ticket.
- Household names that differ by a mark, in several scripts. Names that look like the report's own text, and
  a budget inside a name. Numbers and dates in other notations, a byte order mark, UTF-16, Latin-1 and
  deep nesting. A link, a pipe, a folder, a full disk, bad options, and the report fed back in.
- README.md's library example in a new project, and 1,152 mixes of extreme rates, fees and dates given
  to `Budget.new`. None panicked.
- Speed on 332 more budgets, some with daily pay. README.md's figures for a year of monthly requests
  held, but for two that took 3.3 and 3.4 s against its three.

### For the owner to decide

These go on from the list above, with the same defaults. Each follows NOTES.md or README.md.

9. **A low flexible need can cost a top bill its only date.** With pay of 100 on 2027-01-15 and on
   2027-01-29, School, a bill of 5,000 and rank 1 due 2027-01-27, is unmet but offered 2027-01-29. Add
   Roof, a need of 60,000 and rank 9 due 2027-06-30. It takes all 200, and School has no offer, so she
   never learns that it could be paid two days late.
10. **A bill of rank 9 beats medicine of rank 1.** With the same pay, enter Medicine, a need of 2,000 and
    rank 1 due 2027-01-20, and TV, a bill of 9,750 and rank 9 due 2027-02-01. TV is paid, and Medicine is
    told "there isn't enough". Nothing in the plan says that her ranks were overruled.
11. **Money goes eleven months early to save a cent.** At 56.25 PHP with no fees at all, and pay of 1,000
    on 2027-01-15 and on 2027-12-15, enter two bills: Pills, 400 due 2027-01-20, and Tuition, 40,000 due
    2027-12-20. Both are sent in January, for 718.23 in place of 718.24. So 711 is no longer hers if
    something urgent comes up. `days_early` prevents it, if she thinks to set it.
12. **Even shares can put half her money into fees.** With pay of 200 on 2027-01-15, four households with
    a flat fee of 25 each have a need of 10,000 and rank 1, due 2027-01-20. Each is sent 25.00 for a fee
    of 25.00.
13. **A need that can be nearly met is offered nothing.** With pay of 1,000 on 2027-01-15, Surgery, a
    need of 50,000 due 2027-01-10, is unmet with no offer, and she holds all 1,000. That would deliver
    49,750 five days late, but an offer has to be for all that's lacking.
14. **Money that a lower rank frees doesn't go back to a higher one** (akin to case 2). With a flat fee
    of 25, and pay of 60 on 2027-01-15 and 34 on 2027-01-29, enter three needs: Medicine, 2,000 of rank 1
    due 2027-01-20, and Food, 1,000 of rank 1, and Phone, 50 of rank 9, both due 2027-02-01. Medicine
    gets 1,250 and Food 500, and she ends holding 8.00, which would add 400 PHP to either transfer. She
    also pays a second fee of 25.00, and Food comes two weeks later, just to send Phone's 1.00.
15. **A later due date on one bill can leave another need with nothing.** With a flat fee of 25, and pay
    of 210 on 2027-01-15 and 0 on 2027-01-22, enter Rent, a bill of 2,500 due 2027-01-22 with
    `days_early` 0, School, a bill of 5,000, and Pills, a need of 2,000 due 2027-01-16, all of rank 1. If
    School is due 2027-01-21, Pills gets 500. If it's due 2027-01-29, Pills is told "there isn't enough",
    though the same transfers would do. A request can't pass over a transfer to give a small part a ride.
16. **A payday that's entered twice doubles her pay, with no warning.** List pay of 100 on 2027-01-15
    twice, with a need of 60,000 due 2027-01-20. She's told to spend 200, and the relative is promised
    9,750. Adding them up is meant for two jobs, but a pasted line would have her send what she lives on.
