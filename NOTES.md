# Notes

## Rules that must always hold

1. What I keep for myself is never touched, on any payday, and I never send money before I've earned it.
2. A bill is paid in full by its deadline, or it gets nothing and is shown as unmet.
3. A bill never goes unmet because of something that I ranked lower.
4. What I keep, what I send, the fees and what's left over add up to my income exactly.
5. The date that I tell a relative is the day that a transfer with their money in it arrives.
6. I never pay for two transfers to one household on one payday.
7. Neither the plan nor an offer has me pay a flat fee to send less than it's worth, unless that
   transfer gives someone all that they asked for.
8. An offer that joins a transfer names one that goes to the same household on that payday.
9. No money arrives earlier than its request allows, unless no later payday is in time for it.
10. Every rule that holds for a request holds for each repeat.
11. Rounding never takes anything from a transfer, and always adds less than `round_to`.
12. `round_to` has no say in what a request gets, or when.
13. Money for a household with no flat fee leaves on the last payday that's in time.
14. Before rounding, I never hold money that a short need could have in a transfer that's going anyway.
15. No need gets less than it would with all lower-ranked needs left out.

## Other rules

- Every bill comes before every flexible need, whatever their ranks. A need that mustn't wait should be
  entered as a bill.
- A bill that misses its deadline is only offered a later date, from what the flexible needs leave.
- Each currency has one rate for the whole plan.
- Within a rank, the bill that's due sooner is decided first, and then the one that's listed first.
- A request's *crumb limit* is what 100 of her currency's smallest unit is worth at its household's
  rate, or all that it asks for if that's less. A need gets that much or nothing.
- Its *small-part limit* is the same, but reckoned from the household's flat fee if that's more than 100.
  Needs of one rank each get their small-part limit first, in the same order as bills.
  One that was refused still gets it if a later one frees the money, by carrying a small part.
- In its rank's turn, a need that can't have its small-part limit gets a *small part*, if that can ride in a transfer to its
  household with a bill, or with a need of its own or a higher rank that has its small-part limit.
  Transfers are rearranged to let it ride. It shares evenly with its rank, as far as such a transfer
  allows, before any lower rank gets anything. What can't be split evenly goes in the same order.
- If there isn't enough for each of those needs to have its crumb limit, they get it in that order too.
- Every transfer carries a request that gets its small-part limit or more. Once a small part's amount is
  settled, that request may be one of a lower rank.
- What she still holds after every rank's turn is shared in the same way, but changes no transfer's
  payday and adds none. A need can have it only in the last transfer that's in time for it.
- A flexible need can get a smaller fraction than others of its rank if it's due sooner, or if sending
  it more would take another transfer whose fee she can't afford. The others share the rest evenly.
- Money that arrives on the due date is in time. Weekends and holidays aren't counted apart.
- Each request travels whole, in the last transfer to its household that's in time for it, though
  rounding can then lose a bill that fits to the cent. So it can't pass over a transfer to give a small
  part a ride in an earlier one.
- A request's `days_early` holds even where the extra fee leaves a bill unmet or makes shares smaller,
  and a small part can't ride in a transfer that's too early for it. If no payday's transfer would
  arrive within those days, it goes on the last payday that's in time for it.
- Each repeat is a request of its own, for the whole amount. They stand in date order where their
  request is listed, and all count toward what their household asks for.
- A monthly repeat keeps the day of the first, or takes the last day of a shorter month.
- A transfer leaves on the last payday that's in time for all that it carries. Until then she holds
  the money, so it's still hers if something more urgent comes up.
- The exchange and the percent fee are rounded up to her currency's smallest unit, once for each
  transfer. A relative may get a little more than was promised, but never less.
- Even if the search is cut short, a bill is funded if she could pay it and the funded bills ahead of
  it by sending each on the last payday that's in time for it.
- A transfer is rounded up to its household's `round_to` once, as a whole, after the plan is settled.
  Each request gets the same amount, on the same date, as it would without it. The extra is a gift: it
  belongs to no request, and isn't taken off a later transfer or an offer.
- Rounding is paid for from what she'd otherwise hold on that payday and on every later one. If that
  doesn't cover all of it, or the round sum is too large for an amount, the transfer stays as it is.
  Earlier paydays are rounded first, and on one payday the household that's listed first.
- A budget is refused if her wages so far don't cover her own costs on some payday.
- An amount, her whole income and all that one household asks for are each at most 10^15 of the
  currency's smallest unit.
- A later date is offered only for all that a request still lacks, however little: "no crumbs" covers
  only the plan's parts. Bills have first call on the leftovers, and then flexible needs, each by rank.
- Offers come from what's left over after the rounding, so rounding can delay one or leave none. They
  aren't rounded, even when they join a transfer that is.
- If a need has had a part, and what it lacks is worth less than the flat fee, that's offered only on a
  payday where it joins a transfer. It takes the earliest that the leftovers allow, or has no offer.
- A repeat of a flexible need is offered only a date before the next repeat is due, or would have been
  but for `until`. Otherwise those leftovers are free for other offers. A repeat of a bill never lapses.
- An offer joins the transfer that the plan, or an offer ahead of it, makes to its household on that
  payday, and then has no flat fee. Its exchange and percent fee are rounded up by themselves. If she
  drops the offer that it joins, it needs the flat fee that she saved there.
- In a file, paydays may be in any order.
- In a file, a household's name matches whatever its case and the spaces around it. An amount with
  more decimals than its currency has is refused, and so is a field that isn't known.
