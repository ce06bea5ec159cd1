# Notes

## Rules that must always hold

1. What I keep for myself is never touched, on any payday, and I never send money before I've earned it.
2. A bill is paid in full by its deadline, or it gets nothing and is shown as unmet.
3. A bill never goes unmet because of something that I ranked lower.
4. What I keep, what I send, the fees and what's left over add up to my income exactly.
5. The date that I tell a relative is the day that a transfer with their money in it arrives.
6. I never pay for two transfers to one household on one payday, and an offer that joins a transfer
   names one that goes to the same household on that payday.
7. Neither the plan nor an offer has me pay a flat fee to send less than it's worth, unless that
   transfer gives someone all that they asked for.
8. No money arrives earlier than its request allows, unless no later payday is in time for it. Money for
   a household with no flat fee always leaves on the last payday that's in time.
9. Every rule that holds for a request holds for each repeat.
10. `round_to` has no say in what a request gets, or when. Rounding never takes anything from a transfer,
    and always adds less than `round_to`.
11. Before rounding, I never hold money that a short need could have in a transfer that's going anyway.
12. No need gets less than it would with all lower-ranked needs left out.

## Other rules

These are the rules that neither SPEC.md nor README.md gives. README.md explains the terms.

- **Order.** Within a rank, the request that's due sooner comes first, and then the one that's listed
  first. That decides between bills, and between needs for their two limits and for what can't be split
  evenly.
- **Shares.** A need can get a smaller fraction than others of its rank if it's due sooner, or if more
  would take a transfer whose fee she can't afford. The others then share the rest evenly.
- **Small parts.** In its rank's turn, a small part can ride only with a bill, or with a need of its own
  or a higher rank, and transfers are rearranged to let it. It shares evenly with its rank, as far as that
  transfer allows. Once its amount is settled, a lower rank may carry it instead. If that frees money, a
  need that was refused its small-part limit gets another try.
- **Which transfer.** Each request travels whole, in the last transfer to its household that's in time
  for it, so it can't pass over one to give a small part a ride. A transfer leaves on the last payday
  that's in time for all that it carries. Sharing what she still holds changes no transfer's payday.
- **Sending early.** `days_early` holds even where the extra fee leaves a bill unmet, makes shares
  smaller or costs a small part its ride.
- **In time.** Money that arrives on the due date is in time. Weekends and holidays aren't counted apart.
- **Cents.** The exchange and the percent fee are each rounded up to her currency's smallest unit. A
  relative may get a little more than was promised, but never less.
- **Rounding.** On one payday, the household that's listed first is rounded first. An extra isn't taken
  off a later transfer or an offer.
- **Offers.** Bills have first call on the leftovers, and then flexible needs, each by rank. The crumb
  limit doesn't apply to an offer. One that joins a transfer is priced by itself, and isn't rounded even
  if that transfer is. If she drops an offer that another joins, the other needs the flat fee.
- **Repeats.** They stand in date order where their request is listed. A monthly one keeps the day of the
  first, or takes the last day of a shorter month. The last repeat of a need can't be offered a date once
  the next would have been due but for `until`. A repeat of a bill can be offered any date.
- **Refused budgets.** A budget is refused if her wages so far don't cover her own costs on some payday.
  An amount, her whole income, and all that one household asks for, counting each repeat, are each at
  most 10^15 of the currency's smallest unit.
- **The file.** Paydays may be in any order. A household's name matches whatever its case and the spaces
  around it. An amount with more decimals than its currency has is refused, and so is an unknown field.
