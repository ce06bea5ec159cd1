#!/bin/sh
# Plans weekly needs that may go weeks early, with savings that run out before they do. These have
# too many ways to combine transfers, so the search is cut short again and again.
. "$(dirname "$0")/helpers.sh"

# The argument sets weeks, homes and early. It may also set ranks, and a spread by which the homes'
# fees and amounts differ.
weekly_budget() {
  write_budget "ranks = 1; spread = 0; $1"'
    for (i = 0; i < weeks; i++) payday(date(1, 8 + 7 * i), 25 * homes * (i ? 1 : 22 * weeks / 104), 0)
    for (i = 0; i < homes; i++) {
      household(5 + i * spread % 4)
      request(i, "flexible", 1 + i % ranks, 2000 + i * spread % 400, "2027-01-10",
        repeats("week", date(1, 3 + 7 * weeks)) field("days_early", early))
    }'
}

# The total of this name in a plan, in cents.
total() { tr -d ',.' < "$2" | awk -v name="$1" '$1 == name { print $2 }'; }

# The plan sends at least $1, for at most $2 in fees.
expect_totals() {
  [ "$(total Sent plan.txt)" -ge "$1" ] && [ "$(total Fees plan.txt)" -le "$2" ] ||
    { tail -n 9 plan.txt; exit 1; }
}

weekly_budget "weeks = 104; homes = 8; early = 21"
plan_within 30
expect_totals 2355000 145000

weekly_budget "weeks = 104; homes = 4; early = 30"
plan_within 20
expect_totals 1203500 46500

# A year of any such family takes seconds, and not by sending less than a narrow search does.
for homes in 6 7; do
  for early in 21 45; do
    echo "$homes homes, $early days early"
    weekly_budget "weeks = 52; homes = $homes; early = $early; ranks = 1 + homes % 2; spread = homes * early"
    plan_within 20
    "$PROGRAM" --width 5 budget.json > narrow.txt
    expect_totals "$(total Sent narrow.txt)" "$(total Fees narrow.txt)"
  done
done
