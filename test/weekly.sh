#!/bin/sh
# Plans weekly needs that may go weeks early, with savings that run out before they do. These have
# too many ways to combine transfers, so the search is cut short again and again.
set -e

# Prints a budget. The arguments set weeks, homes and early. They may also set ranks, and a spread
# by which the homes' fees and amounts differ.
budget() {
  awk -v ranks=1 -v spread=0 "$@" '
  function date(day,   year, month) {
    year = 2027
    if (day >= 365) { day -= 365; year++ }
    days_in[2] = year == 2028 ? 29 : 28
    for (month = 1; day >= days_in[month]; month++) day -= days_in[month]
    return sprintf("%d-%02d-%02d", year, month, day + 1)
  }
  function comma(i) { return i ? "," : "" }
  BEGIN {
    split("31 28 31 30 31 30 31 31 30 31 30 31", days_in)
    print "{\"currency\": \"USD\", \"rates\": {\"PHP\": 56.25}, \"paydays\": ["
    for (i = 0; i < weeks; i++)
      printf "%s{\"date\": \"%s\", \"pay\": %d, \"keep\": 0}\n",
        comma(i), date(7 + 7 * i), 25 * homes * (i ? 1 : 22 * weeks / 104)
    print "], \"households\": ["
    for (i = 0; i < homes; i++)
      printf "%s{\"name\": \"h%d\", \"currency\": \"PHP\", \"flat_fee\": %d}\n", comma(i), i, 5 + i * spread % 4
    print "], \"requests\": ["
    for (i = 0; i < homes; i++)
      printf "%s{\"name\": \"r%d\", \"household\": \"h%d\", \"kind\": \"flexible\", \"rank\": %d, \"amount\": %d, \"due\": \"2027-01-10\", \"every\": \"week\", \"until\": \"%s\", \"days_early\": %d}\n",
        comma(i), i, i, 1 + i % ranks, 2000 + i * spread % 400, date(2 + 7 * weeks), early
    print "]}"
  }'
}

# The limit is on processor time, so a busy machine doesn't fail it.
plan_within() {
  (ulimit -t "$1" && "$PROGRAM" budget.json > plan.txt) || { echo "no plan within $1 s"; exit 1; }
}

# The total of this name in a plan, in cents.
total() { tr -d ',.' < "$2" | awk -v name="$1" '$1 == name { print $2 }'; }

# The plan sends at least $1, for at most $2 in fees.
expect_totals() {
  [ "$(total Sent plan.txt)" -ge "$1" ] && [ "$(total Fees plan.txt)" -le "$2" ] ||
    { tail -n 9 plan.txt; exit 1; }
}

budget -v weeks=104 -v homes=8 -v early=21 > budget.json
plan_within 30
expect_totals 2355000 145000

budget -v weeks=104 -v homes=4 -v early=30 > budget.json
plan_within 20
expect_totals 1203500 46500

# A year of any such family takes seconds, and not by sending less than a narrow search does.
for homes in 6 7; do
  for early in 21 45; do
    echo "$homes homes, $early days early"
    budget -v weeks=52 -v homes=$homes -v early=$early -v ranks=$((1 + homes % 2)) -v spread=$((homes * early)) > budget.json
    plan_within 20
    "$PROGRAM" --width 5 budget.json > narrow.txt
    expect_totals "$(total Sent narrow.txt)" "$(total Fees narrow.txt)"
  done
done
