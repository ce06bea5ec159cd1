#!/bin/sh
# Plans a year of 52 paydays with ten monthly requests among four households, which may take a second
# at most. It's slowest when money is short and they all share one rank.
set -e

awk '
function date(day,   month) {
  for (month = 1; day >= days_in[month]; month++) day -= days_in[month]
  return sprintf("2027-%02d-%02d", month, day + 1)
}
function comma(i) { return i ? "," : "" }
BEGIN {
  split("31 28 31 30 31 30 31 31 30 31 30 31", days_in)
  print "{\"currency\": \"USD\", \"rates\": {\"PHP\": 56.25}, \"paydays\": ["
  for (i = 0; i < 52; i++)
    printf "%s{\"date\": \"%s\", \"pay\": %d, \"keep\": 400}\n", comma(i), date(7 * i), 620 - 3 * i + i * 37 % 50
  print "], \"households\": ["
  for (i = 0; i < 4; i++)
    printf "%s{\"name\": \"h%d\", \"currency\": \"PHP\", \"flat_fee\": %d, \"percent_fee\": %d, \"days_to_arrive\": %d}\n",
      comma(i), i, 2 + 3 * i, i % 2, i
  print "], \"requests\": ["
  for (i = 0; i < 10; i++)
    printf "%s{\"name\": \"r%d\", \"household\": \"h%d\", \"kind\": \"%s\", \"rank\": 1, \"amount\": %d, \"due\": \"%s\", \"every\": \"month\", \"until\": \"2027-12-31\"}\n",
      comma(i), i, i % 4, i < 2 ? "bill" : "flexible", 2000 + i * 7919 % 9000, date(6 + i * 11 % 25)
  print "]}"
}' > budget.json

# The limit is on processor time, so a busy machine doesn't fail it.
(ulimit -t 1 && "$PROGRAM" budget.json > plan.txt)

tr -d ',:' < plan.txt | awk '
function check(holds, rule) { if (!holds) { print rule ": " $0; failed = 1 } }
function day(date,   month, days) {
  for (month = 1; month < substr(date, 6, 2) + 0; month++) days += days_in[month]
  return days + substr(date, 9, 2)
}
BEGIN { split("31 28 31 30 31 30 31 31 30 31 30 31", days_in) }
/arrives on/ { met++; early = day($5) - day($NF); check(0 <= early && early <= 30, "it arrives late or too early") }
$6 == "PART" { check($7 >= 56.25, "it gets a crumb") }
/too many ways/ { check(0, "the search was cut short") }
END { check(met == 120, "too few answers"); exit failed }'
