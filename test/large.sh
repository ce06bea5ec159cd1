#!/bin/sh
# Plans two years of weekly pay for 10 households and 300 requests with the built program, and checks
# the printed plan's arithmetic, prices and dates.
set -e

awk '
function date(week) { return sprintf("%d-%02d-%02d", 2027 + int(week / 48), 1 + int(week / 4) % 12, 1 + week % 4 * 7) }
function comma(i) { return i ? "," : "" }
BEGIN {
  print "{\"currency\": \"USD\", \"rates\": {\"PHP\": 56.25}, \"paydays\": ["
  for (i = 0; i < 96; i++)
    printf "%s{\"date\": \"%s\", \"pay\": 700, \"keep\": %d}\n", comma(i), date(i), i % 4 == 3 ? 900 : 300
  print "], \"households\": ["
  for (i = 0; i < 10; i++)
    printf "%s{\"name\": \"h%d\", \"currency\": \"PHP\", \"flat_fee\": %d, \"percent_fee\": %d, \"days_to_arrive\": %d}\n",
      comma(i), i, 2 + i, i % 2, i % 4
  print "], \"requests\": ["
  for (i = 0; i < 300; i++)
    printf "%s{\"name\": \"r%d\", \"household\": \"h%d\", \"kind\": \"%s\", \"rank\": %d, \"amount\": %d, \"due\": \"%s\"}\n",
      comma(i), i, i % 10, i % 3 ? "bill" : "flexible", 1 + i % 7, 500 + i * 7919 % 9000, date(i * 37 % 97)
  print "]}"
}' > budget.json

"$PROGRAM" budget.json > plan.txt

tr -d ',.:' < plan.txt | awk '
function check(holds, rule) { if (!holds) { print rule ": " $0; failed = 1 } }
$2 == "paid" { held += $3 - $5; split("", seen) }
$1 == "Send" { held -= $2 + $4; sent += $2; fees += $4; check(!seen[$7]++, "two transfers to one household") }
$1 == "Send" {
  home = substr($7, 2)
  check($2 == int(($8 * 100 + 5624) / 5625), "wrong exchange")
  check($4 == (2 + home) * 100 + int(($2 * (home % 2) + 99) / 100), "wrong fee")
}
$1 == "Hold" { check($2 == held && held >= 0, "the payday is out of balance") }
$4 == "by" { answers++ }
$6 == "PART" { check(substr($1, 2) % 3 == 0, "a bill is paid in part") }
/arrives on/ { met++; check($NF <= $5, "it arrives late") }
$1 == "Sent" { check($2 == sent, "wrong total") }
$1 == "Fees" { check($2 == fees, "wrong total") }
$1 == "Left" { check($3 == held, "wrong total") }
END { check(answers == 300 && met > 150, "too few answers"); exit failed }'
