#!/bin/sh
# Plans two years of pay, four times a month, for 10 households and 300 requests with the built
# program, and checks the printed plan's arithmetic, prices and dates.
. "$(dirname "$0")/helpers.sh"

write_budget '
  for (i = 0; i < 96; i++) payday(four_a_month(i), 700, i % 4 == 3 ? 900 : 300)
  for (i = 0; i < 10; i++) household(2 + i, field("percent_fee", i % 2) field("days_to_arrive", i % 4))
  for (i = 0; i < 300; i++)
    request(i % 10, i % 3 ? "bill" : "flexible", 1 + i % 7, 500 + i * 7919 % 9000, four_a_month(i * 37 % 97))'

"$PROGRAM" budget.json > plan.txt

tr -d ',.:' < plan.txt | check_lines '
$2 == "paid" { held += $3 - $5; split("", seen) }
$1 == "Send" { held -= $2 + $4; sent += $2; fees += $4; check(!seen[$7]++, "two transfers to one household") }
$1 == "Send" {
  home = substr($7, 2)
  check($2 == int(($8 * 100 + 5624) / 5625), "wrong exchange")
  check($4 == (2 + home) * 100 + int(($2 * (home % 2) + 99) / 100), "wrong fee")
}
$1 == "Hold" { check($2 == held && held >= 0, "the payday is out of balance") }
$4 == "by" { answers++ }
$6 == "PART" { check(substr($1, 2) % 3 == 0, "a bill is paid in part") }
/arrives on/ { met++; check($NF <= $5, "it arrives late") }
$1 == "Sent" { check($2 == sent, "wrong total") }
$1 == "Fees" { check($2 == fees, "wrong total") }
$1 == "Left" { check($3 == held, "wrong total") }
END { check(answers == 300 && met > 150, "too few answers") }'
