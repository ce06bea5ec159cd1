#!/bin/sh
# Plans two years of weekly pay for 10 households and 300 monthly repeats with the built program, with
# and without round_to. She can afford it all, so every transfer is round and every answer the same.
set -e

awk '
function date(week) { return sprintf("%d-%02d-%02d", 2027 + int(week / 48), 1 + int(week / 4) % 12, 1 + week % 4 * 7) }
function comma(i) { return i ? "," : "" }
BEGIN {
  print "{\"currency\": \"USD\", \"rates\": {\"PHP\": 56.25}, \"paydays\": ["
  for (i = 0; i < 96; i++) printf "%s{\"date\": \"%s\", \"pay\": 2000, \"keep\": 300}\n", comma(i), date(i)
  print "], \"households\": ["
  for (i = 0; i < 10; i++)
    printf "%s{\"name\": \"h%d\", \"currency\": \"PHP\", \"flat_fee\": %d, \"round_to\": 100}\n", comma(i), i, 2 + i
  print "], \"requests\": ["
  for (i = 0; i < 15; i++)
    printf "%s{\"name\": \"r%d\", \"household\": \"h%d\", \"kind\": \"bill\", \"rank\": 1, \"amount\": %d.85, \"due\": \"%s\", \"every\": \"month\", \"until\": \"2028-08-31\"}\n",
      comma(i), i, i % 10, 500 + i * 7919 % 9000, date(i % 4)
  print "]}"
}' > budget.json

"$PROGRAM" budget.json > round.txt
sed 's/, "round_to": 100//' budget.json | "$PROGRAM" > exact.txt

answers() { sed -n '/^WHAT TO TELL/,/^WHERE/p' "$1"; }
[ "$(answers round.txt)" = "$(answers exact.txt)" ]

grep Send exact.txt | tr -d ',.' | cut -d ' ' -f 10 > exact_sums.txt
grep Send round.txt | tr -d ',.' | paste -d ' ' exact_sums.txt - | awk '
function check(holds, rule) { if (!holds) { print rule ": " $0; failed = 1 } }
{
  extra = $9 - $1
  check($9 % 10000 == 0 && 0 <= extra && extra < 10000, "it is not the next round sum")
  check(extra == ($NF == "up" ? $(NF - 4) : 0), "wrong extra")
}
END { check(NR > 100, "too few transfers"); exit failed }'
