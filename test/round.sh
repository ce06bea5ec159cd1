#!/bin/sh
# Plans two years of pay, four times a month, for 10 households and 300 monthly repeats with the built
# program, with and without round_to. She can afford it all, so every transfer is round and every
# answer the same.
. "$(dirname "$0")/helpers.sh"

write_budget '
  for (i = 0; i < 96; i++) payday(four_a_month(i), 2000, 300)
  for (i = 0; i < 10; i++) household(2 + i, field("round_to", 100))
  for (i = 0; i < 15; i++)
    request(i % 10, "bill", 1, (500 + i * 7919 % 9000) ".85", four_a_month(i % 4), repeats("month", "2028-08-31"))'

"$PROGRAM" budget.json > round.txt
sed 's/, "round_to": 100//' budget.json | "$PROGRAM" > exact.txt

answers() { sed -n '/^WHAT TO TELL/,/^WHERE/p' "$1"; }
[ "$(answers round.txt)" = "$(answers exact.txt)" ]

grep Send exact.txt | tr -d ',.' | cut -d ' ' -f 10 > exact_sums.txt
grep Send round.txt | tr -d ',.' | paste -d ' ' exact_sums.txt - | check_lines '
{
  extra = $9 - $1
  check($9 % 10000 == 0 && 0 <= extra && extra < 10000, "it is not the next round sum")
  check(extra == ($NF == "up" ? $(NF - 4) : 0), "wrong extra")
}
END { check(NR > 100, "too few transfers") }'
