#!/bin/sh
# Plans a year of 52 paydays with ten monthly requests among four households, which may take a second
# at most. It's slowest when money is short and they all share one rank.
. "$(dirname "$0")/helpers.sh"

write_budget '
  for (i = 0; i < 52; i++) payday(date(1, 1 + 7 * i), 620 - 3 * i + i * 37 % 50, 400)
  for (i = 0; i < 4; i++) household(2 + 3 * i, field("percent_fee", i % 2) field("days_to_arrive", i))
  for (i = 0; i < 10; i++)
    request(i % 4, i < 2 ? "bill" : "flexible", 1, 2000 + i * 7919 % 9000, date(1, 7 + i * 11 % 25),
      repeats("month", "2027-12-31"))'

plan_within 1

tr -d ',:' < plan.txt | check_lines '
/arrives on/ {
  met++
  early = day_number($5) - day_number($NF)
  check(0 <= early && early <= 30, "it arrives late or too early")
}
$6 == "PART" { check($7 >= 56.25, "it gets a crumb") }
/too many ways/ { check(0, "the search was cut short") }
END { check(met == 120, "too few answers") }'
