# What the scripts' awk programs can call, by way of helpers.sh.

# Month 1 is January 2027. Both numbers may run on, so date(13, 1) and date(1, 366) are 2028-01-01.
function date(month, day) {
  for (; day > days_in(month); month++) day -= days_in(month)
  return sprintf("%d-%02d-%02d", 2027 + int((month - 1) / 12), 1 + (month - 1) % 12, day)
}

# The n for which date(1, n) is this date.
function day_number(written,   month, days) {
  month = 12 * (substr(written, 1, 4) - 2027) + substr(written, 6, 2)
  while (--month > 0) days += days_in(month)
  return days + substr(written, 9, 2)
}

function days_in(month,   lengths) {
  split("31 28 31 30 31 30 31 31 30 31 30 31", lengths)
  return lengths[1 + (month - 1) % 12] + (month % 48 == 14)  # February 2028 has a leap day.
}

# The 1st, 8th, 15th and 22nd of each month in turn, from n = 0. That makes 48 in a year.
function four_a_month(n) { return date(1 + int(n / 4), 1 + n % 4 * 7) }

# Each of these three adds an entry to the budget. Households are named h0, h1 and so on, and
# requests r0, r1 and so on. `more` is any optional fields, from `field` and `repeats`.
function payday(on, pay, keep) {
  add("paydays", "\"date\": " quoted(on) field("pay", pay) field("keep", keep))
}

function household(flat_fee, more) {
  add("households", name("h", "households") field("currency", quoted("PHP")) field("flat_fee", flat_fee) more)
}

function request(home, kind, rank, amount, due, more) {
  add("requests", name("r", "requests") field("household", quoted("h" home)) field("kind", quoted(kind)) \
    field("rank", rank) field("amount", amount) field("due", quoted(due)) more)
}

function field(key, value) { return ", " quoted(key) ": " value }
function repeats(period, until) { return field("every", quoted(period)) field("until", quoted(until)) }

function quoted(text) { return "\"" text "\"" }
function name(letter, list) { return "\"name\": " quoted(letter (entry_count[list] + 0)) }
function add(list, fields) { entries[list] = entries[list] (entry_count[list]++ ? ",\n" : "\n") "{" fields "}" }

function print_budget() {
  print "{\"currency\": \"USD\", \"rates\": {\"PHP\": 56.25}" field("paydays", "[" entries["paydays"] "]") \
    field("households", "[" entries["households"] "]") field("requests", "[" entries["requests"] "]") "}"
}

function check(holds, fault) { if (!holds) { print fault ": " $0; failed = 1 } }
