import ./money { Price }
import ./samples { day, payday }

const sample = """
  \{
    "currency": "KWD",
    "rates": \{"VND": 82000.5},
    "paydays": [
      \{"date": "2027-01-15", "pay": 200, "keep": 80},
      \{"date": "2027-01-01", "pay": 150.125, "keep": 70},
      \{"date": "2027-01-15", "pay": 30, "keep": 1}
    ],
    "households": [
      \{"name": "Mẹ", "currency": "VND", "flat_fee": 1.25, "percent_fee": 0.5, "days_to_arrive": 2},
      \{"name": "Lan", "currency": "KWD"}
    ],
    "requests": [
      \{"name": "Roof", "household": "mẹ ", "kind": "flexible", "rank": 2, "amount": 8200050, "due": "2027-01-20"}
    ]
  }
  """

test "paydays are sorted, and those on one date are added up" {
  expect read(sample).paydays
    == [payday(1, 150_125, keep: 70_000), payday(15, 230_000, keep: 81_000)]
}

// Few values, so that entries often match in some fields, or in all.
type Few = Int where 0 <= it <= 2
data Wage { day: Few, spare: Few, keep: Few }

// The same figure is written in another way at each position.
fn with_wages(wages: [Wage]) -> Text {
  entries = List.filled_by(wages.size, at => {
    (wage, ending) = (wages[at], ["", ".0", "e0"][at % 3])
    (pay, keep) = ("{wage.spare + wage.keep}{ending}", "{wage.keep}{ending}")
    "\{\"date\": \"{day(1 + wage.day)}\", \"pay\": {pay}, \"keep\": {keep}}"
  })

  `{"currency": "JPY", "households": [], "requests": [], "paydays": [` + entries.join(", ") + "]}"
}

test "each wage counts once, and a budget is refused just when one is listed again" (
  wages: List<Wage>,
) {
  doubled = wages.filter(wage => wages.count(other => other == wage) > 1)
  budget = read(with_wages(wages)) catch e {
    expect doubled.any(wage => e.message.contains("{day(1 + wage.day)}"))
    return
  }

  expect doubled.is_empty()
  for on in 0..=2 {
    entered = wages.filter(wage => wage.day == on)
    found = budget.paydays.filter(each => each.date == day(1 + on))
    expect found.sum(each => each.pay) == entered.sum(wage => wage.spare + wage.keep)
    expect found.sum(each => each.keep) == entered.sum(wage => wage.keep)
  }
}

test "a request finds its household whatever the case of its name" {
  expect read(sample).requests == [
    Request {
      name: "Roof",
      household: 0,
      kind: :flexible,
      rank: 2,
      amount: 8_200_050,
      due: day(20),
    },
  ]
}

test "any rank is read as it's written" (rank: Rank) {
  expect read(sample.replace(`"rank": 2`, "\"rank\": {rank}")).requests[0].rank == rank
}

test "a rate allows for each currency's decimals, and her own currency needs none" {
  households = read(sample).households
  expect households[0].tariff.price(8_200_050) == Price { sent: 100_000, fee: 1_750 }
  expect households[0].days_to_arrive == 2
  expect households[1].tariff.price(1_234) == Price { sent: 1_234, fee: 0 }
}

// The message for the sample with one thing changed.
fn refusal(right: Str, wrong: Str) -> Text {
  _ = read(sample.replace(right, wrong)) catch e { return e.message }
  "accepted"
}

test "a mistake in the file is refused, and the message says where it is" {
  expect refusal(`"VND": `, `"PHP": `) == `the household "Mẹ" needs a rate for VND`
  expect refusal(`"VND": `, `"KWD": `) == "wages are in KWD, so its rate can only be 1"
  expect refusal(`"Lan"`, `"MẸ"`) == `two households are named "MẸ"`
  expect refusal(`"mẹ "`, `"Ba"`) == `the request "Roof" is for "Ba", which isn't a household`
  expect refusal("8200050", "0.5") == `the request "Roof" has 0.5, but VND has 0 decimals`
  expect refusal("8200050", "2e15") == `the request "Roof" has an amount that's too large`
  expect refusal(`"pay": 30`, `"pay": 1e12`)
    == "the payday on 2027-01-15 has an amount that's too large"
  expect refusal("150.125", "1e12") == "the paydays add up to an amount that's too large"
  expect refusal("150.125", "69.5")
    == "on 2027-01-01, your pay so far is 0.500 KWD short of what you keep for yourself"
}

test "a field that's missing, misspelled or out of range is named" {
  expect refusal(`, "keep": 70`, "").contains("keep")
  expect refusal("flat_fee", "flat_fees").contains("flat_fees")
  expect refusal("8200050", each("0", "-1")).contains("requests[0].amount")
  expect refusal("82000.5", "0").contains("rates")
  expect refusal(`"rank": 2`, `"rank": 0`).contains("requests[0].rank")
  expect refusal("2027-01-20", "2027-02-30").contains("requests[0].due")
  expect refusal(`"currency": "VND"`, `"currency": "vnd"`).contains("three capital letters")
}

fn with_round_to(written: Str) -> Text {
  sample.replace(`"days_to_arrive": 2`, "\"round_to\": {written}")
}

test "round_to is an amount above zero, and a mistake in it names the field" {
  expect read(sample).households[0].round_to is none
  expect read(with_round_to("1e15")).households[0].round_to == 1_000_000_000_000_000
  expect refusal(sample, with_round_to("0.5"))
    == `"round_to" in the household "Mẹ" has 0.5, but VND has 0 decimals`
  expect refusal(sample, with_round_to("1000000000000001"))
    == `"round_to" in the household "Mẹ" has an amount that's too large`

  bad = each("0", "-1", "0.0001", "1e16", "1e400", "true", "null")
  expect refusal(sample, with_round_to(bad)).contains("households[0].round_to")
}

// The sample, with more fields in its request.
fn with_fields(fields: Str) -> Text { sample.replace(`"rank": 2`, "\"rank\": 2, {fields}") }

fn refusal_of(fields: Str) -> Text { refusal(sample, with_fields(fields)) }

test "days_early is a whole number from 0 to 65535" {
  days = each(0, 65535)
  expect read(with_fields("\"days_early\": {days}")).requests[0].days_early == u16(days)

  bad = each("-1", "65536", "1.5", `"7"`, "null")
  expect refusal_of("\"days_early\": {bad}").contains("requests[0].days_early")
}

test "repeats stand in date order where their request is listed" {
  source = with_fields(`"every": "fortnight", "until": "2027-02-17"`).replace(
    `"2027-01-20"}`,
    `"2027-01-20"}, {"name": "Bus", "household": "Lan", "kind": "bill", "rank": 1, "amount": 1, "due": "2027-01-02"}`,
  )
  expect read(source).requests.map(request => "{request.name} {request.due}")
    == ["Roof 2027-01-20", "Roof 2027-02-03", "Roof 2027-02-17", "Bus 2027-01-02"]
}

test "a mistake in repeating names its field" {
  expect refusal_of(`"every": "week"`) == `the request "Roof" has "every" without "until"`
  expect refusal_of(`"until": "2027-03-01"`) == `the request "Roof" has "until" without "every"`
  expect refusal_of(`"every": "month", "until": "2037-01-19"`) == "accepted"
  expect refusal_of(`"every": "month", "until": "2037-01-20"`)
    == `the request "Roof" has an "until" that makes more than 120 repeats`
  expect refusal_of(`"every": "month", "until": "2027-02-30"`).contains("requests[0].until")

  period = each(`"year"`, `"Month"`, "7", "null")
  expect refusal_of("\"every\": {period}, \"until\": \"2027-03-01\"").contains("requests[0].every")
}

// A currency's code, and how many of its smallest unit make 1.
const currencies: List<(Text, Int)> = [("JPY", 1), ("VND", 1), ("USD", 100), ("KWD", 1000)]

test "every figure is read in its own currency, for each mix of decimals" {
  ((hers, her_unit), (theirs, their_unit)) = (each(currencies), each(currencies))
  if hers == theirs { return }
  budget = read("""
    \{
      "currency": "{hers}",
      "rates": \{"{theirs}": 2.5},
      "paydays": [\{"date": "2027-01-01", "pay": 900, "keep": 300}],
      "households": [\{"name": "Lan", "currency": "{theirs}", "flat_fee": 7, "percent_fee": 2.5, "round_to": 50}],
      "requests": [
        \{"name": "Rent", "household": "Lan", "kind": "bill", "rank": 1, "amount": 1000, "due": "2027-01-20"}
      ]
    }
    """)

  expect budget.currency.code == hers and budget.households[0].currency.code == theirs
  expect budget.paydays == [payday(1, 900 * her_unit, keep: 300 * her_unit)]
  expect budget.requests[0].amount == 1000 * their_unit
  expect budget.households[0].round_to == 50 * their_unit
  expect budget.households[0].tariff.price(1000 * their_unit)
    == Price { sent: 400 * her_unit, fee: 17 * her_unit }
}
