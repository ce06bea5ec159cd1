// Reads a budget from JSON. README.md describes the fields.
import json { Json }
import time { Date }
import unicode
import ./budget { Budget, BudgetError, Household, Kind, Payday, Rank, Request }
import ./money { Amount, Currency, Rate, Tariff }
import ./repeats { Period, max_repeats, repeats_of }

type Money = Decimal(3) where it >= 0
type AskedMoney = Money where it > 0
type Percent = Decimal(2) where 0 <= it <= 100
type Name = Text where not it.is_blank(), "can't be blank"
type Code = Text where is_code(it), "must be three capital letters, such as USD"

const rate_places = 10
type QuotedRate = Decimal(10) where it > 0

fn is_code(text: Str) -> Bool {
  text.size == 3 and text.bytes.all(letter => letter is 'A'..='Z')
}

data BudgetFile {
  currency: Code,
  rates: Map<Text, QuotedRate> = Map(),
  paydays: List<PaydayEntry>,
  households: List<HouseholdEntry>,
  requests: List<RequestEntry>,
}

// `keep` has no default, since leaving it out by mistake would give away what she lives on.
data PaydayEntry { date: Date, pay: Money, keep: Money }

data HouseholdEntry {
  name: Name,
  currency: Code,
  flat_fee: Money = 0,
  percent_fee: Percent = 0,
  days_to_arrive: u16 = 0,
  round_to: AskedMoney? = none,
}

data RequestEntry {
  name: Name,
  household: Name,
  kind: Kind,
  rank: Rank,
  amount: AskedMoney,
  due: Date,
  days_early: u16? = none,
  period: Period? = none,
  until: Date? = none,
}

BudgetFile is Json
HouseholdEntry is Json { null_is_none = false }

RequestEntry is Json {
  period as "every"
  null_is_none = false
}

// `message` says what to mend, in her words.
pub data Invalid { message: Text }

pub fn read(source: [u8]) -> Budget fails Invalid {
  file = json.decode_strict<BudgetFile>(source) catch e { fail Invalid { message: "{e}" } }
  wages = Currency.iso(file.currency)
  if file.rates.get(wages.code) is some(rate) and rate != 1 {
    fail Invalid { message: "wages are in {wages.code}, so its rate can only be 1" }
  }

  households = file.households.map(entry => read_household(entry, wages, file.rates))
  positions = positions_by_name(households)
  requests =
    file.requests.flat_map(entry => with_repeats(read_request(entry, households, positions), entry))
  paydays = read_paydays(file.paydays, wages)
  Budget.new(wages, paydays, households, requests) catch e {
    fail Invalid { message: explain(e, wages, households) }
  }
}

// Sorts the paydays, and adds up those on one date, as when she has two jobs. Two that are just the
// same are taken for a slip, since counting both would spend what she lives on.
fn read_paydays(entries: [PaydayEntry], wages: Currency) -> List<Payday> {
  var by_date = Map<Date, Payday>(), seen = Set<PaydayEntry>()
  for entry in entries {
    place = "the payday on {entry.date}"
    if not seen.add(entry) {
      fail Invalid { message: "{place} is listed twice; enter two equal wages as one" }
    }

    edit payday = by_date.get_or_insert(entry.date, Payday { date: entry.date, pay: 0, keep: 0 })
    payday.pay = in_range(payday.pay + smallest_units(entry.pay, wages, place), place)
    payday.keep = in_range(payday.keep + smallest_units(entry.keep, wages, place), place)
  }

  by_date.values().sorted_by(payday => payday.date)
}

fn read_household(
  entry: HouseholdEntry,
  wages: Currency,
  rates: Map<Text, QuotedRate>,
) -> Household {
  currency = Currency.iso(entry.currency)
  place = "the household \"{entry.name}\""
  quoted: QuotedRate = if currency == wages {
    1
  } else {
    rates.get(currency.code)
      else fail Invalid { message: "{place} needs a rate for {currency.code}" }
  }

  tariff = Tariff {
    rate: Rate {
      sent: 10.pow(rate_places + wages.decimals - currency.decimals),
      received: quoted.units,
    },
    flat_fee: smallest_units(entry.flat_fee, wages, place),
    percent_fee: entry.percent_fee.units,
  }

  var household = Household {
    name: entry.name,
    currency,
    tariff,
    days_to_arrive: entry.days_to_arrive,
  }

  if entry.round_to is some(written) {
    household.round_to = smallest_units(written, currency, "\"round_to\" in {place}")
  }

  household
}

fn positions_by_name(households: [Household]) -> Map<Text, Size> {
  var positions = Map<Text, Size>()
  for at, household in households {
    key = unicode.name_key(household.name)
    if positions.has(key) {
      fail Invalid { message: "two households are named \"{household.name}\"" }
    }

    positions[key] = at
  }

  positions
}

fn read_request(
  entry: RequestEntry,
  households: [Household],
  positions: Map<Text, Size>,
) -> Request {
  place = "the request \"{entry.name}\""
  household = positions.get(unicode.name_key(entry.household))
    else fail Invalid { message: "{place} is for \"{entry.household}\", which isn't a household" }
  amount = smallest_units(entry.amount, households[household].currency, place)
  Request {
    name: entry.name,
    household,
    kind: entry.kind,
    rank: entry.rank,
    amount,
    due: entry.due,
    days_early: entry.days_early,
  }
}

// The request's repeats, or just itself if it doesn't come round again.
fn with_repeats(take request: Request, entry: RequestEntry) -> List<Request> {
  if entry.period is none and entry.until is none { return [request] }

  place = "the request \"{entry.name}\""
  period = entry.period else fail Invalid { message: "{place} has \"until\" without \"every\"" }
  until = entry.until else fail Invalid { message: "{place} has \"every\" without \"until\"" }
  repeats_of(request, period, until) catch e {
    fault = match e {
      :until_before_due => "is before it's due"
      :too_many_repeats => "makes more than {max_repeats} repeats"
    }

    fail Invalid { message: "{place} has an \"until\" that {fault}" }
  }
}

// An amount that the currency can't express is refused, since rounding would change her figures.
fn smallest_units(written: Money, currency: Currency, place: Str) -> Amount {
  step = 10.pow(3 - currency.decimals)
  if written.units % step != 0 {
    shown = written.text().without_trailing_zeros()
    fail Invalid {
      message: "{place} has {shown}, but {currency.code} has {currency.decimals} decimals",
    }
  }

  in_range(written.units / step, place)
}

fn in_range(amount: Int, place: Str) -> Amount {
  Amount.of(amount) else fail Invalid { message: "{place} has an amount that's too large" }
}

fn explain(error: BudgetError, wages: Currency, households: [Household]) -> Text {
  match error {
    :cannot_live(on, short) =>
      "on {on}, your pay so far is {wages.show(short)} short of what you keep for yourself"
    :too_much_income => "the paydays add up to an amount that's too large"
    :too_much_asked(at) =>
      "the requests for \"{households[at].name}\" add up to an amount that's too large"
    :paydays_out_of_order | :no_such_household(_) =>
      panic("the reader sorts paydays and looks up households")
  }
}
