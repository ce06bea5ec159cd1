// She acts on the printed plan. So these tests read it back as she would, and expect to get the
// plan that was proved. Nothing here uses the library's own formatting.
import ./budget { Budget, Household, Request }
import ./generators { repeating_budget, small_budget, with_rounding, year_budget }
import ./ledger { Statement }
import ./money { Amount, Decimals }
import ./plan { Answer, Totals }
import ./planner
import ./samples { date }

// The lines that haven't been read yet.
type Page { lines: List<Text> }

// Takes the next line if it fits the pattern, and returns what stands for each `#`.
fn Page.next_if(edit self, pattern: Str) -> List<Text>? {
  pieces = pattern.split('#').list()
  var rest: Text = try (try @lines.first()).strip_prefix(pieces[0]), fields = List<Text>()
  for piece in pieces[1..] {
    (field, after) = if piece.is_empty() { (rest[..], some("")) } else { rest.cut_text(piece) }
    fields.push(field)
    rest = try after
  }

  if not rest.is_empty() { return none }
  @lines.remove(0)
  fields
}

fn Page.next(edit self, pattern: Str) -> List<Text> {
  @next_if(pattern) else panic("expected \"{pattern}\" at {@lines}")
}

// A figure in the currency's smallest unit. It has to have just as many decimals as the currency.
fn units(figure: Str, currency: Currency) -> Int {
  (whole, fraction) = figure.trim().cut('.')
  expect (fraction else "").size == currency.decimals
  (whole.replace(",", "") + (fraction else "")).to_int() else panic("{figure} isn't a number")
}

fn price(sent: Str, fee: Str, wages: Currency) -> Price {
  Price { sent: units(sent, wages), fee: units(fee, wages) }
}

// An extra is only mentioned if there is one.
fn extra(words: Str, currency: Currency) -> Int {
  figure = words.strip_suffix(" {currency.code} to round up") else panic("what is {words}?")
  expect units(figure, currency) > 0
  units(figure, currency)
}

fn request_named(name: Str, budget: Budget) -> Size {
  budget.requests.find_where(
    request => name
      == if request.repeat is none { request.name } else { "{request.name} ({request.due})" }
  ) else panic("what is {name}?")
}

// What she's told to do, and on which payday she's told to send each request's money.
data Instructions { statements: List<Statement>, paydays: List<Int?> }

fn Page.instructions(edit self, budget: Budget) -> Instructions {
  wages = budget.currency
  var statements = List<Statement>(), paydays = List<Int?>.filled(budget.requests.size, none)
  _ = @next("WHAT TO SEND ({wages.code})")
  for on, payday in budget.paydays {
    figures = @next("{payday.date}: paid #, keep #")
    expect figures.map(figure => units(figure, wages)) == [Int(payday.pay), Int(payday.keep)]

    var transfers = List<Transfer>()
    while @next_if("  Send # + # fee to #: # # for #")
        is some([sent, fee, name, amount, code, rest]) {
      household =
        budget.households.find_where(home => home.name == name) else panic("who is {name}?")
      currency = budget.households[household].currency
      expect code == currency.code

      // She's warned just when the counter can't pay the sum in notes.
      (delivers, before_warning) = (units(amount, currency), rest.strip_suffix(", not rounded up"))
      is_round = delivers % (budget.households[household].round_to else 1) == 0
      expect (before_warning is none) == is_round

      (purposes, ending) = (before_warning else rest).cut_text(", plus ")
      transfers.push(Transfer {
        household,
        delivers,
        price: price(sent, fee, wages),
        extra: if ending is some(words) { extra(words, currency) } else { 0 },
      })

      for purpose in purposes.split_text(", ") {
        at = request_named(purpose, budget)
        expect budget.requests[at].household == household and paydays[at] is none
        paydays[at] = on
      }
    }

    statements.push(Statement { transfers, held: units(@next("  Hold #")[0], wages) })
  }

  Instructions { statements, paydays }
}

// What she's told to say about one request.
data Told { answer: Answer, offer: Offer? }

fn Page.told(edit self, budget: Budget) -> Map<Int, Told> {
  var told = Map<Int, Told>()
  _ = @next("WHAT TO TELL THEM")
  for position, household in budget.households {
    if budget.requests.any(request => request.household == position) { _ = @next(household.name) }
    for at, request in budget.requests {
      if request.household != position { continue }
      answer = @answer(request, household.currency)
      told[at] = Told { answer, offer: @offer(budget, at, household.currency) }
    }
  }

  told
}

fn Page.answer(edit self, request: Request, currency: Currency) -> Answer {
  start = "  {request.name}, # {currency.code} by {request.due}:"
  (fields, answer) = if @next_if("{start} all of it arrives on #") is some(fields) {
    (fields, Answer.in_full(date(fields[1])))
  } else if @next_if("{start} PART, # {currency.code} arrives on #") is some(fields) {
    (fields, Answer.in_part(units(fields[1], currency), date(fields[2])))
  } else if @next_if("{start} UNMET, no payday is soon enough") is some(fields) {
    (fields, Answer.too_soon)
  } else {
    (@next("{start} UNMET, there isn't enough by then"), Answer.no_money)
  }

  expect units(fields[0], currency) == request.amount
  answer
}

fn Page.offer(edit self, budget: Budget, request: Int, currency: Currency) -> Offer? {
  start = "    If it can wait, # {currency.code} could arrive on #"
  var fields = try (@next_if("{start} (send # + # fee on #)")
    else @next_if("{start} (add # + # fee to the transfer for # on #)"))
  joins = if fields.size == 6 { some(request_named(fields.remove(4), budget)) } else { none }
  [amount, arrives, sent, fee, leaves] = fields else panic("five fields are left")
  Offer {
    request,
    amount: units(amount, currency),
    payday: budget.paydays.find_where(payday => payday.date == date(leaves))
      else panic("{leaves} is no payday"),
    arrives: date(arrives),
    price: price(sent, fee, budget.currency),
    joins,
  }
}

fn Page.totals(edit self, wages: Currency) -> Totals {
  _ = @next("WHERE IT ALL GOES ({wages.code})")
  Totals {
    kept: units(@next("Kept for yourself #")[0], wages),
    sent: units(@next("Sent #")[0], wages),
    fees: units(@next("Fees #")[0], wages),
    left_over: units(@next("Left over #")[0], wages),
    income: units(@next("Income #")[0], wages),
  }
}

fn expect_to_read_back(plan: Plan) {
  var page = Page {
    lines: text(plan).lines().filter(line => not line.is_empty()).map(line => Text(line)),
  }

  instructions = page.instructions(plan.budget)
  expect instructions.statements == plan.statements

  (told, late) = (page.told(plan.budget), offers.late_offers(plan))
  for at, promise in plan.promises {
    expect instructions.paydays[at] == promise?.payday
    expect told[at].answer == plan.answer(at)
    expect told[at].offer == late.filter(offer => offer.request == at).first()
  }

  expect page.totals(plan.budget.currency) == plan.totals()
  expect page.lines.is_empty()
}

// Gives everything a name of its own, and each household other decimals than the one before it. A
// repeat keeps the name of its series.
fn with_names(budget: Budget, decimals: Int) -> Budget {
  households = List.filled_by(budget.households.size, at => Household {
    ..budget.households[at],
    name: "Home {at}",
    currency: Currency { code: "HH{at}", decimals: (decimals + 1 + at) % 4 },
  })

  requests = List.filled_by(budget.requests.size, at => Request {
    ..budget.requests[at],
    name: "Request {at - (budget.requests[at].repeat?.number else 1) + 1}",
  })

  Budget.new(Currency { code: "WAG", decimals }, budget.paydays, households, requests)
}

test "the printed plan reads back as the plan, whatever decimals the currencies have" (seed: u64) {
  for decimals in 0..=3 {
    budget = with_names(small_budget(seed +% u64(decimals)), decimals)
    expect_to_read_back(planner.make_plan(budget).plan)
  }
}

test "the printed plan for a whole year reads back as the plan" (seed: u64, decimals: Decimals) {
  expect_to_read_back(planner.make_plan(with_names(year_budget(seed), decimals)).plan)
}

test "a printed plan with repeats reads back as the plan" (seed: u64, decimals: Decimals) {
  expect_to_read_back(planner.make_plan(with_names(repeating_budget(seed), decimals)).plan)
}

test "a printed plan with round sums reads back as the plan" (seed: u64, decimals: Decimals) {
  for plain in [small_budget(seed), repeating_budget(seed)] {
    budget = with_names(with_rounding(plain, seed), decimals)
    expect_to_read_back(planner.make_plan(budget).plan)
  }
}

test "any amount reads back as it was written" (amount: Amount, decimals: Decimals) {
  currency = Currency { code: "WAG", decimals }
  expect units(currency.digits(amount), currency) == amount
}
