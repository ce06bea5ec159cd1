// Writes a plan for her to read: what to do on each payday, what to tell each household, and where
// all the money goes.
import printf
import unicode
import ./budget { Request }
import ./ledger { Transfer }
import ./money { Currency, Price }
import ./offers { Offer }
import ./plan { Plan, is_round }

pub fn text(plan: Plan) -> Text {
  [paydays_section(plan), answers_section(plan), totals_section(plan)].join("\n")
}

fn paydays_section(plan: Plan) -> Text {
  wages = plan.budget.currency
  var text = "WHAT TO SEND ({wages.code})\n"
  for at, statement in plan.statements {
    payday = plan.budget.paydays[at]
    text += "{payday.date}: paid {wages.digits(payday.pay)}, keep {wages.digits(payday.keep)}\n"
    for transfer in statement.transfers { text += "  {instruction(plan, at, transfer)}\n" }
    text += "  Hold {wages.digits(statement.held)}\n"
  }

  text
}

fn instruction(plan: Plan, payday: Size, transfer: Transfer) -> Text {
  var purposes = List<Text>()
  for at, request in plan.budget.requests {
    if request.household == transfer.household and plan.promises[at]?.payday == payday {
      purposes.push(purpose(request))
    }
  }

  household = plan.budget.households[transfer.household]
  var line =
    "Send {price_text(transfer.price, plan.budget.currency)} to {printable(household.name)}: "
      + "{household.currency.show(transfer.delivers)} for {purposes.join(", ")}"
  if transfer.extra > 0 {
    line += ", plus {household.currency.show(transfer.extra)} to round up"
  } else if not is_round(transfer, household) {
    line += ", not rounded up"
  }

  line
}

fn answers_section(plan: Plan) -> Text {
  late = Map.of(offers.late_offers(plan), offer => (offer.request, offer))
  var text = "WHAT TO TELL THEM\n"
  for position, household in plan.budget.households {
    var lines = ""
    for at, request in plan.budget.requests {
      if request.household != position { continue }
      lines += "  {printable(request.name)}, {household.currency.show(request.amount)} by {request.due}: "
      lines += "{answer_text(plan, at, household.currency)}\n"
      if late.get(at) is some(offer) {
        lines += "    {offer_text(plan, offer, household.currency)}\n"
      }
    }

    if not lines.is_empty() { text += "{printable(household.name)}\n{lines}" }
  }

  text
}

fn answer_text(plan: Plan, request: Size, currency: Currency) -> Text {
  match plan.answer(request) {
    :in_full(arrives) => "all of it arrives on {arrives}"
    :in_part(amount, arrives) => "PART, {currency.show(amount)} arrives on {arrives}"
    :no_money => "UNMET, there isn't enough by then"
    :too_soon => "UNMET, no payday is soon enough"
  }
}

fn offer_text(plan: Plan, offer: Offer, currency: Currency) -> Text {
  price = price_text(offer.price, plan.budget.currency)
  action = if offer.joins is some(other) {
    "add {price} to the transfer for {purpose(plan.budget.requests[other])}"
  } else {
    "send {price}"
  }

  "If it can wait, {currency.show(offer.amount)} could arrive on {offer.arrives} "
    + "({action} on {plan.budget.paydays[offer.payday].date})"
}

fn totals_section(plan: Plan) -> Text {
  (totals, wages) = (plan.totals(), plan.budget.currency)
  rows: List<List<Text>> = [
    ["Kept for yourself", wages.digits(totals.kept)],
    ["Sent", wages.digits(totals.sent)],
    ["Fees", wages.digits(totals.fees)],
    ["Left over", wages.digits(totals.left_over)],
    ["Income", wages.digits(totals.income)],
  ]
  "WHERE IT ALL GOES ({wages.code})\n" + unicode.format_table(rows, [:left, :right])
}

// Repeats share a name, so a transfer tells them apart by their due dates.
fn purpose(request: Request) -> Text {
  name = printable(request.name)
  if request.repeat is none { name } else { "{name} ({request.due})" }
}

fn price_text(price: Price, wages: Currency) -> Text {
  "{wages.digits(price.sent)} + {wages.digits(price.fee)} fee"
}

// A name mustn't be able to start a line of its own, or control the terminal.
fn printable(name: Str) -> Text { printf.replace_control_chars(name) }
