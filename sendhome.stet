// Shares a migrant worker's coming paychecks among relatives' needs. This is what other projects
// import. Amounts are whole numbers of a currency's smallest unit.
pub module

import time { Date }
import ./src/budget
import ./src/budget_file
import ./src/ledger
import ./src/money
import ./src/offers
import ./src/plan
import ./src/planner
import ./src/repeats
import ./src/report
import ./src/search

// What she enters.
pub type Budget = budget.Budget
pub type BudgetError = budget.BudgetError
pub type Payday = budget.Payday
pub type Household = budget.Household
pub type Request = budget.Request
pub type Period = repeats.Period
pub type Repeat = budget.Repeat
pub type RepeatError = repeats.RepeatError
pub type Kind = budget.Kind
pub type Rank = budget.Rank
pub type Amount = money.Amount
pub type PositiveAmount = money.PositiveAmount
pub type Currency = money.Currency
pub type Decimals = money.Decimals
pub type Rate = money.Rate
pub type RateTerm = money.RateTerm
pub type Tariff = money.Tariff
pub type BasisPoints = money.BasisPoints
pub type Invalid = budget_file.Invalid
pub type Width = search.Width

// What she gets back.
pub type Proposal = planner.Proposal
pub type Plan = plan.Plan
pub type Answer = plan.Answer
pub type Totals = plan.Totals
pub type Promise = ledger.Promise
pub type Statement = ledger.Statement
pub type Transfer = ledger.Transfer
pub type Price = money.Price
pub type Offer = offers.Offer

// Reads a budget from JSON. README.md describes the fields.
pub fn read_budget(source: [u8]) -> Budget fails Invalid { budget_file.read(source) }

// The repeats of a request that comes round each period, in date order, to list in a budget.
pub fn repeats_of(request: Request, period: Period, until: Date) -> List<Request>
    fails RepeatError {
  repeats.repeats_of(request, period, until)
}

// `width` is how many ways of combining transfers are kept in view at once.
pub fn make_plan(entered: Budget, width: Width = planner.default_width) -> Proposal {
  planner.make_plan(entered, width)
}

// Later dates for what the plan can't send in time.
pub fn late_offers(made: Plan) -> List<Offer> { offers.late_offers(made) }

// The plan, written out for her to read.
pub fn report_text(made: Plan) -> Text { report.text(made) }
