// The two limits on how little of a request may be sent. Neither is more than the whole request.
//
// - Under its crumb limit, an amount is a crumb, which is never sent.
// - Under its small-part limit, an amount is a small part, which can't have a transfer of its own.
//   It has to ride in one with a request that gets its small-part limit or more.
//
// Each has a `_worth` in her currency, a `_limit` in the household's, and an `is_` test.
part of budget

// Less than this many of her currency's smallest unit is too little to tell a relative about.
const crumb_worth = 100

pub fn Budget.crumb_limit(self, request: Request) -> PositiveAmount {
  require request.household < @households.size

  @limit_for(request, crumb_worth)
}

pub fn Budget.is_crumb(self, request: Request, amount: Amount) -> Bool {
  require request.household < @households.size

  @is_part_under(request, amount, crumb_worth)
}

// Less than the flat fee isn't worth paying that fee for.
fn Household.small_part_worth(self) -> PositiveAmount { max(@tariff.flat_fee, crumb_worth) }

pub fn Budget.small_part_limit(self, request: Request) -> PositiveAmount {
  require request.household < @households.size
  claim result <= request.amount and not @is_small_part(request, result)
  claim @is_small_part(request, result - 1)

  @limit_for(request, @households[request.household].small_part_worth())
}

pub fn Budget.is_small_part(self, request: Request, amount: Amount) -> Bool {
  require request.household < @households.size

  @is_part_under(request, amount, @households[request.household].small_part_worth())
}

// What `worth` of her wages is at the request's household, or all that it asks for if that's less.
fn Budget.limit_for(self, request: Request, worth: PositiveAmount) -> PositiveAmount {
  require request.household < @households.size
  claim result <= request.amount and not @is_part_under(request, result, worth)
  claim @is_part_under(request, result - 1, worth)

  rate = @households[request.household].tariff.rate
  at_home = worth.mul_div(rate.received, rate.sent, :ceiling) else return request.amount
  min(at_home, request.amount)
}

// Whether `amount` is only part of the request, and is worth less than `worth` of her wages.
pub fn Budget.is_part_under(self, request: Request, amount: Amount, worth: Amount) -> Bool {
  require request.household < @households.size

  rate = @households[request.household].tariff.rate
  amount < request.amount and i128(amount) * rate.sent < i128(worth) * rate.received
}

// The limits' former names. They're kept only because callers can reach them through sendhome.stet.
pub fn Budget.smallest_part(self, request: Request) -> PositiveAmount { @crumb_limit(request) }
pub fn Budget.least_amount(self, request: Request) -> PositiveAmount { @small_part_limit(request) }
