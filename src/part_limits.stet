// How little of a request may be sent.
part of budget

// Whether `amount` is only part of the request, and is worth less than `worth` of her wages.
pub fn Budget.is_part_under(self, request: Request, amount: Amount, worth: Amount) -> Bool {
  require request.household < @households.size

  rate = @households[request.household].tariff.rate
  amount < request.amount and i128(amount) * rate.sent < i128(worth) * rate.received
}

// What `worth` of her wages is at the request's household, or all that it asks for if that's less.
fn Budget.part_worth(self, request: Request, worth: PositiveAmount) -> PositiveAmount {
  require request.household < @households.size
  claim result <= request.amount and not @is_part_under(request, result, worth)
  claim @is_part_under(request, result - 1, worth)

  rate = @households[request.household].tariff.rate
  at_home = worth.mul_div(rate.received, rate.sent, :ceiling) else return request.amount
  min(at_home, request.amount)
}

// No part is worth less than this many of her currency's smallest unit.
const smallest_worth = 100

// A crumb is too little to tell a relative about, so it's never sent.
pub fn Budget.is_crumb(self, request: Request, amount: Amount) -> Bool {
  require request.household < @households.size

  @is_part_under(request, amount, smallest_worth)
}

pub fn Budget.smallest_part(self, request: Request) -> PositiveAmount {
  require request.household < @households.size

  @part_worth(request, smallest_worth)
}

fn Household.least_worth(self) -> PositiveAmount { max(@tariff.flat_fee, smallest_worth) }

// A small part is less than the request's least amount, and can't have a transfer of its own.
pub fn Budget.is_small_part(self, request: Request, amount: Amount) -> Bool {
  require request.household < @households.size

  @is_part_under(request, amount, @households[request.household].least_worth())
}

// What its household's flat fee is worth, but at least its smallest part and at most all of it.
pub fn Budget.least_amount(self, request: Request) -> PositiveAmount {
  require request.household < @households.size
  claim result <= request.amount and not @is_small_part(request, result)
  claim @is_small_part(request, result - 1)

  @part_worth(request, @households[request.household].least_worth())
}
