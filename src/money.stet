// Amounts of money, and what a transfer costs.

// Far above any wage in any currency, and low enough that sums of amounts fit in an Int.
pub const max_amount = 1_000_000_000_000_000

// A count of a currency's smallest unit, such as cents.
pub type Amount = Int where 0 <= it <= max_amount
pub type PositiveAmount = Int where 1 <= it <= max_amount

// The digits after the point: 2 for dollars, 0 for yen and 3 for Kuwaiti dinars.
pub type Decimals = Int where 0 <= it <= 3

pub data Currency { code: Text, decimals: Decimals = 2 }

// The currency with this ISO 4217 code. One that isn't listed here has two decimals.
pub fn Currency.iso(code: Str) -> Currency {
  decimals = match code {
    "BIF" | "CLP" | "DJF" | "GNF" | "ISK" | "JPY" | "KMF" | "KRW" => 0
    "PYG" | "RWF" | "UGX" | "VND" | "VUV" | "XAF" | "XOF" | "XPF" => 0
    "BHD" | "IQD" | "JOD" | "KWD" | "LYD" | "OMR" | "TND" => 3
    else => 2
  }

  Currency { code, decimals }
}

// Writes an amount as people do, such as 1,234.50.
pub fn Currency.digits(self, amount: Amount) -> Text {
  unit = 10.pow(@decimals)
  whole = (amount / unit).with_commas()
  if @decimals == 0 { whole } else { "{whole}.{(amount % unit).zero_pad(@decimals)}" }
}

pub fn Currency.show(self, amount: Amount) -> Text { "{@digits(amount)} {@code}" }

pub type RateTerm = Int where it >= 1

// An exact exchange rate: `sent` smallest units of her wages buy `received` smallest units at home.
pub data Rate { sent: RateTerm, received: RateTerm }

// Hundredths of a percent.
pub type BasisPoints = Int where 0 <= it <= 10_000

// What it takes to send money to one household. Fees are in the currency of her wages, and are paid
// on top of what she sends.
pub data Tariff { rate: Rate, flat_fee: Amount = 0, percent_fee: BasisPoints = 0 }

// What one transfer takes from her wages.
pub data Price { sent: Amount, fee: Amount }

pub fn Price.total(self) -> Int { @sent + @fee }

// `price.sent` is the least that buys `amount`, and the fee is the tariff's, rounded up.
pub spec fn Tariff.charges(self, price: Price, amount: Int) -> Bool {
  percent_part = price.fee - @flat_fee
  (price.sent - 1) * @rate.received < amount * @rate.sent <= price.sent * @rate.received
    and (percent_part - 1) * 10_000 < price.sent * @percent_fee <= percent_part * 10_000
}

// All that it takes from her wages to deliver `amount`. Delivering nothing needs no transfer.
pub spec fn Tariff.cost(self, amount: Int) -> Int {
  claim result >= 0

  if amount <= 0 { return 0 }
  sent = (amount * @rate.sent + @rate.received - 1) / @rate.received
  sent + @flat_fee + (sent * @percent_fee + 9_999) / 10_000
}

// Returns the price of a transfer that delivers `amount`, or none if that's more than any income.
// Both roundings go up, so that a relative is never a cent short.
pub fn Tariff.price(self, amount: Amount) -> Price? {
  claim if result is some(price) { @charges(price, amount) }
  claim if amount > 0 {
    if result is some(price) {
      price.sent + price.fee == @cost(amount)
    } else {
      @cost(amount) > max_amount
    }
  }

  sent = try Amount.of(try amount.mul_div(@rate.sent, @rate.received, :ceiling))
  percent_part = try sent.mul_div(@percent_fee, 10_000, :ceiling)
  Price { sent, fee: try Amount.of(@flat_fee + percent_part) }
}
