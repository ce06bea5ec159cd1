// 1 dollar buys 56.25 pesos, and a transfer costs 3.99 and 1.5%.
const to_pesos = Tariff {
  rate: Rate { sent: 100, received: 5625 },
  flat_fee: 399,
  percent_fee: 150,
}

test "a price that comes out even isn't rounded" {
  expect to_pesos.price(5_625_00) == Price { sent: 100_00, fee: 5_49 }
}

test "one more centavo rounds both the exchange and the fee up" {
  expect to_pesos.price(5_625_01) == Price { sent: 100_01, fee: 5_50 }
}

test "a transfer that no income could pay has no price" {
  dear = Tariff { rate: Rate { sent: each(2, Int.max_value()), received: 1 } }
  expect dear.price(max_amount) is none
  expect Tariff { ..to_pesos, flat_fee: max_amount }.price(1) is none
}

test "an amount is written with its currency's decimals" {
  expect Currency { code: "USD" }.show(123_405) == "1,234.05 USD"
  expect Currency { code: "JPY", decimals: 0 }.show(123_405) == "123,405 JPY"
  expect Currency { code: "KWD", decimals: 3 }.show(5) == "0.005 KWD"
}

// From ISO 4217. A code that's missed would make every figure in it 10 or 100 times off.
test "each currency has its standard decimals" {
  whole = "BIF CLP DJF GNF ISK JPY KMF KRW PYG RWF UGX VND VUV XAF XOF XPF"
  for code in whole.words() { expect Currency.iso(code).decimals == 0 }
  for code in "BHD IQD JOD KWD LYD OMR TND".words() { expect Currency.iso(code).decimals == 3 }
  for code in "AED BDT EUR IDR INR MXN NGN PHP SAR USD".words() {
    expect Currency.iso(code).decimals == 2
  }
}
