{
  "currency": "KWD",
  "rates": {"VND": 80000},
  "paydays": [
    {"date": "2027-01-15", "pay": 150.125, "keep": 100}
  ],
  "households": [
    {"name": "Lan", "currency": "VND", "flat_fee": 1.25, "percent_fee": 0.5, "days_to_arrive": 2}
  ],
  "requests": [
    {"name": "School", "household": "Lan", "kind": "bill", "rank": 1, "amount": 2000001, "due": "2027-01-20"}
  ]
}
