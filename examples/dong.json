{
  "currency": "USD",
  "rates": {"VND": 25000, "JOD": 0.71},
  "paydays": [
    {"date": "2027-03-01", "pay": 1500, "keep": 1000},
    {"date": "2027-04-01", "pay": 1500, "keep": 1000}
  ],
  "households": [
    {"name": "Mẹ", "currency": "VND", "flat_fee": 3.5, "percent_fee": 1, "days_to_arrive": 2},
    {"name": "Lan", "currency": "JOD", "flat_fee": 5, "days_to_arrive": 1}
  ],
  "requests": [
    {"name": "Medicine", "household": "Mẹ", "kind": "bill", "rank": 1, "amount": 5000000, "due": "2027-03-10"},
    {"name": "Motorbike", "household": "Mẹ", "kind": "bill", "rank": 2, "amount": 7500000, "due": "2027-03-20"},
    {"name": "Rent", "household": "Lan", "kind": "flexible", "rank": 3, "amount": 284, "due": "2027-03-05"}
  ]
}
