{
  "currency": "USD",
  "rates": {"VND": 25410},
  "paydays": [
    {"date": "2027-01-15", "pay": 1100, "keep": 900}
  ],
  "households": [
    {"name": "Lan", "currency": "VND", "flat_fee": 4, "days_to_arrive": 2, "round_to": 0.5}
  ],
  "requests": [
    {"name": "Clinic", "household": "Lan", "kind": "bill", "rank": 1, "amount": 1234567, "due": "2027-01-20"}
  ]
}
