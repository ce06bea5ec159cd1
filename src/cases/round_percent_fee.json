{
  "currency": "USD",
  "rates": {"PHP": 50},
  "paydays": [
    {"date": "2027-01-15", "pay": 1200, "keep": 900}
  ],
  "households": [
    {"name": "Rosa", "currency": "PHP", "flat_fee": 3, "days_to_arrive": 2, "round_to": 500, "percent_fee": 1.5}
  ],
  "requests": [
    {"name": "School fees", "household": "Rosa", "kind": "bill", "rank": 1, "amount": 10000.01, "due": "2027-01-20"}
  ]
}
