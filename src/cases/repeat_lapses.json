{
  "currency": "USD",
  "rates": {"PHP": 50},
  "paydays": [
    {"date": "2027-01-15", "pay": 900, "keep": 900},
    {"date": "2027-02-17", "pay": 1400, "keep": 900}
  ],
  "households": [
    {"name": "Nanay", "currency": "PHP", "flat_fee": 5, "days_to_arrive": 2},
    {"name": "Rosa", "currency": "PHP", "flat_fee": 5, "days_to_arrive": 2}
  ],
  "requests": [
    {"name": "Allowance", "household": "Rosa", "kind": "flexible", "rank": 1, "amount": 2000, "due": "2027-01-19", "every": "month", "until": "2027-02-28"},
    {"name": "Groceries", "household": "Nanay", "kind": "flexible", "rank": 2, "amount": 5000, "due": "2027-01-20", "every": "month", "until": "2027-02-28"}
  ]
}
