{
  "currency": "USD",
  "rates": {"PHP": 50},
  "paydays": [
    {"date": "2027-01-15", "pay": 1006, "keep": 900},
    {"date": "2027-01-29", "pay": 1005.99, "keep": 900},
    {"date": "2027-02-12", "pay": 1000, "keep": 900}
  ],
  "households": [
    {"name": "Nanay", "currency": "PHP", "flat_fee": 5, "days_to_arrive": 2},
    {"name": "Rosa", "currency": "PHP", "flat_fee": 5, "days_to_arrive": 2}
  ],
  "requests": [
    {"name": "Rent", "household": "Nanay", "kind": "bill", "rank": 1, "amount": 5000, "due": "2027-01-20"},
    {"name": "Medicine", "household": "Nanay", "kind": "flexible", "rank": 1, "amount": 1000, "due": "2027-01-20"},
    {"name": "School fees", "household": "Rosa", "kind": "bill", "rank": 1, "amount": 5000, "due": "2027-02-03"},
    {"name": "Stamps", "household": "Rosa", "kind": "flexible", "rank": 2, "amount": 100, "due": "2027-02-03"}
  ]
}
