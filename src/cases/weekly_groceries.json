{
  "currency": "USD",
  "rates": {"PHP": 50},
  "paydays": [
    {"date": "2027-01-15", "pay": 1200, "keep": 900},
    {"date": "2027-02-15", "pay": 1000, "keep": 900}
  ],
  "households": [
    {"name": "Nanay", "currency": "PHP", "flat_fee": 5, "days_to_arrive": 2}
  ],
  "requests": [
    {"name": "Groceries", "household": "Nanay", "kind": "flexible", "rank": 2, "amount": 1000, "due": "2027-01-22", "every": "week", "until": "2027-02-25"},
    {"name": "Clinic", "household": "Nanay", "kind": "bill", "rank": 1, "amount": 2000, "due": "2027-01-25"}
  ]
}
