{
  "currency": "USD",
  "rates": {"PHP": 50},
  "paydays": [
    {"date": "2027-01-15", "pay": 900, "keep": 900},
    {"date": "2027-01-29", "pay": 1300, "keep": 900}
  ],
  "households": [
    {"name": "Nanay", "currency": "PHP", "flat_fee": 5, "days_to_arrive": 2},
    {"name": "Rosa", "currency": "PHP", "flat_fee": 3, "days_to_arrive": 2}
  ],
  "requests": [
    {"name": "Rent", "household": "Nanay", "kind": "bill", "rank": 1, "amount": 5000, "due": "2027-01-20"},
    {"name": "School fees", "household": "Rosa", "kind": "bill", "rank": 2, "amount": 6000, "due": "2027-01-20"},
    {"name": "Books", "household": "Rosa", "kind": "bill", "rank": 3, "amount": 1000, "due": "2027-01-20"}
  ]
}
