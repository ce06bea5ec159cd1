{
  "currency": "USD",
  "rates": {"PHP": 50},
  "paydays": [
    {"date": "2027-01-15", "pay": 945, "keep": 900}
  ],
  "households": [
    {"name": "Nanay", "currency": "PHP", "flat_fee": 25, "days_to_arrive": 2, "round_to": 300}
  ],
  "requests": [
    {"name": "Medicine", "household": "Nanay", "kind": "flexible", "rank": 1, "amount": 2000, "due": "2027-01-20"},
    {"name": "Food", "household": "Nanay", "kind": "flexible", "rank": 2, "amount": 2000, "due": "2027-01-19"},
    {"name": "Phone", "household": "Nanay", "kind": "flexible", "rank": 9, "amount": 250, "due": "2027-01-20"}
  ]
}
