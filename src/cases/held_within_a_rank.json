{
  "currency": "USD",
  "rates": {"PHP": 50},
  "paydays": [
    {"date": "2027-01-15", "pay": 945, "keep": 900}
  ],
  "households": [
    {"name": "Nanay", "currency": "PHP", "flat_fee": 25, "days_to_arrive": 2}
  ],
  "requests": [
    {"name": "Medicine", "household": "Nanay", "kind": "flexible", "rank": 1, "amount": 3000, "due": "2027-01-20"},
    {"name": "Food", "household": "Nanay", "kind": "flexible", "rank": 1, "amount": 1500, "due": "2027-01-20"},
    {"name": "Phone", "household": "Nanay", "kind": "flexible", "rank": 9, "amount": 250, "due": "2027-01-20"}
  ]
}
