{
  "currency": "USD",
  "rates": {"PHP": 50},
  "paydays": [
    {"date": "2027-01-15", "pay": 1100, "keep": 900}
  ],
  "households": [
    {"name": "Nanay", "currency": "PHP", "flat_fee": 5, "days_to_arrive": 2, "round_to": 100},
    {"name": "Rosa", "currency": "PHP", "flat_fee": 3, "days_to_arrive": 2}
  ],
  "requests": [
    {"name": "Power", "household": "Nanay", "kind": "bill", "rank": 1, "amount": 2347.85, "due": "2027-01-20"},
    {"name": "Rice", "household": "Nanay", "kind": "flexible", "rank": 2, "amount": 420.4, "due": "2027-01-25"},
    {"name": "Books", "household": "Rosa", "kind": "bill", "rank": 1, "amount": 1234.5, "due": "2027-01-20"}
  ]
}
