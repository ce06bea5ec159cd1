{
  "currency": "USD",
  "rates": {"PHP": 50},
  "paydays": [
    {"date": "2027-01-15", "pay": 1005.5, "keep": 900}
  ],
  "households": [
    {"name": "Nanay", "currency": "PHP", "flat_fee": 5, "days_to_arrive": 2, "round_to": 100},
    {"name": "Jun", "currency": "PHP", "flat_fee": 5, "days_to_arrive": 2, "round_to": 100}
  ],
  "requests": [
    {"name": "Rent", "household": "Jun", "kind": "bill", "rank": 1, "amount": 2350, "due": "2027-01-20"},
    {"name": "Power", "household": "Nanay", "kind": "bill", "rank": 2, "amount": 2350, "due": "2027-01-20"}
  ]
}
