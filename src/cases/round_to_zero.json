{
  "currency": "USD",
  "rates": {"PHP": 50},
  "paydays": [
    {"date": "2027-01-15", "pay": 1100, "keep": 900}
  ],
  "households": [
    {"name": "Nanay", "currency": "PHP", "flat_fee": 5, "days_to_arrive": 2, "round_to": 0}
  ],
  "requests": [
    {"name": "Power", "household": "Nanay", "kind": "bill", "rank": 1, "amount": 2347.85, "due": "2027-01-20"}
  ]
}
