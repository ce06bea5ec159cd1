{
  "currency": "USD",
  "rates": {"PHP": 50},
  "paydays": [
    {"date": "2027-01-15", "pay": 1000.5, "keep": 900}
  ],
  "households": [
    {"name": "Nanay", "currency": "PHP", "flat_fee": 5, "days_to_arrive": 2, "round_to": 100}
  ],
  "requests": [
    {"name": "Power", "household": "Nanay", "kind": "bill", "rank": 1, "amount": 2347.85, "due": "2027-01-20"},
    {"name": "Roof", "household": "Nanay", "kind": "flexible", "rank": 9, "amount": 60000, "due": "2027-01-20"}
  ]
}
