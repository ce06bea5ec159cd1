{
  "currency": "USD",
  "rates": {"PHP": 50},
  "paydays": [
    {"date": "2027-01-15", "pay": 1000, "keep": 900},
    {"date": "2027-01-15", "pay": 1000, "keep": 0}
  ],
  "households": [
    {"name": "Nanay", "currency": "PHP", "flat_fee": 5, "days_to_arrive": 2}
  ],
  "requests": [
    {"name": "Roof", "household": "Nanay", "kind": "flexible", "rank": 1, "amount": 60000, "due": "2027-01-20"}
  ]
}
