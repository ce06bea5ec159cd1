{
  "currency": "USD",
  "rates": {"PHP": 50},
  "paydays": [
    {"date": "2027-01-15", "pay": 1100, "keep": 900},
    {"date": "2027-02-15", "pay": 1100, "keep": 900},
    {"date": "2027-03-15", "pay": 1100, "keep": 900}
  ],
  "households": [
    {"name": "Nanay", "currency": "PHP", "flat_fee": 5, "days_to_arrive": 2, "round_to": 100}
  ],
  "requests": [
    {"name": "Medicine", "household": "Nanay", "kind": "bill", "rank": 1, "amount": 1550, "due": "2027-01-20", "every": "month", "until": "2027-03-20"},
    {"name": "Water", "household": "Nanay", "kind": "bill", "rank": 2, "amount": 450, "due": "2027-03-20", "days_early": 10}
  ]
}
