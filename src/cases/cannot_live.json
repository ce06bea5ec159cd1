{
  "currency": "USD",
  "rates": {"PHP": 50},
  "paydays": [
    {"date": "2027-01-15", "pay": 950, "keep": 900},
    {"date": "2027-01-29", "pay": 800, "keep": 900},
    {"date": "2027-02-12", "pay": 1400, "keep": 900}
  ],
  "households": [
    {"name": "Nanay", "currency": "PHP", "flat_fee": 5, "days_to_arrive": 2}
  ],
  "requests": [
    {"name": "Food", "household": "Nanay", "kind": "flexible", "rank": 1, "amount": 1000, "due": "2027-02-20"}
  ]
}
