{
  "currency": "USD",
  "rates": {"PHP": 50},
  "paydays": [
    {"date": "2027-01-15", "pay": 1105, "keep": 900},
    {"date": "2027-02-15", "pay": 900, "keep": 900},
    {"date": "2027-04-15", "pay": 950, "keep": 900}
  ],
  "households": [
    {"name": "Nanay", "currency": "PHP", "flat_fee": 5, "days_to_arrive": 2}
  ],
  "requests": [
    {"name": "Rent", "household": "Nanay", "kind": "bill", "rank": 1, "amount": 5000, "due": "2027-01-20", "every": "month", "until": "2027-02-20"}
  ]
}
