{
  "currency": "USD",
  "rates": {"PHP": 50},
  "paydays": [
    {"date": "2027-01-15", "pay": 1100, "keep": 900},
    {"date": "2027-01-29", "pay": 1100, "keep": 900}
  ],
  "households": [
    {"name": "Nanay", "currency": "PHP", "flat_fee": 5, "days_to_arrive": 2}
  ],
  "requests": [
    {"name": "Medicine", "household": "Nanay", "kind": "bill", "rank": 1, "amount": 6000, "due": "2027-01-20"},
    {"name": "Roof", "household": "Nanay", "kind": "flexible", "rank": 2, "amount": 10000, "due": "2027-01-25"}
  ]
}
