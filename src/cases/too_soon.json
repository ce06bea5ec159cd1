{
  "currency": "USD",
  "rates": {"PHP": 50},
  "paydays": [
    {"date": "2027-01-15", "pay": 1000, "keep": 900}
  ],
  "households": [
    {"name": "Nanay", "currency": "PHP", "flat_fee": 5, "days_to_arrive": 2},
    {"name": "Jun", "currency": "PHP", "flat_fee": 5, "days_to_arrive": 2}
  ],
  "requests": [
    {"name": "Pills", "household": "Nanay", "kind": "bill", "rank": 1, "amount": 1000, "due": "2027-01-16"},
    {"name": "Power", "household": "Jun", "kind": "bill", "rank": 2, "amount": 2000, "due": "2027-01-17"}
  ]
}
