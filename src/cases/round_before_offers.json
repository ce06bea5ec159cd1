{
  "currency": "USD",
  "rates": {"PHP": 50},
  "paydays": [
    {"date": "2027-01-15", "pay": 1000, "keep": 900},
    {"date": "2027-01-29", "pay": 957.5, "keep": 900},
    {"date": "2027-02-12", "pay": 1000, "keep": 900}
  ],
  "households": [
    {"name": "Nanay", "currency": "PHP", "flat_fee": 5, "days_to_arrive": 2, "round_to": 100}
  ],
  "requests": [
    {"name": "Power", "household": "Nanay", "kind": "bill", "rank": 1, "amount": 2347.85, "due": "2027-01-20"},
    {"name": "Stove", "household": "Nanay", "kind": "bill", "rank": 2, "amount": 5010, "due": "2027-01-20"}
  ]
}
