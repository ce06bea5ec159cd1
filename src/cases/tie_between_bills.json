{
  "currency": "USD",
  "rates": {"PHP": 50},
  "paydays": [
    {"date": "2027-01-15", "pay": 1000, "keep": 900}
  ],
  "households": [
    {"name": "Nanay", "currency": "PHP", "flat_fee": 5, "days_to_arrive": 2}
  ],
  "requests": [
    {"name": "School", "household": "Nanay", "kind": "bill", "rank": 1, "amount": 3000, "due": "2027-01-25"},
    {"name": "Rent", "household": "Nanay", "kind": "bill", "rank": 1, "amount": 3000, "due": "2027-01-20"},
    {"name": "Power", "household": "Nanay", "kind": "bill", "rank": 1, "amount": 3000, "due": "2027-01-20"}
  ]
}
