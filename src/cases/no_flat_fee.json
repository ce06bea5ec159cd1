{
  "currency": "USD",
  "rates": {"PHP": 56.25},
  "paydays": [
    {"date": "2027-01-15", "pay": 1900, "keep": 900},
    {"date": "2027-12-15", "pay": 1900, "keep": 900}
  ],
  "households": [
    {"name": "Nanay", "currency": "PHP", "flat_fee": 0, "days_to_arrive": 2}
  ],
  "requests": [
    {"name": "Pills", "household": "Nanay", "kind": "bill", "rank": 1, "amount": 400, "due": "2027-01-20"},
    {"name": "Tuition", "household": "Nanay", "kind": "bill", "rank": 1, "amount": 40000, "due": "2027-12-20"}
  ]
}
