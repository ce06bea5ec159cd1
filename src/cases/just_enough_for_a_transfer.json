{
  "currency": "USD",
  "rates": {"PHP": 50},
  "paydays": [
    {"date": "2027-01-15", "pay": 1028, "keep": 900},
    {"date": "2027-01-29", "pay": 947, "keep": 900}
  ],
  "households": [
    {"name": "Nanay", "currency": "PHP", "flat_fee": 25, "days_to_arrive": 2}
  ],
  "requests": [
    {"name": "Rent", "household": "Nanay", "kind": "bill", "rank": 2, "amount": 5000, "due": "2027-01-20"},
    {"name": "Medicine", "household": "Nanay", "kind": "flexible", "rank": 1, "amount": 3000, "due": "2027-02-01"}
  ]
}
