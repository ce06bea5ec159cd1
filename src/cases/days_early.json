{
  "currency": "USD",
  "rates": {"PHP": 50},
  "paydays": [
    {"date": "2027-01-15", "pay": 1400, "keep": 900},
    {"date": "2027-02-15", "pay": 1000, "keep": 900}
  ],
  "households": [
    {"name": "Nanay", "currency": "PHP", "flat_fee": 5, "days_to_arrive": 2},
    {"name": "Rosa", "currency": "PHP", "flat_fee": 5, "days_to_arrive": 2}
  ],
  "requests": [
    {"name": "Rent", "household": "Nanay", "kind": "bill", "rank": 1, "amount": 5000, "due": "2027-01-20"},
    {"name": "Clinic", "household": "Nanay", "kind": "bill", "rank": 2, "amount": 2000, "due": "2027-02-20", "days_early": 34},
    {"name": "Books", "household": "Rosa", "kind": "bill", "rank": 1, "amount": 1000, "due": "2027-01-20"},
    {"name": "Uniform", "household": "Rosa", "kind": "bill", "rank": 2, "amount": 1500, "due": "2027-02-20", "days_early": 33}
  ]
}
