{
  "currency": "USD",
  "rates": {"PHP": 56.25},
  "paydays": [
    {"date": "2027-01-15", "pay": 1400, "keep": 900},
    {"date": "2027-01-29", "pay": 1400, "keep": 1100},
    {"date": "2027-02-12", "pay": 1400, "keep": 900},
    {"date": "2027-02-26", "pay": 1400, "keep": 900}
  ],
  "households": [
    {"name": "Nanay", "currency": "PHP", "flat_fee": 4.99, "days_to_arrive": 2},
    {"name": "Rosa", "currency": "PHP", "flat_fee": 2.99, "percent_fee": 1, "days_to_arrive": 1}
  ],
  "requests": [
    {"name": "Medicine", "household": "Nanay", "kind": "bill", "rank": 1, "amount": 6000, "due": "2027-01-20"},
    {"name": "School fees", "household": "Rosa", "kind": "bill", "rank": 2, "amount": 28000, "due": "2027-02-01"},
    {"name": "Laptop", "household": "Rosa", "kind": "bill", "rank": 3, "amount": 22000, "due": "2027-02-05"},
    {"name": "Groceries", "household": "Nanay", "kind": "flexible", "rank": 4, "amount": 5000, "due": "2027-02-01"},
    {"name": "Roof", "household": "Nanay", "kind": "flexible", "rank": 5, "amount": 60000, "due": "2027-02-20"}
  ]
}
