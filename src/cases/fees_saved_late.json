{
  "currency": "USD",
  "rates": {"PHP": 56.25},
  "paydays": [
    {"date": "2027-01-08", "pay": 125, "keep": 0},
    {"date": "2027-01-15", "pay": 84, "keep": 0},
    {"date": "2027-01-22", "pay": 51, "keep": 0},
    {"date": "2027-01-29", "pay": 72, "keep": 0},
    {"date": "2027-02-05", "pay": 57, "keep": 0},
    {"date": "2027-02-12", "pay": 69, "keep": 0},
    {"date": "2027-02-19", "pay": 59, "keep": 0},
    {"date": "2027-02-26", "pay": 71, "keep": 0},
    {"date": "2027-03-05", "pay": 84, "keep": 0},
    {"date": "2027-03-12", "pay": 72, "keep": 0},
    {"date": "2027-03-19", "pay": 80, "keep": 0},
    {"date": "2027-03-26", "pay": 65, "keep": 0},
    {"date": "2027-04-02", "pay": 86, "keep": 0},
    {"date": "2027-04-09", "pay": 59, "keep": 0},
    {"date": "2027-04-16", "pay": 56, "keep": 0},
    {"date": "2027-04-23", "pay": 82, "keep": 0},
    {"date": "2027-04-30", "pay": 58, "keep": 0},
    {"date": "2027-05-07", "pay": 57, "keep": 0},
    {"date": "2027-05-14", "pay": 56, "keep": 0},
    {"date": "2027-05-21", "pay": 65, "keep": 0},
    {"date": "2027-05-28", "pay": 63, "keep": 0},
    {"date": "2027-06-04", "pay": 82, "keep": 0},
    {"date": "2027-06-11", "pay": 58, "keep": 0},
    {"date": "2027-06-18", "pay": 70, "keep": 0},
    {"date": "2027-06-25", "pay": 60, "keep": 0},
    {"date": "2027-07-02", "pay": 85, "keep": 0},
    {"date": "2027-07-09", "pay": 56, "keep": 0},
    {"date": "2027-07-16", "pay": 52, "keep": 0},
    {"date": "2027-07-23", "pay": 66, "keep": 0},
    {"date": "2027-07-30", "pay": 49, "keep": 0},
    {"date": "2027-08-06", "pay": 80, "keep": 0},
    {"date": "2027-08-13", "pay": 64, "keep": 0},
    {"date": "2027-08-20", "pay": 52, "keep": 0},
    {"date": "2027-08-27", "pay": 71, "keep": 0},
    {"date": "2027-09-03", "pay": 63, "keep": 0}
  ],
  "households": [
    {"name": "h0", "currency": "PHP", "flat_fee": 9, "percent_fee": 0, "days_to_arrive": 3},
    {"name": "h1", "currency": "PHP", "flat_fee": 25, "percent_fee": 1.5, "days_to_arrive": 1},
    {"name": "h2", "currency": "PHP", "flat_fee": 5, "percent_fee": 0, "days_to_arrive": 2},
    {"name": "h3", "currency": "PHP", "flat_fee": 25, "percent_fee": 0, "days_to_arrive": 3}
  ],
  "requests": [
    {"name": "r0", "household": "h0", "kind": "bill", "rank": 2, "amount": 1023, "due": "2027-01-20", "every": "fortnight", "until": "2027-09-12", "days_early": 14},
    {"name": "r1", "household": "h1", "kind": "flexible", "rank": 1, "amount": 915, "due": "2027-01-13", "every": "fortnight", "until": "2027-09-12", "days_early": 60},
    {"name": "r2", "household": "h2", "kind": "bill", "rank": 1, "amount": 2165, "due": "2027-01-11", "every": "week", "until": "2027-09-12", "days_early": 14},
    {"name": "r3", "household": "h3", "kind": "flexible", "rank": 2, "amount": 2585, "due": "2027-01-13", "every": "week", "until": "2027-09-12", "days_early": 21}
  ]
}
