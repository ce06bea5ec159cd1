{
  "currency": "USD",
  "rates": {"LKR": 254},
  "paydays": [
    {"date": "2027-01-01", "pay": 2292.77, "keep": 1050},
    {"date": "2027-01-31", "pay": 1185.22, "keep": 1050},
    {"date": "2027-03-02", "pay": 1501.66, "keep": 1050},
    {"date": "2027-04-01", "pay": 1147.14, "keep": 1050},
    {"date": "2027-05-01", "pay": 1050, "keep": 1050},
    {"date": "2027-05-31", "pay": 1091.63, "keep": 1050},
    {"date": "2027-06-30", "pay": 1826.2, "keep": 1050},
    {"date": "2027-07-30", "pay": 2184.34, "keep": 1050},
    {"date": "2027-08-29", "pay": 1050, "keep": 1050},
    {"date": "2027-09-28", "pay": 1050, "keep": 1050},
    {"date": "2027-10-28", "pay": 1823.47, "keep": 1050},
    {"date": "2027-11-27", "pay": 1050, "keep": 1050}
  ],
  "households": [
    {"name": "h0", "currency": "LKR", "flat_fee": 9.21, "percent_fee": 0.75, "days_to_arrive": 4},
    {"name": "h1", "currency": "LKR", "flat_fee": 10.08, "percent_fee": 1.5, "days_to_arrive": 1},
    {"name": "h2", "currency": "USD", "flat_fee": 10.21, "percent_fee": 1.5, "days_to_arrive": 5}
  ],
  "requests": [
    {"name": "r0", "household": "h0", "kind": "bill", "rank": 1, "amount": 55632.74, "due": "2027-05-11"},
    {"name": "r1", "household": "h0", "kind": "flexible", "rank": 2, "amount": 34670.04, "due": "2027-11-24"},
    {"name": "r2", "household": "h0", "kind": "flexible", "rank": 1, "amount": 8168.81, "due": "2027-06-14"},
    {"name": "r3", "household": "h2", "kind": "flexible", "rank": 1, "amount": 90.15, "due": "2027-08-21"},
    {"name": "r4", "household": "h1", "kind": "bill", "rank": 1, "amount": 31590.76, "due": "2027-08-03"},
    {"name": "r5", "household": "h0", "kind": "flexible", "rank": 2, "amount": 57133.23, "due": "2027-02-10"},
    {"name": "r6", "household": "h1", "kind": "flexible", "rank": 2, "amount": 33748.56, "due": "2027-08-21"},
    {"name": "r7", "household": "h0", "kind": "flexible", "rank": 1, "amount": 53845.5, "due": "2027-07-20"},
    {"name": "r8", "household": "h0", "kind": "bill", "rank": 2, "amount": 55911.25, "due": "2027-03-10"},
    {"name": "r9", "household": "h0", "kind": "flexible", "rank": 2, "amount": 62760.56, "due": "2027-11-21"},
    {"name": "r10", "household": "h0", "kind": "flexible", "rank": 1, "amount": 50955.97, "due": "2027-01-21"},
    {"name": "r11", "household": "h1", "kind": "flexible", "rank": 1, "amount": 271.64, "due": "2027-02-05"},
    {"name": "r12", "household": "h1", "kind": "bill", "rank": 2, "amount": 33656.99, "due": "2027-01-01"},
    {"name": "r13", "household": "h2", "kind": "flexible", "rank": 1, "amount": 8.75, "due": "2027-06-15"},
    {"name": "r14", "household": "h2", "kind": "flexible", "rank": 1, "amount": 220.09, "due": "2027-10-07"},
    {"name": "r15", "household": "h2", "kind": "flexible", "rank": 2, "amount": 263.39, "due": "2027-08-15"},
    {"name": "r16", "household": "h0", "kind": "bill", "rank": 1, "amount": 71702.08, "due": "2027-10-20"},
    {"name": "r17", "household": "h1", "kind": "flexible", "rank": 1, "amount": 21420.08, "due": "2027-11-17"},
    {"name": "r18", "household": "h1", "kind": "flexible", "rank": 2, "amount": 58944.85, "due": "2027-11-07"},
    {"name": "r19", "household": "h0", "kind": "flexible", "rank": 2, "amount": 15225.3, "due": "2027-12-27"},
    {"name": "r20", "household": "h0", "kind": "bill", "rank": 1, "amount": 67815.96, "due": "2027-07-04"},
    {"name": "r21", "household": "h2", "kind": "flexible", "rank": 1, "amount": 190.78, "due": "2027-01-09"},
    {"name": "r22", "household": "h0", "kind": "flexible", "rank": 2, "amount": 75751.21, "due": "2027-01-08"},
    {"name": "r23", "household": "h2", "kind": "flexible", "rank": 1, "amount": 287.29, "due": "2027-06-21"},
    {"name": "r24", "household": "h1", "kind": "bill", "rank": 2, "amount": 33884.53, "due": "2027-03-11"},
    {"name": "r25", "household": "h2", "kind": "flexible", "rank": 1, "amount": 270.23, "due": "2027-12-05"},
    {"name": "r26", "household": "h1", "kind": "flexible", "rank": 1, "amount": 31043.81, "due": "2027-03-26"},
    {"name": "r27", "household": "h2", "kind": "flexible", "rank": 1, "amount": 266.7, "due": "2027-08-15"},
    {"name": "r28", "household": "h1", "kind": "bill", "rank": 2, "amount": 21783.46, "due": "2027-04-29"},
    {"name": "r29", "household": "h0", "kind": "flexible", "rank": 1, "amount": 55894.73, "due": "2027-11-11"},
    {"name": "r30", "household": "h2", "kind": "flexible", "rank": 2, "amount": 100.71, "due": "2027-04-14"}
  ]
}
