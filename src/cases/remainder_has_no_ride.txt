WHAT TO SEND (USD)
2027-01-15: paid 1,000.01, keep 900.00
  Send 95.01 + 5.00 fee to Nanay: 4,750.50 PHP for Groceries
  Hold 0.00
2027-01-29: paid 1,100.00, keep 900.00
  Hold 200.00

WHAT TO TELL THEM
Nanay
  Groceries, 5,000.00 PHP by 2027-01-20: PART, 4,750.50 PHP arrives on 2027-01-17
Rosa
  Stamps, 100.00 PHP by 2027-01-20: UNMET, there isn't enough by then
    If it can wait, 100.00 PHP could arrive on 2027-01-31 (send 2.00 + 5.00 fee on 2027-01-29)

WHERE IT ALL GOES (USD)
Kept for yourself  1,800.00
Sent                  95.01
Fees                   5.00
Left over            200.00
Income             2,100.01
