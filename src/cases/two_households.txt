WHAT TO SEND (USD)
2027-01-15: paid 900.00, keep 900.00
  Hold 0.00
2027-01-29: paid 1,300.00, keep 900.00
  Hold 400.00

WHAT TO TELL THEM
Nanay
  Rent, 5,000.00 PHP by 2027-01-20: UNMET, there isn't enough by then
    If it can wait, 5,000.00 PHP could arrive on 2027-01-31 (send 100.00 + 5.00 fee on 2027-01-29)
Rosa
  School fees, 6,000.00 PHP by 2027-01-20: UNMET, there isn't enough by then
    If it can wait, 6,000.00 PHP could arrive on 2027-01-31 (send 120.00 + 3.00 fee on 2027-01-29)
  Books, 1,000.00 PHP by 2027-01-20: UNMET, there isn't enough by then
    If it can wait, 1,000.00 PHP could arrive on 2027-01-31 (add 20.00 + 0.00 fee to the transfer for School fees on 2027-01-29)

WHERE IT ALL GOES (USD)
Kept for yourself  1,800.00
Sent                   0.00
Fees                   0.00
Left over            400.00
Income             2,200.00
