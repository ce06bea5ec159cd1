WHAT TO SEND (USD)
2027-01-15: paid 1,105.00, keep 900.00
  Send 100.00 + 5.00 fee to Nanay: 5,000.00 PHP for Rent (2027-01-20)
  Hold 100.00
2027-02-15: paid 900.00, keep 900.00
  Hold 100.00
2027-04-15: paid 950.00, keep 900.00
  Hold 150.00

WHAT TO TELL THEM
Nanay
  Rent, 5,000.00 PHP by 2027-01-20: all of it arrives on 2027-01-17
  Rent, 5,000.00 PHP by 2027-02-20: UNMET, there isn't enough by then
    If it can wait, 5,000.00 PHP could arrive on 2027-04-17 (send 100.00 + 5.00 fee on 2027-04-15)

WHERE IT ALL GOES (USD)
Kept for yourself  2,700.00
Sent                 100.00
Fees                   5.00
Left over            150.00
Income             2,955.00
