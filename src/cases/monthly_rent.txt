WHAT TO SEND (USD)
2027-01-15: paid 1,400.00, keep 900.00
  Send 100.00 + 5.00 fee to Nanay: 5,000.00 PHP for Rent (2027-01-31)
  Hold 395.00
2027-02-15: paid 1,400.00, keep 900.00
  Send 100.00 + 5.00 fee to Nanay: 5,000.00 PHP for Rent (2027-02-28)
  Hold 790.00
2027-03-15: paid 1,400.00, keep 900.00
  Send 100.00 + 5.00 fee to Nanay: 5,000.00 PHP for Rent (2027-03-31)
  Hold 1,185.00
2027-04-15: paid 1,400.00, keep 900.00
  Send 100.00 + 5.00 fee to Nanay: 5,000.00 PHP for Rent (2027-04-30)
  Hold 1,580.00

WHAT TO TELL THEM
Nanay
  Rent, 5,000.00 PHP by 2027-01-31: all of it arrives on 2027-01-17
  Rent, 5,000.00 PHP by 2027-02-28: all of it arrives on 2027-02-17
  Rent, 5,000.00 PHP by 2027-03-31: all of it arrives on 2027-03-17
  Rent, 5,000.00 PHP by 2027-04-30: all of it arrives on 2027-04-17

WHERE IT ALL GOES (USD)
Kept for yourself  3,600.00
Sent                 400.00
Fees                  20.00
Left over          1,580.00
Income             5,600.00
