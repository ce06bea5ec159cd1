WHAT TO SEND (USD)
2027-01-15: paid 1,005.50, keep 900.00
  Send 48.00 + 5.00 fee to Nanay: 2,400.00 PHP for Power, plus 50.00 PHP to round up
  Send 47.00 + 5.00 fee to Jun: 2,350.00 PHP for Rent, not rounded up
  Hold 0.50

WHAT TO TELL THEM
Nanay
  Power, 2,350.00 PHP by 2027-01-20: all of it arrives on 2027-01-17
Jun
  Rent, 2,350.00 PHP by 2027-01-20: all of it arrives on 2027-01-17

WHERE IT ALL GOES (USD)
Kept for yourself    900.00
Sent                  95.00
Fees                  10.00
Left over              0.50
Income             1,005.50
