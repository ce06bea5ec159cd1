WHAT TO SEND (USD)
2027-01-15: paid 1,000.00, keep 900.00
  Send 48.00 + 5.00 fee to Nanay: 2,400.00 PHP for Power, plus 52.15 PHP to round up
  Hold 47.00
2027-01-29: paid 957.50, keep 900.00
  Hold 104.50
2027-02-12: paid 1,000.00, keep 900.00
  Hold 204.50

WHAT TO TELL THEM
Nanay
  Power, 2,347.85 PHP by 2027-01-20: all of it arrives on 2027-01-17
  Stove, 5,010.00 PHP by 2027-01-20: UNMET, there isn't enough by then
    If it can wait, 5,010.00 PHP could arrive on 2027-02-14 (send 100.20 + 5.00 fee on 2027-02-12)

WHERE IT ALL GOES (USD)
Kept for yourself  2,700.00
Sent                  48.00
Fees                   5.00
Left over            204.50
Income             2,957.50
