WHAT TO SEND (USD)
2027-01-15: paid 1,100.00, keep 900.00
  Send 48.00 + 5.00 fee to Nanay: 2,400.00 PHP for Power, plus 52.15 PHP to round up
  Hold 147.00

WHAT TO TELL THEM
Nanay
  Power, 2,347.85 PHP by 2027-01-20: all of it arrives on 2027-01-17

WHERE IT ALL GOES (USD)
Kept for yourself    900.00
Sent                  48.00
Fees                   5.00
Left over            147.00
Income             1,100.00
