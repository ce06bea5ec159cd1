WHAT TO SEND (USD)
2027-01-15: paid 1,000.50, keep 900.00
  Send 95.50 + 5.00 fee to Nanay: 4,775.00 PHP for Power, Roof, not rounded up
  Hold 0.00

WHAT TO TELL THEM
Nanay
  Power, 2,347.85 PHP by 2027-01-20: all of it arrives on 2027-01-17
  Roof, 60,000.00 PHP by 2027-01-20: PART, 2,427.15 PHP arrives on 2027-01-17

WHERE IT ALL GOES (USD)
Kept for yourself    900.00
Sent                  95.50
Fees                   5.00
Left over              0.00
Income             1,000.50
