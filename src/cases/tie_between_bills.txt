WHAT TO SEND (USD)
2027-01-15: paid 1,000.00, keep 900.00
  Send 60.00 + 5.00 fee to Nanay: 3,000.00 PHP for Rent
  Hold 35.00

WHAT TO TELL THEM
Nanay
  School, 3,000.00 PHP by 2027-01-25: UNMET, there isn't enough by then
  Rent, 3,000.00 PHP by 2027-01-20: all of it arrives on 2027-01-17
  Power, 3,000.00 PHP by 2027-01-20: UNMET, there isn't enough by then

WHERE IT ALL GOES (USD)
Kept for yourself    900.00
Sent                  60.00
Fees                   5.00
Left over             35.00
Income             1,000.00
