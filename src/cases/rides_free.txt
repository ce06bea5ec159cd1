WHAT TO SEND (USD)
2027-01-15: paid 1,049.00, keep 900.00
  Send 124.00 + 25.00 fee to Nanay: 6,200.00 PHP for Rent, Medicine
  Hold 0.00

WHAT TO TELL THEM
Nanay
  Rent, 5,000.00 PHP by 2027-01-20: all of it arrives on 2027-01-17
  Medicine, 3,000.00 PHP by 2027-01-20: PART, 1,200.00 PHP arrives on 2027-01-17
Jun
  Phone, 2,000.00 PHP by 2027-01-20: UNMET, there isn't enough by then

WHERE IT ALL GOES (USD)
Kept for yourself    900.00
Sent                 124.00
Fees                  25.00
Left over              0.00
Income             1,049.00
