WHAT TO SEND (USD)
2027-01-15: paid 1,049.00, keep 900.00
  Send 124.00 + 25.00 fee to Nanay: 6,200.00 PHP for Rent, Medicine, Groceries
  Hold 0.00
2027-01-29: paid 900.00, keep 900.00
  Hold 0.00

WHAT TO TELL THEM
Nanay
  Rent, 5,000.00 PHP by 2027-02-01: all of it arrives on 2027-01-17
  Medicine, 3,000.00 PHP by 2027-01-20: PART, 400.00 PHP arrives on 2027-01-17
  Groceries, 6,000.00 PHP by 2027-01-20: PART, 800.00 PHP arrives on 2027-01-17

WHERE IT ALL GOES (USD)
Kept for yourself  1,800.00
Sent                 124.00
Fees                  25.00
Left over              0.00
Income             1,949.00
