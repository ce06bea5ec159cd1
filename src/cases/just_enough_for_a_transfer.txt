WHAT TO SEND (USD)
2027-01-15: paid 1,028.00, keep 900.00
  Send 100.00 + 25.00 fee to Nanay: 5,000.00 PHP for Rent
  Hold 3.00
2027-01-29: paid 947.00, keep 900.00
  Send 25.00 + 25.00 fee to Nanay: 1,250.00 PHP for Medicine
  Hold 0.00

WHAT TO TELL THEM
Nanay
  Rent, 5,000.00 PHP by 2027-01-20: all of it arrives on 2027-01-17
  Medicine, 3,000.00 PHP by 2027-02-01: PART, 1,250.00 PHP arrives on 2027-01-31

WHERE IT ALL GOES (USD)
Kept for yourself  1,800.00
Sent                 125.00
Fees                  50.00
Left over              0.00
Income             1,975.00
