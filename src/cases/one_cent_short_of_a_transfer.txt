WHAT TO SEND (USD)
2027-01-15: paid 1,028.00, keep 900.00
  Send 103.00 + 25.00 fee to Nanay: 5,150.00 PHP for Rent, Medicine
  Hold 0.00
2027-01-29: paid 946.99, keep 900.00
  Hold 46.99

WHAT TO TELL THEM
Nanay
  Rent, 5,000.00 PHP by 2027-01-20: all of it arrives on 2027-01-17
  Medicine, 3,000.00 PHP by 2027-02-01: PART, 150.00 PHP arrives on 2027-01-17

WHERE IT ALL GOES (USD)
Kept for yourself  1,800.00
Sent                 103.00
Fees                  25.00
Left over             46.99
Income             1,974.99
