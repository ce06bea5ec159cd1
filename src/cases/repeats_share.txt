WHAT TO SEND (USD)
2027-01-15: paid 1,010.00, keep 900.00
  Send 50.00 + 5.00 fee to Nanay: 2,500.00 PHP for Groceries (2027-01-20)
  Hold 55.00
2027-01-29: paid 900.00, keep 900.00
  Send 50.00 + 5.00 fee to Nanay: 2,500.00 PHP for Groceries (2027-02-03)
  Hold 0.00

WHAT TO TELL THEM
Nanay
  Groceries, 5,000.00 PHP by 2027-01-20: PART, 2,500.00 PHP arrives on 2027-01-17
  Groceries, 5,000.00 PHP by 2027-02-03: PART, 2,500.00 PHP arrives on 2027-01-31

WHERE IT ALL GOES (USD)
Kept for yourself  1,800.00
Sent                 100.00
Fees                  10.00
Left over              0.00
Income             1,910.00
