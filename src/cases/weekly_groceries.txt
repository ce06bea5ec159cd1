WHAT TO SEND (USD)
2027-01-15: paid 1,200.00, keep 900.00
  Send 120.00 + 5.00 fee to Nanay: 6,000.00 PHP for Groceries (2027-01-22), Groceries (2027-01-29), Groceries (2027-02-05), Groceries (2027-02-12), Clinic
  Hold 175.00
2027-02-15: paid 1,000.00, keep 900.00
  Send 20.00 + 5.00 fee to Nanay: 1,000.00 PHP for Groceries (2027-02-19)
  Hold 250.00

WHAT TO TELL THEM
Nanay
  Groceries, 1,000.00 PHP by 2027-01-22: all of it arrives on 2027-01-17
  Groceries, 1,000.00 PHP by 2027-01-29: all of it arrives on 2027-01-17
  Groceries, 1,000.00 PHP by 2027-02-05: all of it arrives on 2027-01-17
  Groceries, 1,000.00 PHP by 2027-02-12: all of it arrives on 2027-01-17
  Groceries, 1,000.00 PHP by 2027-02-19: all of it arrives on 2027-02-17
  Clinic, 2,000.00 PHP by 2027-01-25: all of it arrives on 2027-01-17

WHERE IT ALL GOES (USD)
Kept for yourself  1,800.00
Sent                 140.00
Fees                  10.00
Left over            250.00
Income             2,200.00
