WHAT TO SEND (USD)
2027-01-15: paid 900.00, keep 900.00
  Hold 0.00
2027-02-17: paid 1,400.00, keep 900.00
  Send 100.00 + 5.00 fee to Nanay: 5,000.00 PHP for Groceries (2027-02-20)
  Send 40.00 + 5.00 fee to Rosa: 2,000.00 PHP for Allowance (2027-02-19)
  Hold 350.00

WHAT TO TELL THEM
Nanay
  Groceries, 5,000.00 PHP by 2027-01-20: UNMET, there isn't enough by then
    If it can wait, 5,000.00 PHP could arrive on 2027-02-19 (add 100.00 + 0.00 fee to the transfer for Groceries (2027-02-20) on 2027-02-17)
  Groceries, 5,000.00 PHP by 2027-02-20: all of it arrives on 2027-02-19
Rosa
  Allowance, 2,000.00 PHP by 2027-01-19: UNMET, there isn't enough by then
  Allowance, 2,000.00 PHP by 2027-02-19: all of it arrives on 2027-02-19

WHERE IT ALL GOES (USD)
Kept for yourself  1,800.00
Sent                 140.00
Fees                  10.00
Left over            350.00
Income             2,300.00
