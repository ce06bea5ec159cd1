WHAT TO SEND (USD)
2027-01-15: paid 1,004.99, keep 900.00
  Send 99.99 + 5.00 fee to Nanay: 4,999.50 PHP for Groceries
  Hold 0.00
2027-01-29: paid 1,100.00, keep 900.00
  Hold 200.00
2027-02-12: paid 1,100.00, keep 900.00
  Send 100.00 + 5.00 fee to Nanay: 5,000.00 PHP for Rent
  Hold 295.00

WHAT TO TELL THEM
Nanay
  Groceries, 5,000.00 PHP by 2027-01-20: PART, 4,999.50 PHP arrives on 2027-01-17
    If it can wait, 0.50 PHP could arrive on 2027-02-14 (add 0.01 + 0.00 fee to the transfer for Rent on 2027-02-12)
  Rent, 5,000.00 PHP by 2027-02-20: all of it arrives on 2027-02-14

WHERE IT ALL GOES (USD)
Kept for yourself  2,700.00
Sent                 199.99
Fees                  10.00
Left over            295.00
Income             3,204.99
