WHAT TO SEND (USD)
2027-01-15: paid 1,400.00, keep 900.00
  Send 195.56 + 4.99 fee to Nanay: 11,000.00 PHP for Medicine, Groceries
  Hold 299.45
2027-01-29: paid 1,400.00, keep 1,100.00
  Send 497.78 + 7.97 fee to Rosa: 28,000.00 PHP for School fees
  Hold 93.70
2027-02-12: paid 1,400.00, keep 900.00
  Send 588.71 + 4.99 fee to Nanay: 33,114.93 PHP for Roof
  Hold 0.00
2027-02-26: paid 1,400.00, keep 900.00
  Hold 500.00

WHAT TO TELL THEM
Nanay
  Medicine, 6,000.00 PHP by 2027-01-20: all of it arrives on 2027-01-17
  Groceries, 5,000.00 PHP by 2027-02-01: all of it arrives on 2027-01-17
  Roof, 60,000.00 PHP by 2027-02-20: PART, 33,114.93 PHP arrives on 2027-02-14
Rosa
  School fees, 28,000.00 PHP by 2027-02-01: all of it arrives on 2027-01-30
  Laptop, 22,000.00 PHP by 2027-02-05: UNMET, there isn't enough by then
    If it can wait, 22,000.00 PHP could arrive on 2027-02-27 (send 391.12 + 6.91 fee on 2027-02-26)

WHERE IT ALL GOES (USD)
Kept for yourself  3,800.00
Sent               1,282.05
Fees                  17.95
Left over            500.00
Income             5,600.00
