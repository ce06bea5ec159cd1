WHAT TO SEND (USD)
2027-01-15: paid 1,006.00, keep 900.00
  Send 101.00 + 5.00 fee to Nanay: 5,050.00 PHP for Rent, Medicine
  Hold 0.00
2027-01-29: paid 1,005.99, keep 900.00
  Send 100.00 + 5.00 fee to Rosa: 5,000.00 PHP for School fees
  Hold 0.99
2027-02-12: paid 1,000.00, keep 900.00
  Hold 100.99

WHAT TO TELL THEM
Nanay
  Rent, 5,000.00 PHP by 2027-01-20: all of it arrives on 2027-01-17
  Medicine, 1,000.00 PHP by 2027-01-20: PART, 50.00 PHP arrives on 2027-01-17
    If it can wait, 950.00 PHP could arrive on 2027-02-14 (send 19.00 + 5.00 fee on 2027-02-12)
Rosa
  School fees, 5,000.00 PHP by 2027-02-03: all of it arrives on 2027-01-31
  Stamps, 100.00 PHP by 2027-02-03: UNMET, there isn't enough by then
    If it can wait, 100.00 PHP could arrive on 2027-02-14 (send 2.00 + 5.00 fee on 2027-02-12)

WHERE IT ALL GOES (USD)
Kept for yourself  2,700.00
Sent                 201.00
Fees                  10.00
Left over            100.99
Income             3,011.99
