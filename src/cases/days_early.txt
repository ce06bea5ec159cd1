WHAT TO SEND (USD)
2027-01-15: paid 1,400.00, keep 900.00
  Send 140.00 + 5.00 fee to Nanay: 7,000.00 PHP for Rent, Clinic
  Send 20.00 + 5.00 fee to Rosa: 1,000.00 PHP for Books
  Hold 330.00
2027-02-15: paid 1,000.00, keep 900.00
  Send 30.00 + 5.00 fee to Rosa: 1,500.00 PHP for Uniform
  Hold 395.00

WHAT TO TELL THEM
Nanay
  Rent, 5,000.00 PHP by 2027-01-20: all of it arrives on 2027-01-17
  Clinic, 2,000.00 PHP by 2027-02-20: all of it arrives on 2027-01-17
Rosa
  Books, 1,000.00 PHP by 2027-01-20: all of it arrives on 2027-01-17
  Uniform, 1,500.00 PHP by 2027-02-20: all of it arrives on 2027-02-17

WHERE IT ALL GOES (USD)
Kept for yourself  1,800.00
Sent                 190.00
Fees                  15.00
Left over            395.00
Income             2,400.00
