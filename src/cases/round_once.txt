WHAT TO SEND (USD)
2027-01-15: paid 1,100.00, keep 900.00
  Send 56.00 + 5.00 fee to Nanay: 2,800.00 PHP for Power, Rice, plus 31.75 PHP to round up
  Send 24.69 + 3.00 fee to Rosa: 1,234.50 PHP for Books
  Hold 111.31

WHAT TO TELL THEM
Nanay
  Power, 2,347.85 PHP by 2027-01-20: all of it arrives on 2027-01-17
  Rice, 420.40 PHP by 2027-01-25: all of it arrives on 2027-01-17
Rosa
  Books, 1,234.50 PHP by 2027-01-20: all of it arrives on 2027-01-17

WHERE IT ALL GOES (USD)
Kept for yourself    900.00
Sent                  80.69
Fees                   8.00
Left over            111.31
Income             1,100.00
