WHAT TO SEND (USD)
2027-01-15: paid 1,200.00, keep 900.00
  Send 210.00 + 6.15 fee to Rosa: 10,500.00 PHP for School fees, plus 499.99 PHP to round up
  Hold 83.85

WHAT TO TELL THEM
Rosa
  School fees, 10,000.01 PHP by 2027-01-20: all of it arrives on 2027-01-17

WHERE IT ALL GOES (USD)
Kept for yourself    900.00
Sent                 210.00
Fees                   6.15
Left over             83.85
Income             1,200.00
