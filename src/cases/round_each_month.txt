WHAT TO SEND (USD)
2027-01-15: paid 1,100.00, keep 900.00
  Send 32.00 + 5.00 fee to Nanay: 1,600.00 PHP for Medicine (2027-01-20), plus 50.00 PHP to round up
  Hold 163.00
2027-02-15: paid 1,100.00, keep 900.00
  Send 32.00 + 5.00 fee to Nanay: 1,600.00 PHP for Medicine (2027-02-20), plus 50.00 PHP to round up
  Hold 326.00
2027-03-15: paid 1,100.00, keep 900.00
  Send 40.00 + 5.00 fee to Nanay: 2,000.00 PHP for Medicine (2027-03-20), Water
  Hold 481.00

WHAT TO TELL THEM
Nanay
  Medicine, 1,550.00 PHP by 2027-01-20: all of it arrives on 2027-01-17
  Medicine, 1,550.00 PHP by 2027-02-20: all of it arrives on 2027-02-17
  Medicine, 1,550.00 PHP by 2027-03-20: all of it arrives on 2027-03-17
  Water, 450.00 PHP by 2027-03-20: all of it arrives on 2027-03-17

WHERE IT ALL GOES (USD)
Kept for yourself  2,700.00
Sent                 104.00
Fees                  15.00
Left over            481.00
Income             3,300.00
