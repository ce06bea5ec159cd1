WHAT TO SEND (USD)
2027-01-15: paid 930.99, keep 900.00
  Send 5.00 + 25.00 fee to Nanay: 250.00 PHP for Phone
  Hold 0.99

WHAT TO TELL THEM
Nanay
  Medicine, 2,000.00 PHP by 2027-01-20: UNMET, there isn't enough by then
  Phone, 250.00 PHP by 2027-01-20: all of it arrives on 2027-01-17

WHERE IT ALL GOES (USD)
Kept for yourself  900.00
Sent                 5.00
Fees                25.00
Left over            0.99
Income             930.99
