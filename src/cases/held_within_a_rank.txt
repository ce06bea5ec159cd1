WHAT TO SEND (USD)
2027-01-15: paid 945.00, keep 900.00
  Send 20.00 + 25.00 fee to Nanay: 1,000.00 PHP for Medicine, Food, Phone
  Hold 0.00

WHAT TO TELL THEM
Nanay
  Medicine, 3,000.00 PHP by 2027-01-20: PART, 500.00 PHP arrives on 2027-01-17
  Food, 1,500.00 PHP by 2027-01-20: PART, 250.00 PHP arrives on 2027-01-17
  Phone, 250.00 PHP by 2027-01-20: all of it arrives on 2027-01-17

WHERE IT ALL GOES (USD)
Kept for yourself  900.00
Sent                20.00
Fees                25.00
Left over            0.00
Income             945.00
