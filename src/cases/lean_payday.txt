WHAT TO SEND (USD)
2027-01-15: paid 1,100.00, keep 900.00
  Send 95.00 + 5.00 fee to Nanay: 4,750.00 PHP for Food
  Hold 100.00
2027-01-29: paid 800.00, keep 900.00
  Hold 0.00

WHAT TO TELL THEM
Nanay
  Food, 10,000.00 PHP by 2027-01-20: PART, 4,750.00 PHP arrives on 2027-01-17

WHERE IT ALL GOES (USD)
Kept for yourself  1,800.00
Sent                  95.00
Fees                   5.00
Left over              0.00
Income             1,900.00
