WHAT TO SEND (USD)
2027-01-15: paid 960.00, keep 900.00
  Send 35.00 + 25.00 fee to Nanay: 1,750.00 PHP for Medicine
  Hold 0.00
2027-01-29: paid 934.00, keep 900.00
  Send 9.00 + 25.00 fee to Nanay: 450.00 PHP for Food, Phone
  Hold 0.00

WHAT TO TELL THEM
Nanay
  Medicine, 2,000.00 PHP by 2027-01-20: PART, 1,750.00 PHP arrives on 2027-01-17
  Food, 1,000.00 PHP by 2027-02-01: PART, 400.00 PHP arrives on 2027-01-31
  Phone, 50.00 PHP by 2027-02-01: all of it arrives on 2027-01-31

WHERE IT ALL GOES (USD)
Kept for yourself  1,800.00
Sent                  44.00
Fees                  50.00
Left over              0.00
Income             1,894.00
