WHAT TO SEND (USD)
2027-01-15: paid 2,000.00, keep 900.00
  Send 1,095.00 + 5.00 fee to Nanay: 54,750.00 PHP for Roof
  Hold 0.00

WHAT TO TELL THEM
Nanay
  Roof, 60,000.00 PHP by 2027-01-20: PART, 54,750.00 PHP arrives on 2027-01-17

WHERE IT ALL GOES (USD)
Kept for yourself    900.00
Sent               1,095.00
Fees                   5.00
Left over              0.00
Income             2,000.00
