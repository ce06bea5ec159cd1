WHAT TO SEND (USD)
2027-01-15: paid 1,900.00, keep 900.00
  Send 7.12 + 0.00 fee to Nanay: 400.00 PHP for Pills
  Hold 992.88
2027-12-15: paid 1,900.00, keep 900.00
  Send 711.12 + 0.00 fee to Nanay: 40,000.00 PHP for Tuition
  Hold 1,281.76

WHAT TO TELL THEM
Nanay
  Pills, 400.00 PHP by 2027-01-20: all of it arrives on 2027-01-17
  Tuition, 40,000.00 PHP by 2027-12-20: all of it arrives on 2027-12-17

WHERE IT ALL GOES (USD)
Kept for yourself  1,800.00
Sent                 718.24
Fees                   0.00
Left over          1,281.76
Income             3,800.00
