WHAT TO SEND (USD)
2027-01-15: paid 1,000.00, keep 900.00
  Send 50.00 + 5.00 fee to Nanay: 2,500.00 PHP for Pills, Power
  Hold 45.00
2027-01-29: paid 1,000.00, keep 900.00
  Hold 145.00

WHAT TO TELL THEM
Nanay
  Pills, 1,000.00 PHP by 2027-01-20: all of it arrives on 2027-01-17
  Power, 1,500.00 PHP by 2027-02-01: all of it arrives on 2027-01-17

WHERE IT ALL GOES (USD)
Kept for yourself  1,800.00
Sent                  50.00
Fees                   5.00
Left over            145.00
Income             2,000.00

There were too many ways to combine transfers to try them all. Every promise above holds, but
a larger --width might save on fees and meet more.
