WHAT TO SEND (USD)
2027-01-15: paid 1,000.00, keep 900.00
  Send 40.00 + 5.00 fee to Jun: 2,000.00 PHP for Power
  Hold 55.00

WHAT TO TELL THEM
Nanay
  Pills, 1,000.00 PHP by 2027-01-16: UNMET, no payday is soon enough
    If it can wait, 1,000.00 PHP could arrive on 2027-01-17 (send 20.00 + 5.00 fee on 2027-01-15)
Jun
  Power, 2,000.00 PHP by 2027-01-17: all of it arrives on 2027-01-17

WHERE IT ALL GOES (USD)
Kept for yourself    900.00
Sent                  40.00
Fees                   5.00
Left over             55.00
Income             1,000.00
