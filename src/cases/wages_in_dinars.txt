WHAT TO SEND (KWD)
2027-01-15: paid 150.125, keep 100.000
  Send 25.001 + 1.376 fee to Lan: 2,000,001 VND for School
  Hold 23.748

WHAT TO TELL THEM
Lan
  School, 2,000,001 VND by 2027-01-20: all of it arrives on 2027-01-17

WHERE IT ALL GOES (KWD)
Kept for yourself  100.000
Sent                25.001
Fees                 1.376
Left over           23.748
Income             150.125
