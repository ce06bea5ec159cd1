WHAT TO SEND (USD)
2027-01-15: paid 1,100.00, keep 900.00
  Send 49.20 + 4.00 fee to Lan: 1,250,000 VND for Clinic, plus 15,433 VND to round up
  Hold 146.80

WHAT TO TELL THEM
Lan
  Clinic, 1,234,567 VND by 2027-01-20: all of it arrives on 2027-01-17

WHERE IT ALL GOES (USD)
Kept for yourself    900.00
Sent                  49.20
Fees                   4.00
Left over            146.80
Income             1,100.00
