WHAT TO SEND (USD)
2027-03-01: paid 1,500.00, keep 1,000.00
  Send 200.00 + 5.50 fee to Mẹ: 5,000,000 VND for Medicine
  Send 289.50 + 5.00 fee to Lan: 205.545 JOD for Rent
  Hold 0.00
2027-04-01: paid 1,500.00, keep 1,000.00
  Hold 500.00

WHAT TO TELL THEM
Mẹ
  Medicine, 5,000,000 VND by 2027-03-10: all of it arrives on 2027-03-03
  Motorbike, 7,500,000 VND by 2027-03-20: UNMET, there isn't enough by then
    If it can wait, 7,500,000 VND could arrive on 2027-04-03 (send 300.00 + 6.50 fee on 2027-04-01)
Lan
  Rent, 284.000 JOD by 2027-03-05: PART, 205.545 JOD arrives on 2027-03-02
    If it can wait, 78.455 JOD could arrive on 2027-04-02 (send 110.50 + 5.00 fee on 2027-04-01)

WHERE IT ALL GOES (USD)
Kept for yourself  2,000.00
Sent                 489.50
Fees                  10.50
Left over            500.00
Income             3,000.00
