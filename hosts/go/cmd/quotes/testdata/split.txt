NPR 185000.00 by 2027-01-10, sent on 2027-01-07

1. Himal Express, cash in the village
   QAR 5128 in all, in 2 separate transfers. Arrives 2027-01-10, in time.
   Transfer 1: hand over QAR 2564 on 2027-01-07
      QAR 2564 - 15.00 flat fee - 0.00 percentage fee = QAR 2549.00, at 36.300000
      NPR 92528.70 - 28.70 rounding = NPR 92500.00 paid out
      Ready 2027-01-09, with a pickup fee of NPR 0.00
   Transfer 2: hand over QAR 2564 on 2027-01-08
      QAR 2564 - 15.00 flat fee - 0.00 percentage fee = QAR 2549.00, at 36.300000
      NPR 92528.70 - 28.70 rounding = NPR 92500.00 paid out
      Ready 2027-01-10, with a pickup fee of NPR 0.00
   NPR 185000.00 in all - 0.00 pickup fees - 0.00 trip = NPR 185000.00 at home (0.00 over)
   Collect them together on 2027-01-10
   This assumes that the rate is still 36.300000 on 2027-01-08. Check it before you pay.

2. Corniche Exchange, cash in town
   QAR 5132 in all, in 2 separate transfers. Arrives 2027-01-07, in time.
   Transfer 1: hand over QAR 2566 on 2027-01-07
      QAR 2566 - 20.00 flat fee - 6.42 percentage fee = QAR 2539.58, at 36.542500
      NPR 92802.60 - 2.60 rounding = NPR 92800.00 paid out
      Ready 2027-01-07, with a pickup fee of NPR 100.00
   Transfer 2: hand over QAR 2566 on 2027-01-07
      QAR 2566 - 20.00 flat fee - 6.42 percentage fee = QAR 2539.58, at 36.542500
      NPR 92802.60 - 2.60 rounding = NPR 92800.00 paid out
      Ready 2027-01-07, with a pickup fee of NPR 100.00
   NPR 185600.00 in all - 200.00 pickup fees - 350.00 trip = NPR 185050.00 at home (50.00 over)
   Collect them together on 2027-01-07

3. Dhow Bank, cash at the district branch
   Hand over QAR 5008. Arrives 2027-01-13, 3 DAYS LATE.
   QAR 5008 - 5.00 flat fee - 0.00 percentage fee = QAR 5003.00, at 37.100000
   NPR 185611.30 - 0.30 rounding = NPR 185611.00 paid out
   NPR 185611.00 - 0.00 pickup fee - 600.00 trip = NPR 185011.00 at home (11.00 over)
   Accepted 2027-01-07, ready 2027-01-11, collected 2027-01-12

No quote from Pocket Wallet, to a phone: no amount within its limits delivers enough
