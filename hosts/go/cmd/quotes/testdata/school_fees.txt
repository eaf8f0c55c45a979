NPR 50000.00 by 2027-01-10, sent on 2027-01-07

1. Himal Express, cash in the village
   Hand over QAR 1393. Arrives 2027-01-10, in time.
   QAR 1393 - 15.00 flat fee - 0.00 percentage fee = QAR 1378.00, at 36.300000
   NPR 50021.40 - 21.40 rounding = NPR 50000.00 paid out
   NPR 50000.00 - 0.00 pickup fee - 0.00 trip = NPR 50000.00 at home (0.00 over)
   Accepted 2027-01-07, ready 2027-01-09, collected 2027-01-10

2. Corniche Exchange, cash in town
   Hand over QAR 1405. Arrives 2027-01-07, in time.
   QAR 1405 - 20.00 flat fee - 3.52 percentage fee = QAR 1381.48, at 36.542500
   NPR 50482.73 - 2.73 rounding = NPR 50480.00 paid out
   NPR 50480.00 - 100.00 pickup fee - 350.00 trip = NPR 50030.00 at home (30.00 over)
   Accepted 2027-01-07, ready 2027-01-07, collected 2027-01-07

3. Dhow Bank, cash at the district branch
   Hand over QAR 1369. Arrives 2027-01-13, 3 DAYS LATE.
   QAR 1369 - 5.00 flat fee - 0.00 percentage fee = QAR 1364.00, at 37.100000
   NPR 50604.40 - 0.40 rounding = NPR 50604.00 paid out
   NPR 50604.00 - 0.00 pickup fee - 600.00 trip = NPR 50004.00 at home (4.00 over)
   Accepted 2027-01-07, ready 2027-01-11, collected 2027-01-12

No quote from Pocket Wallet, to a phone: no amount within its limits delivers enough
