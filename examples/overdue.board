Fleet at 2027-01-08 14:30: 2 aircraft, 1 overdue
aircraft  flight  flown  due               alert    location
G-EUPB    BA306       0  2027-01-08 13:50  overdue  airborne from LHR for CDG since 2027-01-08 13:00
G-EUPA    BA305    50+?  -                 -        parked at LHR since 2027-01-08 11:20

G-EUPA missing: #7
G-EUPA unreported: ON of BA305 (see #5)
