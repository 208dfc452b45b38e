G-EUPA: parked at LGW since 2027-01-01 00:55
  date        flight  from  plan  to   out    off    on       in       flown  outcome
  2026-12-31  BA304   LHR   CDG   CDG  17:30  17:45  18:40    18:48       55  as planned
  2026-12-31  BA305   CDG   LHR   CDG  21:00  -      -        21:25        0  returned to gate
  2026-12-31  BA305   CDG   LHR   LGW  23:20  23:35  00:45+1  00:55+1     70  diverted, corrected by #11
  125 minutes flown

N512UA: airborne from EWR for LHR since 2027-01-01 01:12
  date        flight  from  plan  to   out    off    on  in     flown  outcome
  2026-12-31  UA90    ORD   EWR   EWR  21:05  21:20  -   23:15      ?  as planned
  2027-01-01  UA14    EWR   LHR   -    00:50  01:12  -   -          ?  no arrival reported
  0 minutes flown, not counting 2 journeys marked ?
  missing: #3
  unreported: ON of UA90 (see #1)
