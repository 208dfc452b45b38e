G-EUPA 1 OUT BA304 311730 LHR CDG
G-EUPA 2 OFF BA304 311745 LHR
G-EUPA 4 IN BA304 311848 CDG
G-EUPA 3 ON BA304 311840 CDG
G-EUPA 5 OUT BA305 312100 CDG LHR
N512UA 1 OUT UA90 312105 ORD EWR
N512UA 2 OFF UA90 312120 ORD
G-EUPA 6 IN BA305 312125 CDG
N512UA 4 IN UA90 312315 EWR
G-EUPA 7 OUT BA305 312320 CDG LHR
G-EUPA 8 OFF BA305 312335 CDG
N512UA 5 OUT UA14 010050 EWR LHR
G-EUPA 11 COR 9 ON BA305 010045 LGW
G-EUPA 9 ON BA305 010030 LHR
G-EUPA 10 IN BA305 010055 LGW
N512UA 6 OFF UA14 010112 EWR
