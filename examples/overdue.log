G-EUPB 2 OFF BA306 081300 LHR
G-EUPA 1 OUT BA304 080800 LHR CDG
G-EUPA 2 OFF BA304 080810 LHR
G-EUPA 3 ON BA304 080900 CDG
G-EUPA 4 IN BA304 080910 CDG
G-EUPA 5 OUT BA305 081000 CDG LHR
G-EUPA 6 OFF BA305 081015 CDG
G-EUPA 8 IN BA305 081120 LHR
G-EUPB 1 OUT BA306 081245 LHR CDG
