Allowed drop: 3% of 120 V
Emails: 4 (2 used, 1 superseded, 1 unreadable)

Panel LP-1, circuit 3: drop within the limit
  From email 3 (al@example.com, 2027-01-05 13:15 UTC)
  Run  Feeds        Length  Load  Current  Conductor      Smallest    Drop  Percent
    1  hall lights  140 ft   8 A      8 A  10 AWG copper  14 AWG    2.72 V    2.26%

Panel LP-1, circuit 12: OVER THE LIMIT
  From email 2 (bo@example.com, 2027-01-04 19:30 UTC)
  Run  Feeds         Length  Load  Current  Conductor      Smallest    Drop  Percent
    1  junction box   50 ft   0 A     16 A  12 AWG copper  12 AWG    3.09 V    2.58%
    2  bench          30 ft   6 A     16 A  14 AWG copper  12 AWG    6.04 V    5.03%  over, undersized
    3  saw            45 ft  10 A     10 A  14 AWG copper  14 AWG    8.80 V    7.34%  over

Circuits to fix
  Panel LP-1, circuit 12: over the limit from run 2, reaching 8.80 V (7.34%)

Undersized runs
  Panel LP-1, circuit 12: run 2 carries 16 A on wire rated 15 A

Superseded emails
  Panel LP-1, circuit 3: email 1 (al@example.com, 2027-01-04 15:00 UTC), replaced by email 3

Unreadable emails
  email 4 (bo@example.com, 2027-01-05 21:00 UTC): the length must be like 50 ft, with up to 2 decimals
    > Run: about 60 ft, 10 AWG, copper, 22 A, compressor
