2027-03-01
A load oo
B load o
C load ooo
2027-03-22
A 1 hh
B 1 x
C 1 hi-
