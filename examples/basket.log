2027-03-01
A load oooo
2027-03-19
A 1 ddid
H empty .... ....
A 1 mm-m to H 2 .mmm
2027-03-22
H 2 .hxh
