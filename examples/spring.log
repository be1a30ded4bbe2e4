2027-03-01
A load oooo ooo.   # two rows of four, with a gap at the front right

2027-03-08
A 1 ddid
A 2 ddd.
A 1 --r-           # took out the infertile egg
A turn half

2027-03-15
A 1 .dxd           # this was the front row
A 2 d.dd
A 2 r.--           # cracked
A turn cw          # now four rows of two

2027-03-22
A 1 ..
A 2 .h
A 3 hx
A 4 -h
