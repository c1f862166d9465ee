Balanced: 8 samples and no dummies in a rotor of 8 holes.

          1:S1
   8:S8          2:S3



7:S6        +       3:S5



   6:S4          4:S7
          5:S2

S is a sample, D a dummy and ## a blocked hole. The rest stay empty.

Hole  Tube     Mass  Contents
   1  S1    5.000 g  +RT
   2  S3    6.000 g  b
   3  S5    7.000 g  PBS10x
   4  S7    8.000 g  3T3
   5  S2    5.000 g  -RT
   6  S4    6.000 g  rat 3
   7  S6    7.000 g  PBS10x
   8  S8    8.000 g  unblocked

Figures:
  pair of 5.000 g in holes 1, 5
  pair of 6.000 g in holes 2, 6
  pair of 7.000 g in holes 3, 7
  pair of 8.000 g in holes 4, 8

Check: the polynomial of the masses leaves remainder 0 when it's divided by
  Phi_8(x) = x^4 + 1
