Balanced: 3 samples and no dummies in a rotor of 12 holes.

             1
      12         2:##

 11:S1               3:S2


10           +           4


   9                   5

       8           6
           7:S3

S is a sample, D a dummy and ## a blocked hole. The rest stay empty.

Hole  Tube      Mass  Contents
   3  S2    12.500 g  sample
   7  S3    12.500 g  sample
  11  S1    12.500 g  sample

Figures:
  triangle of 12.500 g in holes 3, 7, 11

Check: the polynomial of the masses leaves remainder 0 when it's divided by
  Phi_12(x) = x^4 - x^2 + 1
