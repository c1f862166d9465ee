Balanced: 3 samples and no dummies in a rotor of 12 holes.
Not turned: --first 6 would put a tube in hole 2, which is blocked.

             1
     12:S3       2:##

  11                   3


10           +         4:S1


   9                   5

     8:S2          6
             7

S is a sample, D a dummy and ## a blocked hole. The rest stay empty.

Hole  Tube      Mass  Contents
   4  S1    12.500 g  sample
   8  S2    12.500 g  sample
  12  S3    12.500 g  sample

Figures:
  triangle of 12.500 g in holes 4, 8, 12

Check: the polynomial of the masses leaves remainder 0 when it's divided by
  Phi_12(x) = x^4 - x^2 + 1
