Balanced: 2 samples and no dummies in a rotor of 12 holes.

             1
      12         2:S1

  11                 3:##


10           +           4


   9                   5

     8:S2          6
           7:##

S is a sample, D a dummy and ## a blocked hole. The rest stay empty.

Hole  Tube     Mass  Contents
   2  S1    5.000 g  sample
   8  S2    5.000 g  sample

Figures:
  pair of 5.000 g in holes 2, 8

Check: the polynomial of the masses leaves remainder 0 when it's divided by
  Phi_12(x) = x^4 - x^2 + 1
