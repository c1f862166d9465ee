Balanced: 4 samples and no dummies in a rotor of 12 holes.

           1:##
      12           2

 11:S1               3:S3


10           +           4


   9                 5:S2

       8           6
           7:S4

S is a sample, D a dummy and ## a blocked hole. The rest stay empty.

Hole  Tube     Mass  Contents
   3  S3    3.000 g  sample
   5  S2    5.000 g  sample
   7  S4    3.000 g  sample
  11  S1    8.000 g  liver

Figures:
  triangle of 3.000 g in holes 3, 7, 11
  pair of 5.000 g in holes 5, 11
Where figures share a hole, its one tube weighs their sum.

Check: the polynomial of the masses leaves remainder 0 when it's divided by
  Phi_12(x) = x^4 - x^2 + 1
