Balanced: 2 samples and 2 dummies in a rotor of 6 holes.
The samples can't balance by themselves.

         1:D1

6:D2                2


           +


  5               3:S1

         4:S2

S is a sample, D a dummy and ## a blocked hole. The rest stay empty.

Hole  Tube     Mass  Contents
   1  D1    7.000 g  dummy: add 5.000 g of water to an empty tube
   3  S1    5.000 g  sample
   4  S2    7.000 g  sample
   6  D2    5.000 g  dummy: add 3.000 g of water to an empty tube

Figures:
  pair of 7.000 g in holes 1, 4
  pair of 5.000 g in holes 3, 6

Check: the polynomial of the masses leaves remainder 0 when it's divided by
  Phi_6(x) = x^2 - x + 1
