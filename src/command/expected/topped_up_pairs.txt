Balanced: 6 samples and no dummies in a rotor of 6 holes.
The samples can't balance by themselves.
Top up 3 samples with 0.500 g of buffer in all.

         1:S1

6:S4              2:S5


           +


5:S6              3:S3

         4:S2

S is a sample, D a dummy and ## a blocked hole. The rest stay empty.

Hole  Tube      Mass  Contents
   1  S1    50.200 g  sample
   2  S5    50.600 g  sample
   3  S3    51.100 g  sample
   4  S2    50.200 g  liver: add 0.200 g of buffer
   5  S6    50.600 g  sample: add 0.100 g of buffer
   6  S4    51.100 g  sample: add 0.200 g of buffer

Figures:
  pair of 50.200 g in holes 1, 4
  pair of 50.600 g in holes 2, 5
  pair of 51.100 g in holes 3, 6

Check: the polynomial of the masses leaves remainder 0 when it's divided by
  Phi_6(x) = x^2 - x + 1
