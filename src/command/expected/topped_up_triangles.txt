Balanced: 6 samples and no dummies in a rotor of 6 holes.
The samples can't balance by themselves.
Top up 4 samples with 0.800 g of buffer in all.

         1:S2

6:S6              2:S1


           +


5:S5              3:S3

         4:S4

S is a sample, D a dummy and ## a blocked hole. The rest stay empty.

Hole  Tube      Mass  Contents
   1  S2    50.300 g  sample: add 0.300 g of buffer
   2  S1    58.250 g  sample: add 0.050 g of buffer
   3  S3    50.300 g  sample
   4  S4    58.250 g  sample
   5  S5    50.300 g  sample: add 0.200 g of buffer
   6  S6    58.250 g  sample: add 0.250 g of buffer

Figures:
  triangle of 50.300 g in holes 1, 3, 5
  triangle of 58.250 g in holes 2, 4, 6

Check: the polynomial of the masses leaves remainder 0 when it's divided by
  Phi_6(x) = x^2 - x + 1
