Balanced: 6 samples and no dummies in a rotor of 8 holes.
The samples can't balance by themselves.
Top up 3 samples with 1.100 g of buffer in all.

        1:S1
 8:S2          2:S3



7         +         3



 6:S4          4:S5
        5:S6

S is a sample, D a dummy and ## a blocked hole. The rest stay empty.

Hole  Tube      Mass  Contents
   1  S1    58.100 g  liver
   2  S3    58.900 g  sample
   4  S5    57.600 g  sample: add 0.400 g of buffer
   5  S6    58.100 g  sample: add 0.100 g of buffer
   6  S4    58.900 g  sample: add 0.600 g of buffer
   8  S2    57.600 g  sample

Figures:
  pair of 58.100 g in holes 1, 5
  pair of 58.900 g in holes 2, 6
  pair of 57.600 g in holes 4, 8

Check: the polynomial of the masses leaves remainder 0 when it's divided by
  Phi_8(x) = x^4 + 1
