Balanced: 3 samples and 1 dummy in a rotor of 8 holes.
The samples can't balance by themselves.
Top up 1 sample with 0.300 g of buffer in all.

        1:S2
 8:S3          2:##



7         +       3:##



   6           4:S1
        5:D1

S is a sample, D a dummy and ## a blocked hole. The rest stay empty.

Hole  Tube      Mass  Contents
   1  S2    50.000 g  sample
   4  S1    52.000 g  sample
   5  D1    50.000 g  dummy: add 38.000 g of water to an empty tube
   8  S3    52.000 g  sample: add 0.300 g of buffer

Figures:
  pair of 50.000 g in holes 1, 5
  pair of 52.000 g in holes 4, 8

Check: the polynomial of the masses leaves remainder 0 when it's divided by
  Phi_8(x) = x^4 + 1
