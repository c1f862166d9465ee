Balanced: 15 samples and 3 dummies in a rotor of 18 holes.
The samples can't balance by themselves.

                   1:S1
             18:D3       2:S4
       17:D2                   3:S5

   16:D1                           4:S15


15:S12                               5:S8

                     +

 14:S7                               6:S13


  13:S14                           7:S9

      12:S11                   8:S10
             11:S6       9:S2
                   10:S3

S is a sample, D a dummy and ## a blocked hole. The rest stay empty.

Hole  Tube      Mass  Contents
   1  S1    10.390 g  sample
   2  S4    10.480 g  sample
   3  S5    10.540 g  sample
   4  S15   11.930 g  sample
   5  S8    10.660 g  sample
   6  S13   11.800 g  sample
   7  S9    11.010 g  sample
   8  S10   11.010 g  sample
   9  S2    10.400 g  sample
  10  S3    10.440 g  sample
  11  S6    10.550 g  sample
  12  S11   11.050 g  sample
  13  S14   11.880 g  sample
  14  S7    10.590 g  sample
  15  S12   11.290 g  sample
  16  D1    11.060 g  dummy: add 5.060 g of water to an empty tube
  17  D2    11.080 g  dummy: add 5.080 g of water to an empty tube
  18  D3    10.910 g  dummy: add 4.910 g of water to an empty tube

Figures:
  pair of 10.390 g in holes 1, 10
  pair of 10.480 g in holes 2, 11
  pair of 10.540 g in holes 3, 12
  pair of 11.880 g in holes 4, 13
  triangle of 0.050 g in holes 4, 10, 16
  pair of 10.590 g in holes 5, 14
  triangle of 0.070 g in holes 5, 11, 17
  pair of 11.290 g in holes 6, 15
  triangle of 0.510 g in holes 6, 12, 18
  pair of 11.010 g in holes 7, 16
  pair of 11.010 g in holes 8, 17
  pair of 10.400 g in holes 9, 18
Where figures share a hole, its one tube weighs their sum.

Check: the polynomial of the masses leaves remainder 0 when it's divided by
  Phi_18(x) = x^6 - x^3 + 1
