Balanced: 6 samples and no dummies in a rotor of 30 holes.

                        30:## 1:##  2:##
                  29:##                   3:##

            28:##                               4:##

        27:##                                       5:##

    26:S6                                               6:S1


 25:S5                                                     7:S2


24:##                                                       8:##

                                +

23:##                                                       9:##


 22:##                                                     10:##


    21:##                                               11:##

        20:##                                       12:##

            19:S4                               13:S3

                  18:##                   14:##
                        17:## 16:## 15:##

S is a sample, D a dummy and ## a blocked hole. The rest stay empty.

Hole  Tube     Mass  Contents
   6  S1    1.000 g  sample
   7  S2    1.000 g  sample
  13  S3    1.000 g  sample
  19  S4    1.000 g  sample
  25  S5    1.000 g  sample
  26  S6    1.000 g  sample

Figures:
  triangle of -1.000 g in holes 2, 12, 22
  pentagon of 1.000 g in holes 2, 8, 14, 20, 26
  pair of 1.000 g in holes 4, 19
  triangle of -1.000 g in holes 4, 14, 24
  pentagon of 1.000 g in holes 6, 12, 18, 24, 30
  pair of 1.000 g in holes 7, 22
  triangle of -1.000 g in holes 8, 18, 28
  pair of 1.000 g in holes 10, 25
  triangle of -1.000 g in holes 10, 20, 30
  pair of 1.000 g in holes 13, 28
Where figures share a hole, its one tube weighs their sum.
A figure of negative mass is taken away. Load only the tubes in the table.

Check: the polynomial of the masses leaves remainder 0 when it's divided by
  Phi_30(x) = x^8 + x^7 - x^5 - x^4 - x^3 + x + 1
