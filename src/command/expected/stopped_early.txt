Balanced: 11 samples and 6 dummies in a rotor of 30 holes.
The search without dummies stopped at its limit.
A higher --effort may find a layout that needs none.

                          30   1:S1  2:S5
                    29                     3:S9

             28:D6                                 4

         27:D5                                         5

     26:D4                                               6:D1


   25                                                       7:D2


  24                                                         8:D3

                                 +

23:S11                                                         9


  22:S8                                                      10


     21:S4                                               11:S3

          20                                         12:S7

              19                                13:S10

                    18                      14
                         17:S6 16:S2  15

S is a sample, D a dummy and ## a blocked hole. The rest stay empty.

Hole  Tube         Mass  Contents
   1  S1      100.000 g  sample
   2  S5      356.000 g  sample
   3  S9     4196.000 g  sample
   6  D1      182.000 g  dummy: add water until the tube weighs this
   7  D2     2870.000 g  dummy: add water until the tube weighs this
   8  D3     5904.000 g  dummy: add water until the tube weighs this
  11  S3      116.000 g  sample
  12  S7     1396.000 g  sample
  13  S10    6661.000 g  sample
  16  S2      101.000 g  sample
  17  S6      725.000 g  sample
  21  S4      181.000 g  sample
  22  S8     2501.000 g  sample
  23  S11   10100.000 g  sample
  26  D4      117.000 g  dummy: add water until the tube weighs this
  27  D5     1765.000 g  dummy: add water until the tube weighs this
  28  D6     2465.000 g  dummy: add water until the tube weighs this

Figures:
  pair of 100.000 g in holes 1, 16
  pair of 356.000 g in holes 2, 17
  triangle of 4196.000 g in holes 3, 13, 23
  pair of 181.000 g in holes 6, 21
  triangle of 1.000 g in holes 6, 16, 26
  pair of 2501.000 g in holes 7, 22
  triangle of 369.000 g in holes 7, 17, 27
  pair of 5904.000 g in holes 8, 23
  pair of 116.000 g in holes 11, 26
  pair of 1396.000 g in holes 12, 27
  pair of 2465.000 g in holes 13, 28
Where figures share a hole, its one tube weighs their sum.

Check: the polynomial of the masses leaves remainder 0 when it's divided by
  Phi_30(x) = x^8 + x^7 - x^5 - x^4 - x^3 + x + 1
