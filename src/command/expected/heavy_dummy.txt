Balanced: 3 samples and 1 dummy in a rotor of 6 holes.
The samples can't balance by themselves.

         1:D1

6:##              2:##


           +


5:S3              3:S2

         4:S1

S is a sample, D a dummy and ## a blocked hole. The rest stay empty.

Hole  Tube     Mass  Contents
   1  D1    8.000 g  dummy: add water until the tube weighs this
   3  S2    3.000 g  sample
   4  S1    5.000 g  sample
   5  S3    3.000 g  sample

Figures:
  pair of 5.000 g in holes 1, 4
  triangle of 3.000 g in holes 1, 3, 5
Where figures share a hole, its one tube weighs their sum.

Check: the polynomial of the masses leaves remainder 0 when it's divided by
  Phi_6(x) = x^2 - x + 1
