Balanced: 2 samples and 3 dummies in a rotor of 5 holes.
The samples can't balance by themselves.

          1:S1


5:D3                2:S2

            +



    4:D2        3:D1

S is a sample, D a dummy and ## a blocked hole. The rest stay empty.

Hole  Tube     Mass  Contents
   1  S1    4.000 g  sample
   2  S2    4.000 g  sample
   3  D1    4.000 g  dummy: add 0.000 g of water to an empty tube
   4  D2    4.000 g  dummy: add 0.000 g of water to an empty tube
   5  D3    4.000 g  dummy: add 0.000 g of water to an empty tube

Figures:
  pentagon of 4.000 g in holes 1, 2, 3, 4, 5

Check: the polynomial of the masses leaves remainder 0 when it's divided by
  Phi_5(x) = x^4 + x^3 + x^2 + x + 1
