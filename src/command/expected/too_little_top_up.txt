Balanced: 2 samples and 2 dummies in a rotor of 4 holes.
The samples can't balance by themselves.

          1:S1




4:D2        +       2:S2




          3:D1

S is a sample, D a dummy and ## a blocked hole. The rest stay empty.

Hole  Tube      Mass  Contents
   1  S1    50.000 g  sample
   2  S2    50.400 g  sample
   3  D1    50.000 g  dummy: add water until the tube weighs this
   4  D2    50.400 g  dummy: add water until the tube weighs this

Figures:
  pair of 50.000 g in holes 1, 3
  pair of 50.400 g in holes 2, 4

Check: the polynomial of the masses leaves remainder 0 when it's divided by
  Phi_4(x) = x^2 + 1
