Balanced: 2 samples and no dummies in a rotor of 40 holes.

The ring, unrolled clockwise:
1:##   2:S1   3      4      5      6      7      8      9      10     11
12     13     14     15     16     17     18     19     20     21     22:S2
23     24     25     26     27     28     29     30     31     32     33
34     35     36     37     38     39     40

S is a sample, D a dummy and ## a blocked hole. The rest stay empty.

Hole  Tube     Mass  Contents
   2  S1    5.000 g  sample
  22  S2    5.000 g  sample

Figures:
  pair of 5.000 g in holes 2, 22

Check: the polynomial of the masses leaves remainder 0 when it's divided by
  Phi_40(x) = x^16 - x^12 + x^8 - x^4 + 1
