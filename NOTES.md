# Notes

## Open questions about the spec
- **How far does "the search" go?** Trying every layout can take too long, so each search has a
  limit on its steps. A search that reaches it counts as failed, and dummies may follow. The output
  then says that the search stopped early, and never that no layout exists.
- **May figures share a hole?** We say yes: the tube in that hole weighs the sum of their masses. So
  tubes of 8, 5, 3 and 3 g balance on six holes, as a 5 g pair laid over a 3 g triangle.
- **What may a dummy weigh?** It has to be a tube that someone can fill. So it's no lighter than the
  lightest sample and no heavier than the heaviest, unless the user gives the tube's own limits.
- **How large is the input?** The spec gives no sizes. We take 2 to 1,000 holes, and masses from
  0.001 to 1,000,000 g in whole milligrams, so that all arithmetic is exact.

## Rules that must always hold
1. Each of my samples is in exactly one hole, and no hole has two tubes.
2. Nothing goes in a hole that I said is blocked.
3. If it says "balanced", the remainder is exactly zero, so the weights cancel.
4. I'm only asked for dummies after the search without them has failed.
5. Every dummy is one that I can fill.
6. If it says that my samples can't balance by themselves, no layout of them does.
