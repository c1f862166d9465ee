# Notes

## Open questions about the spec
None.

## Rules that must always hold
1. Each of my samples is in exactly one hole, and no hole has two tubes.
2. Nothing goes in a hole that I said is blocked.
3. If it says "balanced", the remainder is exactly zero, so the weights cancel.
4. I'm only asked for dummies after the search without them has failed, both as weighed and with
   the top-ups that I allowed.
5. Every dummy is one that I can fill.
6. If it says that my samples can't balance by themselves, no layout of them as weighed does.
7. The figures that it lists are regular, are called what they are, and add up to the tubes in the
   table. The diagram shows those same tubes.
8. Nothing that I type after an option that follows HOLES is ever taken for a sample.
9. It never advises an effort above 100, a dummy limit that I've already given, or any dummy limit
   when no dummy could fit.
10. No sample gets buffer unless I gave `--top-up`, nor more than I allowed. Its mass in the table
    is what I weighed plus the buffer shown, and never more than the heaviest sample.
11. Giving `--top-up` never costs me a layout or adds a dummy.
12. If it says that the load balances with some `--top-up`, the same command with that amount gives
    a layout.
13. Turning changes no tube's mass or contents, nor the order of the tubes around the rotor, nor the
    gaps between them. Blocked holes stay where they are.
14. Without `--first`, nothing is turned. With it, S1 is in the hole that I chose, unless that turn
    would put a tube in a blocked hole, and then I'm told so.
15. No sample is placed whose name holds `=`, a comma or a line break, begins with digits and then
    `x`, or is the long name of an option that takes a value, with or without leading dashes.
16. On up to 100 holes, a larger `--top-up` never costs me a layout or adds a dummy.
17. Giving `--empty-tube`, `--full-tube` or both never costs me a layout or adds a dummy, compared
    with giving neither.
18. A refusal that rules out my samples by themselves, with no usable hole left, never suggests more
    effort, nor says that the search with dummies stopped.

## Other rules that a user would notice
- Each search has a limit on its steps. One that reaches it counts as failed, and dummies may
  follow. The output then says that the search stopped early, or suggests a higher `--effort`, and
  never takes it as proof that no layout exists. Memory has no cap, and grows with the steps. The
  one exception is the search with top-ups on up to 100 holes, which runs to its end at any effort.
- Given enough steps, it finds a layout with dummies whenever the samples as weighed have one, and
  with the fewest, unless the hole count has two odd prime factors. There it doesn't solve for the
  dummies' masses, and README.md has to give that limit.
- Figures may share a hole, and the tube in it weighs the sum of their masses. So tubes of 8, 5, 3
  and 3 g balance on six holes, as a 5 g pair laid over a 3 g triangle.
- A dummy is no lighter than the lightest sample and no heavier than the heaviest, unless I give the
  tube's own limits.
- If I give those limits, I get the layout that's found with them, unless the one that's found
  without them has fewer dummies, or as many and less buffer. A refusal tells of the searches with
  my limits.
- A rotor has 2 to 1,000 holes, and a mass is from 0.001 to 1,000,000 g.
- Masses are taken as exact. There's no tolerance, and one that's finer than a milligram is refused,
  not rounded.
- The same arguments always give the same layout, since the limit is on steps and not on time.
- Separate figures are preferred to ones that share holes, unless sharing saves a dummy or buffer.
- On a rotor with three or more prime factors, such as 30, a listed figure may have a negative mass.
  No tube does.
- Below `--effort 100`, "found no balanced layout, even with dummies" suggests a higher effort if a
  search stopped early. Otherwise it says "Try fewer samples, or even out their masses." If a usable
  hole is left for a dummy, that sentence goes on to name the limits that I left out, as in ", or
  give --empty-tube and --full-tube."
- At 100, a layout or a refusal still says if the search without dummies stopped at its limit. If
  only the one with dummies did, a refusal says so just before its advice.
- If that refusal neither suggests a higher effort nor says that a search stopped, then no layout of
  the samples as weighed exists within the dummy limits, unless the hole count has two odd prime
  factors. Nor does one of separate figures within the `--top-up` that I gave. One with top-ups
  whose figures share holes may exist, since it never looks for those.
- With top-ups, of two figures of the same shape, the lighter has the lower first hole. Samples that
  end up equal take their holes in the order given, before any dummy. That's before any turn.
- A layout with top-ups says why the samples alone wouldn't do, and then the total of the buffer,
  which leaves out the dummies' water. If it has no dummies and the search as weighed stopped early,
  the reason is "The search without top-ups stopped at its limit.", with the usual advice on effort.
- If the search with top-ups alone stops early, and dummies or a refusal follow, that's reported as
  "The search without dummies stopped at its limit." The one with top-ups and dummies counts as a
  search with dummies, so its early stop shows in a refusal, and not in a layout.
- Where a search as weighed stopped early, the one with top-ups may find a layout that saves a dummy
  and needs no buffer. It's printed like any layout without top-ups.
- "It balances with --top-up 0.200." comes last in a refusal. The amount is at least 0.001, and more
  than I gave. It's only the least for separate figures. If the search for it stops early, as it may
  above 100 holes, nothing says so.
- Samples are S1, S2 and so on in the order given, and dummies D1, D2 and so on clockwise from hole
  1, after any turn. Names needn't differ.
- If a layout can't be turned, the last line above the diagram says so, and names the lowest blocked
  hole that a tube would land in. That goes for a `--first` that's itself blocked, too.
- A `--first` that isn't one of the rotor's holes exits with 2, even if the load would be refused.
- An option between HOLES and a sample exits with 2, and the message quotes the first sample that's
  cut off. `--` by itself isn't an option, and `--help` works anywhere before it.
- In a name, a line break is any of Unicode's: LF, VT, FF, CR, NEL, LS or PS. The rule on names goes
  by exact spelling, so `10XPBS`, `First` and `top_up` are allowed.
- More samples than usable holes exits with 1. More than 1,000 is a mistake, and exits with 2.
- `--empty-tube` can't be above the lightest sample, nor `--full-tube` below the heaviest.
- A rotor that doesn't fit in 80 columns as a circle, as with more than 36 holes, is drawn in rows.
