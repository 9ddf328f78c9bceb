# Notes

## Open questions
- **Does a list of no items have a group?** The spec says that results agree with checking every
  subset, and that check finds one maximal group, the empty one. So that's what is listed, though
  some other libraries list nothing. `min_size: 1` leaves it out.
- **Are whole-number weights enough?** The spec only says "non-negative". Weights are Ints, because
  sums of floats depend on their order, and then "weighs as much as the best" has no exact meaning.
- **Do groups of many thousands have to be quick?** The spec allows exponential time, so the search
  looks at every item that could join for each pivot, and one group of n items takes n³ time.
  Stopping at an item that goes with all the others would mend that case, but the proof that the
  pivot is the best would be lost, since Stet's `bitset` has no claims about counts.

## Rules that must always hold
1. In every group that I'm given, each pair goes together, and no other item could join.
2. I get every group that qualifies, and none of them twice.
3. Every group has all the members that I required. If they clash, I get nothing.
4. Size bounds only filter. A group that's too large is skipped, and never cut down to fit.
5. No qualifying group weighs more than the one that I'm told is heaviest.
6. The same question always gets the same groups in the same order.
7. My test is called once for each pair, up front, and never again. If it fails, no further pair is
   asked about.
8. Two items are compatible exactly if my test said so.

## Other rules
- A required position that has no item is refused even if other required members clash, and so are
  bad weights.
- Of several faults, the `Problem` names a wrong count of weights, or else the first negative weight,
  or else the first required position that has no item.
- Bounds that no size can meet, such as a minimum above the maximum or a negative maximum, yield
  nothing, and aren't refused.
- Items that are equal are still separate items.
- The heaviest group is a maximal one, so it includes members that weigh nothing. In a tie, it
  needn't be the one that's listed first.
