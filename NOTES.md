# Notes

## Open questions
None.

## Rules that must always hold
1. In every group that I'm given, each pair goes together, and no other item could join, even one
   that I ruled out.
2. Every group that I'm given, listed or heaviest, has all the members that I required and no item
   that I ruled out. If the required members clash, I get nothing.
3. I get every group that qualifies, and none of them twice. Size bounds and ruled-out items only
   filter, so a group that's too large or has such an item is skipped, and never cut down to fit.
4. The heaviest group is one that the same query lists, and none of those weighs more.
5. The same question always gets the same answer: the same groups in the same order, or the same
   timetable.
6. My test is called once for each pair, up front, and never again, and two items are compatible
   exactly if it said so. If it fails, no further pair is asked about.
7. In a timetable, every item is in exactly one slot, with nothing that it clashes with, and with
   everything that it must share with. No slot breaks a limit.
8. No timetable has fewer slots than the floor that I'm given.
9. I'm told that there's no timetable only if there really is none.
10. More effort never gives more slots. With no limit on effort, I get the fewest slots possible,
    and the floor equals their number.

## Other rules
- Bad weights, and a position that has no item, are refused even where they'd make no difference:
  when there would be no groups anyway, or in a list of one that must share a slot.
- Of several faults, the `Problem` names a wrong count of weights, or else the first negative
  weight, or else the first position that has no item, with required ones before ruled-out ones. For
  a timetable, the room limit, the weight limit and the effort come after those, in that order.
- Bounds that no size can meet, such as a minimum above the maximum or a negative maximum, yield
  nothing, and aren't refused.
- Items that are equal are still separate items.
- Ruling items out can change the order of the groups that are left.
- A tie for the heaviest needn't go to the group that's listed first. Ruling items out can change
  which wins, and so can a size bound, even one that every group meets. The order of the ruled-out
  positions, and repeats among them, can't.
- A joined list that breaks both limits is said to have too many items.
