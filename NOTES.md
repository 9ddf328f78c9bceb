# Notes

## Open questions
None.

## Rules that must always hold
1. In every group that I'm given, each pair goes together, and no other item could join, even one
   that I ruled out.
2. I get every group that qualifies, and none of them twice.
3. Every group has all the members that I required. If they clash, I get nothing.
4. Size bounds only filter. A group that's too large is skipped, and never cut down to fit.
5. The heaviest group is one that the same query lists, and none of those weighs more.
6. The same question always gets the same groups in the same order.
7. My test is called once for each pair, up front, and never again. If it fails, no further pair is
   asked about.
8. Two items are compatible exactly if my test said so.
9. In a timetable, every item is in exactly one slot, with nothing that it clashes with, and with
   everything that it must share with. No slot breaks a limit.
10. No timetable has fewer slots than the floor that I'm given.
11. I'm told that there's no timetable only if there really is none.
12. The same question always gets the same timetable, and more effort never gives more slots.
13. With no limit on effort, I get the fewest slots possible, and the floor equals their number.
14. No group that I'm given, listed or heaviest, has an item that I ruled out.
15. Ruling items out never loses me a group that has none of them.

## Other rules
- A required or ruled-out position that has no item is refused even if there would be no groups, and
  so are bad weights.
- Of several faults, the `Problem` names a wrong count of weights, or else the first negative
  weight, or else the first required position that has no item, or else the first such ruled-out
  one.
- Ruling items out can change the order of the groups that are left, and which wins a tie for the
  heaviest. The order of the ruled-out positions, and repeats among them, change neither.
- Bounds that no size can meet, such as a minimum above the maximum or a negative maximum, yield
  nothing, and aren't refused.
- Items that are equal are still separate items.
- The heaviest group is a maximal one, so it includes members that weigh nothing. In a tie, it
  needn't be the one that's listed first, and a size bound can change which it is, even one that
  every group meets.
- Of several faults in a call for a timetable, the `Problem` names the weights as above, or else the
  first position that has no item, or else the room limit, the weight limit or the effort, in that
  order.
- A position that has no item is refused even in a list of one that must share a slot.
- An item that's too heavy by itself is named with all that it must share a slot with. A joined list
  that breaks both limits is said to have too many items.
