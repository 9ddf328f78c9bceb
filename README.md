# cliques

This is a Stet package that finds groups of items that all go together, such as courses that can
share a slot, or proteins that all interact. You give it a list of items and a test of whether two
are compatible. It lists the groups in which every pair is compatible and which no other item could
join, one group at a time, by Bron-Kerbosch search with pivoting. It can also find the heaviest of
those groups, or make a whole timetable, which puts each item in one of as few slots as possible.

It's [proved](#whats-proved) that each qualifying group is listed exactly once, that none outweighs
the heaviest, and that a timetable keeps your rules. The order of the listing, the speed and the
memory are among the things that are [only tested](#whats-only-tested).

## Getting a first answer

In an empty folder, create a program and add the package to it. Replace DIR with the path of the
folder that has this README.md. `stet add` mentions a few unproved guards and loops, which is
[expected](#where-the-proofs-stop).

```sh
stet new . tool empty
stet add DIR local/cliques
```

Then replace src/main.stet with this program.

```stet
import local/cliques { Graph, Query, Rules }

fn main() {
  words = ["cat", "dog", "emu", "yak", "fox"]
  graph = Graph.of(words, (a, b) => not a.bytes.any(letter => b.has(letter)))  // No shared letter.

  // A group is a list of positions in `words`, in ascending order.
  for group in cliques.groups(graph, Query { required: [1], min_size: 3 }) {
    Console.print(group.map(at => words[at]).join(" "))
  }

  if cliques.heaviest_group(graph, [4, 30, 40, 500, 6]) is some(best) {
    Console.print("{best.members} weighs {best.weight}")
  }

  // The same question, for the groups that don't have "yak".
  if cliques.heaviest_group(graph, [4, 30, 40, 500, 6], Query { ruled_out: [3] }) is some(best) {
    Console.print("{best.members} weighs {best.weight}")
  }

  // At most two words in a slot, and "dog" must be with "yak".
  timetable = cliques.timetable(graph, Rules { rooms: 2, together: [[1, 3]] })
  Console.print("{timetable.slots}")
  Console.print("No timetable has fewer than {timetable.floor} slots")
}
```

Run it with `stet run`, and it prints these lines.

```text
cat dog emu
dog emu yak
[1, 2, 3] weighs 570
[0, 1, 2] weighs 74
[[0, 4], [1, 3], [2]]
No timetable has fewer than 3 slots
```

demo/main.stet is a longer example, which makes a timetable for five courses.

**If you write a package that uses this one, adding yours looks like a failure.** `stet add` of your
package reports unproved guards in this one, says "NOT READY" and exits with 3. Both packages are
installed all the same, and a program that uses yours builds and runs.

## Calls

| Call | What it does |
|-|-|
| `Graph.of(items, test)` | Calls `test` once for each pair, with the earlier item first, and keeps the answers. The items can be of any type, and aren't kept. If `test` fails, so does this, at once. |
| `graph.item_count()`, `graph.are_compatible(a, b)` | Read the graph back, by position. |
| `groups(graph, query)` | Returns a `Search`. Loop over it, or call `next()`, `first()`, `list()` or `count()`. It can be stored, and a copy carries on from the same place. |
| `heaviest_group(graph, weights, query)` | Returns the `members` and `weight` of the heaviest group that `groups` would list, or none if there's no group. It takes a non-negative Int for each item. The total is an i128, so it can't overflow. |
| `timetable(graph, rules, effort)` | Returns the `slots` of a timetable, and a `floor` on their number. See "Timetables". |

The query can be left out, and so can each of its fields.

| Field | What it asks for |
|-|-|
| `required` | The positions of items that each group must have. If two of them clash, there are no groups. |
| `ruled_out` | The positions of items that no group may have, in any order. Repeats are harmless. If one is also required, there are no groups. |
| `min_size`, `max_size` | Inclusive bounds, which only filter. A group that's too large is skipped, and never trimmed. |

A call fails with a `Problem` if a required or ruled-out position has no item, a weight is negative,
or there isn't one weight for each item. Later versions may add kinds of `Problem`. The same
arguments always give the same groups in the same order, and break a tie for the heaviest in the
same way. With no items, the empty group is the only one.

### Ruling items out

A ruled-out item keeps its position and still needs a weight. No pair is tested again.

Like a size bound, **ruling out only filters.** A group that has the item is skipped, and you don't
get the rest of it instead, since the item could join that. Above, "emu" goes with every other word,
so it's in every group, and ruling it out leaves none. To ask as if an item had never existed, make
a smaller graph from the stored answers, which doesn't call your test. Its groups are of positions
in `kept`.

```stet
kept = [0, 1, 3, 4]
without_emu = Graph.of(kept, (a, b) => graph.are_compatible(a, b))
```

## Timetables

A timetable is a list of slots. Each item is in exactly one, and every pair in a slot is compatible.
Unlike a group, a slot needn't be maximal. No slot is empty, each lists its positions in ascending
order, and the slots are in order of their first position. The same arguments always give the same
timetable. It takes no query, so no item can be ruled out of it.

The `Rules` can be left out, and so can each of their fields. Both limits are inclusive.

| Field | What it asks for |
|-|-|
| `rooms` | The most items in one slot. |
| `seats` | `Seats { weights, limit }` gives a non-negative Int for each item, and the most that one slot may weigh. |
| `together` | Lists of the positions of items that must share a slot. Lists with an item in common are joined. Each member still takes its own room and its own weight. |

**The floor** is a number of slots that no timetable for your question can go below. It's at least
what the rooms alone demand, and what the seats do, and it's at least two if any pair clashes. If it
equals the number of slots, the timetable is as short as can be, and the search stopped there.
Otherwise there may or may not be a shorter one. If nothing clashes, and every item is in a joined
list of the same size and weight, the floor equals the number of slots with no effort at all.

**A call can fail in two ways,** which `catch Problem(why)` and `catch NoTimetable(why)` tell apart.
Bad input is a `Problem`, even if there's also no timetable. That means bad weights or positions as
above, a room limit below one, a negative weight limit or a negative effort. `NoTimetable` says
which items to look at, and names a clash if there is one.

| Case | What it says |
|-|-|
| `:clash(a, b)` | These two must share a slot, but clash. |
| `:too_many(items, rooms)` | This whole joined list needs more rooms than there are. |
| `:too_heavy(items, limit)` | This whole joined list, or single item, weighs more than a slot may. |

### Effort

To say how hard to look for fewer slots, pass `effort: :up_to(units)` or `effort: :unlimited`. A
unit is about one comparison of an item with a slot, and leaving the effort out allows 50 million.
More effort never gives more slots, and with `:unlimited` you get the fewest possible.

The first timetable and floor take no effort. Effort then goes half to moving items about to empty a
slot, and half to an exhaustive search that either meets the floor or raises it.

## Time and memory

### Finding groups

There can be 3^(n/3) groups of n items, and **the search can take exponential time, even between two
results.** These times are for random graphs, on one core.

| Items | Compatible pairs | Job | Time |
|-:|-:|-|-:|
| 1,000 | 30% | List 15.7 million groups | 10 s |
| 20,000 | 0.5% | List 770,000 groups | 3 s |
| 20,000 | 0.5% | Find the heaviest group that has a given item | 0.2 ms |
| 100,000 | 0.02% | Test the pairs and list a million groups, in 1.9 GB | 18 s |
| 200 | 80% | Find the heaviest group | 1 s |

A large group is slow to list even if it's the only one, since a pivot is chosen for each member. If
all n items go together, the time grows as n³: about 5 s for 10,000 items, and a minute for 20,000.
Size bounds that leave few of very many groups, or none, can be slow too. A `max_size` that's just
too small can stall a listing of 90 items.

A graph of n items takes up to about n²/8 bytes, or twice that with its rows' spare room. Its
searches share it. A search on its way to a group of k items holds about kn/2 + 4k² bytes and a copy
of its query, and doesn't keep the groups that it has returned.

### The heaviest group

`heaviest_group` looks only at the items that go with all the required members, and makes up to a
second graph while it runs. Without size bounds, it splits those items into sets with no clash
between one set and another, and searches each alone. So small departments are quick, however many
there are. With size bounds they're searched together, and 120 items in small ones can stall.

A large set that clashes tie together is slow if most of its pairs are compatible. The 300 courses
of the college below, weighed by class size, take minutes. One item that clashes with every
department is enough to tie them together.

### What ruling out costs

Ruling items out usually saves time. With half of the 20,000 items above ruled out, the listing
takes a third as long. If ruling out one item leaves others in no group, `heaviest_group` drops
those too before it searches. But it doesn't always help.

- A query that leaves few of very many groups, or none, can still take a long time to list.
- `heaviest_group` prunes by the best group that it has found, so ruling the heavy ones out of a
  large set can make it about as slow as that query's listing.
- An item that ties departments together still does so when it's ruled out.

### Making a timetable

The time for the first timetable and floor grows as n², to at most about 2 s for 20,000 items. After
that, **100 million units of effort take about a second,** give or take a factor of two, on any size
of graph. These figures are for a college of 300 courses with no limits, in tests/college.tests.

| Effort | Time | Slots | Floor |
|-|-:|-:|-:|
| `:up_to(0)` | under 1 ms | 27 | 6 |
| `:up_to(1_000_000)` | 7 ms | 23 | 9 |
| Left out | 0.4 s | 21 | 10 |
| `:up_to(1_000_000_000)` | 7 s | 21 | 11 |

Finding the fewest slots can take exponential time, so **with `:unlimited` you may wait for ever in
practice.** If half the pairs clash at random, 60 items take around a second, and a few more take
many times that. A large question only ends soon if its floor is easy to meet, as the college's is
with six rooms.

Even 26 items can stall it. Take two rooms and two departments whose courses go together only within
a department. With 11 courses in each it takes about 20 s, and with 13 there's no answer after
minutes. Joined lists of mixed sizes, or a tight fit of seats, can stall it too, though nothing
clashes.

Making a timetable copies the graph's rows. The exhaustive search also keeps a draft for each choice
that it may come back to, so at worst its memory grows as n². It took 60 MB for 5,000 items.

## What's proved

The claims are in cliques.stet, graph.stet and proved.stet, and their terms are in
proofs/group_terms.stet and proofs/timetable_terms.stet. These hold for every graph and query.

- In each listed group, every pair is compatible and no other item could join. The group has all the
  required members and no ruled-out item, is within the size bounds, and is in ascending order.
- A search that's run to its end lists every such group exactly once.
- Ruling items out only filters. You get the groups that you'd otherwise get, less those that have a
  ruled-out item.
- `heaviest_group` returns one of the listed groups with its true weight, and none of them weighs
  more. It returns none only if the listing is empty.
- If you leave the query out, every maximal group counts.
- `groups` and `heaviest_group` fail exactly when their arguments are bad in a way listed above, and
  the `Problem` names something that's really wrong.
- A search uses no clock, random numbers or other port, so its results depend only on its arguments.
- `Graph.of`, `groups`, `next`, `heaviest_group` and `timetable` always end and never panic, unless
  your own test does otherwise or memory runs out.

These hold for every timetable, whatever the rules and the effort.

- Every item is in exactly one slot, with nothing that it clashes with, and with everything that it
  must share with. No slot breaks a limit or is empty, and the slots are in the order given above.
- No timetable has fewer slots than the floor. The floor is at least what the rooms demand and what
  the seats do, and at least two if any pair clashes.
- With no limit on effort, the floor equals the number of slots, so no timetable is shorter.
- You're told that there's no timetable only if there's none, and the reason is true. If two items
  must share a slot but clash, it names such a pair. Otherwise it names a whole joined list, or a
  single item, that breaks a limit.
- You get a `Problem` exactly when the input is bad, and it names something that's really wrong.
- The call uses no clock, random numbers or other port, so its answer depends only on its arguments.

In all of those, "compatible" means what the graph says. These two say that it matches your test.

- `Graph.of` asks about each pair exactly once, with the earlier item first, and the graph has the
  answer that was given, both ways round.
- It fails exactly when your test does, and asks about no pair after that.

### Where the proofs stop

- **Your own test.** The two rules about `Graph.of` are proved in full only when the items are Ints
  and the test looks its answers up in a table, which can hold any answers. For other items and
  tests, the same code runs, but those rules are only tested.
- **A program with `must not panic` or `must terminate` is rejected** if it got this package from
  `stet add` and runs a search or makes a timetable. Some guards and loops are only safe because of
  the package's claims, and Stet doesn't use an added package's claims for those two lines. The
  guards are still checked at run time, and `stet add` mentions a few of them and the loops. There
  are two ways through.
  - Write `claim never panics` and `claim terminates` on your function that calls the package, and
    `must only panic explicitly` for your own code. Begin a `for` over a search with
    `decreases _rest.work_left()`. test/added.sh has an example.
  - Or keep both lines, and copy the package's source files, with their folders, into a restricted
    folder of your program, whose claims Stet does use. test/vendored.sh shows how.
- **`count()`** is std's, and isn't proved free of panics, since it would overflow at 2^63 groups.
- **Time.** Nothing is proved about how long a call takes. One that's proved to end may still take
  longer than you can wait.
- **Stet's own libraries.** The proofs assume that std and `bitset` do what they claim, and that
  std's `sort_by` only asks for the keys of the list's own items.

## What's only tested

- The listing comes in the same order as the textbook's recursive search with pivoting. That order
  doesn't depend on the order of the ruled-out positions, or on repeats among them.
- A search does no work until a group is asked for, and none beyond that group.
- The search picks the best pivot and follows it. That affects the speed and the order, but not
  which groups are listed.
- Required members, ruled-out items, size bounds and weights save work on some graphs that have far
  too many groups to visit.
- The heaviest group comes quickly with a required member, in small departments, and when ruling out
  an item leaves others in no group.
- Graphs and searches keep to the memory figures above, for groups of up to 500 items.
- A copy of a search carries on by itself.
- Each `Problem` and `NoTimetable` has the right wording, and of several faults, a `Problem` names
  the one that NOTES.md says.
- Leaving out the `Rules`, or one of their fields, sets no limit.
- More effort never gives more slots. It's proved that no step of the search adds a slot, and only
  tested that more effort takes the same steps first.
- The floor equals the slots when nothing clashes and the joined lists are alike.
- With up to 50 million units, the college's slots and floors are at least as good as those above.
- The search for a timetable stops at the floor.

The tests also compare the results with checking every subset, for all graphs of up to five items
and random ones of up to ten. They compare timetables with trying every split, for up to nine items.
test/large.stet runs graphs of up to 20,000 items, and checks that 300 items get a timetable within
10 s. It allows a second for 3^30 groups with all but one ruled out, for the heaviest of 3^60 groups
or of 2^40 that tie, and for 18,000 items in small departments. test/proteins.stet checks that
heaviest groups with a required member take under five times as long as their listings, and that
2,000 stored searches fit in 100 MB. The other times, and a timetable's memory, were measured by
hand, and nothing checks them.

To run all the proofs and tests, run `stet prove --thorough` and then
`stet test --thorough --scripts` in this folder. AGENTS.md says how the code is laid out.
