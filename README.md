# cliques

Give this package a list of items and a test of whether two go together. It finds the groups in
which every pair is compatible and which no other item could join, such as courses that can share a
slot, or proteins that all interact. It runs Bron-Kerbosch search with pivoting, one group at a time.

Add it with `stet add DIR local/cliques`, where DIR is this folder.

```stet
import local/cliques { Graph, Query }

fn main() {
  words = ["cat", "dog", "emu", "yak", "fox"]
  graph = Graph.of(words, (a, b) => not a.bytes.any(letter => b.has(letter)))  // No shared letter.

  // A group is a list of positions in `words`, in ascending order.
  for group in cliques.groups(graph, Query { required: [1], min_size: 3 }) {
    Console.print(group.map(at => words[at]).join(" "))  // "cat dog emu", then "dog emu yak"
  }

  if cliques.heaviest_group(graph, [4, 30, 40, 500, 6]) is some(best) {
    Console.print("{best.members} weighs {best.weight}")  // [1, 2, 3] weighs 570
  }
}
```

demo/main.stet is a longer example, which fills a timetable's slots.

## Calls

| Call | What it does |
|-|-|
| `Graph.of(items, test)` | Calls `test` once for each pair, with the earlier item first, and keeps the answers. The items can be of any type, and aren't kept. If `test` fails, so does this, at once. |
| `graph.item_count()`, `graph.are_compatible(a, b)` | Read the graph back, by position. |
| `groups(graph, query)` | Returns a `Search`. Loop over it, or call `next()`, `first()`, `list()` or `count()`. It can be stored, and a copy carries on from the same place. |
| `heaviest_group(graph, weights, query)` | Returns the `members` and `weight` of the heaviest group that `groups` would list, or none if there's no group. It takes a non-negative Int for each item. The total is an i128, so it can't overflow. |

The query can be left out, and so can each of its fields.

| Field | What it asks for |
|-|-|
| `required` | The positions of items that each group must have. If two of them clash, there are no groups. |
| `min_size`, `max_size` | Inclusive bounds, which only filter. A group that's too large is skipped, and never trimmed. |

A call fails with a `Problem` if a required position has no item, a weight is negative, or there
isn't one weight for each item. The same arguments always give the same groups in the same order,
and break a tie for the heaviest in the same way. With no items, the empty group is the only one.

## Time and memory

There can be 3^(n/3) groups of n items, and **the search can take exponential time, even between two
results.** A graph of n items takes up to about n²/8 bytes, or twice that with its rows' spare room.
Its searches share it, but `heaviest_group` makes a second one while it runs. A search on its way to
a group of k items holds about kn/2 + 4k² bytes, and doesn't keep the groups that it has returned.

A large group is slow even if it's the only one, since a pivot is chosen for each member. If all n
items go together, the time grows as n³: about 5 s for 10,000 items, and a minute for 20,000.

These times are for random graphs, on one core.

| Items | Compatible pairs | Job | Time |
|-:|-:|-|-:|
| 1,000 | 30% | List 15.7 million groups | 10 s |
| 20,000 | 0.5% | List 770,000 groups | 3 s |
| 100,000 | 0.02% | Test the pairs and list a million groups, in 1.9 GB | 18 s |
| 200 | 80% | Find the heaviest group | 1 s |

## What's proved

The claims are in cliques.stet, graph.stet and proved.stet, and their terms are in definitions.stet
and heaviest.stet. These hold for every graph and query.

- In each listed group, every pair is compatible and no other item could join. The group has all the
  required members, is within the size bounds, and is in ascending order.
- A search that's run to its end lists every such group exactly once.
- `heaviest_group` returns one of the listed groups with its true weight, and none of them weighs
  more. It returns none only if the listing is empty.
- If you leave the query out, every maximal group counts.
- `groups` and `heaviest_group` fail exactly when their arguments are bad in a way listed above, and
  the `Problem` names something that's really wrong.
- A search uses no clock, random numbers or other port, so its results depend only on its arguments.
- The heaviest search puts the heaviest items first.
- `Graph.of`, `groups`, `next` and `heaviest_group` always end and never panic, unless your own test
  does otherwise or memory runs out.

"Compatible" there means what the graph says, and the graph is tied to your test by these.

- `Graph.of` asks about each pair exactly once, with the earlier item first, and the graph has the
  answer that was given, both ways round.
- It fails exactly when your test does, and asks about no pair after that.

### Where the proofs stop

- **Your own test.** A claim can't count a closure's calls, so those two count the calls of a
  one-line helper that calls your test. For a test that looks up pairs of Ints in any table, it's
  also proved that the test is called exactly as often as that helper, and that the graph matches the
  items themselves. For other tests those two things are only tested. `Graph.of` is generic, and is
  proved here for Ints and the demo's courses.
- **A program with `must not panic` or `must terminate` is rejected** if it got this package from
  `stet add` and runs a search. Twelve guards and four loops are only safe because of the package's
  claims, and Stet doesn't use an added package's claims for those two lines. The guards are still
  checked at run time, and `stet add` mentions two of them and the loops. There are two ways through.
  - Write `claim never panics` and `claim terminates` on your function that calls the package, and
    `must only panic explicitly` for your own code. Begin a `for` over a search with
    `decreases _rest.work_left()`. test/added.sh has an example.
  - Or keep both lines, and copy the package's files into a restricted folder of your program, whose
    claims Stet does use. test/vendored.sh shows how.
- **`count()`** is std's, and isn't proved free of panics, since it would overflow at 2^63 groups.
- **Time.** A search is proved to end, but nothing is proved about how long it takes.
- **Bit sets.** The proofs assume the claims of Stet's `bitset`, which say nothing about counts. So
  it's proved that no item that could join has a higher count of compatible candidates than the
  pivot, and only tested that the count is right and that the search branches on that pivot.

## What's only tested

- The order of the listing, which is compared with the textbook's recursive search with pivoting.
- That a search does no work until a group is asked for, and none beyond that group.
- That required members, size bounds and weights prune the search, on graphs that have far too many
  groups to visit.
- The memory figures under "Time and memory", for groups of up to 500 items.
- That a copy of a search carries on by itself.
- The wording of each `Problem`, and which of several faults it names.

The tests also compare the results with checking every subset, for all graphs of up to five items and
random ones of up to ten. test/large.stet runs graphs of up to 20,000 items. The times were measured by
hand, and nothing checks them.
