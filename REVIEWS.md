# Reviews

## 2027-01-07, at e8c0b11

I found no wrong answer and no panic, and one more bug of speed. The code hasn't changed since the
review below, so its bug is still open.

### What I tried

I looked where that review didn't, through programs that got the package from `stet add`.

- 7,500 queries on 255 to 4,161 items, each listed and weighed, against a separate model. The graphs
  had hubs, and planted groups on both sides of the bit sets' word boundaries.
- 900 timetables of 100 to 20,000 items, mixing rooms, seats and joined lists of up to 100, at three
  efforts each. All kept the rules, more effort never gave more slots, and 100 million units added
  at most 1 s. Also ones with a known answer, such as overlapping meetings.
- Many small questions of one large graph, and many stored searches.
- Paging through a stored search, tasks that share a graph, and stopping a search by a CPU limit.
  Items that are unique values, bytes, borrowed text, floats with a NaN, or graphs.
- The package inside another package, a release of its importer, and JavaScript and WebAssembly
  builds, which gave the same answers as the native one, ties included.

### Bugs

**1. Finding each protein's heaviest group takes 25 minutes, where listing and weighing all of its
groups takes 6 s.** This is README.md's own graph of 20,000 items, with one member required.

```stet
var rng = random.new(1)
items = List.filled_by(20_000, i => i)
graph = Graph.of(items, (_, _) => rng.below(1000) < 5)
weights = items.map(_ => Int(rng.below(1000)))
for i in items {
  query = Query { required: [i] }
  best = cliques.heaviest_group(graph, weights, query)  // 25 minutes in all
  by_hand = cliques.groups(graph, query).map(group => group.sum(at => weights[at])).max()  // 6 s
}
```

All 20,000 weights agree. They should come in seconds, since the required protein has only about a
hundred partners, and the caller's own loop, which prunes nothing, shows how little work there is.

| Items | Compatible pairs | One `heaviest_group` | The same by `groups` |
|-:|-:|-:|-:|
| 5,000 | 0.4% | 4.6 ms | 0.014 ms |
| 20,000 | 0.5% | 75 ms | 0.3 ms |
| 100,000 | 0.02% | 1.1 s | 0.5 ms |

This isn't the exponential time that SPEC.md allows. README.md says that `heaviest_group` makes a
second graph, but only as a cost in memory, and warns of nothing slower than the query's listing.

### For the owner to decide

- **The heaviest group can stall when clashes stay within small departments.** Take forty threes, in
  which the middle item clashes with the other two, and nothing else clashes. With equal weights the
  answer takes 0.3 ms. With 2, 3 and 2 in each three, it's plainly all the outer items, which weigh
  160, but I stopped it after three minutes. With random clashes within departments of ten, 120
  courses took 19 s. SPEC.md allows this.
- **`:unlimited` can stall on joined lists, though nothing clashes.** Twenty pairs that must each
  share a slot, with five rooms, get their ten slots at once with no effort, and a floor of 8. With
  no limit, the same ten slots take 153 s.
- **Adding a package that uses this one looks like a failure.** `stet add` of a six-line package that
  calls `groups` exits with 3 and "NOT READY", after ten errors that say this package's author must
  fix it. Neither that package nor the program had a `must` line, so README.md's warning doesn't
  cover it. The program still releases and runs. This may be the toolchain's to mend.
- **A search for small groups holds several times README.md's figure.** On the graph above, with
  groups of at most four, that's 40 KB, but each took 160 KB, so keeping one for each protein took
  3.2 GB. tests/memory.tests allows for this on purpose, but README.md only says "about".

## 2027-01-06, at 5be1956

I found no wrong answer and no panic, and one bug of speed.

### What I tried

All of it went through a built program that got the package from `stet add`.

- 20,000 random queries on up to 200 items, against a separate model. They mixed required and
  ruled-out items, repeats, extreme bounds, ties, weights of 0 and 2^63 - 1, and copied searches.
- 4,380 random timetables of up to nine items, with rooms, seats and joined lists, at six efforts
  each, against the true fewest slots. Also larger ones built from a known answer.
- Refusals and their wording, a test that fails, and README.md's examples.
- Times on up to 20,000 items, changing one argument at a time. The first timetable took at most
  1.4 s, and 100 million units of effort added at most 1.7 s, as README.md allows.

### Bugs

**1. Ruling out one item can take `heaviest_group` from under a millisecond to over five minutes,
though most groups are left.** Take the thirty threes of the ticket's case 6, and add six items, 90
to 95, that go with all ninety. Among those six, only 90 and 91 go together.

```stet
items = List.filled_by(96, i => i)
graph = Graph.of(items, (a, b) => if a >= 90 { b == 91 } else { a / 3 != b / 3 })
weights = items.map(i => if i < 90 { 90 - i } else if i < 92 { 100 } else { 1 })
best = cliques.heaviest_group(graph, weights, Query { ruled_out: [90] })
```

The right answer is [0, 3, …, 87] with one of 92 to 95, which weighs 1,396, and it should come at
once. Ruling out [90, 91] leaves exactly the same groups, and gets that weight in 0.2 ms. With [90]
there was no answer when I stopped it after five minutes.

| Threes | Nothing ruled out | One of the pair ruled out | Both ruled out |
|-:|-:|-:|-:|
| 12 | 0.1 ms | 0.4 s | 0.1 ms |
| 15 | 0.1 ms | 10 to 13 s | 0.1 ms |
| 17 | 0.1 ms | stopped at 2 minutes | 0.1 ms |
| 30 | 0.2 ms | stopped at 5 minutes | 0.2 ms |

SPEC.md allows exponential time, but the ticket says that ruling out should save work, and that I
shouldn't wait for the groups that have the item. Here the wait grows with their number. README.md
warned only of queries that leave "few groups or none", and this one leaves four in five. I made the
graph to show it. On twelve generated colleges of 60 to 130 courses, ruling out one member of the
heaviest group took at most about three times as long as not doing so.

### For the owner to decide

SPEC.md, README.md or NOTES.md allows each of these, but each could hurt a user.

- **Ruling out can leave nothing, with no warning.** With the demo's courses 1 and 2 ruled out there
  are no groups, though three courses remain. One contaminant that goes with everything does the
  same. This is the open question in NOTES.md.
- **A listing that ruling out leaves empty can still be slow.** To fifteen threes, add five
  compatible pairs that go with all 45 items but clash with each other. Counting the 72 million
  groups takes 41 s. With one of each pair ruled out, it takes 16 s to find that there are none.
- **`:unlimited` can stall on a very small timetable.** Take two rooms and two departments, whose
  courses go together only within a department. With 11 courses in each it takes 14 s, and with 13
  I stopped it after three minutes. README.md's only figure, 60 items in a second, suggests that 26
  are safe.
- **The default effort can miss a tight fit of seats.** I split eight slots of 1,000 seats into 24
  compatible classes of 250 to 500, and got nine slots. The floor of 8 was true.
- **The heaviest group of the 300-course college takes 146 s,** with its class sizes as the weights.
  Its timetable takes 0.3 s.
- **A maximum size that's just too small can stall a listing.** On the thirty threes, `min_size: 31`
  finds nothing at once, but I stopped `max_size: 29` after two minutes.

A program with `must not panic` and `must terminate` is still rejected after `stet add`, as README.md
says. The owner has already accepted that.
