// This file is only here for its proofs. It has no "pub module" line, so the package's users can't
// import it.

import ./cliques { Effort, Graph, Query, Rules, Timetable, WeightedGroup }
import ./graph as graph_module
import ./proofs/group_lemmas { same_when_ascending }
import ./proofs/group_terms { group_weight, is_maximal, qualifies, same_members }
import ./proofs/timetable_terms { is_slot, makes_sense }

pub data NoAnswerFor { a: Int, b: Int }

// The graph says what the test says of the items themselves, and not just what `ask` returned. This
// test can be any relation on them, and can fail on any pairs.
pub fn graph_of_answers(items: [Int], answers: Map<(Int, Int), Bool>) -> Graph fails NoAnswerFor {
  claim if succeeds {
    every b in 0..items.size {
      every a in 0..b { answers.get((items[a], items[b])) == result.links(a, b) }
    }
  }

  claim if fails {
    any b in 0..items.size {
      any a in 0..b { not answers.has((items[a], items[b])) }
    }
  }

  graph = Graph.of(items, (a, b) => answers.get((a, b)) else fail NoAnswerFor { a, b })

  // This ties the calls that `Graph.of` makes its claims about to the test that it was given.
  prove every graph_module.ask(_, a, b, _) returned answer {
    a < b < items.size and answers.get((items[a], items[b])) == answer
  }

  graph
}

// `Graph.of` claims that it calls `ask` once for each pair. This shows that it calls the test
// itself just as often, so never twice in one `ask`, and never by another way.
pub fn graph_by_counted_test(items: [Int], answers: Map<(Int, Int), Bool>) -> Graph
    fails NoAnswerFor {
  claim look_up.calls.size == graph_module.ask.calls.size

  Graph.of(items, (a, b) => look_up(answers, a, b))
}

fn look_up(answers: Map<(Int, Int), Bool>, a: Int, b: Int) -> Bool fails NoAnswerFor {
  answers.get((a, b)) else fail NoAnswerFor { a, b }
}

// A search that's run to its end lists each qualifying group exactly once, and nothing else.
pub fn full_listing(graph: Graph, query: Query) -> List<List<Int>> {
  claim terminates
  claim fails
    == (query.required.any(item => item < 0 or item >= graph.item_count())
      or query.ruled_out.any(item => item < 0 or item >= graph.item_count()))
  claim if succeeds {
    every listed in result { qualifies(graph, query, listed) and listed.is_sorted() }
  }

  claim if succeeds {
    every group: List<Int> {
      if qualifies(graph, query, group) { result.count(listed => same_members(listed, group)) == 1 }
    }
  }

  var search = cliques.groups(graph, query), listing = List<List<Int>>()
  loop {
    decreases search.work_left()
    invariant every group: List<Int> {
      if qualifies(graph, query, group) {
        listing.count(listed => same_members(listed, group)) + search.times_left(group) == 1
      }
    }

    listing.push(search.next() else return listing)
  }
}

// The other claims are about a query that's given. If it's left out, every maximal group counts.
pub fn without_a_query(graph: Graph, weights: [Int]) -> (cliques.Search, WeightedGroup?) {
  claim fails == (weights.size != graph.item_count() or weights.any(weight => weight < 0))
  claim if succeeds and result is (search, heaviest) {
    every group: List<Int> {
      if is_maximal(graph, group) {
        qualifies(graph, search.query, group)
          and search.times_left(group) == 1
          and heaviest is some(best)
          and group_weight(group, weights) <= best.weight
      }
    }
  }

  (cliques.groups(graph), cliques.heaviest_group(graph, weights))
}

// The rest of this file says what mustn't happen without the claims' own terms, in case one of
// those is wrong.

// A group never has two members that clash, never leaves out an item that would have fitted or was
// required, and is never out of bounds.
pub fn next_group_is_safe(edit search: cliques.Search) -> List<Int>? {
  claim if result is some(group) {
    every i in 0..group.size {
      every j in 0..i { search.graph.are_compatible(group[i], group[j]) }
    }
  }

  claim if result is some(group) {
    every other in 0..search.graph.item_count() {
      group.has(other) or group.any(member => not search.graph.are_compatible(member, other))
    }
  }

  claim if result is some(group) {
    search.query.required.all(item => group.has(item))
      and search.query.min_size <= group.size <= search.query.max_size
  }

  search.next()
}

// A group that passes a check by hand is never missed, and never listed twice.
pub fn times_listed(graph: Graph, query: Query, group: [Int]) -> Int {
  proved require every i, member in group {
    0 <= member < graph.item_count()
      and every j in 0..i { group[j] < member and graph.are_compatible(group[j], member) }
  }

  proved require every other in 0..graph.item_count() {
    group.has(other) or group.any(member => not graph.are_compatible(member, other))
  }

  proved require query.required.all(item => group.has(item)),
    query.min_size <= group.size <= query.max_size
  proved require query.ruled_out.all(item => 0 <= item < graph.item_count() and not group.has(item))
  claim succeeds and result == 1

  listing = full_listing(graph, query)
  prove every listed in listing { same_members(listed, group) == (listed == group) } by {
    same_when_ascending(listed, group)
  }

  listing.count(listed => listed == group)
}

// The heaviest group is never one that isn't listed, and no listed group ever outweighs it.
pub fn heaviest_and_listing(
  graph: Graph,
  weights: [Int],
  query: Query,
) -> (WeightedGroup?, List<List<Int>>) {
  claim if succeeds and result is (none, listing) { listing.is_empty() }
  claim if succeeds and result is (some(best), listing) {
    listing.has(best.members)
      and best.weight == best.members.sum(item => weights[item])
      and every listed in listing { listed.sum(item => weights[item]) <= best.weight }
  }

  best = cliques.heaviest_group(graph, weights, query)
  listing = full_listing(graph, query)
  if best is some(found) {
    prove every listed in listing {
      same_members(listed, found.members) == (listed == found.members)
    } by {
      same_when_ascending(listed, found.members)
    }

    prove every listed in listing {
      listed.sum(item => weights[item]) == group_weight(listed, weights)
    }
  }

  (best, listing)
}

// I'm never given an item that I ruled out, in a listed group or in the heaviest.
pub fn ruled_out_stays_out(
  graph: Graph,
  weights: [Int],
  query: Query,
) -> (WeightedGroup?, List<List<Int>>) {
  claim if succeeds and result is (_, listing) {
    every listed in listing { not query.ruled_out.any(item => listed.has(item)) }
  }

  claim if succeeds and result is (some(best), _) {
    not query.ruled_out.any(item => best.members.has(item))
  }

  (cliques.heaviest_group(graph, weights, query), full_listing(graph, query))
}

// Ruling items out never loses me a group that has none of them, and never makes up a new one.
pub fn before_and_after_ruling_out(
  graph: Graph,
  query: Query,
) -> (List<List<Int>>, List<List<Int>>) {
  proved require query.required.all(item => 0 <= item < graph.item_count()),
    query.ruled_out.all(item => 0 <= item < graph.item_count())
  claim succeeds
  claim if succeeds and result is (earlier, later) {
    every group in earlier {
      later.has(group) or query.ruled_out.any(item => group.has(item))
    }
  }

  claim if succeeds and result is (earlier, later) {
    every group in later { earlier.has(group) }
  }

  earlier = full_listing(graph, Query { ..query, ruled_out: [] })
  later = full_listing(graph, query)
  prove every a in earlier {
    every b in later { same_members(a, b) == (a == b) }
  } by {
    same_when_ascending(a, b)
  }

  (earlier, later)
}

// A timetable never loses or repeats an item, puts two that clash in one slot, splits a list that
// must share, or overfills a slot.
pub fn timetable_is_safe(graph: Graph, rules: Rules, effort: Effort) -> List<List<Int>> {
  claim if succeeds {
    every item in 0..graph.item_count() { result.count(slot => slot.has(item)) == 1 }
  }

  claim if succeeds {
    every slot in result { passes_by_hand(graph, rules, slot) }
  }

  slots = cliques.timetable(graph, rules, effort).slots
  prove every slot in slots { passes_by_hand(graph, rules, slot) } by {
    by_hand_agrees_with_is_slot(graph, rules, slot)
  }

  slots
}

// If I've made a timetable by hand, I'm never told that there's none, or that it has too few slots
// to be possible. With no limit on effort, I'm never given a longer one.
pub fn timetable_beside_mine(
  graph: Graph,
  rules: Rules,
  effort: Effort,
  mine: List<List<Int>>,
) -> Timetable {
  proved require makes_sense(graph, rules), if effort is :up_to(units) { units >= 0 }
  proved require every item in 0..graph.item_count() { mine.count(slot => slot.has(item)) == 1 }
  proved require every slot in mine { passes_by_hand(graph, rules, slot) }
  claim succeeds and result.floor <= mine.size
  claim if succeeds and effort is :unlimited { result.slots.size <= mine.size }

  prove every slot in mine { is_slot(graph, rules, slot) }
  cliques.timetable(graph, rules, effort)
}

spec fn passes_by_hand(graph: Graph, rules: Rules, slot: [Int]) -> Bool {
  (every i, item in slot {
    0 <= item < graph.item_count() and every j in 0..i { graph.are_compatible(slot[j], item) }
  })
    and (every list in rules.together {
      every a in list {
        every b in list {
          if slot.has(a) { slot.has(b) }
        }
      }
    })
    and slot.size <= rules.rooms
    and if rules.seats is some(seats) {
      slot.sum(item => seats.weights.get(item) else 0) <= seats.limit
    }
}

// The check by hand passes just the slots that the claims' own term does, so `is_slot` neither lets
// a bad slot through nor shuts a good one out.
proof fn by_hand_agrees_with_is_slot(graph: Graph, rules: Rules, slot: [Int]) {
  claim passes_by_hand(graph, rules, slot) == is_slot(graph, rules, slot)
}
