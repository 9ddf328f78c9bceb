// This file is only here for its proofs. It has no "pub module" line, so the package's users can't
// import it.

import ./cliques { Graph, Query }
import ./definitions { qualifies, same_members }

// A search that's run to its end lists each qualifying group exactly once, and nothing else.
pub fn full_listing(graph: Graph, query: Query) -> List<List<Int>> {
  claim terminates
  claim fails == query.required.any(item => item < 0 or item >= graph.item_count())
  claim if succeeds {
    every listed in result { qualifies(graph, query, listed) and listed.is_sorted() }
  }

  claim if succeeds {
    every group: List<Int> {
      if qualifies(graph, query, group) { result.count(listed => same_members(listed, group)) == 1 }
    }
  }

  var search = cliques.groups(graph, query), listing = List<List<Int>>()
  loop {
    decreases search.work_left()
    invariant every group: List<Int> {
      if qualifies(graph, query, group) {
        listing.count(listed => same_members(listed, group)) + search.times_left(group) == 1
      }
    }

    listing.push(search.next() else return listing)
  }
}

// This says what mustn't happen without the claims' own terms, in case one of those is wrong. A
// group never has two members that clash, and never leaves out an item that would have fitted.
pub fn next_group_is_safe(edit search: cliques.Search) -> List<Int>? {
  claim if result is some(group) {
    every i in 0..group.size {
      every j in 0..i { search.graph.are_compatible(group[i], group[j]) }
    }
  }

  claim if result is some(group) {
    every other in 0..search.graph.item_count() {
      group.has(other) or group.any(member => not search.graph.are_compatible(member, other))
    }
  }

  search.next()
}
