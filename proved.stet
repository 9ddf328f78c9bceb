// This file is only here for its proofs. It has no "pub module" line, so the package's users can't
// import it.

import ./cliques { Graph, Query }
import ./definitions { qualifies, same_members }
import ./graph as graph_module

pub data NoAnswerFor { a: Int, b: Int }

// The graph says what the test says of the items themselves, and not just what `ask` returned. This
// test can be any relation on them, and can fail on any pairs.
pub fn graph_of_answers(items: [Int], answers: Map<(Int, Int), Bool>) -> Graph fails NoAnswerFor {
  claim if succeeds {
    every b in 0..items.size {
      every a in 0..b { answers.get((items[a], items[b])) == result.links(a, b) }
    }
  }

  claim if fails {
    any b in 0..items.size {
      any a in 0..b { not answers.has((items[a], items[b])) }
    }
  }

  graph = Graph.of(items, (a, b) => answers.get((a, b)) else fail NoAnswerFor { a, b })

  // This ties the calls that `Graph.of` makes its claims about to the test that it was given.
  prove every graph_module.ask(_, a, b, _) returned answer {
    a < b < items.size and answers.get((items[a], items[b])) == answer
  }

  graph
}

// A search that's run to its end lists each qualifying group exactly once, and nothing else.
pub fn full_listing(graph: Graph, query: Query) -> List<List<Int>> {
  claim terminates
  claim fails == query.required.any(item => item < 0 or item >= graph.item_count())
  claim if succeeds {
    every listed in result { qualifies(graph, query, listed) and listed.is_sorted() }
  }

  claim if succeeds {
    every group: List<Int> {
      if qualifies(graph, query, group) { result.count(listed => same_members(listed, group)) == 1 }
    }
  }

  var search = cliques.groups(graph, query), listing = List<List<Int>>()
  loop {
    decreases search.work_left()
    invariant every group: List<Int> {
      if qualifies(graph, query, group) {
        listing.count(listed => same_members(listed, group)) + search.times_left(group) == 1
      }
    }

    listing.push(search.next() else return listing)
  }
}

// This says what mustn't happen without the claims' own terms, in case one of those is wrong. A
// group never has two members that clash, and never leaves out an item that would have fitted.
pub fn next_group_is_safe(edit search: cliques.Search) -> List<Int>? {
  claim if result is some(group) {
    every i in 0..group.size {
      every j in 0..i { search.graph.are_compatible(group[i], group[j]) }
    }
  }

  claim if result is some(group) {
    every other in 0..search.graph.item_count() {
      group.has(other) or group.any(member => not search.graph.are_compatible(member, other))
    }
  }

  search.next()
}
