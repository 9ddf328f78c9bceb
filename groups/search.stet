// Walks the search tree depth first. The path is kept in a list and not on the call stack, so the
// walk can stop after any group, and a large group can't overflow the stack.

import bitset { BitSet }
import ../graph { Graph }
import ../proofs/group_lemmas { order_is_irrelevant }
import ../proofs/group_terms { includes, is_maximal, qualifies, same_members }
import ./node { Node, work_halves }
import ./query { Query }

// A node on the path, with the branches that are still to try. Those are none until the node's
// first visit.
type Frame { node: Node, branches: BitSet? = none }

// A listing in progress. A copy carries on from the same place, independently.
pub type Search { pub readonly graph: Graph, pub readonly query: Query, path: List<Frame> }
  claim every frame in @path { frame.is_valid(@graph, @query) }

spec fn Frame.is_valid(self, graph: Graph, query: Query) -> Bool {
  @node.is_valid(graph)
    and includes(@node.members, query.required)
    and @node.rules_out(query.ruled_out)
    and if @branches is some(branches) { @node.is_split_by(graph, branches) }
}

// How many more times the search will list a group, if that group qualifies.
pub spec fn Search.times_left(self, group: [Int]) -> Int {
  @path.count(frame => frame.node.covers(group))
}

// Each step lowers this, which is why every search ends.
pub spec fn Search.work_left(self) -> Int {
  claim result >= 0

  @path.sum(frame => frame.node.work(@graph))
}

// This isn't a method, since the package's users can call each `pub` method of a Search.
pub fn start_search(graph: Graph, query: Query) -> Search {
  claim identical(result.graph, graph) and result.query == query
  claim every group: List<Int> {
    if qualifies(graph, query, group) { result.times_left(group) == 1 }
  }

  var path = List<Frame>()
  if Node.root(graph, query.required, query.ruled_out) is some(node) { path.push(Frame { node }) }
  Search { graph, query, path }
}

pub Search is Iterator {
  // Returns the positions of the next group's members in ascending order, or none once there are no
  // more groups. One call can take exponential time.
  fn next(edit self) -> List<Int>? uses nothing {
    claim @follows(old self, result)
    claim if result is none {
      every group: List<Int> { @times_left(group) == 0 }
    }

    claim result is none or @work_left() < (old self).work_left()

    while not @is_finished() {
      decreases @work_left()
      invariant @work_left() <= (old self).work_left()

      // No qualifying group has been crossed off yet.
      invariant @follows(old self, none)

      if @step() is some(group) { return group }
    }

    none
  }
}

// The search has moved on from `before`, and has crossed off the group that it found, if any, and
// no other that qualifies.
pub spec fn Search.follows(self, before: Search, found: List<Int>?) -> Bool {
  identical(@graph, before.graph)
    and @query == before.query
    and (if found is some(group) { qualifies(@graph, @query, group) and group.is_sorted() })
    and every group: List<Int> {
      if qualifies(@graph, @query, group) {
        before.times_left(group)
          == @times_left(group) + Int(found is some(listed) and same_members(listed, group))
      }
    }
}

internal fn Search.is_finished(self) -> Bool { @path.is_empty() }

// The node that the next step will work on, if that's its first visit.
internal fn Search.new_node(self) -> read Node? {
  frame = try @path.last()
  if frame.branches is none { frame.node } else { none }
}

// Gives up the groups of the node that the next step would work on.
internal fn Search.skip_node(edit self) { _ = @path.pop() }

// Does one piece of work on the deepest node, and returns its members if they're a group to list.
internal fn Search.step(edit self) -> List<Int>? {
  claim @follows(old self, result)
  claim (old self).is_finished() or @work_left() < (old self).work_left()

  Frame { node, branches } = try @path.pop()
  if branches is some(untried) {
    @descend(node, untried)
  } else if node.may_fit(@graph, @query.min_size, @query.max_size) {
    pivot = node.pivot(@graph) else {
      spec leaf = node
      found = node.members.sorted()
      proof order_is_irrelevant(@graph, found, leaf.members)
      prove every group: List<Int> { leaf.covers(group) == same_members(found, group) }
      return found
    }

    @descend(node, node.branches(@graph, pivot))
  }

  none
}

// Splits a node at its first branch, so that the groups with that item come before those without.
fn Search.descend(edit self, take node: Node, take branches: BitSet) {
  proved require node.is_valid(@graph),
    includes(node.members, @query.required),
    node.rules_out(@query.ruled_out),
    node.is_split_by(@graph, branches)
  claim identical(@graph, old @graph) and @query == old @query
  claim @work_left() < (old self).work_left() + (old node).work(@graph)
  claim every group: List<Int> {
    if is_maximal(@graph, group) {
      @times_left(group) == (old self).times_left(group) + Int((old node).covers(group))
    }
  }

  item = branches.first_from(0) else return
  child = node.including(@graph, item)
  proof work_halves(@graph, node, child, item)
  branches.remove(item)
  if branches.first_from(item) is not none {
    node.exclude(item)
    proof work_halves(@graph, old node, node, item)
    prove every group: List<Int> {
      node.covers(group) == ((old node).covers(group) and not group.has(item))
    }

    @path.push(Frame { node, branches })
  }

  @path.push(Frame { node: child })
}
