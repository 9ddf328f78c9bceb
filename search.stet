// Walks the search tree depth first. The path is kept in a list and not on the call stack, so the
// walk can stop after any group, and a large group can't overflow the stack.

import bitset { BitSet }
import ./graph { Graph }
import ./node { Node }
import ./query { Query }

// A node on the path, with the branches that are still to try. Those are none until the node's
// first visit.
type Frame { node: Node, branches: BitSet? = none }

// A listing in progress. A copy carries on from the same place, independently.
pub type Search {
  graph: Graph,
  min_size: Int,
  max_size: Int,
  // A 1 for each item, which turns a bound on weight into a bound on size.
  unit_weights: List<Int>,
  path: List<Frame>,
}

internal fn Search.new(graph: Graph, query: Query) -> Search {
  var path = List<Frame>()
  if Node.requiring(graph, query.required) is some(node) { path.push(Frame { node }) }
  Search {
    graph,
    min_size: query.min_size,
    max_size: query.max_size,
    unit_weights: List.filled(graph.item_count(), 1),
    path,
  }
}

pub Search is Iterator {
  // Returns the positions of the next group's members in ascending order, or none once there are no
  // more groups. One call can take exponential time.
  fn next(edit self) -> List<Int>? {
    while not @is_finished() {
      if @step() is some(group) { return group }
    }

    none
  }
}

internal fn Search.is_finished(self) -> Bool { @path.is_empty() }

// The node that the next step will work on, if that's its first visit.
internal fn Search.new_node(self) -> read Node? {
  frame = try @path.last()
  if frame.branches is none { frame.node } else { none }
}

// Gives up the groups of the node that the next step would work on.
internal fn Search.skip_node(edit self) { _ = @path.pop() }

// Does one piece of work on the deepest node, and returns its members if they're a group to list.
internal fn Search.step(edit self) -> List<Int>? {
  Frame { node, branches } = try @path.pop()
  if branches is some(untried) {
    @descend(node, untried)
  } else if node.may_fit(@graph, @unit_weights, @min_size, @max_size) {
    pivot = node.pivot(@graph) else return node.members.sorted()
    @descend(node, node.branches(@graph, pivot))
  }

  none
}

// Splits a node at its first branch, so that the groups with that item come before those without.
fn Search.descend(edit self, take node: Node, take branches: BitSet) {
  item = branches.first_from(0) else return
  child = node.including(@graph, item)
  branches.remove(item)
  if not branches.is_empty() {
    node.exclude(item)
    @path.push(Frame { node, branches })
  }

  @path.push(Frame { node: child })
}
