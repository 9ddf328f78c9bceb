// One node of the Bron-Kerbosch search tree. It stands for the maximal groups that have all of its
// members, and otherwise only its candidates.

import bitset { BitSet }
import ./coloring
import ./graph { Graph }

// Each item that goes with all the members is either a candidate or excluded. The textbooks call
// these three sets R, P and X.
pub type Node {
  pub readonly members: List<Int>,
  pub readonly candidates: BitSet,
  // The groups that have one of these are another node's job. They're kept because a group that
  // one of them could join isn't maximal.
  excluded: BitSet,
}

// The node that stands for every maximal group.
fn Node.root(graph: Graph) -> Node {
  Node {
    members: [],
    candidates: BitSet.new().complement(graph.item_count()),
    excluded: BitSet.new(),
  }
}

// The node for the maximal groups that have all these items, or none if two of them clash.
pub fn Node.requiring(graph: Graph, required: [Int]) -> Node? {
  var node = Node.root(graph)
  for item in required {
    if node.members.has(item) { continue }
    if not node.candidates.has(item) { return none }
    node = node.including(graph, item)
  }

  node
}

// The node for those of this one's groups that have the candidate.
pub fn Node.including(self, graph: Graph, candidate: Size) -> Node {
  var child = copy self
  child.members.push(candidate)
  child.candidates.retain_all(graph.neighbors(candidate))
  child.excluded.retain_all(graph.neighbors(candidate))
  child
}

// Keeps only those of this node's groups that don't have the candidate.
pub fn Node.exclude(edit self, candidate: Size) {
  @candidates.remove(candidate)
  @excluded.add(candidate)
}

// False only if none of this node's groups is within the bounds. It's exact if there are no
// candidates.
pub fn Node.may_fit(self, graph: Graph, unit_weights: [Int], min_size: Int, max_size: Int) -> Bool {
  // While a candidate could join, the members aren't maximal, so a group needs at least one more.
  smallest = @members.size + Int(not @candidates.is_empty())
  if max(smallest, min_size) > max_size { return false }

  smallest >= min_size
    or @members.size + coloring.weight_bound(graph, @candidates, unit_weights) >= min_size
}

// Of the items that go with all the members, returns one that goes with the most candidates, since
// that leaves the fewest branches. If there are none, the members are a maximal group.
pub fn Node.pivot(self, graph: Graph) -> Size? {
  var joinable = copy @candidates
  joinable.add_all(@excluded)
  joinable.list().max_by(item => @candidates.count_shared(graph.neighbors(item)))
}

// The candidates that have to be tried. A group that had none of them would be made of the pivot's
// neighbors, so the pivot could join it.
pub fn Node.branches(self, graph: Graph, pivot: Size) -> BitSet {
  var branches = copy @candidates
  branches.remove_all(graph.neighbors(pivot))
  branches
}
