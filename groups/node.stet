// One node of the Bron-Kerbosch search tree. It stands for the maximal groups that have all of its
// members, and otherwise only its candidates.

import bitset { BitSet }
import ../graph { Graph }
import ../proofs/group_lemmas { count_falls, sum_of_part }
import ../proofs/group_terms {
  avoids, can_join, count_in, group_weight, includes, is_clique, is_in, is_maximal, weight_of,
  weight_within,
}
import ./coloring

// The textbooks call these three sets R, P and X.
pub type Node {
  pub readonly members: List<Int>,
  pub readonly candidates: BitSet,
  // The groups that have one of these are ruled out, or are another node's job. They're kept
  // because a group that one of them could join isn't maximal.
  excluded: BitSet,
}

// The members go together, and each item that could join them is either a candidate or excluded.
pub spec fn Node.is_valid(self, graph: Graph) -> Bool {
  is_clique(graph, @members) and every item: Int {
    (@candidates.has(item) or @excluded.has(item)) == can_join(graph, @members, item)
  }
}

// Whether a group is one of those that this node stands for.
pub spec fn Node.covers(self, group: [Int]) -> Bool {
  includes(group, @members)
    and every item in group { @members.has(item) or is_in(@candidates, item) }
}

// None of these items is a member, or can become one.
pub spec fn Node.rules_out(self, items: [Int]) -> Bool {
  every item in items { not @members.has(item) and not is_in(@candidates, item) }
}

// The branches are candidates, and each of this node's groups has one of them.
pub spec fn Node.is_split_by(self, graph: Graph, branches: BitSet) -> Bool {
  (every item: Int {
    if branches.has(item) { @candidates.has(item) }
  })
    and every group: List<Int> {
      if is_maximal(graph, group) and @covers(group) {
        any item in group { branches.has(item) }
      }
    }
}

// At least the number of steps that searching this node takes, since a step splits it into two
// nodes that each have fewer candidates.
pub spec fn Node.work(self, graph: Graph) -> Int {
  claim result >= 1

  (2 << count_in(graph, @candidates)) - 1
}

// The node for the maximal groups that have all the required items and no ruled-out one. It's none
// if two required items clash, or one is ruled out.
pub fn Node.root(graph: Graph, required: [Int], ruled_out: [Int]) -> Node? {
  claim if result is some(node) {
    node.is_valid(graph) and includes(node.members, required) and node.rules_out(ruled_out)
  }

  claim every group: List<Int> {
    if is_clique(graph, group) and includes(group, required) and avoids(group, ruled_out) {
      result is some(node) and node.covers(group)
    }
  }

  everything = BitSet.new().complement(graph.item_count())
  var node = Node { members: [], candidates: everything, excluded: BitSet.new() }
  for item in ruled_out {
    if node.candidates.has(item) { node.exclude(item) }
  }

  for item in required {
    // No group that the caller wants has been lost so far.
    invariant every group: List<Int> {
      if is_clique(graph, group) and includes(group, required) and avoids(group, ruled_out) {
        node.covers(group)
      }
    }

    if node.members.has(item) { continue }
    if not node.candidates.has(item) { return none }
    node = node.including(graph, item)
  }

  node
}

// The node for those of this one's groups that have the candidate.
pub fn Node.including(self, graph: Graph, candidate: Size) -> Node {
  proved require @is_valid(graph), @candidates.has(candidate)
  claim result.is_valid(graph) and result.members == @members + [candidate]
  claim every group: List<Int> {
    if is_clique(graph, group) {
      result.covers(group) == (@covers(group) and group.has(candidate))
    }
  }

  var child = copy self
  child.members.reserve_exact(1)  // A push would double the list, in each node on the path.
  child.members.push(candidate)
  child.candidates.retain_all(graph.neighbors(candidate))
  child.excluded.retain_all(graph.neighbors(candidate))
  child
}

// Keeps only those of this node's groups that don't have the candidate.
pub fn Node.exclude(edit self, candidate: Size) {
  @candidates.remove(candidate)
  @excluded.add(candidate)
}

// The items that go with all the members.
pub fn Node.joinable(self) -> BitSet {
  var joinable = copy @candidates
  joinable.add_all(@excluded)
  joinable
}

// False only if none of this node's groups is within the bounds. It's exact if there are no
// candidates.
pub fn Node.may_fit(self, graph: Graph, min_size: Int, max_size: Int) -> Bool {
  proved require @is_valid(graph)
  claim every group: List<Int> {
    if is_maximal(graph, group) and @covers(group) and min_size <= group.size <= max_size { result }
  } by {
    size_of_covered(graph, self, group)
  }

  claim if result and every item: Int { not @candidates.has(item) } {
    min_size <= @members.size <= max_size
  }

  // A node that's already at the maximum isn't searched further.
  claim every item: Int {
    if result and @candidates.has(item) { @members.size < max_size }
  }

  // While a candidate could join, the members aren't maximal, so a group needs at least one more.
  smallest = @members.size + Int(@candidates.first_from(0) is not none)
  if max(smallest, min_size) > max_size { return false }

  smallest >= min_size or @members.size + coloring.size_ceiling(graph, @candidates) >= min_size
}

// Of the items that go with all the members, returns one that goes with the most candidates, since
// that leaves the fewest branches. If there are none, the members are a maximal group.
pub fn Node.pivot(self, graph: Graph) -> Size? {
  proved require @is_valid(graph)
  claim if result is some(pivot) {
    can_join(graph, @members, pivot)
  } else {
    is_maximal(graph, @members)
  }

  claim if result is some(pivot) {
    every item in 0..graph.item_count() {
      if can_join(graph, @members, item) {
        @candidates.count_shared(graph.neighbors(item))
          <= @candidates.count_shared(graph.neighbors(pivot))
      }
    }
  }

  @joinable().list().max_by(item => @candidates.count_shared(graph.neighbors(item)))
}

// The candidates that have to be tried. A group that had none of them would be made of the pivot's
// neighbors, so the pivot could join it.
pub fn Node.branches(self, graph: Graph, pivot: Size) -> BitSet {
  proved require @is_valid(graph), can_join(graph, @members, pivot)
  claim @is_split_by(graph, result)
  claim every item: Int {
    result.has(item) == (@candidates.has(item) and not graph.links(pivot, item))
  }

  var branches = copy @candidates
  branches.remove_all(graph.neighbors(pivot))
  branches
}

// A node's group weighs as much as the members and the candidates that it has.
pub proof fn weight_of_covered(graph: Graph, node: Node, group: [Int], weights: [Int]) {
  require node.is_valid(graph), is_clique(graph, group), node.covers(group)
  claim group_weight(group, weights)
    == group_weight(node.members, weights) + weight_within(group, node.candidates, weights)

  sum_of_part(group, node.members, item => weight_of(weights, item))
  prove every item in group { node.members.has(item) != is_in(node.candidates, item) }
}

// A node's group has the members and some candidates, and at least one if there are any.
proof fn size_of_covered(graph: Graph, node: Node, group: [Int]) {
  require node.is_valid(graph), is_maximal(graph, group), node.covers(group)
  claim group.size == node.members.size + group.count(item => is_in(node.candidates, item))
  claim every item: Int {
    if node.candidates.has(item) { group.size > node.members.size }
  }

  sum_of_part(group, node.members, _ => 1)
  prove every item in group { node.members.has(item) != is_in(node.candidates, item) }
}

pub proof fn work_halves(graph: Graph, whole: Node, part: Node, lost: Size) {
  require whole.is_valid(graph), whole.candidates.has(lost), not part.candidates.has(lost)
  require every item: Int {
    if part.candidates.has(item) { whole.candidates.has(item) }
  }

  claim 2 * part.work(graph) < whole.work(graph)

  count_falls(graph, whole.candidates, part.candidates, lost)
}
