// Facts about groups that several proofs use. None of this is compiled.

import bitset { BitSet }
import ../graph { Graph }
import ./group_terms { count_in, includes, is_in, is_maximal, same_members }

// Adding up the items of `part` as they're met in `whole` gives the same sum.
pub proof fn sum_of_part(whole: [Int], part: [Int], f: fn(Int) -> Int) {
  require whole.all_distinct(item => item), part.all_distinct(item => item), includes(whole, part)
  claim whole.sum(item => if part.has(item) { f(item) } else { 0 }) == part.sum(f)
  decreases part.size

  if part.size > 0 { sum_of_part(whole, part[..part.size - 1], f) }
}

pub proof fn order_is_irrelevant(graph: Graph, a: [Int], b: [Int]) {
  require is_permutation(a, b), is_maximal(graph, b)
  claim is_maximal(graph, a) and same_members(a, b) and a.size == b.size

  permutation_has_same_items(a, b)
}

pub proof fn same_when_ascending(a: [Int], b: [Int]) {
  require a.is_sorted(), a.all_distinct(item => item), b.is_sorted(), b.all_distinct(item => item)
  claim same_members(a, b) == (a == b)

  if same_members(a, b) { same_members_sorted(a, b, (x, y) => x < y) }
}

pub proof fn count_falls(graph: Graph, before: BitSet, after: BitSet, lost: Int) {
  require every item in 0..graph.item_count() {
    if is_in(after, item) { is_in(before, item) }
  }

  require 0 <= lost < graph.item_count(), is_in(before, lost), not is_in(after, lost)
  claim count_in(graph, after) < count_in(graph, before)

  count_differs_at(
    range_list(0, graph.item_count()),
    lost,
    item => is_in(after, item) or item == lost,
    item => is_in(after, item),
  )
}
