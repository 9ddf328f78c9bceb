// Facts about groups that several proofs use. None of this is compiled.

import ./definitions { includes, is_clique, is_maximal, same_members, group_weight }
import ./graph { Graph }

// Adding up the items of `part` as they're met in `whole` gives the same sum.
pub proof fn sum_of_part(whole: [Int], part: [Int], f: fn(Int) -> Int) {
  require whole.all_distinct(item => item), part.all_distinct(item => item), includes(whole, part)
  claim whole.sum(item => if part.has(item) { f(item) } else { 0 }) == part.sum(f)
  decreases part.size

  if part.last() is some(last) and whole.find(last) is some(at) {
    rest = part[..part.size - 1]
    sum_of_part(whole, rest, f)
    sum_differs_at(
      whole,
      at,
      item => if part.has(item) { f(item) } else { 0 },
      item => if rest.has(item) { f(item) } else { 0 },
    )
  }
}

pub proof fn size_of_part(whole: [Int], part: [Int]) {
  require whole.all_distinct(item => item), part.all_distinct(item => item), includes(whole, part)
  claim part.size <= whole.size
  claim if part.size == whole.size { includes(part, whole) }

  pigeonhole(part, item => item, whole)
}

pub proof fn order_is_irrelevant(graph: Graph, a: [Int], b: [Int]) {
  require is_permutation(a, b), is_maximal(graph, b)
  claim is_maximal(graph, a) and same_members(a, b) and a.size == b.size

  permutation_has_same_items(a, b)
  permutation_distinct(a, b, item => item)
  permutation_size(a, b)
}
