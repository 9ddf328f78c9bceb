// Slow, plain versions of the spec. One checks every subset, and one is the textbook's search. They
// call none of the package.

import cliques { Query }
import random
import ./helpers { all_pairs, numbers, subsets }

// The items are the numbers below `size`, and `pairs` has those that go together, smaller first.
pub data World { size: Int, pairs: Set<(Int, Int)> }

// Each pair goes together with a chance of `percent` in 100.
pub fn World.random(size: Int, percent: Int, edit rng: random.Rng) -> World {
  World { size, pairs: Set.of(all_pairs(size).filter(_ => rng.below(100) < percent)) }
}

// Every possible world of this size.
pub fn World.all(size: Int) -> List<World> {
  pairs = all_pairs(size)
  subsets(pairs.size).map(chosen => World { size, pairs: Set.of(chosen.map(at => pairs[at])) })
}

pub fn World.items(self) -> List<Int> { numbers(@size) }

pub fn World.go_together(self, a: Int, b: Int) -> Bool { @pairs.has((min(a, b), max(a, b))) }

// The maximal groups that qualify, sorted.
pub fn World.groups(self, query: Query = Query {}) -> List<List<Int>> {
  subsets(@size).filter(subset => qualifies(subset, query) and @is_maximal_group(subset)).sorted()
}

fn qualifies(group: [Int], query: Query) -> Bool {
  query.required.all(item => group.has(item))
    and not query.ruled_out.any(item => group.has(item))
    and query.min_size <= group.size <= query.max_size
}

// Up to two required members, and bounds and ruled-out items that are each there half the time.
pub fn World.random_query(self, edit rng: random.Rng) -> Query {
  var query = Query {}
  if @size > 0 {
    query.required = List.filled_by(rng.below(3), _ => Int(rng.below(@size)))
  }

  if rng.below(2) == 0 { query.min_size = rng.below(6) }
  if rng.below(2) == 0 { query.max_size = rng.below(7) }
  if @size > 0 and rng.below(2) == 0 {
    query.ruled_out = List.filled_by(1 + rng.below(3), _ => Int(rng.below(@size)))
  }

  query
}

pub fn World.is_maximal_group(self, subset: [Int]) -> Bool {
  subset.all(a => subset.all(b => a == b or @go_together(a, b)))
    and @items().all(other => subset.has(other) or subset.any(a => not @go_together(a, other)))
}

// The groups in the order that the textbook's recursive search with pivoting finds them (Tomita,
// Tanaka and Takahashi, 2006), if the earliest item wins each tie and is tried first.
pub fn World.groups_by_pivoting(self) -> List<List<Int>> { @extensions([], @items(), []) }

fn World.extensions(self, members: [Int], candidates: [Int], excluded: [Int]) -> List<List<Int>> {
  joinable = (candidates + excluded).sorted()
  pivot = joinable.max_by(item => @partners(item, candidates).size) else return [members.sorted()]

  var found = List<List<Int>>(), tried = List<Int>()
  for item in candidates.filter(item => not @go_together(pivot, item)) {
    untried = candidates.filter(other => not tried.has(other))
    found += @extensions(
      members + [item],
      @partners(item, untried),
      @partners(item, excluded + tried),
    )
    tried.push(item)
  }

  found
}

fn World.partners(self, item: Int, others: [Int]) -> List<Int> {
  others.filter(other => @go_together(item, other))
}

pub fn weight_of(group: [Int], weights: [Int]) -> i128 {
  group.map(item => i128(weights[item])).sum()
}
