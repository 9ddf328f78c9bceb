// The graphs that several test files use.

import cliques { Graph, Seats }
import ./helpers { numbers }
import ./model { World }

pub fn graph_of(world: World) -> Graph {
  Graph.of(world.items(), (a, b) => world.go_together(a, b))
}

// A triangle 0 1 2, a pair 2 3 that hangs from it, and 4 on its own.
pub fn kite() -> Graph {
  graph_of(World { size: 5, pairs: Set.of([(0, 1), (0, 2), (1, 2), (2, 3)]) })
}

// The demo's five courses.
pub fn courses() -> Graph {
  graph_of(World { size: 5, pairs: Set.of([(0, 1), (0, 2), (1, 2), (1, 3), (2, 4)]) })
}

// How many students each of the demo's courses has.
pub const course_sizes: List<Int> = [2, 1, 1, 4, 3]

pub fn course_seats(limit: Int) -> Seats { Seats { weights: course_sizes, limit } }

pub fn all_compatible(count: Int) -> Graph { Graph.of(numbers(count), (_, _) => true) }

// Each item clashes with just the other two of its triple. That gives 3^count maximal groups, which
// is the most that so many items can have (Moon and Moser, 1965).
pub fn triples(count: Int) -> Graph { Graph.of(numbers(3 * count), (a, b) => a / 3 != b / 3) }

// Items in different fours are compatible. Each four offers two pairs: its first item with its
// last, and its second with its third.
pub fn fours(count: Int) -> Graph {
  Graph.of(numbers(4 * count), (a, b) => a / 4 != b / 4 or a % 4 + b % 4 == 3)
}
