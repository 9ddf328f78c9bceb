// Asks many small questions of one large graph, where each should cost only what its own groups do.

import bitset { BitSet }
import cliques { Graph, Query, WeightedGroup }

data Broken { promise: Text }

data Proteins { graph: Graph, weights: List<Int> }

fn draw(edit x: Int, below: Int) -> Int {
  x = 48_271 * x % 2_147_483_647
  x % below
}

fn Proteins.drawn(count: Int, pair_draws: Int) -> Proteins {
  var x = 1, partners = List.filled(count, BitSet.new())
  for _ in 0..pair_draws {
    a = draw(edit x, count)
    b = draw(edit x, count)
    partners[max(a, b)].add(min(a, b))
  }

  graph = Graph.of(List.filled_by(count, item => item), (a, b) => partners[b].has(a))
  Proteins { graph, weights: List.filled_by(count, _ => draw(edit x, 1000)) }
}

fn Proteins.heaviest(self, query: Query) -> WeightedGroup? {
  cliques.heaviest_group(@graph, @weights, query)
}

fn check(promise: Str, is_kept: Bool) {
  if not is_kept { fail Broken { promise } }
  Console.print(promise)
}

fn check_each_heaviest(proteins: Proteins) {
  check(
    "the first protein's heaviest group is right",
    proteins.heaviest(Query { required: [0] })
      == WeightedGroup { members: [0, 2989, 18_332], weight: 2396 },
  )

  start = Clock.monotonic()
  var total: i128 = 0
  for item in 0..2000 {
    total += proteins.heaviest(Query { required: [item] })?.weight else 0
  }

  time = Clock.monotonic() - start
  check("2,000 heaviest groups weigh 4,472,489 in all: {total}", total == 4_472_489)
  check("they take under 3 s: {time}", time < 3s)
}

fn main() {
  proteins = Proteins.drawn(20_000, 1_000_000)
  check_each_heaviest(proteins)
}
