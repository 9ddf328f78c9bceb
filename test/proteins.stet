// Asks many small questions of one large graph, where each should cost only what its own groups do.

import bitset { BitSet }
import cliques { Graph, Query, WeightedGroup }
import tasks { Limits }
import ../tests/helpers { draw, numbers }
import ./checks { check }

data Proteins { graph: Graph, weights: List<Int> }

fn Proteins.drawn(count: Int, pair_draws: Int) -> Proteins {
  var x = 1, partners = List.filled(count, BitSet.new())
  for _ in 0..pair_draws {
    a = draw(edit x, count)
    b = draw(edit x, count)
    partners[max(a, b)].add(min(a, b))
  }

  graph = Graph.of(numbers(count), (a, b) => partners[b].has(a))
  Proteins { graph, weights: List.filled_by(count, _ => draw(edit x, 1000)) }
}

fn Proteins.heaviest(self, query: Query) -> WeightedGroup? {
  cliques.heaviest_group(@graph, @weights, query)
}

fn check_each_heaviest(proteins: Proteins) {
  check(
    "the first protein's heaviest group is right",
    proteins.heaviest(Query { required: [0] })
      == WeightedGroup { members: [0, 2989, 18_332], weight: 2396 },
  )

  start = Clock.monotonic()
  var total: i128 = 0
  for item in 0..2000 {
    total += proteins.heaviest(Query { required: [item] })?.weight else 0
  }

  time = Clock.monotonic() - start
  check("2,000 heaviest groups weigh 4,472,489 in all: {total}", total == 4_472_489)
  check("they take under 3 s: {time}", time < 3s)
}

// Each requires a protein, and some also have a partner of it, a ruled-out item or size bounds.
fn Proteins.drawn_queries(self) -> List<Query> {
  var x = 1
  List.filled_by(40, _ => {
    item = draw(edit x, @graph.item_count())
    partners = cliques.groups(@graph, Query { required: [item] }).first() else []
    var query = Query { required: [item] }
    if draw(edit x, 4) == 0 { query.required.push(partners[0]) }
    if draw(edit x, 4) == 0 { query.ruled_out.push(partners[partners.size - 1]) }
    if draw(edit x, 4) == 0 { query.min_size = draw(edit x, 4) }
    if draw(edit x, 4) == 0 { query.max_size = 2 + draw(edit x, 3) }
    query
  })
}

// The quickest of five runs, since other scripts share the machine.
fn time_of(job: fn() fails cliques.Problem) -> Duration {
  var quickest = forever
  for _ in 0..5 {
    start = Clock.monotonic()
    job()
    quickest = min(quickest, Clock.monotonic() - start)
  }

  quickest
}

fn check_against_listing(proteins: Proteins) {
  queries = proteins.drawn_queries()
  var asked = List<i128?>(), listed = List<i128?>()
  asking = time_of(() => {
    asked = queries.map(query => proteins.heaviest(query)?.weight)
  })

  listing = time_of(() => {
    listed = queries.map(query => {
      groups = cliques.groups(proteins.graph, query)
      groups.map(group => i128(group.sum(item => proteins.weights[item]))).max()
    })
  })

  check(
    "among {proteins.graph.item_count()}, asking ({asking}) keeps up with listing ({listing})",
    asked == listed and asking < listing * 5,
  )
}

fn check_stored_searches(graph: Graph) {
  kept = tasks.isolated(Limits { memory: 100_000_000 }, f: () => {
    var searches = List<cliques.Search>()
    for item in 0..2000 {
      var search = cliques.groups(graph, Query { required: [item] })
      if search.next() is not none { searches.push(search) }
    }

    searches.size
  })

  check("2,000 stored searches fit in 100 MB", kept == 2000)
}

fn main() {
  for (count, partners) in [(2000, 20), (2000, 200), (10_000, 30)] {
    check_against_listing(Proteins.drawn(count, count * partners / 2))
  }

  proteins = Proteins.drawn(20_000, 1_000_000)
  check_against_listing(proteins)
  check_each_heaviest(proteins)
  check_stored_searches(proteins.graph)
}
