// Finds the groups of items in which every pair is compatible, and which no other item could join.
// In graph theory, those are the maximal cliques. It also makes timetables, which put each item in
// one slot of compatible items.

pub module

must not panic
must terminate

import ./graph
import ./groups/heaviest/heaviest
import ./groups/query { check_query }
import ./groups/search { start_search }
import ./groups/weighted_group
import ./problem { check_weights }
import ./proofs/group_terms { is_heaviest, is_missing, qualifies }
import ./proofs/timetable_lemmas { reason_rules_out }
import ./proofs/timetable_terms {
  is_floor, is_high_enough, is_in_order, is_timetable, is_true_problem, is_true_reason, makes_sense,
}
import ./timetable/effort { check_effort, default_effort }
import ./timetable/planner
import ./timetable/puzzle { Puzzle }
import ./timetable/rules { check_rules }

pub type Effort = effort.Effort
pub type Graph = graph.Graph
pub type NoTimetable = rules.NoTimetable
pub type Problem = problem.Problem
pub type Query = query.Query
pub type Rules = rules.Rules
pub type Search = search.Search
pub type Seats = rules.Seats
pub type Timetable = planner.Timetable
pub type WeightedGroup = weighted_group.WeightedGroup

// Starts a listing of the maximal groups that qualify. Each comes exactly once, and the order
// depends only on the arguments. No searching is done until a group is asked for. It fails if a
// required or ruled-out position has no item.
pub fn groups(graph: Graph, query: Query = Query {}) -> Search fails Problem uses nothing {
  claim fails
    == (query.required.any(item => item < 0 or item >= graph.item_count())
      or query.ruled_out.any(item => item < 0 or item >= graph.item_count()))
  claim if fails problem {
    problem is :no_such_item(position) and is_missing(graph, query, position)
  }

  claim if succeeds {
    identical(result.graph, graph) and result.query == query and every group: List<Int> {
      if qualifies(graph, query, group) { result.times_left(group) == 1 }
    }
  }

  check_query(query, graph.item_count())
  start_search(graph, query)
}

// Returns the heaviest group that `groups` would list, or none if it would list none. Of several
// that weigh the same, the same arguments always get the same one. It fails unless there's one
// weight for each item, no weight is negative and each position in the query has an item.
pub fn heaviest_group(graph: Graph, weights: [Int], query: Query = Query {}) -> WeightedGroup?
    fails Problem uses nothing {
  claim fails
    == (weights.size != graph.item_count()
      or weights.any(weight => weight < 0)
      or query.required.any(item => item < 0 or item >= graph.item_count())
      or query.ruled_out.any(item => item < 0 or item >= graph.item_count()))
  claim if fails problem {
    match problem {
      :no_such_item(position) => is_missing(graph, query, position)
      :negative_weight(position) => 0 <= position < weights.size
        and weights[position] < 0
        and every at in 0..position { weights[at] >= 0 }
      :wrong_weight_count(given, needed) =>
        given == weights.size and needed == graph.item_count() and given != needed
      else => false
    }
  }

  claim if succeeds { is_heaviest(graph, weights, query, result) }

  check_weights(weights, graph.item_count())
  check_query(query, graph.item_count())
  heaviest.find(graph, weights, query)
}

// Puts each item in exactly one slot, using as few slots as it can find with the effort. The same
// arguments always get the same timetable. It fails with a `Problem` if the input is bad, and
// otherwise with `NoTimetable` if the rules can't be kept.
pub fn timetable(
  graph: Graph,
  rules: Rules = Rules {},
  effort: Effort = :up_to(default_effort),
) -> Timetable fails Problem | NoTimetable uses nothing {
  claim if succeeds {
    is_timetable(graph, rules, result.slots) and is_in_order(result.slots)
  }

  claim if succeeds {
    is_floor(graph, rules, result.floor) and is_high_enough(graph, rules, result.floor)
  }

  claim if succeeds and effort is :unlimited { result.floor == result.slots.size }
  claim (fails Problem(_))
    == (not makes_sense(graph, rules) or effort is :up_to(units) and units < 0)
  claim if fails Problem(problem) { is_true_problem(graph, rules, effort, problem) }
  claim if fails NoTimetable(reason) { is_true_reason(graph, rules, reason) }
  claim if fails NoTimetable(_) {
    every slots: List<List<Int>> { not is_timetable(graph, rules, slots) }
  } by {
    if fails NoTimetable(reason) { reason_rules_out(graph, rules, reason) }
  }

  check_rules(rules, graph.item_count())
  check_effort(effort)
  planner.plan(Puzzle.new(graph, rules), effort)
}
