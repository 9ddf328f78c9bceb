// The terms that the claims about timetables are written in. None of this is compiled.

import ../graph { Graph }
import ../problem { Problem }
import ../timetable/effort { Effort }
import ../timetable/rules { NoTimetable, Rules }
import ./group_terms { is_clique, weight_of }

// The slots and their items can be in any order.
pub spec fn is_timetable(graph: Graph, rules: Rules, slots: [List<Int>]) -> Bool {
  (every slot in slots { is_slot(graph, rules, slot) })
    and every item in 0..graph.item_count() { slots.count(slot => slot.has(item)) == 1 }
}

pub spec fn is_floor(graph: Graph, rules: Rules, floor: Int) -> Bool {
  every slots: List<List<Int>> {
    if is_timetable(graph, rules, slots) { floor <= slots.size }
  }
}

// The floor is at least what the rooms and the seats demand, and two if any pair clashes.
pub spec fn is_high_enough(graph: Graph, rules: Rules, floor: Int) -> Bool {
  floor * rules.rooms >= graph.item_count()
    and floor * weight_limit(rules) >= slot_weight(rules, range_list(0, graph.item_count()))
    and (floor >= 2 or not any_pair_clashes(graph))
}

pub spec fn any_pair_clashes(graph: Graph) -> Bool {
  any b in 0..graph.item_count() {
    any a in 0..b { not graph.links(a, b) }
  }
}

pub spec fn is_slot(graph: Graph, rules: Rules, slot: [Int]) -> Bool {
  is_clique(graph, slot)
    and slot.size <= rules.rooms
    and slot_weight(rules, slot) <= weight_limit(rules)
    and keeps_together(rules.together, slot)
}

pub spec fn item_weight(rules: Rules, item: Int) -> Int {
  if rules.seats is some(seats) { weight_of(seats.weights, item) } else { 0 }
}

pub spec fn slot_weight(rules: Rules, slot: [Int]) -> Int {
  slot.sum(item => item_weight(rules, item))
}

pub spec fn weight_limit(rules: Rules) -> Int {
  if rules.seats is some(seats) { seats.limit } else { 0 }
}

// The slot has all of each list, or none of it.
pub spec fn keeps_together(together: [List<Int>], slot: [Int]) -> Bool {
  every list in together {
    every item in list { slot.has(item) == slot.has(list[0]) }
  }
}

pub spec fn must_share(together: [List<Int>], a: Int, b: Int) -> Bool {
  every slot: List<Int> {
    if keeps_together(together, slot) { slot.has(a) == slot.has(b) }
  }
}

// These are an item and all that it must share a slot with, in ascending order.
pub spec fn is_joined_list(item_count: Int, together: [List<Int>], items: [Int]) -> Bool {
  items.size > 0
    and is_ascending(items)
    and keeps_together(together, items)
    and every item in items {
      0 <= item < item_count and must_share(together, items[0], item)
    }
}

pub spec fn is_ascending(items: [Int]) -> Bool {
  every later in 0..items.size {
    every earlier in 0..later { items[earlier] < items[later] }
  }
}

// No slot is empty, each is in ascending order, and so are their first items.
pub spec fn is_in_order(slots: [List<Int>]) -> Bool {
  (every slot in slots { slot.size > 0 and is_ascending(slot) })
    and every at in 1..slots.size { slots[at - 1][0] <= slots[at][0] }
}

pub spec fn are_positions(item_count: Int, lists: [List<Int>]) -> Bool {
  every list in lists {
    every item in list { 0 <= item < item_count }
  }
}

pub spec fn makes_sense(graph: Graph, rules: Rules) -> Bool {
  rules.rooms >= 1
    and are_positions(graph.item_count(), rules.together)
    and if rules.seats is some(seats) {
      seats.limit >= 0
        and seats.weights.size == graph.item_count()
        and every weight in seats.weights { weight >= 0 }
    }
}

pub spec fn is_true_problem(graph: Graph, rules: Rules, effort: Effort, problem: Problem) -> Bool {
  match problem {
    :no_such_item(position) => not (0 <= position < graph.item_count())
      and any list in rules.together { list.has(position) }
    :negative_weight(position) => item_weight(rules, position) < 0
    :wrong_weight_count(given, needed) => rules.seats is some(seats)
      and given == seats.weights.size
      and needed == graph.item_count()
      and given != needed
    :too_few_rooms(limit) => limit == rules.rooms and limit < 1
    :negative_weight_limit(limit) => limit == weight_limit(rules) and limit < 0
    :negative_effort(units) => effort == :up_to(units) and units < 0
  }
}

// What the reason says is true, and it only names a limit if there's no clash to name.
pub spec fn is_true_reason(graph: Graph, rules: Rules, reason: NoTimetable) -> Bool {
  match reason {
    :clash(a, b) => is_forced_clash(graph, rules, a, b)
    :too_many(items, limit) => is_joined_list(graph.item_count(), rules.together, items)
      and limit == rules.rooms
      and items.size > limit
      and has_no_forced_clash(graph, rules)
    :too_heavy(items, limit) => is_joined_list(graph.item_count(), rules.together, items)
      and limit == weight_limit(rules)
      and slot_weight(rules, items) > limit
      and has_no_forced_clash(graph, rules)
  }
}

pub spec fn is_forced_clash(graph: Graph, rules: Rules, a: Int, b: Int) -> Bool {
  0 <= a < b < graph.item_count() and must_share(rules.together, a, b) and not graph.links(a, b)
}

pub spec fn has_no_forced_clash(graph: Graph, rules: Rules) -> Bool {
  every b in 0..graph.item_count() {
    every a in 0..b { not is_forced_clash(graph, rules, a, b) }
  }
}

// The position of the slot that has this item.
pub spec fn home(slots: [List<Int>], item: Int) -> Int {
  slots.find_where(slot => slot.has(item)) else -1
}
