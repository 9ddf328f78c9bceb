// Facts about timetables that several proofs use. None of this is compiled.

import ../graph { Graph }
import ../timetable/rules { NoTimetable, Rules }
import ./group_lemmas { sum_of_part }
import ./group_terms { includes }
import ./timetable_terms {
  home, is_ascending, is_slot, is_timetable, is_true_reason, item_weight, keeps_together,
  makes_sense, must_share, slot_weight, weight_limit,
}

proof fn only_one<T: Exact>(items: [T], test: fn(T) -> Bool, a: Int, b: Int) {
  require 0 <= a < items.size, 0 <= b < items.size, test(items[a]), test(items[b])
  claim a == b or items.count(test) >= 2
}

pub proof fn has_home(graph: Graph, rules: Rules, slots: [List<Int>], item: Int) {
  require is_timetable(graph, rules, slots), 0 <= item < graph.item_count()
  claim 0 <= home(slots, item) < slots.size
    and is_slot(graph, rules, slots[home(slots, item)])
    and every at, slot in slots { slot.has(item) == (at == home(slots, item)) }

  // A second slot with the item would make the count two. Without this, the proof is very slow.
  prove every at, slot in slots {
    if slot.has(item) { at == home(slots, item) }
  } by {
    only_one(slots, other => other.has(item), at, home(slots, item))
  }

  prove slots.count(slot => slot.has(item)) == 1
}

// The most items that a List has room for in Stet.
pub const max_list_size = 1 << 48

// `must_share` only speaks of lists that code could hold, but a proof's lists and numbers have no
// limit. So the slot has to be that short, and made of Ints.
pub proof fn shares_slot(together: [List<Int>], a: Int, b: Int, slot: [Int]) {
  require must_share(together, a, b), keeps_together(together, slot), slot.size <= max_list_size
  require every item in slot { 0 <= item <= Int.max_value() }
  claim slot.has(a) == slot.has(b)
}

// Some of a slot's items are within its limits too.
pub proof fn part_fits(graph: Graph, rules: Rules, slot: [Int], part: [Int]) {
  require makes_sense(graph, rules), is_slot(graph, rules, slot)
  require part.all_distinct(item => item), includes(slot, part)
  claim part.size <= rules.rooms and slot_weight(rules, part) <= weight_limit(rules)

  pigeonhole(part, item => item, slot)
  sum_of_part(slot, part, item => item_weight(rules, item))
}

pub proof fn reason_rules_out(graph: Graph, rules: Rules, reason: NoTimetable) {
  require makes_sense(graph, rules), is_true_reason(graph, rules, reason)
  claim every slots: List<List<Int>> { not is_timetable(graph, rules, slots) } by {
    if is_timetable(graph, rules, slots) {
      match reason {
        :clash(a, b) => { has_home(graph, rules, slots, a) }
        :too_many(items, _) | :too_heavy(items, _) => {
          part_fits(graph, rules, slots[home(slots, items[0])], items)
        }
      }
    }
  }
}

pub proof fn sorting_keeps_slot(graph: Graph, rules: Rules, sorted: [Int], slot: [Int]) {
  require is_slot(graph, rules, slot), is_permutation(sorted, slot), sorted.is_sorted()
  claim is_slot(graph, rules, sorted) and is_ascending(sorted) and sorted.size == slot.size
  claim every item: Int { sorted.has(item) == slot.has(item) }

  permutation_has_same_items(sorted, slot)
}
