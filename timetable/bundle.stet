// Some items that may share a slot. A slot is a bundle, and so is what's put into one.

import bitset { BitSet }
import ../graph { Graph }
import ../proofs/group_terms { can_join, includes, is_clique }
import ../proofs/timetable_lemmas { part_fits }
import ../proofs/timetable_terms {
  home, is_slot, keeps_together, makes_sense, slot_weight, weight_limit,
}
import ./rules { NoTimetable, Rules }

pub type Bundle {
  pub readonly members: List<Int>,
  // The other items that go with every member.
  pub readonly candidates: BitSet,
  pub readonly weight: Int,
}

pub spec fn Bundle.is_valid(self, graph: Graph, rules: Rules) -> Bool {
  @members.size > 0
    and is_slot(graph, rules, @members)
    and @weight == slot_weight(rules, @members)
    and @weight >= 0
    and every item: Int { @candidates.has(item) == can_join(graph, @members, item) }
}

// The position of the slot that has this bundle's first member.
pub spec fn Bundle.home(self, slots: [List<Int>]) -> Int { home(slots, @members.first() else -1) }

// Whether one of the slots has all the members.
pub spec fn Bundle.is_whole_in(self, slots: [List<Int>]) -> Bool {
  0 <= @home(slots) < slots.size and includes(slots[@home(slots)], @members)
}

// Bundles items that are known to go together, or says which limit they break.
pub fn Bundle.of(graph: Graph, rules: Rules, members: [Int]) -> Bundle fails NoTimetable {
  proved require makes_sense(graph, rules), members.size > 0
  proved require is_clique(graph, members), keeps_together(rules.together, members)
  claim if succeeds { result.members == members and result.is_valid(graph, rules) }
  claim if fails reason {
    match reason {
      :clash(_, _) => false
      :too_many(items, limit) => items == members and limit == rules.rooms and items.size > limit
      :too_heavy(items, limit) =>
        items == members and limit == weight_limit(rules) and slot_weight(rules, items) > limit
    }
  }

  if members.size > rules.rooms { fail :too_many(members, rules.rooms) }

  var candidates = copy graph.neighbors(members[0]), weight: i128 = 0
  for at, item in members {
    invariant weight == slot_weight(rules, members[..at]) and 0 <= weight <= at * Int.max_value()
    invariant every other: Int {
      candidates.has(other)
        == (graph.links(members[0], other) and can_join(graph, members[..at], other))
    }

    candidates.retain_all(graph.neighbors(item))
    weight += rules.weight(item)
  }

  if weight > rules.max_weight() { fail :too_heavy(members, rules.max_weight()) }
  Bundle { members, candidates, weight: Int(weight) }
}

// Whether one slot may hold both bundles.
pub fn Bundle.admits(self, other: Bundle, rules: Rules) -> Bool {
  @members.size + other.members.size <= rules.rooms
    and i128(@weight) + other.weight <= rules.max_weight()
    and @goes_with(other)
}

pub fn Bundle.goes_with(self, other: Bundle) -> Bool {
  other.members.all(item => @candidates.has(item))
}

pub fn Bundle.add(edit self, other: Bundle) {
  proved require Int.min_value() <= @weight + other.weight <= Int.max_value()

  @members.extend(other.members)
  @candidates.retain_all(other.candidates)
  @weight += other.weight
}

// If two bundles with no item in common are in one slot of a timetable, each admits the other.
pub proof fn slot_mates_admit(graph: Graph, rules: Rules, a: Bundle, b: Bundle, slot: [Int]) {
  require makes_sense(graph, rules), a.is_valid(graph, rules), b.is_valid(graph, rules)
  require is_slot(graph, rules, slot), includes(slot, a.members), includes(slot, b.members)
  require every item in b.members { not a.members.has(item) }
  claim a.admits(b, rules)

  part_fits(graph, rules, slot, a.members + b.members)
}

// `after` is what `add` makes of the two.
pub proof fn adding_keeps_rules(graph: Graph, rules: Rules, a: Bundle, b: Bundle, after: Bundle) {
  require a.is_valid(graph, rules), b.is_valid(graph, rules), a.admits(b, rules)
  require after.members == a.members + b.members, after.weight == a.weight + b.weight
  require every item: Int {
    after.candidates.has(item) == (a.candidates.has(item) and b.candidates.has(item))
  }

  claim after.is_valid(graph, rules)
}
