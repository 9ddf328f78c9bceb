// What a caller can ask of a timetable, and why there may be none.

import ../problem { Problem, check_positions, check_weights }

// Says what a slot may hold. By default, that's any items that go together.
pub data Rules {
  // The most items in one slot.
  rooms: Int = Int.max_value(),
  seats: Seats? = none,
  // Lists of the positions of items that must share a slot. Lists with an item in common are
  // joined.
  together: List<List<Int>> = [],
}

// A weight for each item, and the most that one slot may weigh.
pub data Seats { weights: List<Int>, limit: Int }

// Refuses rules that make no sense for this many items.
pub fn check_rules(rules: Rules, item_count: Size) fails Problem {
  if rules.seats is some(seats) { check_weights(seats.weights, item_count) }
  for list in rules.together { check_positions(list, item_count) }
  if rules.rooms < 1 { fail :too_few_rooms(rules.rooms) }
  if rules.max_weight() < 0 { fail :negative_weight_limit(rules.max_weight()) }
}

// Without seats, items weigh nothing, and so do slots.
internal fn Rules.weight(self, item: Int) -> Int {
  proved require if @seats is some(seats) { 0 <= item < seats.weights.size }

  if @seats is some(seats) { seats.weights[item] } else { 0 }
}

internal fn Rules.max_weight(self) -> Int { @seats?.limit else 0 }

// The rules make sense, but no timetable keeps them.
pub type NoTimetable =
  | clash(Int, Int)            // Two items that must share a slot, with the earlier one first.
  | too_many(List<Int>, Int)   // A whole joined list in ascending order, and the room limit.
  | too_heavy(List<Int>, Int)  // The same or a single item, and the weight limit.

NoTimetable is Shown {
  fn text(self) -> Text {
    match self {
      :clash(a, b) => "the items at positions {a} and {b} must share a slot, but clash"
      :too_many(items, limit) => "a slot with {items} would break the room limit of {limit}"
      :too_heavy(items, limit) => "a slot with {items} would break the weight limit of {limit}"
    }
  }
}
