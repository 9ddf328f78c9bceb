// What a caller can ask about groups.

import ../problem { Problem, check_positions }

// Says which maximal groups qualify. By default, they all do.
pub data Query {
  // The positions of items that a group must have, in any order. Repeats don't matter.
  required: List<Int> = [],
  // The same for items that a group mustn't have. This only filters: a maximal group that has one
  // is skipped, and never trimmed.
  ruled_out: List<Int> = [],
  // The bounds are inclusive, and count the required members too. They only filter: a maximal group
  // that's too large is skipped, and never trimmed.
  min_size: Int = 0,
  max_size: Int = Int.max_value(),
}

// Refuses a query that names an item beyond the first `item_count`.
pub fn check_query(query: Query, item_count: Size) fails Problem {
  check_positions(query.required, item_count)
  check_positions(query.ruled_out, item_count)
}
