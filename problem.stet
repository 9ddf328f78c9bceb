// Why a call can be refused, and the checks that groups and timetables share.

pub type Problem =
  | no_such_item(Int)             // The position that was given.
  | negative_weight(Int)          // The position of the first such weight.
  | wrong_weight_count(Int, Int)  // How many weights there are, and how many items.
  | too_few_rooms(Int)            // A timetable's room limit, which is below one.
  | negative_weight_limit(Int)    // A timetable's weight limit.
  | negative_effort(Int)          // A timetable's effort.

Problem is Shown {
  fn text(self) -> Text {
    match self {
      :no_such_item(position) => "position {position} has no item"
      :negative_weight(position) => "the weight at position {position} is negative"
      :wrong_weight_count(weights, items) =>
        "got {weights.with_noun("weight", "weights")} for {items.with_noun("item", "items")}"
      :too_few_rooms(limit) => "the room limit is {limit}, but has to be at least 1"
      :negative_weight_limit(limit) => "the weight limit is {limit}, but can't be negative"
      :negative_effort(effort) => "the effort is {effort}, but can't be negative"
    }
  }
}

// Refuses a position beyond the first `item_count`.
internal fn check_positions(positions: [Int], item_count: Size) fails Problem {
  for position in positions {
    if not (0 <= position < item_count) { fail :no_such_item(position) }
  }
}

// Refuses any but one non-negative weight for each item.
internal fn check_weights(weights: [Int], item_count: Size) fails Problem {
  if weights.size != item_count { fail :wrong_weight_count(weights.size, item_count) }
  if weights.find_where(weight => weight < 0) is some(position) { fail :negative_weight(position) }
}
