// What a caller can ask for, and why a request can be refused.

// Says which maximal groups qualify. By default, they all do.
pub data Query {
  // The positions of items that a group must have, in any order. Repeats don't matter.
  required: List<Int> = [],
}

pub type Problem = no_such_item(Int)

Problem is Shown {
  fn text(self) -> Text {
    match self {
      :no_such_item(position) => "position {position} is required, but has no item"
    }
  }
}
