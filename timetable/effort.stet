// How hard a caller wants the search for a timetable to try.

import ../problem { Problem }

// How much work to spend on finding fewer slots. A unit is about one comparison of an item with a
// slot.
pub type Effort = up_to(Int) | unlimited

pub const default_effort = 50_000_000

pub fn check_effort(effort: Effort) fails Problem {
  if effort is :up_to(units) and units < 0 { fail :negative_effort(units) }
}
