// A slow, plain version of the rules for timetables. It calls none of the package.

import cliques { Rules, Seats }
import random
import ./model { World, weight_of }

pub data Question { world: World, rules: Rules = Rules {} }

// Each rule is there half the time. The narrow ranges make ties and full slots common.
pub fn Question.random(size: Int, edit rng: random.Rng) -> Question {
  world = World.random(size, rng.below(101), edit rng)
  var rules = Rules {}
  if rng.below(2) == 0 { rules.rooms = 1 + rng.below(5) }
  if rng.below(2) == 0 {
    limit = [0, 3, 10, 100, Int.max_value() - 9][rng.below(5)]
    heaviest = limit / (1 + rng.below(2)) + Int(rng.below(5) == 0)
    rules.seats = Seats { weights: List.filled_by(size, _ => Int(rng.below(heaviest + 1))), limit }
  }

  if size > 0 and rng.below(2) == 0 {
    rules.together = List.filled_by(1 + rng.below(4), _ => {
      List.filled_by(rng.below(4), _ => Int(rng.below(size)))
    })
  }

  Question { world, rules }
}

pub fn Question.is_too_heavy(self, items: [Int]) -> Bool {
  @rules.seats is some(seats) and weight_of(items, seats.weights) > seats.limit
}

fn Question.fits(self, slot: [Int]) -> Bool {
  slot.size <= @rules.rooms
    and not @is_too_heavy(slot)
    and slot.all(a => slot.all(b => a == b or @world.go_together(a, b)))
}

pub fn Question.is_timetable(self, slots: [List<Int>]) -> Bool {
  slots.flat_map(slot => slot).sorted() == @world.items()
    and slots.all(slot => not slot.is_empty() and slot.is_sorted() and @fits(slot))
    and slots.map(slot => slot[0]).is_sorted()
    and @rules.together.all(list => {
      list.is_empty() or slots.any(slot => list.all(item => slot.has(item)))
    })
}

// The item and all that it must share a slot with, in ascending order.
pub fn Question.joined_with(self, item: Int) -> List<Int> {
  var joined = Set.of([item])
  for _ in @rules.together {
    for list in @rules.together {
      if list.any(other => joined.has(other)) { joined.extend(list) }
    }
  }

  joined.keys().sorted()
}

pub fn Question.must_share_but_clash(self, a: Int, b: Int) -> Bool {
  a < b and @joined_with(a).has(b) and not @world.go_together(a, b)
}

pub fn Question.has_forced_clash(self) -> Bool {
  @world.items().any(a => @world.items().any(b => @must_share_but_clash(a, b)))
}

// The least floor that a timetable may come with.
pub fn Question.promised_floor(self) -> Int {
  items = @world.items()
  has_clash = items.any(a => items.any(b => a != b and not @world.go_together(a, b)))
  var floor = if has_clash { 2 } else { 0 }
  while i128(floor) * @rules.rooms < items.size { floor += 1 }
  if @rules.seats is some(seats) and seats.limit > 0 {
    while i128(floor) * seats.limit < weight_of(items, seats.weights) { floor += 1 }
  }

  floor
}

// Tries every way to split the items into slots, and returns none if none of them is a timetable.
pub fn Question.fewest_slots(self) -> Int? { @fewest_from([], 0) }

fn Question.fewest_from(self, slots: [List<Int>], item: Int) -> Int? {
  if not slots.all(slot => @fits(slot)) { return none }
  if item == @world.size {
    return if @is_timetable(slots) { slots.size } else { none }
  }

  var counts = List<Int>()
  for at in 0..=slots.size {
    var next = copy slots
    if at == slots.size { next.push([]) }
    next[at].push(item)
    if @fewest_from(next, item + 1) is some(count) { counts.push(count) }
  }

  counts.min()
}
