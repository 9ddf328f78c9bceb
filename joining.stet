// Joins the lists of items that must share a slot, wherever they have an item in common.

// Each item is in one of the joined lists, by itself if it needn't share with any other.
pub type Joining { pub readonly lists: List<List<Int>>, pub readonly list_of: List<Size> }

pub fn Joining.of(item_count: Size, together: [List<Int>]) -> Joining {
  var lists = List<List<Int>>(), list_of = List<Size>()
  for item, leader in leaders(item_count, together) {
    if leader == item {
      list_of.push(lists.size)
      lists.push([item])
    } else {
      list_of.push(list_of[leader])
      lists[list_of[leader]].push(item)
    }
  }

  Joining { lists, list_of }
}

// For each item, the first of all those that it must share a slot with, which may be itself.
fn leaders(item_count: Size, together: [List<Int>]) -> List<Size> {
  var leaders = List.filled_by(item_count, item => Size(item))
  for list in together {
    for item in list { join(edit leaders, list[0], item) }
  }

  leaders
}

// Fewer calls than there are items change anything, so all of them cost less than making the graph.
fn join(edit leaders: List<Size>, a: Int, b: Int) {
  first = min(leaders[a], leaders[b])
  second = max(leaders[a], leaders[b])
  if first != second {
    leaders = leaders.map(leader => if leader == second { first } else { leader })
  }
}
