// A timetabler looks for courses that can share a slot, because no student takes two of them.

import cliques { Graph, Query, Rules, Seats }

data Course { name: Text, students: List<Text> }

fn can_share_slot(a: Course, b: Course) -> Bool { not a.students.any(name => b.students.has(name)) }

fn names(courses: [Course], group: [Int]) -> Text { group.map(at => courses[at].name).join(", ") }

fn main() {
  courses = [
    Course { name: "Algebra", students: ["Ann", "Bo"] },
    Course { name: "Biology", students: ["Cy"] },
    Course { name: "Chemistry", students: ["Di"] },
    Course { name: "Drama", students: ["Ann", "Di", "Ed", "Flo"] },
    Course { name: "English", students: ["Bo", "Cy", "Ed"] },
  ]

  graph = Graph.of(courses, can_share_slot)

  Console.print("Every full slot:")
  for group in cliques.groups(graph) { Console.print("  {names(courses, group)}") }

  Console.print("Those with Chemistry that need at most two rooms:")
  chemistry =
    courses.find_where(course => course.name == "Chemistry") else panic("it's listed above")
  for group in cliques.groups(graph, Query { required: [chemistry], max_size: 2 }) {
    Console.print("  {names(courses, group)}")
  }

  class_sizes = courses.map(course => Int(course.students.size))
  if cliques.heaviest_group(graph, class_sizes) is some(best) {
    Console.print("The busiest has {best.weight} students: {names(courses, best.members)}")
  }

  timetable =
    cliques.timetable(graph, Rules { rooms: 2, seats: Seats { weights: class_sizes, limit: 4 } })
  Console.print(
    "A timetable for two rooms and four seats, which needs at least {timetable.floor} slots:"
  )
  for at, slot in timetable.slots { Console.print("  {at + 1}. {names(courses, slot)}") }
}
