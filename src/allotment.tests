import ./samples { Kind, lesson_of, most_finished, sample_catalog }

type Room = Int where 600 <= it <= 900
type Few = Int where 0 <= it <= 4
type Host = Int where 0 <= it <= 2

// The most sandboxes that can count, by the max-flow min-cut theorem: for each set of courses,
// their seats, plus all that each host could give to the rest.
fn most_counted(rooms: [Room], lessons: [(Kind, Few)], waiting: [Host]) -> Int {
  var most = waiting.size
  for set in 0..(1 << Kind.all.size) {
    rest = Kind.all.filter(kind => ((set >> kind.id()) & 1) == 1)
    var bound = lessons.sum(((kind, count)) => if rest.has(kind) { 0 } else { Int(count) })
    for at, room in rooms {
      bound += min(waiting.count(host => host == at), rest.sum(kind => most_finished(kind, room)))
    }

    most = min(most, bound)
  }

  most
}

test "as many waiting sandboxes count as the limits allow, in whatever order they come" (
  rooms: [Room; 3],
  lessons: [(Kind, Few); 4],
  waiting: [Host; 12],
) {
  needs = lessons.map(((kind, count)) => Need { count, lesson: lesson_of(kind, 5m, count) })
  var allotment = Allotment.new(sample_catalog(), rooms.map(room => room), true, needs), counted = 0
  for at in waiting {
    if allotment.count_in(at) { counted += 1 }
  }

  expect counted == most_counted(rooms, lessons, waiting)
  expect allotment.missing.all(count => count >= 0)
  expect counted + allotment.missing.sum() == needs.sum(need => need.count)
  for at, row in allotment.held { expect row.sum() <= waiting.count(host => host == at) }
}
