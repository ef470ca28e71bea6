import ./machine { Machine }
import ./samples { Kind, lesson_of, machine_to_build, plan_lessons, school_for }

type Turn = Int where 0 <= it <= 3

test "lessons are put in order, and what's for none passes nothing" (turns: List<Turn?>) {
  positions = List.filled_by(turns.size, at => at)
  sorted = in_lesson_order(positions, at => turns[at].map(turn => turn * 1s))
  expect sorted.sorted() == positions
  expect sorted.filter_map(at => turns[at]).is_sorted()
  for place, at in sorted {
    for passed in sorted[place..].filter(other => other < at) {
      own = turns[at] else panic("only a lesson's passes another")
      expect turns[..=passed].any(turn => turn is some(later) and later > own)
    }
  }
}

// Returns, by host, when the lesson starts that each of its sandboxes of one kind is for.
fn starts_of(kind: Kind, timetable: [Lesson], machines: [Machine]) -> List<List<Duration>> {
  school = school_for(machines, timetable)
  orders = plan_lessons(school.value, machines).filter(order => order.top == kind.id())
  List.filled_by(machines.size, host => {
    orders.filter(order => order.host == host).filter_map(order => order.start)
  })
}

test "hosts that share two lessons of one kind all build for the first one first" {
  half = machine_to_build([(:loops, 2)])
  timetable = [lesson_of(:loops, 30s, 2), lesson_of(:loops, 50s, 2)]
  expect starts_of(:loops, timetable, [half, half]) == [[30s, 50s], [30s, 50s]]
}

test "a lesson's sandboxes are those that an earlier lesson holds up least" {
  machines = [machine_to_build([(:rust, 3), (:loops, 2)]), machine_to_build([(:loops, 2)])]
  timetable = [lesson_of(:rust, 20s, 3), lesson_of(:loops, 30s, 2), lesson_of(:loops, 50s, 2)]
  expect starts_of(:loops, timetable, machines) == [[50s, 50s], [30s, 30s]]
}

// The first host could finish a sandbox for loops, but not one for charts.
test "a sandbox isn't for a lesson that its host couldn't finish it for" {
  machines = [machine_to_build([], 700, done: [:python]), machine_to_build([(:python, 1)])]
  timetable = [lesson_of(:charts, 2m, 1), lesson_of(:loops, 3m, 1)]
  expect starts_of(:python, timetable, machines) == [[3m], [2m]]
}

// The idle host would finish one at 16.5 s, and the next at 20 s.
test "a class goes ahead of a later lesson's queue with just what would be late elsewhere" {
  (start, counts) = each((15s, [0, 3]), (19s, [1, 2]), (25s, [2, 1]))
  busy = machine_to_build([(:rust, 20)], done: [:loops])
  timetable = [lesson_of(:loops, start, 3), lesson_of(:rust, 50s, 20)]
  expect starts_of(:loops, timetable, [machine_to_build([]), busy]).map(own => own.size) == counts
}
