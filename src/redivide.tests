import ./machine { Machine }
import ./samples { Kind, lesson_of, machine_to_build, machine_with, plan_lessons, school_for }

// Returns how many of each kind each host is to have, if a host is heard from again at 0.5 s.
fn divided(timetable: [Lesson], machines: [Machine]) -> List<List<(Kind, Int)>> {
  school = school_for(machines, timetable)
  var counts = List.filled(machines.size, Map<Kind, Int>())
  for order in plan_lessons(school.value, machines, is_anyone_back: true) {
    if order.source is not :give_up(_) { counts[order.host].increment(Kind.all[order.top]) }
  }

  counts.map(own => own.map((kind, count) => (kind, count)))
}

// Twenty take 12 s of downloads and 60 s of setup, and then 11 s for their course.
test "a class moves only if it would be late, counting its course's files" {
  machines = [machine_to_build([(:python, 20)]), machine_with([], 9000)]
  expect divided([lesson_of(:loops, 83s, 20)], machines) == [[(:python, 20)], []]
  expect divided([lesson_of(:loops, 82s, 20)], machines) == [[(:python, 10)], [(:python, 10)]]
}

test "a class that's due moves too, but not once its lesson has started" {
  machines = [machine_to_build([(:loops, 20)]), machine_with([], 9000)]
  expect divided([lesson_of(:loops, 1s, 20)], machines) == [[(:loops, 10)], [(:loops, 10)]]
  expect divided([lesson_of(:loops, 500ms, 20)], machines) == [[(:loops, 20)], []]
}

test "a later class that's in time stays, and doesn't count as ahead of the one that moves" {
  machines = [machine_to_build([(:python, 20), (:base, 30)]), machine_with([], 9000)]
  expect divided([lesson_of(:loops, 70s, 20), lesson_of(:base, 4m, 30)], machines)
    == [[(:python, 10), (:base, 30)], [(:python, 10)]]
}

test "a class that's late only behind another stays, once that one has moved" {
  machines = [machine_to_build([(:python, 20), (:base, 30)]), machine_with([], 9000)]
  expect divided([lesson_of(:loops, 70s, 20), lesson_of(:base, 90s, 30)], machines)
    == [[(:python, 10), (:base, 30)], [(:python, 10)]]
}

test "a later class's work isn't in the way, even if it was begun first" {
  machines = [machine_to_build([(:base, 200), (:python, 10)], 20000), machine_with([], 9000)]
  expect divided([lesson_of(:loops, 100s, 10), lesson_of(:base, 5m, 200)], machines)[1] == []
}

// Either host alone would be late with the first lesson.
test "lessons in one language have its sandboxes in the order that they'll be finished" {
  half = machine_to_build([(:python, 20)])
  expect divided(
    [lesson_of(:loops, 70s, 20), lesson_of(:charts, 4m, 20)],
    [half, half, machine_with([])],
  )[2] == []
}

test "a small host that's back takes only what it could finish" {
  machines = [machine_to_build([(:python, 20)]), machine_with([], 800), machine_with([], 749)]
  expect divided([lesson_of(:charts, 70s, 20)], machines) == [[(:python, 18)], [(:python, 2)], []]
}

test "a host that was cut off finishes what it had built" {
  machines = [machine_to_build([(:loops, 10)]), machine_with(List.filled(8, Kind.python))]
  expect divided([lesson_of(:loops, 10s, 10)], machines) == [[(:loops, 1)], [(:loops, 9)]]
}
