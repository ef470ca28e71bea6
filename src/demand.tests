import ./messages { tick }
import ./samples { Kind, lesson_of, needs, needs_of, sample_school }

fn school_of(timetable: [Lesson]) -> School { sample_school([2000], timetable).into_owned() }

fn counts(needs: Needs) -> List<(Kind, List<Int>)> {
  needs.map((top, own) => (Kind.all[top], own.map(need => need.count)))
}

test "a lesson needs its language early, and its own files near the start" {
  school = school_of([lesson_of(:loops, 10m, 3)])
  nobody = Attendance.new()
  expect nobody.demand(school, :adapt, 5m - 1s) == Demand {}
  expect nobody.demand(school, :adapt, each(5m, 9m - 1s))
    == Demand { early: needs_of(:python, school.timetable) }
  expect nobody.demand(school, :adapt, each(9m, 11m - 1s))
    == Demand { urgent: needs_of(:loops, school.timetable) }
  expect nobody.demand(school, :adapt, 11m) == Demand {}
}

test "courses in one language share their early sandboxes" {
  school = school_of([lesson_of(:loops, 4m, 3), lesson_of(:charts, 5m, 2), lesson_of(:base, 5m, 1)])
  expect counts(Attendance.new().demand(school, :adapt, 0s).early)
    == [(:python, [3, 2]), (:base, [1])]
}

test "each student who comes takes one seat, in the earliest lesson that has one" {
  school = school_of([lesson_of(:loops, 1m, 1), lesson_of(:loops, 90s, 2)])
  var attendance = Attendance.new()
  for _ in 0..2 { attendance.record(school, Kind.loops.id(), 1m) }
  second: Needs =
    Map.of_pairs([(Kind.loops.id(), [Need { count: 1, lesson: school.timetable[1] }])])
  expect attendance.demand(school, :adapt, 1m).urgent == second

  attendance.forget_past(school, 2m)
  expect attendance.seated.size == 1 and attendance.demand(school, :adapt, 2m).urgent == second
}

test "students who had no seat are a sign of more, for a while" {
  school = school_of([lesson_of(:loops, 1m, 1)])
  var attendance = Attendance.new()
  for kind in [Kind.loops, Kind.loops, Kind.rust, Kind.rust] {
    attendance.record(school, kind.id(), 1m)
  }

  expect attendance.demand(school, :adapt, 79s).urgent == needs([(:loops, 1), (:rust, 2)])
  expect attendance.demand(school, :adapt, 80s) == Demand {}
  expect attendance.demand(school, :timetable, 1m) == Demand {}
}

// Students are seen at the first tick after they press Run.
test "with any timing, a booked student who's on time takes their seat" (start_ms: u16) {
  start = Int(start_ms) * 1ms
  var school = school_of([lesson_of(:loops, start, 1)]), attendance = Attendance.new()
  school.timing.specialize_s = each(0s, 1ms, 1m)
  school.timing.grace_s = each(0s, 1ms, 99ms, 1m)
  now = start.round_up(tick)
  attendance.record(school, Kind.loops.id(), now)
  expect attendance.demand(school, :adapt, now) == Demand {}
}

// A move takes 1.2 s, and three take 9 s to set up.
test "it's the last call to move a class's lower layers only if it falls due too late for that" {
  (specialize_s, move_s, first) = each<(Duration, Duration, Duration?)>(
    (0s, 1s, 58.5s),
    (1s, 1s, 58.5s),
    (2s, 1s, none),
    (0s, 8.7s, 50.5s),
    (0s, 8.8s, none),
  )
  var school = school_of([lesson_of(:loops, 1m, 3)])
  school.timing.specialize_s = specialize_s
  school.timing.move_s = move_s
  last_calls = List.filled_by(70, second => second * 1s + 500ms).filter(now => {
    demand = Attendance.new().demand(school, :trade, now)
    (demand.early.values() + demand.urgent.values()).any(own => own[0].is_last_call)
  })

  expect last_calls.first() == first
}
