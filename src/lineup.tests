import ./catalog { Megabytes }
import ./days { ClassSize, Few, Large, Second, TradingDay }
import ./ledger
import ./messages { tick }
import ./samples {
  Kind, crowd_of, lesson_of, machine_to_build, plan_lessons, sample_school, scenario_of, school_for,
}
import ./simulation { Simulation }

type Turn = Int where 0 <= it <= 3

test "lessons are put in order, and what's for none passes nothing" (turns: List<Turn?>) {
  positions = List.filled_by(turns.size, at => at)
  sorted = in_lesson_order(positions, at => turns[at].map(turn => turn * 1s))
  expect sorted.sorted() == positions
  expect sorted.filter_map(at => turns[at]).is_sorted()
  for place, at in sorted {
    for passed in sorted[place..].filter(other => other < at) {
      own = turns[at] else panic("only a lesson's passes another")
      expect turns[..=passed].any(turn => turn is some(later) and later > own)
    }
  }
}

// Returns, by host, when the lesson starts that each of its sandboxes of one kind is for.
fn starts_of(kind: Kind, timetable: [Lesson], machines: [Machine]) -> List<List<Duration>> {
  school = school_for(machines, timetable)
  orders = plan_lessons(school.value, machines).filter(order => order.top == kind.id())
  List.filled_by(machines.size, host => {
    orders.filter(order => order.host == host).filter_map(order => order.start)
  })
}

test "hosts that share two lessons of one kind all build for the first one first" {
  half = machine_to_build([(:loops, 2)])
  timetable = [lesson_of(:loops, 30s, 2), lesson_of(:loops, 50s, 2)]
  expect starts_of(:loops, timetable, [half, half]) == [[30s, 50s], [30s, 50s]]
}

test "a lesson's sandboxes are those that an earlier lesson holds up least" {
  machines = [machine_to_build([(:rust, 3), (:loops, 2)]), machine_to_build([(:loops, 2)])]
  timetable = [lesson_of(:rust, 20s, 3), lesson_of(:loops, 30s, 2), lesson_of(:loops, 50s, 2)]
  expect starts_of(:loops, timetable, machines) == [[50s, 50s], [30s, 30s]]
}

// The first host could finish a sandbox for loops, but not one for charts.
test "a sandbox isn't for a lesson that its host couldn't finish it for" {
  machines = [machine_to_build([], 700, done: [:python]), machine_to_build([(:python, 1)])]
  timetable = [lesson_of(:charts, 2m, 1), lesson_of(:loops, 3m, 1)]
  expect starts_of(:python, timetable, machines) == [[3m], [2m]]
}

// The idle host would finish one at 16.5 s, and the next at 20 s.
test "a class goes ahead of a later lesson's queue with just what would be late elsewhere" {
  (start, counts) = each((15s, [0, 3]), (19s, [1, 2]), (25s, [2, 1]))
  busy = machine_to_build([(:rust, 20)], done: [:loops])
  timetable = [lesson_of(:loops, start, 3), lesson_of(:rust, 50s, 20)]
  expect starts_of(:loops, timetable, [machine_to_build([]), busy]).map(own => own.size) == counts
}

// The order of lessons in whole runs

// Returns the work that a host has left for the waiting sandboxes of these kinds that it means to
// finish.
fn work_left(machine: Machine, tops: [LayerId]) -> Duration {
  var load = machine.student_load()
  before = load.time
  spares = machine.spares()
  for serial, sandbox in machine.rack.sandboxes {
    if sandbox.owner is none and not spares.has(serial) and tops.has(sandbox.top) {
      load.add(sandbox.top, sandbox.built)
    }
  }

  load.time - before
}

// Returns the kind of sandbox that each lesson calls for by the last plan, earliest lesson first.
fn tops_by_lesson(school: School, now: Duration) -> List<(Duration, LayerId)> {
  planned_at = messages.next_planning(now) - 1s
  school.timetable.filter_map(each => (each.start, try demand.top_needed(school, each, planned_at)))
}

// Two lessons may call for the same kind, so this asks only that the builder's time all goes to the
// kinds that the lessons up to some point call for, while any that only those call for is
// unfinished.
test "a host doesn't build for a later lesson while it has work left for an earlier one" (
  day: TradingDay,
) {
  set_time_limit(120s)
  scenario = TradingDay { ..day, do_come: false }.scenario()
  var simulation = Simulation.new(scenario, each(Policy.timetable, Policy.trade), 1)
  while not simulation.is_over() {
    tops = tops_by_lesson(scenario.school.value, simulation.now)
    for (start, _) in tops {
      earlier = tops.filter(each => each.0 <= start).map(each => each.1)
      only_earlier = earlier.filter(top => not tops.any(each => each.0 > start and each.1 == top))
      for host in simulation.hosts {
        if work_left(host.machine, only_earlier) < tick { continue }
        var after = copy host.machine, journal = Journal()
        after.work(tick, edit journal)
        expect work_left(after, earlier) == work_left(host.machine, earlier) - tick
      }
    }

    _ = simulation.step()
  }
}

// The later lessons take none of the first class's room or lower layers.
test "a class that would be on time still is when later lessons are added" (
  students: Large,
  later: [(Second, ClassSize); 3],
  hosts: Few,
) {
  set_time_limit(120s)
  first = lesson_of(:rust, 2m, students)
  others = later.map(((after, booked)) => {
    lesson_of(if booked % 2 == 0 { :loops } else { :charts }, 121s + after * 500ms, booked)
  })

  capacities = List.filled<Megabytes>(1 + hosts % 3, 9000)
  crowds = [crowd_of(:rust, 2m, students, stay: 1m)]
  policy = each(Policy.timetable, Policy.trade)
  alone = ledger.run(scenario_of(sample_school(capacities, [first]), crowds), policy, 1)
  school = sample_school(capacities, [first] + others.sorted_by(lesson => lesson.start))
  if alone.visits.all((_, visit) => visit.wait == 200ms) {
    expect ledger.run(scenario_of(school, crowds), policy, 1).visits == alone.visits
  }
}
