// Whole runs under `seating`.
import ./catalog { Catalog, Layer, Megabytes }
import ./demand { Attendance }
import ./ledger { Outcome }
import ./samples { Kind, crowd_of, lesson_of, sample_school, scenario_of }
import ./scenario { Crowd, HostId, Lesson, Outage, OutageKind, Scenario, Timing }

type Room = Int where 0 <= it <= 20
type Tenths = Int where 0 <= it <= 1200
type Short = Int where 0 <= it <= 300
type Few = Int where 0 <= it <= 8

// Up to `booked` students come, some time in the grace, and leave a little before the space is
// free.
data Class {
  kind: Kind,
  start: Tenths,
  booked: Few,
  length: Short,
  absent: Few,
  late: Short,
  early: Few,
}

// `instant` has the layers that take no setup, and `cached` those that take no download.
data GoodDay {
  rooms: [Room; 3],
  classes: [Class; 7],
  timing: [Short; 5],
  instant: [Kind?; 2],
  cached: Kind?,
}

fn GoodDay.layers(self) -> Frozen<Catalog> {
  var layers = Catalog.new(50)
  for kind in Kind.all {
    layer = Layer {
      name: kind.name,
      size_mb: kind.size_mb,
      download_time: if @cached == kind { 0s } else { kind.download_time },
      setup_time: if @instant.has(kind) { 0s } else { kind.setup_time },
    }

    layers.add(layer, kind.parent)
  }

  Frozen.of(layers)
}

// Returns a day that rule 10 of NOTES.md covers. Bookings that have no place are cut, and students
// stay at home if they'd be counted toward a later lesson, or none.
fn GoodDay.scenario(self) -> Scenario {
  classes = @classes.sorted_by(class => class.start)
  timetable = classes.map(class => Lesson {
    ..lesson_of(class.kind, 20s + class.start * 130ms, class.booked),
    length: class.length * 100ms,
  })

  capacities: List<Megabytes> = @rooms[..].map(room => 650 + room * 30)
  var school = sample_school(capacities, timetable).into_owned()
  [prepare, specialize, grace, linger, keep] = @timing
  school.layers = @layers()
  school.timing = Timing {
    prepare_s: prepare * 1s,
    specialize_s: specialize * 100ms,
    grace_s: grace * 100ms,
    linger_s: linger * 100ms,
    keep_s: keep * 1s,
  }

  seats = seating.make(school)
  for position, edit lesson in school.timetable { lesson.booked = seats.seated(position) }
  expect seating.make(school).seats_everyone(school)

  var comers = List<(Duration, Kind, Int)>()
  for position, class in classes {
    lesson = school.timetable[position]
    for student in 0..lesson.booked - class.absent / 3 {
      at = lesson.start + (student / 2 * class.late % (grace + 1)) * 100ms
      comers.push((at.round_up(100ms), class.kind, Int(class.early)))
    }
  }

  var attendance = Attendance.new(), crowds = List<Crowd>()
  for (at, kind, early) in comers.sorted_by(comer => comer.0) {
    var tried = copy attendance
    lesson = school.timetable[tried.record(school, kind.id(), at) else continue]
    freed = lesson.start + lesson.length + school.timing.grace_s
    stay = freed.round_up(100ms) - (early + 1) * 100ms - at
    if at < lesson.start or stay < 300ms { continue }
    attendance = tried
    crowds.push(crowd_of(kind, at, 1, stay))
  }

  scenario_of(Frozen.of(school), crowds)
}

test "on a day that goes to plan, every student finds a finished sandbox" (day: GoodDay) {
  set_time_limit(120s)
  outcome = ledger.run_and_watch(day.scenario(), :seating, 1, (_, entry) => {
    if entry is :at_desk(:sent(_, _, estimate)) { expect estimate == 0s }
  })

  expect outcome.visits.all((_, visit) => visit.wait == 200ms) and outcome.moves == 0
}

// Returns when each sandbox is begun, where, and for what.
fn begun_on(day: Scenario) -> List<(Duration, HostId, Kind)> {
  var begun = List<(Duration, HostId, Kind)>()
  _ = ledger.run_and_watch(day, :seating, 1, (now, entry) => {
    if entry is :at_host(host, _, :begun(_, top)) { begun.push((now, host, Kind.all[top])) }
  })

  begun
}

test "a host takes on its share whole when it first plans, whatever the timing says" {
  (start, first_plan) = each((100s, 70.5s), (100.5s, 70.5s), (100.6s, 71.5s))
  var school = sample_school([2000, 2000], [lesson_of(:loops, start, 2)])
  school.edit_value(value => {
    value.timing = Timing { prepare_s: each(0s, 1h), specialize_s: each(0s, 1h) }
  })

  expect begun_on(scenario_of(school, [])) == List.filled(2, (first_plan, 0, :loops))
}

test "a host whose first report is slow keeps its share" {
  var day = scenario_of(sample_school([2000, 2000], [lesson_of(:loops, 100s, 2)]), [])
  day.school.edit_value(school => school.max_delay = 4s)
  day.network.max_delay_s = 4s
  for seed in 0..20 {
    expect ledger.run(day, :seating, seed).host_memory[1].peak_mb == 0
  }
}

// Nobody comes to the first lesson, whose sandboxes linger on host 0 while host 1 is the only one
// that the plan has room on for the second. The third needs host 0's space.
test "what's left over from another lesson doesn't draw a class away from its seats" {
  timetable = [
    Lesson { ..lesson_of(:loops, 40s, 2), length: 100s },
    lesson_of(:loops, 160s, 2),
    lesson_of(:base, 5m, 6),
  ]

  crowds = [crowd_of(:loops, 160s, 2, stay: 5m), crowd_of(:base, 5m, 6, stay: 1s)]
  outcome = ledger.run(scenario_of(sample_school([720, 720], timetable), crowds), :seating, 1)
  expect outcome.visits.all((_, visit) => visit.wait == 200ms)
}

fn Outcome.is_prompt(self) -> Bool { @visits.all((_, visit) => visit.wait == 200ms) }

// Returns how many students start on each host.
fn starts_on(day: Scenario) -> (Outcome, List<Int>) {
  var counts = List.filled(day.school.hosts.size, 0)
  outcome = ledger.run_and_watch(day, :seating, 1, (_, entry) => {
    if entry is :at_desk(:started(_, sandbox)) { counts[sandbox.host] += 1 }
  })

  (outcome, counts)
}

// Host 0 has 12 of the seats from 135 s, and host 1 has the other 8 from 149 s. Stand-ins are begun
// at 100 s, and take a host 12 s and then 3 s each.
fn class_with(outage: Outage) -> Scenario {
  var school = sample_school([1220, 1220, 1220], [lesson_of(:loops, 200s, 20)])
  school.edit_value(value => value.timing.prepare_s = 100s)
  scenario_of(school, [crowd_of(:loops, 200s, 20, stay: 1s)], [outage])
}

// Host 1's share takes over the stand-ins that it has, so it's host 2's that stay where they are.
test "a host that comes back builds only what hasn't been begun elsewhere" {
  (until, seats) = each(
    (99s, [12, 8, 0]),
    (105s, [11, 8, 1]),
    (119s, [9, 8, 3]),
    (134s, [6, 8, 6]),
    (170s, [0, 10, 10]),
  )

  outage = Outage { host: 0, kind: each(OutageKind.all), from: 50s, until }
  day = class_with(outage)
  (outcome, counts) = starts_on(day)
  expect outcome.is_prompt() and outcome.total_waste() == 0s
  expect counts == seats and begun_on(day).count(((_, host, _)) => host == 0) == seats[0]
}

type Second = Int where 0 <= it <= 170

test "however long a host is cut off well before a lesson, no sandbox is built twice" (
  from: Second,
  length: Second,
) {
  set_time_limit(120s)
  outage = Outage { host: 0, kind: :cut_off, from: from * 1s, until: min(from + length, 150) * 1s }
  outcome = ledger.run(class_with(outage), :seating, 1)
  expect outcome.is_prompt() and (outcome.wasted.get(:undone) else 0s) == 0s
  expect outcome.worked <= 3 * 13s + 20 * 3.5s
}

// Host 1 stands in, and has no room for the course's files. Host 2 comes back with host 0.
test "a stand-in that's being moved still counts toward the class" {
  var school = sample_school([900, 790, 1000], [lesson_of(:charts, 200s, 3)])
  school.edit_value(value => value.timing = Timing { prepare_s: 100s, move_s: 3s })
  outages = [0, 2].map(host => Outage { host, kind: :crash, from: 10s, until: 130s })
  day = scenario_of(school, [crowd_of(:charts, 200s, 3, stay: 1s)], outages)
  outcome = ledger.run(day, :seating, 1)
  expect outcome.is_prompt() and outcome == ledger.run(day, :trade, 1)
}

// The plan puts six on host 0 from 156 s. A walk-in for rust leaves room for none or for two.
test "the seats that a full host has no room for are prepared elsewhere" {
  (capacity_mb, seats) = each((920, [1, 6]), (1070, [3, 4]))
  school = sample_school([capacity_mb, 1000], [lesson_of(:loops, 200s, 6)])
  crowds = [crowd_of(:rust, 1s, 1, stay: 5m), crowd_of(:loops, 200s, 6, stay: 1s)]
  var day = scenario_of(school, crowds)
  day.school.edit_value(value => value.timing.surge_s = 0s)
  (outcome, counts) = starts_on(day)
  expect outcome.visits.all((_, visit) => visit.arrived == 1s or visit.wait == 200ms)
  expect counts == seats and outcome.total_waste() == 0s
}

test "a host isn't full of students who left just before its share began" {
  first = Lesson { ..lesson_of(:rust, 40s, 2), length: 70s + each(0..10) * 100ms }
  timetable = [first, lesson_of(:loops, 130s + first.length, 2)]
  crowds = [crowd_of(:rust, 40s, 2, stay: first.length + 59.9s)]
  expect begun_on(scenario_of(sample_school([800, 800], timetable), crowds))
      .map(((_, host, _)) => host)
    == [0, 0, 0, 0]
}

// The first class's student leaves just as the last share begins. That's for the same course as a
// share that's already built, and for an earlier lesson.
test "a share that's waiting for a student to leave doesn't make another seem short of room" {
  timetable = [
    Lesson { ..lesson_of(:base, 30s, 1), length: 113.5s },
    lesson_of(:loops, 230s, 1),
    lesson_of(:loops, 231s, 1),
  ]

  school = sample_school([720, 670], timetable)
  day = scenario_of(school, [crowd_of(:base, 30s, 1, stay: 173.4s)])
  expect begun_on(day).map(((_, host, _)) => host) == [0, 0, 0]
}

// Twelve are booked on host 0, from 135 s. Host 1 has no room for rust, so walk-ins for that hold
// up host 0's builder for 5 s, and then for 4 s each.
fn class_behind(walk_ins: Int, second_host_mb: Megabytes) -> Scenario {
  var school = sample_school([2500, second_host_mb], [lesson_of(:loops, 200s, 12)])
  school.edit_value(value => value.timing.surge_s = 0s)
  scenario_of(school, [crowd_of(:rust, 150s, walk_ins), crowd_of(:loops, 200s, 12, stay: 1m)])
}

test "the seats that a host is too far behind for are prepared elsewhere, and no others" {
  (walk_ins, seats) = each((1, [13, 0]), (2, [13, 1]))
  (outcome, counts) = starts_on(class_behind(walk_ins, 720))
  expect outcome.visits.all((_, visit) => visit.arrived < 200s or visit.wait == 200ms)
  expect counts == seats and outcome.total_waste() == 0s
}

test "a host that's behind keeps the late seats that another has no room for" {
  (outcome, counts) = starts_on(class_behind(3, 720))
  expect counts == [13, 2] and outcome.total_waste() == 0s
  expect outcome.visits.count((_, visit) => visit.arrived == 200s and visit.wait != 200ms) == 1
}

test "a host that's behind keeps its whole share if no other can help" {
  day = class_behind(5, 100)
  expect begun_on(day) == List.filled(12, (135.5s, 0, :loops))
  expect ledger.run(day, :seating, 1).total_waste() == 0s
}

test "a late seat stays where it is if another host would be later still" {
  var day = class_behind(0, 720)
  day.crowds[0] = crowd_of(:rust, 186s, 2)
  expect ledger.run(day, :seating, 1).host_memory[1].peak_mb == 0
}

// It plans again at 162.5 s, and seven take it 37.5 s.
test "a host that comes back too late for its share takes what it can finish" {
  var day = class_with(Outage { host: 0, kind: :crash, from: 160s, until: 162s })
  day.school.edit_value(school => school.hosts[1].mb = 1020)
  (outcome, counts) = starts_on(day)
  expect outcome.is_prompt() and counts == [7, 8, 5]
}

// Host 0 comes back when host 1 has built all of the first class. Its share of the second begins
// while the first is still expected.
test "a share whose seats went elsewhere doesn't take a later share's sandboxes" {
  var school = sample_school([2000, 2000], [lesson_of(:loops, 200s, 4), lesson_of(:loops, 250s, 4)])
  school.edit_value(value => value.timing = Timing { prepare_s: 100s, specialize_s: 20s })
  crowds = [crowd_of(:loops, 200s, 4), crowd_of(:loops, 250s, 4)]
  day = scenario_of(school, crowds, [Outage { host: 0, kind: :crash, from: 50s, until: 140s }])
  (outcome, counts) = starts_on(day)
  expect outcome.is_prompt() and outcome.total_waste() == 0s
  expect counts == [4, 4] and begun_on(day).size == 8
}

// The host has room for 14, so it holds the first class and four of the second.
test "a host that's behind doesn't drop its sandboxes only to begin others" {
  var school = sample_school([1320], [lesson_of(:loops, 200s, 10), lesson_of(:loops, 230s, 30)])
  school.edit_value(value => value.timing.specialize_s = 10s)
  crash = Outage { host: 0, kind: :crash, from: 165s, until: 165s }
  begun = begun_on(scenario_of(school, [], [crash]))
  expect begun.count(((now, _, _)) => 165s < now < 190s) == 14
}

test "a share that isn't whole doesn't replace the sandboxes that its students have just taken" {
  var day = class_with(Outage { host: 0, kind: :crash, from: 50s, until: 119s })
  day.crowds = [crowd_of(:loops, 200.2s, 20, stay: 1m)]
  outcome = ledger.run(day, :seating, 1)
  expect outcome.is_prompt()
    and outcome.total_waste() == 0s
    and begun_on(day).all(((now, _, _)) => now < 200s)
}
