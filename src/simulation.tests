// Generated days, in which crowds, outages and a bad network all overlap. `ledger.run` audits each
// run and balances its books, and these tests look at the hosts themselves.
import ./catalog { Megabytes }
import ./ledger
import ./machine { Machine }
import ./messages { Ask }
import ./rack { Rack, Serial }
import ./samples {
  Kind, crowd_of, lesson_of, most_finished, sample_school, scenario_of, wanted_tops,
}
import ./scenario { NetworkSettings, OutageKind, Timing }
import ./demand

type Second = Int where 0 <= it <= 40
type Few = Int where 0 <= it <= 5
type Percent = Int where 0 <= it <= 60

table HostSize | mb: u16 {
  tiny         | 500
  small        | 800
  medium       | 1200
  large        | 2500
}

table Lag | max_delay: Duration {
  quick   | 100ms
  slow    | 700ms
  awful   | 4s
}

data CrowdPlan { kind: Kind, at: Second, students: Few, spread: Few, stay: Second }
data LessonPlan { kind: Kind, start: Second, booked: Few }
data OutagePlan { host: Few, kind: OutageKind, from: Second, length: Second }

// All of its faults are over after 80 s.
data Day {
  policy: Policy,
  hosts: [HostSize; 3],
  lessons: [LessonPlan; 3],
  crowds: [CrowdPlan; 3],
  outages: [OutagePlan?; 3],
  lag: Lag,
  loss_percent: Percent,
  repeat_percent: Percent,
  seed: u16,
  keep: Second?,  // In steps of 0.75 s, so that some are between two ticks.
}

fn Day.keep_time(self) -> Duration { (@keep else 0) * 750ms }

fn Day.scenario(self) -> Scenario {
  timetable = @lessons.map(plan => lesson_of(plan.kind, plan.start * 1s, plan.booked))
  var school = sample_school(
    @hosts.map(size => size.mb),
    timetable.sorted_by(lesson => lesson.start),
  ).into_owned()
  school.timing = Timing { prepare_s: 40s, specialize_s: 10s, grace_s: 5s, linger_s: 20s }
  school.timing.keep_s = @keep_time()
  school.max_delay = @lag.max_delay
  crowds = @crowds.map(plan => Crowd {
    course: plan.kind.id(),
    at: plan.at * 1s,
    students: plan.students,
    spread: plan.spread * 1s,
    stay: plan.stay * 1s,
  })

  outages = @outages.filter_map(maybe => {
    plan = try maybe
    until = (plan.from + plan.length) * 1s
    Outage { host: plan.host % 3, kind: plan.kind, from: plan.from * 1s, until }
  })

  network = NetworkSettings {
    max_delay_s: @lag.max_delay,
    loss_percent: @loss_percent,
    repeat_percent: @repeat_percent,
    faulty_until_s: 80s,
  }

  Scenario { school: Frozen.of(school), crowds, outages, network }
}

// Works out which layers a rack needs from the table of kinds, without the catalog.
fn plain_layers(rack: Rack) -> Set<LayerId> {
  var layers = Set<LayerId>()
  for _, sandbox in rack.sandboxes {
    var next: LayerId? = sandbox.top
    while next is some(layer) {
      layers.add(layer)
      next = Kind.all[layer].parent
    }
  }

  layers
}

fn plain_space_mb(rack: Rack) -> Int {
  50 * rack.sandboxes.size + plain_layers(rack).keys().sum(layer => Int(Kind.all[layer].size_mb))
}

test "at every tick, each host fits, and each sandbox has had one owner at most" (day: Day) {
  set_time_limit(120s)
  var simulation = Simulation.new(day.scenario(), day.policy, day.seed)
  var owners = Map<(HostId, Boot, Serial), Student>()
  while not simulation.is_over() {
    _ = simulation.step()
    for id, host in simulation.hosts {
      rack = host.machine.rack
      expect rack.used_mb() == plain_space_mb(rack) and rack.used_mb() <= day.hosts[id].mb
      for serial, sandbox in rack.sandboxes {
        if owners.get((id, host.boot, serial)) is some(owner) {
          expect sandbox.owner?.student == owner
        }

        if sandbox.owner is some(ticket) { owners[(id, host.boot, serial)] = ticket.student }
      }
    }
  }
}

// Returns the layers that a host has some of, going by what it would tell a student.
fn downloads_on(machine: Machine) -> List<Kind> {
  left = machine.student_load().download_left
  Kind.all.filter(kind => left[kind.id()] < kind.download_time)
}

// A sandbox may come and go within one tick, so the journal counts as well as the rack.
test "at every tick, kept layers fit, are counted, and haven't outlasted their time" (day: Day) {
  set_time_limit(120s)
  var simulation = Simulation.new(day.scenario(), day.policy, day.seed)
  var unneeded_since = Map<(HostId, LayerId), Duration>(), courses = Map<Student, LayerId>()
  while not simulation.is_over() {
    now = simulation.now
    for entry in simulation.step() {
      if entry is :arrived(request) { courses[request.student] = request.course }
      :at_host(id, _, event) = entry else continue
      top = match event {
        :begun(_, kind) | :readied(_, kind) | :specialized(_, kind) => kind
        :claimed(_, ticket) => courses[ticket.student]
        else => continue
      }

      for layer in simulation.school.layers.stack(top) { unneeded_since.swap_remove((id, layer)) }
    }

    for id, host in simulation.hosts {
      needed = plain_layers(host.machine.rack)
      for layer in needed { unneeded_since.swap_remove((id, layer)) }
      kept = downloads_on(host.machine).filter(kind => not needed.has(kind.id()))
      used_mb = plain_space_mb(host.machine.rack) + kept.sum(kind => Int(kind.size_mb))
      expect host.machine.used_mb() == used_mb and used_mb <= day.hosts[id].mb
      for kind in kept {
        expect now - unneeded_since.get_or_insert((id, kind.id()), now) < day.keep_time()
      }
    }
  }
}

type Room = Int where 400 <= it <= 900

// A sandbox may be for a booked course that it's the lower layers of, or for its own.
test "without trades, a host never prepares more than it could hold finished" (
  day: Day,
  rooms: [Room; 3],
) {
  set_time_limit(120s)
  var scenario = day.scenario()
  scenario.school.edit_value(school => {
    for id, edit host in school.hosts { host.mb = rooms[id] }
  })

  policy = each(Policy.timetable, Policy.adapt)
  booked = Set.of(day.lessons.map(lesson => lesson.kind))
  walk_ins = Set.of(day.crowds.filter(_ => policy == :adapt).map(crowd => crowd.kind))
  var simulation = Simulation.new(scenario, policy, day.seed)
  while not simulation.is_over() {
    _ = simulation.step()
    for id, host in simulation.hosts {
      tops = wanted_tops(host.machine)
      for top in Kind.all {
        courses = Kind.all.filter(kind => {
          (booked.has(kind) and (kind == top or kind.parent == top.id()))
            or (walk_ins.has(kind) and kind == top)
        })

        expect tops.count(each => each == top.id())
          <= courses.sum(kind => most_finished(kind, rooms[id]))
      }
    }
  }
}

type ClassSize = Int where 1 <= it <= 15

// The large host alone has the class ready on time.
test "whatever hosts are added, a booked class starts at once and nothing is wasted" (
  kind: Kind,
  students: ClassSize,
  added: [Room; 3],
) {
  set_time_limit(120s)
  school = sample_school([2500, added[0], added[1], added[2]], [lesson_of(kind, 2m, students)])
  day = scenario_of(school, [crowd_of(kind, 2m, students, stay: 1s)])
  outcome = ledger.run(day, each(Policy.timetable, Policy.adapt), 1)
  expect outcome.visits.all((_, visit) => visit.wait == 200ms) and outcome.total_waste() == 0s
}

test "every student is counted, and a seed repeats its run" (day: Day) {
  set_time_limit(120s)
  outcome = ledger.run(day.scenario(), day.policy, day.seed)
  expect outcome.visits.size == day.crowds.sum(crowd => Int(crowd.students))
  expect outcome == ledger.run(day.scenario(), day.policy, day.seed)
}

test "each student who's in a sandbox when its host crashes or is given up on counts once" (
  day: Day,
) {
  set_time_limit(120s)
  var scenario = day.scenario(), host_of = Map<Student, HostId>(), put_out = 0
  for edit crowd in scenario.crowds { crowd.stay += 20s }
  scenario.school.edit_value(school => school.timing.silence_s = each(5s, 1m))
  outcome = ledger.run_and_watch(scenario, day.policy, day.seed, (_, entry) => {
    match entry {
      :at_desk(:started(request, sandbox)) => host_of[request.student] = sandbox.host
      :left(student) => host_of.swap_remove(student)
      :crashed(lost) | :at_desk(:gave_up_on(lost)) => {
        put_out += host_of.count((_, host) => host == lost)
        host_of.retain((_, host) => host != lost)
      }
      else => {}
    }
  })

  expect outcome.interruptions == put_out
}

test "on a day with no faults, how long a node may be silent changes nothing" (day: Day) {
  set_time_limit(120s)
  var scenario = Day { ..day, loss_percent: 0, outages: [none; 3] }.scenario()
  usual = ledger.run(scenario, day.policy, day.seed)
  scenario.school.edit_value(school => school.timing.silence_s = each(1s, 1m))
  expect ledger.run(scenario, day.policy, day.seed) == usual
}

// One large host has room for every student, and needs under 100 s to build for them all.
test "once the faults are over, everyone who stays gets a sandbox" (day: Day) {
  set_time_limit(120s)
  var scenario = Day { ..day, hosts: [day.hosts[0], :large, day.hosts[2]] }.scenario()
  for edit crowd in scenario.crowds { crowd.stay = 200s }
  outcome = ledger.run(scenario, day.policy, day.seed)
  expect outcome.visits.all((_, visit) => visit.wait is not none)
  expect outcome.restart_waits.size == outcome.interruptions
}

test "once the faults are over and the students have left, nothing is left behind" (day: Day) {
  set_time_limit(120s)
  var simulation = Simulation.new(day.scenario(), day.policy, day.seed)
  while simulation.now < 2m + day.keep_time() { _ = simulation.step() }
  expect simulation.hosts.all(host => host.machine.used_mb() == 0)
}

// A host lets go of a sandbox when it next plans after its lesson's grace, or after a student has
// taken the seat in another sandbox.
fn expect_shares_kept(day: Day) {
  var scenario = day.scenario()
  scenario.school.edit_value(school => {
    for edit lesson in school.timetable { lesson.start += 25s }
  })

  var simulation = Simulation.new(scenario, :seating, day.seed), disturbed = List.filled(3, -1s)
  while not simulation.is_over() {
    now = simulation.now
    before = simulation.hosts.map(host => copy host.machine)
    for entry in simulation.step() {
      if entry is :at_host(id, _, :claimed(_, _)) | :crashed(id) { disturbed[id] = now }
    }

    ended = scenario.school.timetable.filter(lesson => 0s <= now - lesson.start - 5s < 1s)
    for id, host in simulation.hosts {
      for serial in before[id].reserved {
        was = before[id].rack.sandboxes[serial]
        if was.built == 0s
            or now - disturbed[id] < 1s
            or ended.any(lesson => lesson.course == was.top) {
          continue
        }

        expect host.machine.reserved.has(serial)
        kept = host.machine.rack.sandboxes[serial]
        expect kept.top == was.top and kept.built >= was.built
      }
    }
  }
}

test "under seating, no work on a share is lost but to a student or a crash" (day: Day) {
  set_time_limit(120s)
  expect_shares_kept(day)
}

// The third host comes back late, and its share takes a sandbox that has just been fetched.
test "a sandbox that a share took as it arrived isn't turned back into what was asked for" {
  crowd = CrowdPlan { kind: :python, at: 0, students: 0, spread: 0, stay: 0 }
  nobody = LessonPlan { kind: :rust, start: 0, booked: 0 }
  expect_shares_kept(Day {
    policy: :seating,
    hosts: [:tiny, :tiny, :medium],
    lessons: [LessonPlan { kind: :loops, start: 26, booked: 2 }, nobody, nobody],
    crowds: [
      crowd,
      CrowdPlan { ..crowd, kind: :base, students: 2 },
      CrowdPlan { ..crowd, students: 1, stay: 33 },
    ],
    outages: [OutagePlan { host: 2, kind: :crash, from: 0, length: 32 }, none, none],
    lag: :slow,
    loss_percent: 0,
    repeat_percent: 0,
    seed: 0,
    keep: none,
  })
}

// The quickest share takes 9 s, so no lesson before 19 s has one.
test "where no seat has a place, seating is the same as trade" (day: Day) {
  set_time_limit(120s)
  var scenario = day.scenario()
  scenario.school.edit_value(school => {
    for edit lesson in school.timetable { lesson.start = lesson.start / 3 }
  })

  expect ledger.run(scenario, :seating, day.seed) == ledger.run(scenario, :trade, day.seed)
}

test "under seating, a day of faults with time for shares leaves nobody out, and nothing behind" (
  day: Day,
) {
  set_time_limit(120s)
  var scenario = Day { ..day, hosts: [day.hosts[0], :large, day.hosts[2]] }.scenario()
  scenario.school.edit_value(school => {
    for edit lesson in school.timetable { lesson.start += 25s }
  })

  for edit crowd in scenario.crowds {
    crowd.at += 25s
    crowd.stay = 170s
  }

  expect ledger.run(scenario, :seating, day.seed).visits.all((_, visit) => visit.wait is not none)
  var simulation = Simulation.new(scenario, :seating, day.seed)
  while simulation.now < 250s + day.keep_time() { _ = simulation.step() }
  expect simulation.hosts.all(host => host.machine.used_mb() == 0)
}

type Load = Int where 1 <= it <= 20
type Lead = Int where 0 <= it <= 20

// A class is booked for 2 minutes in, and is prepared from 20 s. One host is out for a while, and
// is back by 30 s. Either way, the hosts then have time to build all of it from nothing between
// them.
data Comeback { has_third_host: Bool, away: Few, kind: OutageKind, back_before: Few, length: Lead }

fn Comeback.hosts(self) -> Int {
  if @has_third_host { 3 } else { 2 }
}

fn Comeback.scenario(self, students: Int) -> Scenario {
  var school = sample_school(List.filled(@hosts(), 9000), [lesson_of(:loops, 2m, students)])
  school.edit_value(value => value.timing = Timing { prepare_s: 100s, specialize_s: 15s })
  until = 30s - @back_before * 1s
  outage = Outage { host: @away % @hosts(), kind: @kind, from: until - @length * 1s, until }
  scenario_of(school, [crowd_of(:loops, 2m, students, stay: 1s)], [outage])
}

test "a class is on time if its hosts are back soon enough to build it between them" (
  comeback: Comeback,
  each_host: Load,
) {
  set_time_limit(120s)
  scenario = comeback.scenario(comeback.hosts() * each_host)
  outcome = ledger.run(scenario, each(Policy.timetable, Policy.adapt, Policy.trade), 1)
  expect outcome.visits.all((_, visit) => visit.wait == 200ms)
}

type Large = Int where 10 <= it <= 40

// The second host is away when the class is divided. The same day without it says whether the first
// would be on time, and it's looked at before the class is due, when any class is divided again.
test "a host that comes back gets part of a class just when that would be late without it" (
  kind: Kind,
  students: Large,
  specialize: Second,
  outage_kind: OutageKind,
) {
  set_time_limit(120s)
  var school = sample_school([9000, 9000], [lesson_of(kind, 2m, students)])
  school.edit_value(value => value.timing = Timing {
    prepare_s: 100s,
    specialize_s: specialize * 1s,
  })

  crowds = [crowd_of(kind, 2m, students, stay: 1s)]
  away = Outage { host: 1, kind: outage_kind, from: 10s, until: 1h }
  alone = ledger.run(scenario_of(school, crowds, [away]), :timetable, 1)

  day = scenario_of(school, crowds, [Outage { ..away, until: 22s }])
  var simulation = Simulation.new(day, :timetable, 1)
  while simulation.now < 1m { _ = simulation.step() }
  expect simulation.hosts[1].machine.rack.sandboxes.is_empty()
    == alone.visits.all((_, visit) => visit.wait == 200ms)
}

// Generated days seldom call for a move, so this one is built to. Two small hosts prepare a class
// that nobody comes to, and only the third has room for the course that walk-ins then want.
test "trades race with claims and crashes on a bad network, and break no rule" {
  var school = sample_school([720, 720, 3000], [lesson_of(:loops, 40s, 4)]).into_owned()
  school.timing.grace_s = 5s
  school.max_delay = 700ms
  crowds = [
    Crowd { course: Kind.charts.id(), at: 30s, students: 12, spread: 40s, stay: 2m },
    Crowd { course: Kind.loops.id(), at: 45s, students: 1, spread: 20s, stay: 2m },
  ]

  network = NetworkSettings {
    max_delay_s: 700ms,
    loss_percent: 20,
    repeat_percent: 50,
    faulty_until_s: 80s,
  }

  var moves = 0, dropped = 0s
  for seed in 0..200 {
    crash_at = 45s + 100ms * seed
    outages: List<Outage> = [
      Outage { host: 2, kind: :cut_off, from: 0s, until: 25s },
      Outage { host: seed % 3, kind: :crash, from: crash_at, until: crash_at },
    ]

    outcome =
      ledger.run(Scenario { school: Frozen.of(school), crowds, outages, network }, :trade, seed)
    expect outcome.visits.all((_, visit) => visit.wait is not none)
    moves += outcome.moves
    dropped += outcome.wasted.get(:dropped) else 0s
  }

  expect moves >= 100 and dropped > 0s
}

test "students come in order, all through their crowd's spread, and stay their time" (seed: Int) {
  late = Crowd { course: Kind.rust.id(), at: 30s, students: 200, spread: 10s, stay: 4.95s }
  stays = draw_stays([late, crowd_of(:loops, 1.01s, 1)], seed)
  expect stays.size == 201 and stays.map(stay => stay.arrives).is_sorted()
  expect stays[0] == Stay { course: Kind.loops.id(), arrives: 1.1s, leaves: 1.1s + 2m }
  expect 30s <= stays[1].arrives < 32s and 38s < stays[200].arrives <= 40s
  expect stays[1..].all(stay => stay.course == late.course and stay.leaves == stay.arrives + 5s)
}

test "the seed also decides what the network does" {
  var day = scenario_of(sample_school([2000]), [crowd_of(:loops, 10s, 20)])
  day.network.loss_percent = 30
  expect ledger.run(day, :cold, 1) != ledger.run(day, :cold, 2)
}

type Tenths = Int where 0 <= it <= 80
type Tight = Int where 450 <= it <= 1100

// A day without faults, on which three classes are booked. Two of its hosts are short of room.
data TradingDay {
  rooms: [Tight; 2],
  classes: [(Kind, Second, ClassSize); 3],
  do_come: Bool,
  specialize: Second,
  linger: Few,
  move: Tenths,
}

fn TradingDay.scenario(self) -> Scenario {
  timetable = @classes.map(((kind, start, booked)) => lesson_of(kind, 50s + start * 1s, booked))
  var school = sample_school([@rooms[0], 2000, @rooms[1]], timetable.sorted_by(each => each.start))
  school.edit_value(value => value.timing = Timing {
    specialize_s: @specialize * 1s,
    grace_s: 5s,
    linger_s: @linger * 1s,
    move_s: @move * 100ms,
  })

  crowds = timetable.map(each => crowd_of(Kind.all[each.course], each.start, each.booked, 10s))
  scenario_of(school, crowds.filter(_ => @do_come))
}

// A student may take the sandbox, or the room on either host. Once it's been sent, a later plan may
// fill its new host with other sandboxes. And a share doesn't wait for a move to a host that
// couldn't finish it.
fn expect_arrivals(day: TradingDay) {
  var simulation = Simulation.new(day.scenario(), each(Policy.trade, Policy.seating), 1)
  var asked = Set<Ask>(), awaited = List<Ask>(), sent = Set<SandboxId>()
  while not simulation.is_over() {
    now = simulation.now
    racks = simulation.hosts.map(host => copy host.machine.rack)
    entries = simulation.step()
    for host in simulation.hosts {
      for ask in host.trader.open_asks {
        if ask.stands_in is some(lesson) {
          kind = Kind.all[simulation.school.timetable[lesson].course]
          if most_finished(kind, racks[ask.asker].capacity_mb) == 0 { continue }
        }

        if asked.add(ask) and racks[ask.sandbox.host].is_waiting(ask.sandbox.serial) {
          awaited.push(ask)
        }
      }
    }

    for entry in entries {
      :at_host(host, boot, event) = entry else continue
      if event is :shipped(serial, _) { sent.add(SandboxId { host, boot, serial }) }
      if event is :landed(was, _) { awaited.retain(ask => ask.sandbox != was) }
    }

    awaited = awaited.filter(ask => {
      asker = simulation.hosts[ask.asker].machine
      has_student = [ask.asker, ask.sandbox.host].any(id => {
        simulation.hosts[id].machine.rack.sandboxes.any((_, each) => each.owner is not none)
      })

      coming = awaited.filter(each => each.asker == ask.asker).map(each => each.top)
      is_full = asker.rack.layers.space_mb(wanted_tops(asker) + coming) > asker.rack.capacity_mb
      not has_student and not (is_full and sent.has(ask.sandbox))
    })

    expect awaited.all(ask => now < ask.expires)
  }
}

test "on a day without faults, a sandbox that one host asks another for arrives" (day: TradingDay) {
  set_time_limit(120s)
  expect_arrivals(day)
}

// Since its last report, the third host has finished the second of its two sandboxes.
test "a share doesn't build on the sandbox that its host is to pass on" {
  expect_arrivals(TradingDay {
    rooms: [450, 750],
    classes: [(:charts, 0, 3), (:charts, 0, 3), (:charts, 0, 2)],
    do_come: false,
    specialize: 0,
    linger: 0,
    move: 0,
  })
}

// A host's builder is busy for as long as a move takes once it has begun that much afresh, and from
// then on a move is sooner. Under `seating`, the lesson is too early for most seats to have a
// share.
test "whatever the timing, what a host can't finish for a class is lost only while a move is slower" (
  kind: Kind,
  students: ClassSize,
  added: [Room; 3],
  specialize: Second,
  linger: Few,
  move: Tenths,
) {
  set_time_limit(120s)
  (policy, start) = each((Policy.trade, 70s), (Policy.seating, 30s))
  capacities: List<Megabytes> = [2500, added[0], added[1], added[2]]
  var school = sample_school(capacities, [lesson_of(kind, start, students)])
  school.edit_value(value => value.timing = Timing {
    specialize_s: specialize * 500ms,
    linger_s: linger * 1s,
    move_s: move * 100ms,
  })

  var simulation = Simulation.new(scenario_of(school, []), policy, 1), lost = 0s
  while simulation.now <= start {
    for entry in simulation.step() {
      if entry is :at_host(_, _, :wasted(_, time)) { lost += time }
    }
  }

  for id, host in simulation.hosts {
    built = host.machine.rack.sandboxes.map((_, sandbox) => sandbox.built).sorted().reversed()
    for at, time in built {
      if at >= most_finished(kind, capacities[id]) { lost += time }
    }
  }

  finishers = capacities.count(mb => most_finished(kind, mb) > 0)
  expect lost <= (move * 100ms + 200ms) * finishers
}

// Returns the work that a host has left for the waiting sandboxes of these kinds that it means to
// finish.
fn work_left(machine: Machine, tops: [LayerId]) -> Duration {
  var load = machine.student_load()
  before = load.time
  spares = machine.spares()
  for serial, sandbox in machine.rack.sandboxes {
    if sandbox.owner is none and not spares.has(serial) and tops.has(sandbox.top) {
      load.add(sandbox.top, sandbox.built)
    }
  }

  load.time - before
}

// Returns the kind of sandbox that each lesson calls for by the last plan, earliest lesson first.
fn tops_by_lesson(school: School, now: Duration) -> List<(Duration, LayerId)> {
  planned_at = messages.next_planning(now) - 1s
  school.timetable.filter_map(each => (each.start, try demand.top_needed(school, each, planned_at)))
}

// Two lessons may call for the same kind, so this asks only that the builder's time all goes to the
// kinds that the lessons up to some point call for, while any that only those call for is
// unfinished.
test "a host doesn't build for a later lesson while it has work left for an earlier one" (
  day: TradingDay,
) {
  set_time_limit(120s)
  scenario = TradingDay { ..day, do_come: false }.scenario()
  var simulation = Simulation.new(scenario, each(Policy.timetable, Policy.trade), 1)
  while not simulation.is_over() {
    tops = tops_by_lesson(scenario.school.value, simulation.now)
    for (start, _) in tops {
      earlier = tops.filter(each => each.0 <= start).map(each => each.1)
      only_earlier = earlier.filter(top => not tops.any(each => each.0 > start and each.1 == top))
      for host in simulation.hosts {
        if work_left(host.machine, only_earlier) < tick { continue }
        var after = copy host.machine, journal = Journal()
        after.work(tick, edit journal)
        expect work_left(after, earlier) == work_left(host.machine, earlier) - tick
      }
    }

    _ = simulation.step()
  }
}

// The later lessons take none of the first class's room or lower layers.
test "a class that would be on time still is when later lessons are added" (
  students: Large,
  later: [(Second, ClassSize); 3],
  hosts: Few,
) {
  set_time_limit(120s)
  first = lesson_of(:rust, 2m, students)
  others = later.map(((after, booked)) => {
    lesson_of(if booked % 2 == 0 { :loops } else { :charts }, 121s + after * 500ms, booked)
  })

  capacities = List.filled<Megabytes>(1 + hosts % 3, 9000)
  crowds = [crowd_of(:rust, 2m, students, stay: 1m)]
  policy = each(Policy.timetable, Policy.trade)
  alone = ledger.run(scenario_of(sample_school(capacities, [first]), crowds), policy, 1)
  school = sample_school(capacities, [first] + others.sorted_by(lesson => lesson.start))
  if alone.visits.all((_, visit) => visit.wait == 200ms) {
    expect ledger.run(scenario_of(school, crowds), policy, 1).visits == alone.visits
  }
}

// How many of a day's units each of its timings is.
data Pace { prepare: Second, specialize: Few, grace: Few, surge: Few, linger: Few, keep: Few }

// Returns the day on the default network, with `unit` between the times at which things can begin.
// Outages and visits stay short.
fn Day.stretched(self, unit: Duration, pace: Pace) -> Scenario {
  var day = Day { ..self, lag: :quick, loss_percent: 0, repeat_percent: 0 }.scenario()
  day.school.edit_value(school => {
    for edit lesson in school.timetable { lesson.start = unit * lesson.start.seconds() }
    school.timing = Timing {
      prepare_s: unit * pace.prepare,
      specialize_s: unit * pace.specialize,
      grace_s: unit * pace.grace,
      surge_s: unit * pace.surge,
      linger_s: unit * pace.linger,
      keep_s: unit * pace.keep,
    }
  })

  for edit crowd in day.crowds { crowd.at = unit * crowd.at.seconds() }
  for edit outage in day.outages {
    from = unit * outage.from.seconds()
    outage = Outage { ..outage, from, until: from + (outage.until - outage.from) }
  }

  day
}

// Any one wait that isn't skipped takes 10,000 steps.
test "time with nobody present, no work and no outage takes few steps, however long it is" (
  day: Day,
  pace: Pace,
) {
  set_time_limit(120s)
  scenario = day.stretched(1000.3s, pace)
  var simulation = Simulation.new(scenario, day.policy, day.seed), present = 0, idle_steps = 0
  while not simulation.is_over() {
    is_out = scenario.outages.any(outage => outage.covers(simulation.now))
    entries = simulation.step()
    present += entries.count(entry => entry is :arrived(_))
      - entries.count(entry => entry is :left(_))
    if present == 0 and not is_out and entries.is_empty() { idle_steps += 1 }
    expect idle_steps < 5000
  }
}

// Returns how many steps the run takes. After each lull, the plain run is given the same luck.
fn expect_as_plain(take skipping: Simulation) -> Int {
  var plain = copy skipping, steps = 0
  while not skipping.is_over() {
    steps += 1
    expect skipping.step() == plain.run_tick()
    used_mb = skipping.hosts.map(host => host.machine.used_mb())
    while plain.now < skipping.now {
      expect plain.run_tick().is_empty()
      expect plain.hosts.map(host => host.machine.used_mb()) == used_mb
      if plain.now == skipping.now { plain.network = skipping.network }
    }

    expect plain.hosts.map(host => copy host.machine)
      == skipping.hosts.map(host => copy host.machine)
  }

  expect skipping.now == skipping.end.round_down(tick) + tick
  steps
}

test "skipping lulls changes nothing that happens, and no host's memory at any tick" (
  day: Day,
  pace: Pace,
) {
  set_time_limit(120s)
  _ = expect_as_plain(Simulation.new(day.stretched(each(12.3s, 31s), pace), day.policy, day.seed))
}

// The first lesson has no share, and the second has one for two of its seats.
test "a lull is skipped even if two lessons swap their stand-ins at every plan" {
  start = each(1000s, 1001s)
  var school = sample_school([500, 500, 800], [lesson_of(:base, 0s, 1), lesson_of(:rust, start, 3)])
  school.edit_value(value => value.timing = Timing { prepare_s: start, grace_s: start })
  expect expect_as_plain(Simulation.new(scenario_of(school, []), :seating, 1)) < 2000
}

test "no time is skipped on a network that loses, repeats or holds up messages" {
  var day = scenario_of(sample_school([2000]), [crowd_of(:loops, 1m, 1)])
  day.network = each(
    NetworkSettings { loss_percent: 1 },
    NetworkSettings { repeat_percent: 1 },
    NetworkSettings { max_delay_s: 101ms },
  )

  var simulation = Simulation.new(day, :trade, 1)
  for _ in 0..500 { _ = simulation.step() }
  expect simulation.now == 50s
}
