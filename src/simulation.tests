// Generated days, in which crowds, outages and a bad network all overlap. `ledger.run` audits each
// run and balances its books, and these tests look at the hosts themselves.
import ./days { ClassSize, CrowdPlan, Day, Few, Large, LessonPlan, OutagePlan, Room, Second }
import ./ledger
import ./machine { Machine }
import ./rack { Rack, Serial }
import ./samples {
  Kind, crowd_of, lesson_of, most_finished, sample_school, scenario_of, wanted_tops,
}
import ./scenario { OutageKind, Timing }

// Works out which layers a rack needs from the table of kinds, without the catalog.
fn plain_layers(rack: Rack) -> Set<LayerId> {
  var layers = Set<LayerId>()
  for _, sandbox in rack.sandboxes {
    var next: LayerId? = sandbox.top
    while next is some(layer) {
      layers.add(layer)
      next = Kind.all[layer].parent
    }
  }

  layers
}

fn plain_space_mb(rack: Rack) -> Int {
  50 * rack.sandboxes.size + plain_layers(rack).keys().sum(layer => Int(Kind.all[layer].size_mb))
}

test "at every tick, each host fits, and each sandbox has had one owner at most" (day: Day) {
  set_time_limit(120s)
  var simulation = Simulation.new(day.scenario(), day.policy, day.seed)
  var owners = Map<(HostId, Boot, Serial), Student>()
  while not simulation.is_over() {
    _ = simulation.step()
    for id, host in simulation.hosts {
      rack = host.machine.rack
      expect rack.used_mb() == plain_space_mb(rack) and rack.used_mb() <= day.hosts[id].mb
      for serial, sandbox in rack.sandboxes {
        if owners.get((id, host.boot, serial)) is some(owner) {
          expect sandbox.owner?.student == owner
        }

        if sandbox.owner is some(ticket) { owners[(id, host.boot, serial)] = ticket.student }
      }
    }
  }
}

// Returns the layers that a host has some of, going by what it would tell a student.
fn downloads_on(machine: Machine) -> List<Kind> {
  left = machine.student_load().download_left
  Kind.all.filter(kind => left[kind.id()] < kind.download_time)
}

// A sandbox may come and go within one tick, so the journal counts as well as the rack.
test "at every tick, kept layers fit, are counted, and haven't outlasted their time" (day: Day) {
  set_time_limit(120s)
  var simulation = Simulation.new(day.scenario(), day.policy, day.seed)
  var unneeded_since = Map<(HostId, LayerId), Duration>(), courses = Map<Student, LayerId>()
  while not simulation.is_over() {
    now = simulation.now
    for entry in simulation.step() {
      if entry is :arrived(request) { courses[request.student] = request.course }
      :at_host(id, _, event) = entry else continue
      top = match event {
        :begun(_, kind) | :readied(_, kind) | :specialized(_, kind) => kind
        :claimed(_, ticket) => courses[ticket.student]
        else => continue
      }

      for layer in simulation.school.layers.stack(top) { unneeded_since.swap_remove((id, layer)) }
    }

    for id, host in simulation.hosts {
      needed = plain_layers(host.machine.rack)
      for layer in needed { unneeded_since.swap_remove((id, layer)) }
      kept = downloads_on(host.machine).filter(kind => not needed.has(kind.id()))
      used_mb = plain_space_mb(host.machine.rack) + kept.sum(kind => Int(kind.size_mb))
      expect host.machine.used_mb() == used_mb and used_mb <= day.hosts[id].mb
      for kind in kept {
        expect now - unneeded_since.get_or_insert((id, kind.id()), now) < day.keep_time()
      }
    }
  }
}

// A sandbox may be for a booked course that it's the lower layers of, or for its own.
test "without trades, a host never prepares more than it could hold finished" (
  day: Day,
  rooms: [Room; 3],
) {
  set_time_limit(120s)
  var scenario = day.scenario()
  scenario.school.edit_value(school => {
    for id, edit host in school.hosts { host.mb = rooms[id] }
  })

  policy = each(Policy.timetable, Policy.adapt)
  booked = Set.of(day.lessons.map(lesson => lesson.kind))
  walk_ins = Set.of(day.crowds.filter(_ => policy == :adapt).map(crowd => crowd.kind))
  var simulation = Simulation.new(scenario, policy, day.seed)
  while not simulation.is_over() {
    _ = simulation.step()
    for id, host in simulation.hosts {
      tops = wanted_tops(host.machine)
      for top in Kind.all {
        courses = Kind.all.filter(kind => {
          (booked.has(kind) and (kind == top or kind.parent == top.id()))
            or (walk_ins.has(kind) and kind == top)
        })

        expect tops.count(each => each == top.id())
          <= courses.sum(kind => most_finished(kind, rooms[id]))
      }
    }
  }
}

// The large host alone has the class ready on time.
test "whatever hosts are added, a booked class starts at once and nothing is wasted" (
  kind: Kind,
  students: ClassSize,
  added: [Room; 3],
) {
  set_time_limit(120s)
  school = sample_school([2500, added[0], added[1], added[2]], [lesson_of(kind, 2m, students)])
  day = scenario_of(school, [crowd_of(kind, 2m, students, stay: 1s)])
  outcome = ledger.run(day, each(Policy.timetable, Policy.adapt), 1)
  expect outcome.visits.all((_, visit) => visit.wait == 200ms) and outcome.total_waste() == 0s
}

test "every student is counted, and a seed repeats its run" (day: Day) {
  set_time_limit(120s)
  outcome = ledger.run(day.scenario(), day.policy, day.seed)
  expect outcome.visits.size == day.crowds.sum(crowd => Int(crowd.students))
  expect outcome == ledger.run(day.scenario(), day.policy, day.seed)
}

test "each student who's in a sandbox when its host crashes or is given up on counts once" (
  day: Day,
) {
  set_time_limit(120s)
  var scenario = day.scenario(), host_of = Map<Student, HostId>(), put_out = 0
  for edit crowd in scenario.crowds { crowd.stay += 20s }
  scenario.school.edit_value(school => school.timing.silence_s = each(5s, 1m))
  outcome = ledger.run_and_watch(scenario, day.policy, day.seed, (_, entry) => {
    match entry {
      :at_desk(:started(request, sandbox)) => host_of[request.student] = sandbox.host
      :left(student) => host_of.swap_remove(student)
      :crashed(lost) | :at_desk(:gave_up_on(lost)) => {
        put_out += host_of.count((_, host) => host == lost)
        host_of.retain((_, host) => host != lost)
      }
      else => {}
    }
  })

  expect outcome.interruptions == put_out
}

test "on a day with no faults, how long a node may be silent changes nothing" (day: Day) {
  set_time_limit(120s)
  var scenario = Day { ..day, loss_percent: 0, outages: [none; 3] }.scenario()
  usual = ledger.run(scenario, day.policy, day.seed)
  scenario.school.edit_value(school => school.timing.silence_s = each(1s, 1m))
  expect ledger.run(scenario, day.policy, day.seed) == usual
}

// One large host has room for every student, and needs under 100 s to build for them all.
test "once the faults are over, everyone who stays gets a sandbox" (day: Day) {
  set_time_limit(120s)
  var scenario = Day { ..day, hosts: [day.hosts[0], :large, day.hosts[2]] }.scenario()
  for edit crowd in scenario.crowds { crowd.stay = 200s }
  outcome = ledger.run(scenario, day.policy, day.seed)
  expect outcome.visits.all((_, visit) => visit.wait is not none)
  expect outcome.restart_waits.size == outcome.interruptions
}

test "once the faults are over and the students have left, nothing is left behind" (day: Day) {
  set_time_limit(120s)
  var simulation = Simulation.new(day.scenario(), day.policy, day.seed)
  while simulation.now < 2m + day.keep_time() { _ = simulation.step() }
  expect simulation.hosts.all(host => host.machine.used_mb() == 0)
}

// A host lets go of a sandbox when it next plans after its lesson's grace, or after a student has
// taken the seat in another sandbox.
fn expect_shares_kept(day: Day) {
  var scenario = day.scenario()
  scenario.school.edit_value(school => {
    for edit lesson in school.timetable { lesson.start += 25s }
  })

  var simulation = Simulation.new(scenario, :seating, day.seed), disturbed = List.filled(3, -1s)
  while not simulation.is_over() {
    now = simulation.now
    before = simulation.hosts.map(host => copy host.machine)
    for entry in simulation.step() {
      if entry is :at_host(id, _, :claimed(_, _)) | :crashed(id) { disturbed[id] = now }
    }

    ended = scenario.school.timetable.filter(lesson => 0s <= now - lesson.start - 5s < 1s)
    for id, host in simulation.hosts {
      for serial in before[id].reserved {
        was = before[id].rack.sandboxes[serial]
        if was.built == 0s
            or now - disturbed[id] < 1s
            or ended.any(lesson => lesson.course == was.top) {
          continue
        }

        expect host.machine.reserved.has(serial)
        kept = host.machine.rack.sandboxes[serial]
        expect kept.top == was.top and kept.built >= was.built
      }
    }
  }
}

test "under seating, no work on a share is lost but to a student or a crash" (day: Day) {
  set_time_limit(120s)
  expect_shares_kept(day)
}

// The third host comes back late, and its share takes a sandbox that has just been fetched.
test "a sandbox that a share took as it arrived isn't turned back into what was asked for" {
  crowd = CrowdPlan { kind: :python, at: 0, students: 0, spread: 0, stay: 0 }
  nobody = LessonPlan { kind: :rust, start: 0, booked: 0 }
  expect_shares_kept(Day {
    policy: :seating,
    hosts: [:tiny, :tiny, :medium],
    lessons: [LessonPlan { kind: :loops, start: 26, booked: 2 }, nobody, nobody],
    crowds: [
      crowd,
      CrowdPlan { ..crowd, kind: :base, students: 2 },
      CrowdPlan { ..crowd, students: 1, stay: 33 },
    ],
    outages: [OutagePlan { host: 2, kind: :crash, from: 0, length: 32 }, none, none],
    lag: :slow,
    loss_percent: 0,
    repeat_percent: 0,
    seed: 0,
    keep: none,
  })
}

// The quickest share takes 9 s, so no lesson before 19 s has one.
test "where no seat has a place, seating is the same as trade" (day: Day) {
  set_time_limit(120s)
  var scenario = day.scenario()
  scenario.school.edit_value(school => {
    for edit lesson in school.timetable { lesson.start = lesson.start / 3 }
  })

  expect ledger.run(scenario, :seating, day.seed) == ledger.run(scenario, :trade, day.seed)
}

test "under seating, a day of faults with time for shares leaves nobody out, and nothing behind" (
  day: Day,
) {
  set_time_limit(120s)
  var scenario = Day { ..day, hosts: [day.hosts[0], :large, day.hosts[2]] }.scenario()
  scenario.school.edit_value(school => {
    for edit lesson in school.timetable { lesson.start += 25s }
  })

  for edit crowd in scenario.crowds {
    crowd.at += 25s
    crowd.stay = 170s
  }

  expect ledger.run(scenario, :seating, day.seed).visits.all((_, visit) => visit.wait is not none)
  var simulation = Simulation.new(scenario, :seating, day.seed)
  while simulation.now < 250s + day.keep_time() { _ = simulation.step() }
  expect simulation.hosts.all(host => host.machine.used_mb() == 0)
}

type PerHost = Int where 1 <= it <= 20
type Lead = Int where 0 <= it <= 20

// A class is booked for 2 minutes in, and is prepared from 20 s. One host is out for a while, and
// is back by 30 s. Either way, the hosts then have time to build all of it from nothing between
// them.
data Comeback { has_third_host: Bool, away: Few, kind: OutageKind, back_before: Few, length: Lead }

fn Comeback.hosts(self) -> Int {
  if @has_third_host { 3 } else { 2 }
}

fn Comeback.scenario(self, students: Int) -> Scenario {
  var school = sample_school(List.filled(@hosts(), 9000), [lesson_of(:loops, 2m, students)])
  school.edit_value(value => value.timing = Timing { prepare_s: 100s, specialize_s: 15s })
  until = 30s - @back_before * 1s
  outage = Outage { host: @away % @hosts(), kind: @kind, from: until - @length * 1s, until }
  scenario_of(school, [crowd_of(:loops, 2m, students, stay: 1s)], [outage])
}

test "a class is on time if its hosts are back soon enough to build it between them" (
  comeback: Comeback,
  each_host: PerHost,
) {
  set_time_limit(120s)
  scenario = comeback.scenario(comeback.hosts() * each_host)
  outcome = ledger.run(scenario, each(Policy.timetable, Policy.adapt, Policy.trade), 1)
  expect outcome.visits.all((_, visit) => visit.wait == 200ms)
}

// The second host is away when the class is divided. The same day without it says whether the first
// would be on time, and it's looked at before the class is due, when any class is divided again.
test "a host that comes back gets part of a class just when that would be late without it" (
  kind: Kind,
  students: Large,
  specialize: Second,
  outage_kind: OutageKind,
) {
  set_time_limit(120s)
  var school = sample_school([9000, 9000], [lesson_of(kind, 2m, students)])
  school.edit_value(value => value.timing = Timing {
    prepare_s: 100s,
    specialize_s: specialize * 1s,
  })

  crowds = [crowd_of(kind, 2m, students, stay: 1s)]
  away = Outage { host: 1, kind: outage_kind, from: 10s, until: 1h }
  alone = ledger.run(scenario_of(school, crowds, [away]), :timetable, 1)

  day = scenario_of(school, crowds, [Outage { ..away, until: 22s }])
  var simulation = Simulation.new(day, :timetable, 1)
  while simulation.now < 1m { _ = simulation.step() }
  expect simulation.hosts[1].machine.rack.sandboxes.is_empty()
    == alone.visits.all((_, visit) => visit.wait == 200ms)
}

test "students come in order, all through their crowd's spread, and stay their time" (seed: Int) {
  late = Crowd { course: Kind.rust.id(), at: 30s, students: 200, spread: 10s, stay: 4.95s }
  stays = draw_stays([late, crowd_of(:loops, 1.01s, 1)], seed)
  expect stays.size == 201 and stays.map(stay => stay.arrives).is_sorted()
  expect stays[0] == Stay { course: Kind.loops.id(), arrives: 1.1s, leaves: 1.1s + 2m }
  expect 30s <= stays[1].arrives < 32s and 38s < stays[200].arrives <= 40s
  expect stays[1..].all(stay => stay.course == late.course and stay.leaves == stay.arrives + 5s)
}

test "the seed also decides what the network does" {
  var day = scenario_of(sample_school([2000]), [crowd_of(:loops, 10s, 20)])
  day.network.loss_percent = 30
  expect ledger.run(day, :cold, 1) != ledger.run(day, :cold, 2)
}
