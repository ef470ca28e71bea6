// Whole runs, small enough to work out by hand. A claim and its answer take 200 ms between them.
import runtime
import sim
import tasks
import ./catalog { Layer }
import ./scenario { Headcount, NetworkSettings, Outage, OutageKind }
import ./samples {
  Kind, crowd_of, lesson_of, sample_catalog, sample_school, scenario_of, ticket_of,
}

fn Outcome.waits(self) -> List<Duration> { @visits.filter_map((_, visit) => visit.wait) }

test "on a cold host, students wait for the downloads and for each other" {
  outcome = run(scenario_of(sample_school([2000]), [crowd_of(:loops, 10s, 3)]), :cold, 1)
  expect outcome.waits() == [16.7s, 20.2s, 23.7s]
  expect outcome.worked == 13s + 3 * 3.5s and outcome.used == outcome.worked
  expect outcome.memory.peak_mb == 620 + 3 * 50
}

test "a late student goes to the host that has the layers" {
  crowds = [crowd_of(:rust, 1s, 1), crowd_of(:loops, 2s, 1), crowd_of(:loops, 1m, 1)]
  outcome = run(scenario_of(sample_school([2000, 2000]), crowds), :cold, 1)
  expect outcome.waits() == [17.2s, 16.7s, 3.7s]
  expect outcome.host_memory.map(memory => memory.peak_mb) == [750, 720]
}

// The last student needs only the download that's under way on elm, and not the setup behind it.
test "a student who needs no setup goes to the host that's downloading their course" {
  day = scenario.parse("""
    \{
      "sandbox_mb": 1,
      "layers": [
        \{"name": "quick", "mb": 1, "download_s": 0, "setup_s": 20},
        \{"name": "files", "mb": 1, "download_s": 5, "setup_s": 0},
        \{"name": "slow", "mb": 1, "download_s": 0, "setup_s": 100}
      ],
      "hosts": [\{"name": "ash", "mb": 10}, \{"name": "elm", "mb": 10}],
      "arrivals": [
        \{"course": "quick", "at_s": 1, "students": 1, "spread_s": 0},
        \{"course": "files", "at_s": 1, "students": 1, "spread_s": 0},
        \{"course": "slow", "at_s": 1, "students": 1, "spread_s": 0},
        \{"course": "files", "at_s": 2, "students": 1, "spread_s": 0}
      ]
    }
    """)

  expect run(day, :cold, 1).waits() == [20.2s, 5.2s, 105.2s, 4.2s]
}

test "a student waits for room, and gets a new sandbox and not the last student's" {
  crowds = [crowd_of(:loops, 1s, 1, stay: 29s), crowd_of(:loops, 2s, 1)]
  outcome = run(scenario_of(sample_school([700]), crowds), :cold, 1)
  expect outcome.waits() == [16.7s, 28s + 200ms + 16.7s]
  expect outcome.worked == 2 * 16.5s
}

test "work for a student who gives up is wasted" {
  outcome = run(scenario_of(sample_school([2000]), [crowd_of(:loops, 1s, 1, stay: 5s)]), :cold, 1)
  expect outcome.visits.size == 1 and outcome.waits().is_empty()
  expect outcome.wasted.get(:abandoned) == 5s and outcome.used == 0s
}

test "a download is used if anyone ran on it, but not if they ran on an earlier copy" {
  school = sample_school([2000])

  // The second student leaves just as their sandbox is finished.
  crowds = [crowd_of(:loops, 1s, 1, stay: 29s), crowd_of(:loops, 20s, 1, stay: 3.6s)]
  shared = run(scenario_of(school, crowds), :cold, 1)
  expect shared.used == 16.5s and shared.wasted.get(:abandoned) == 3.5s

  // This time, the first student's layers are gone by then.
  later = [crowds[0], crowd_of(:loops, 1m, 1, stay: 16.6s)]
  separate = run(scenario_of(school, later), :cold, 1)
  expect separate.used == 16.5s and separate.wasted.get(:abandoned) == 16.5s
}

fn keeping(keep_s: Duration, take day: Scenario) -> Scenario {
  day.school.edit_value(school => school.timing.keep_s = keep_s)
  day
}

// The first student's sandbox is destroyed at 30.1 s, and a claim takes 0.1 s to arrive.
test "a layer is kept until its time, rounded up to a tick, has passed" {
  (keep_s, gone_at) = each((10s, 40.1s), (10.01s, 40.2s), (9.95s, 40.1s), (101ms, 30.3s))
  (early, wait) = each((200ms, 3.7s), (100ms, 16.7s))
  crowds = [crowd_of(:loops, 1s, 1, stay: 29s), crowd_of(:loops, gone_at - early, 1)]
  day = keeping(keep_s, scenario_of(sample_school([2000]), crowds))
  expect run(day, :cold, 1).waits() == [16.7s, wait]
}

test "every policy keeps layers, and a run doesn't wait for them to go" {
  crowds = [crowd_of(:loops, 1s, 1, stay: 29s), crowd_of(:loops, 5m, 1)]
  day = scenario_of(sample_school([2000]), crowds)
  policy = each(Policy.all)
  outcome = run(keeping(168h, day), policy, 1)
  expect outcome.waits() == [16.7s, 3.7s] and outcome.ticks == run(day, policy, 1).ticks
}

test "a layer that takes no time to download isn't kept" {
  var layers = Catalog.new(50)
  layers.add(Layer { name: "base", size_mb: 400, download_time: 0s, setup_time: 1s }, none)
  var day = scenario_of(sample_school([2000]), [crowd_of(:base, 1s, 1, stay: 29s)])
  day.school.edit_value(school => school.layers = Frozen.of(layers))
  expect run(keeping(1m, day), :cold, 1) == run(day, :cold, 1)
}

test "a kept layer that nobody ran on is wasted as its last sandbox was, however it goes" {
  crash = Outage { host: 0, kind: :crash, from: 30s, until: 30s }
  crowds = [crowd_of(:loops, 1s, 1, stay: 14s), crowd_of(:loops, 16s, 1, stay: 1s)]
  school = sample_school([2000], [lesson_of(:loops, 1m, 0)])
  day = scenario_of(school, crowds, [crash][..each(0, 1)])
  outcome = run(keeping(each(20s, 1h), day), :cold, 1)
  expect outcome.worked == 13s + 2 * 1s and outcome.wasted.get(:abandoned) == outcome.worked
}

test "kept layers don't keep a student out, or overfill their host" {
  crowds = [crowd_of(:loops, 1s, 1, stay: 29s), crowd_of(:rust, 40s, 1)]
  outcome = run(keeping(1h, scenario_of(sample_school([780]), crowds)), :cold, 1)
  expect outcome.waits() == [16.7s, 9.2s] and outcome.memory.peak_mb == 750 + 20
}

test "a plan gives a class to the host that has kept its layers" {
  school = sample_school([2000, 2000], [lesson_of(:loops, 10m, 2)])
  crowds = [crowd_of(:base, 1s, 1), crowd_of(:loops, 1s, 1), crowd_of(:loops, 10m, 2)]
  outcome = run(keeping(1h, scenario_of(school, crowds)), :timetable, 1)
  expect outcome.worked == 9s + 16.5s + 2 * 3.5s and outcome.host_memory[0].peak_mb == 450
}

test "a course that fits on no host never starts" {
  outcome = run(scenario_of(sample_school([600]), [crowd_of(:loops, 1s, 2)]), :cold, 1)
  expect outcome.visits.size == 2 and outcome.waits().is_empty() and outcome.worked == 0s
}

fn run_with_outage(kind: OutageKind, from: Duration, until: Duration) -> Outcome {
  outage = Outage { host: 0, kind, from, until }
  run(scenario_of(sample_school([2000, 2000]), [crowd_of(:loops, 10s, 1)], [outage]), :cold, 1)
}

test "a lost claim is sent again" {
  var day = scenario_of(sample_school([2000, 2000]), [crowd_of(:loops, 10s, 1)])
  day.outages = [Outage { host: 0, kind: :cut_off, from: 10s, until: 10.5s }]
  outcome = run(day, :cold, 1)
  expect outcome.lost_claims == 2 and outcome.waits() == [400ms + 16.7s]
  expect outcome.total_waste() == 0s
}

// The last report arrives at 14.1 s, and the desk gives up on the host 5.2 s later.
test "a student whose host crashes during preparation is sent to another" {
  outcome = run_with_outage(:crash, 15s, 1h)
  expect outcome.waits() == [9.3s + 16.7s] and outcome.interruptions == 0
  expect outcome.wasted.get(:crashed) == 4.8s
}

test "a student whose host crashes during the lesson restarts" {
  outcome = run_with_outage(:crash, 60s, 1h)
  expect outcome.waits() == [16.7s] and outcome.restart_waits == [5.3s + 16.7s]
  expect outcome.total_waste() == 0s
}

// The sandbox is ready at 26.6 s, and the desk hears of that at 26.7 s.
test "a student can't start in a sandbox that crashed while its report was on the way" {
  outcome = run_with_outage(:crash, 26.7s, 1h)
  expect outcome.waits() == [21.9s + 16.7s] and outcome.interruptions == 0
  expect outcome.restart_waits.is_empty() and outcome.wasted.get(:crashed) == 16.5s
}

test "a crash is noticed even if the host is back at once" {
  expect run_with_outage(:crash, 60s, 60s).restart_waits == [1.1s + 16.7s]
}

test "a host's second crash is noticed too, and its sandboxes get new ids" {
  crashes = [60s, 90s].map(at => Outage { host: 0, kind: :crash, from: at, until: at })
  outcome = run(scenario_of(sample_school([2000]), [crowd_of(:loops, 10s, 1)], crashes), :cold, 1)
  expect outcome.restart_waits == [1.1s + 16.7s, 1.1s + 16.7s]
}

test "a crash between two ticks happens at the next" {
  expect run_with_outage(:crash, 59.95s, 59.95s).restart_waits == [1.1s + 16.7s]
}

test "a sandbox that was finished out of reach is destroyed, and not handed out" {
  outcome = run_with_outage(:cut_off, 15s, 40s)
  expect outcome.waits() == [9.3s + 16.7s] and outcome.interruptions == 0
  expect outcome.wasted.get(:abandoned) == 13s + 3.5s
}

test "a short silence interrupts nobody" {
  expect run_with_outage(:cut_off, 60s, 63s).interruptions == 0
}

test "a patient desk waits out a longer silence" {
  var school = sample_school([2000, 2000]).into_owned()
  school.timing.silence_s = 30s
  outage = Outage { host: 0, kind: :cut_off, from: 60s, until: 80s }
  day = scenario_of(Frozen.of(school), [crowd_of(:loops, 10s, 1)], [outage])
  expect run(day, :cold, 1).interruptions == 0
    and run_with_outage(:cut_off, 60s, 80s).interruptions == 1
}

test "a crash interrupts a student even if they leave before the desk notices it" {
  var school = sample_school([2000, 2000])
  school.edit_value(value => value.timing.silence_s = 10m)
  crash = Outage { host: 0, kind: :crash, from: 60s, until: 1h }
  outcome = run(scenario_of(school, [crowd_of(:loops, 10s, 1)], [crash]), :cold, 1)
  expect outcome.interruptions == 1 and outcome.restart_waits.is_empty()
}

test "repeated messages change nothing" {
  var day = scenario_of(sample_school([2000]), [crowd_of(:loops, 10s, 3)])
  day.network = NetworkSettings { repeat_percent: 100 }
  outcome = run(day, :cold, 1)
  expect outcome.waits().sorted() == [16.7s, 20.2s, 23.7s] and outcome.total_waste() == 0s
}

// Ten are booked for 5 minutes in, on two hosts.
fn booked_class(students: Headcount, outages: [Outage] = []) -> Scenario {
  school = sample_school([2000, 2000], [lesson_of(:loops, 5m, 10)])
  scenario_of(school, [crowd_of(:loops, 5m, students, stay: 5m)], outages)
}

test "a booked class starts at once, and nothing is built twice" {
  outcome = run(booked_class(10), :timetable, 1)
  expect outcome.waits() == List.filled(10, 200ms)
  expect outcome.worked == 2 * 13s + 10 * 3.5s and outcome.total_waste() == 0s
  expect outcome.host_memory.map(memory => memory.peak_mb) == [620 + 5 * 50, 620 + 5 * 50]
}

test "a class that's on time isn't taken for walk-ins, even if no latecomers are expected" {
  var day = booked_class(10)
  day.school.edit_value(school => school.timing.grace_s = 0s)
  expect run(day, :adapt, 1).total_waste() == 0s
}

test "the sandboxes of students who don't come are wasted" {
  outcome = run(booked_class(7), :timetable, 1)
  expect outcome.wasted.get(:unclaimed) == 3 * 3.5s and outcome.total_waste() == 3 * 3.5s
}

test "what's still waiting when the run ends was never claimed" {
  outcome = run(booked_class(0), :timetable, 1)
  expect outcome.worked == 2 * 13s + 10 * 3.5s and outcome.wasted.get(:unclaimed) == outcome.worked
}

test "a run outlasts the last student and the last lesson by 5 s and a delay" {
  school = sample_school([2000], [lesson_of(:loops, 30s, 0), lesson_of(:loops, 1m, 1)])
  expect run(scenario_of(school, []), :cold, 1).ticks == (2m + 5.1s) / 100ms + 1
  expect run(scenario_of(school, [crowd_of(:loops, 1m, 1)]), :cold, 1).ticks
    == (3m + 5.1s) / 100ms + 1
}

test "a patient desk doesn't lower the mean memory" {
  var day = booked_class(10)
  usual = run(day, :timetable, 1)
  day.school.edit_value(school => school.timing.silence_s = 1h)
  patient = run(day, :timetable, 1)
  expect patient.memory.total_mb / patient.ticks == usual.memory.total_mb / usual.ticks
}

test "a host takes over the part of one that crashed before the lesson" {
  crash = Outage { host: 0, kind: :crash, from: 250s, until: 1h }
  outcome = run(booked_class(10, [crash]), :timetable, 1)
  expect outcome.waits() == List.filled(10, 200ms)
  expect outcome.wasted.get(:crashed) == 13s + 5 * 3.5s
}

// The host has room for the files of either course, and not both.
test "a missed class's sandboxes become the next class's, even on a full host" {
  var school = sample_school([800], [lesson_of(:loops, 1m, 2), lesson_of(:charts, 170s, 2)])
  school.edit_value(value => value.timing.prepare_s = 1m)
  outcome = run(scenario_of(school, [crowd_of(:charts, 170s, 2)]), :timetable, 1)
  expect outcome.waits() == [200ms, 200ms] and outcome.wasted.get(:undone) == 2 * 500ms
}

test "a host that's cut off doesn't prepare the whole timetable" {
  outage = Outage { host: 0, kind: :cut_off, from: 2s, until: 1h }
  outcome = run(booked_class(10, [outage]), :timetable, 1)
  expect outcome.waits() == List.filled(10, 200ms)
    and outcome.host_memory[0].peak_mb == 600 + 5 * 50
}

test "after a wave of walk-ins, hosts have sandboxes ready for the next" {
  crowds = [crowd_of(:rust, 10s, 1), crowd_of(:rust, 1m, 2), crowd_of(:rust, 78s, 2)]
  day = scenario_of(sample_school([2000]), crowds)
  expect run(day, :timetable, 1).waits()[3..].sorted() == [4.2s, 8.2s]
  expect run(day, :adapt, 1).waits()[3..] == [200ms, 200ms]
}

// Nobody comes to a class that host 0 prepared, and it has no room for the files of `charts`. Then
// two waves of walk-ins want that course, which host 1 can run.
fn missed_class() -> Scenario {
  school = sample_school([720, 2000], [lesson_of(:loops, 1m, 2)])
  crowds = [
    crowd_of(:charts, 0s, 1, stay: 5m),
    crowd_of(:charts, 130s, 3),
    crowd_of(:charts, 145s, 3),
  ]

  scenario_of(school, crowds, [Outage { host: 1, kind: :cut_off, from: 0s, until: 30s }])
}

test "trading turns a missed class's sandboxes into a surprise class's" {
  adapted = run(missed_class(), :adapt, 1)
  traded = run(missed_class(), :trade, 1)
  expect adapted.moves == 0 and traded.moves == 2
  expect adapted.worked - traded.worked == 2 * 3s
  expect adapted.total_waste() - traded.total_waste() >= 2 * 3s
}

test "a move takes the scenario's time for one, and a message's" {
  var day = missed_class()
  move_s = each(500ms, 2s)
  day.school.edit_value(school => school.timing.move_s = move_s)
  var shipped = List<Duration>(), landed = List<Duration>()
  _ = run_and_watch(day, :trade, 1, (now, entry) => {
    if entry is :at_host(_, _, :shipped(_, _)) { shipped.push(now) }
    if entry is :at_host(_, _, :landed(_, _)) { landed.push(now) }
  })

  expect shipped.size == 2 and landed == shipped.map(time => time + move_s + 100ms)
}

// The nodes never break a rule, so this makes up a run. Returns why the ledger stopped it, if it
// did.
fn panic_from(events: [Event]) -> Text? {
  sim.allow_panics(1)
  tasks.isolated(() => {
    var ledger = Ledger { layers: sample_catalog(), outcome: Outcome { host_memory: [] } }
    for event in events { ledger.record(5s, :at_host(0, 0, event)) }
    _ = ledger.settle()
  }) catch _ {
    return runtime.last_stop()?.message
  }

  none
}

test "a broken rule stops the run" {
  expect panic_from([:claimed(0, ticket_of(1)), :claimed(1, ticket_of(2))]) is none
  expect panic_from([:claimed(0, ticket_of(1)), :claimed(0, ticket_of(2))])
    == `a rule was broken at {now}: {violation}`
}

test "work that's missing from the books, or in them twice, stops the run" {
  wasted: Event = :wasted(:unclaimed, 1s)
  expect panic_from([:worked(1s), wasted]) is none
  expect panic_from([:worked(1s)]) == "the ledger doesn't balance"
  expect panic_from([:worked(1s), wasted, wasted]) == "the ledger doesn't balance"
}

// Returns the work that each host throws away on this day, in the second from `from`.
fn lost_in_second(day: Str, from: Duration) -> List<Duration> {
  scenario = scenario.parse(day)
  var lost = List.filled(scenario.school.hosts.size, 0s)
  _ = run_and_watch(scenario, :timetable, 1, (now, entry) => {
    if from <= now < from + 1s
        and entry is :at_host(host, _, :wasted(_, time) | :dropped_layer(_, time, _)) {
      lost[host] += time
    }
  })

  lost
}

// Birch is full, and has started on its last sandbox since its report.
test "when a host comes back, a full one keeps its finished sandboxes" {
  day = """
    \{
      "sandbox_mb": 100,
      "layers": [
        \{"name": "linux", "mb": 500, "download_s": 8, "setup_s": 1},
        \{"name": "node", "on": "linux", "mb": 250, "download_s": 4, "setup_s": 2},
        \{"name": "web", "on": "node", "mb": 150, "download_s": 3, "setup_s": 0.5}
      ],
      "hosts": [\{"name": "ash", "mb": 6000}, \{"name": "birch", "mb": 2000}],
      "timetable": [
        \{"course": "web", "start_s": 80, "booked": 15},
        \{"course": "web", "start_s": 150, "booked": 30}
      ],
      "outages": [\{"host": "ash", "kind": "cut_off", "at_s": 39, "for_s": 15}]
    }
    """

  expect lost_in_second(day, each(54s, 55s, 56s)) == [0s, 0s]
}

// Since ash's report, a student has evicted the spare that the plan leaves the download of a to.
test "when a host comes back, a full one keeps the download that its spares hold" {
  day = """
    \{
      "sandbox_mb": 300,
      "timing": \{"grace_s": 0},
      "layers": [
        \{"name": "a", "mb": 100, "download_s": 40, "setup_s": 0},
        \{"name": "b", "mb": 100, "download_s": 20, "setup_s": 7},
        \{"name": "c", "on": "b", "mb": 0, "download_s": 0, "setup_s": 0.3}
      ],
      "hosts": [
        \{"name": "ash", "mb": 5000},
        \{"name": "birch", "mb": 1500},
        \{"name": "elm", "mb": 500},
        \{"name": "fir", "mb": 800}
      ],
      "timetable": [
        \{"course": "a", "start_s": 100, "booked": 22},
        \{"course": "c", "start_s": 120, "booked": 20}
      ],
      "arrivals": [\{"course": "b", "at_s": 100, "students": 3, "spread_s": 0, "stay_s": 1}],
      "outages": [\{"host": "birch", "kind": "crash", "at_s": 60, "for_s": 40}]
    }
    """

  expect lost_in_second(day, each(100s, 101s, 102s))[0] == 0s
}
