import ./catalog { Megabytes }
import ./days { ClassSize, Few, Room, Second, Tenths, TradingDay }
import ./ledger
import ./policy { Policy }
import ./samples {
  Kind, lesson_of, machine_with, most_finished, sample_school, scenario_of, ticket_of, wanted_tops,
}
import ./scenario { Crowd, NetworkSettings, Outage, Scenario, Timing }
import ./simulation { Simulation }

// Host 0 has a finished sandbox for `loops`, and host 1 asks for it to make one for `charts`.
data Pair {
  giver: Trader = Trader.new(0, 0),
  asker: Trader = Trader.new(1, 0),
  from: Machine,
  to: Machine,
  journal: Journal = [],
}

fn new_pair() -> Pair {
  Pair { from: machine_with([:loops]), to: machine_with([:charts]) }
}

fn Pair.ask(edit self) -> Ask {
  @asker.ask(SandboxId { host: 0, boot: 0, serial: 0 }, Kind.charts.id(), 3s, 2s)
}

fn Pair.give(edit self, ask: Ask) -> Parcel? { @giver.give(ask, edit @from, edit @journal) }

fn Pair.receive(edit self, parcel: Parcel) -> Serial? {
  @asker.receive(parcel, edit @to, edit @journal)
}

fn Pair.parcel(edit self) -> Parcel { @give(@ask()) else panic("the sandbox is waiting") }

test "a sandbox moves with the setup that its new course shares" {
  var pair = new_pair()
  expect pair.receive(pair.parcel()) == 1
  expect pair.from.rack.used_mb() == 0 and pair.to.rack.sandboxes[1].built == 3s
  expect pair.journal.has(:wasted(:undone, 500ms))
}

test "a repeated ask or parcel doesn't clone a sandbox, even if it's asked for again" {
  var pair = new_pair()
  parcel = pair.parcel()
  expect pair.give(parcel.ask) is none
  expect pair.receive(parcel) == 1 and pair.receive(parcel) is none
  _ = pair.ask()
  expect pair.receive(parcel) is none
}

test "a sandbox that a student claimed first isn't given" {
  var pair = new_pair()
  ask = pair.ask()
  expect pair.from.admit(ticket_of(0), Kind.loops.id(), edit pair.journal)
  expect pair.give(ask) is none
}

test "a trade doesn't outlive a crash of either host" {
  var pair = new_pair()
  parcel = pair.parcel()
  pair.asker = Trader.new(1, 1)
  ask = pair.ask()
  expect pair.receive(parcel) is none

  pair.giver = Trader.new(0, 1)
  pair.from = machine_with([:loops])
  expect pair.give(ask) is none
}

test "a parcel that's too late, or doesn't fit, is dropped" {
  var pair = new_pair()
  parcel = pair.parcel()
  if each(true, false) { pair.asker.expire(2s) } else { pair.to = machine_with([], 500) }
  expect pair.receive(parcel) is none
}

// Moves in whole runs

// Generated days seldom call for a move, so this one is built to. Two small hosts prepare a class
// that nobody comes to, and only the third has room for the course that walk-ins then want.
test "trades race with claims and crashes on a bad network, and break no rule" {
  var school = sample_school([720, 720, 3000], [lesson_of(:loops, 40s, 4)]).into_owned()
  school.timing.grace_s = 5s
  school.max_delay = 700ms
  crowds = [
    Crowd { course: Kind.charts.id(), at: 30s, students: 12, spread: 40s, stay: 2m },
    Crowd { course: Kind.loops.id(), at: 45s, students: 1, spread: 20s, stay: 2m },
  ]

  network = NetworkSettings {
    max_delay_s: 700ms,
    loss_percent: 20,
    repeat_percent: 50,
    faulty_until_s: 80s,
  }

  var moves = 0, dropped = 0s
  for seed in 0..200 {
    crash_at = 45s + 100ms * seed
    outages: List<Outage> = [
      Outage { host: 2, kind: :cut_off, from: 0s, until: 25s },
      Outage { host: seed % 3, kind: :crash, from: crash_at, until: crash_at },
    ]

    outcome =
      ledger.run(Scenario { school: Frozen.of(school), crowds, outages, network }, :trade, seed)
    expect outcome.visits.all((_, visit) => visit.wait is not none)
    moves += outcome.moves
    dropped += outcome.wasted.get(:dropped) else 0s
  }

  expect moves >= 100 and dropped > 0s
}

// A student may take the sandbox, or the room on either host. Once it's been sent, a later plan may
// fill its new host with other sandboxes. And a share doesn't wait for a move to a host that
// couldn't finish it.
fn expect_arrivals(day: TradingDay) {
  scenario = day.scenario()
  var simulation = Simulation.new(scenario, each(Policy.trade, Policy.seating), 1)
  var asked = Set<Ask>(), awaited = List<Ask>(), sent = Set<SandboxId>()
  while not simulation.is_over() {
    now = simulation.now
    racks = simulation.hosts.map(host => copy host.machine.rack)
    entries = simulation.step()
    for host in simulation.hosts {
      for ask in host.trader.open_asks {
        if ask.stands_in is some(lesson) {
          kind = Kind.all[scenario.school.timetable[lesson].course]
          if most_finished(kind, racks[ask.asker].capacity_mb) == 0 { continue }
        }

        if asked.add(ask) and racks[ask.sandbox.host].is_waiting(ask.sandbox.serial) {
          awaited.push(ask)
        }
      }
    }

    for entry in entries {
      :at_host(host, boot, event) = entry else continue
      if event is :shipped(serial, _) { sent.add(SandboxId { host, boot, serial }) }
      if event is :landed(was, _) { awaited.retain(ask => ask.sandbox != was) }
    }

    awaited = awaited.filter(ask => {
      asker = simulation.hosts[ask.asker].machine
      has_student = [ask.asker, ask.sandbox.host].any(id => {
        simulation.hosts[id].machine.rack.sandboxes.any((_, each) => each.owner is not none)
      })

      coming = awaited.filter(each => each.asker == ask.asker).map(each => each.top)
      is_full = asker.rack.layers.space_mb(wanted_tops(asker) + coming) > asker.rack.capacity_mb
      not has_student and not (is_full and sent.has(ask.sandbox))
    })

    expect awaited.all(ask => now < ask.expires)
  }
}

test "on a day without faults, a sandbox that one host asks another for arrives" (day: TradingDay) {
  set_time_limit(120s)
  expect_arrivals(day)
}

// Since its last report, the third host has finished the second of its two sandboxes.
test "a share doesn't build on the sandbox that its host is to pass on" {
  expect_arrivals(TradingDay {
    rooms: [450, 750],
    classes: [(:charts, 0, 3), (:charts, 0, 3), (:charts, 0, 2)],
    do_come: false,
    specialize: 0,
    linger: 0,
    move: 0,
  })
}

// A host's builder is busy for as long as a move takes once it has begun that much afresh, and from
// then on a move is sooner. Under `seating`, the lesson is too early for most seats to have a
// share.
test "whatever the timing, what a host can't finish for a class is lost only while a move is slower" (
  kind: Kind,
  students: ClassSize,
  added: [Room; 3],
  specialize: Second,
  linger: Few,
  move: Tenths,
) {
  set_time_limit(120s)
  (policy, start) = each((Policy.trade, 70s), (Policy.seating, 30s))
  capacities: List<Megabytes> = [2500, added[0], added[1], added[2]]
  var school = sample_school(capacities, [lesson_of(kind, start, students)])
  school.edit_value(value => value.timing = Timing {
    specialize_s: specialize * 500ms,
    linger_s: linger * 1s,
    move_s: move * 100ms,
  })

  var simulation = Simulation.new(scenario_of(school, []), policy, 1), lost = 0s
  while simulation.now <= start {
    for entry in simulation.step() {
      if entry is :at_host(_, _, :wasted(_, time)) { lost += time }
    }
  }

  for id, host in simulation.hosts {
    built = host.machine.rack.sandboxes.map((_, sandbox) => sandbox.built).sorted().reversed()
    for at, time in built {
      if at >= most_finished(kind, capacities[id]) { lost += time }
    }
  }

  finishers = capacities.count(mb => most_finished(kind, mb) > 0)
  expect lost <= (move * 100ms + 200ms) * finishers
}
