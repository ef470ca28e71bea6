import ./demand { Attendance, Demand }
import ./ids { SandboxId }
import ./rack { Sandbox }
import ./scenario { Timing }
import ./samples {
  Kind, lesson_of, machine_with, most_finished, needs, order_of, plan_lessons, reports_of,
  sample_catalog, sample_school, school_for, ticket_of, wanted_tops,
}

fn claim_of(number: Size, boot: Boot = 0) -> Message {
  :claim(Claim { ticket: ticket_of(number), course: Kind.loops.id(), boot })
}

fn bulletin_of(sent_at: Duration, next_ticket: Size, open: [Size]) -> Message {
  open_tickets = Set.of(open.map(number => ticket_of(number)))
  :bulletin(Frozen.of(Bulletin {
    sent_at,
    next_ticket,
    open_tickets,
    attendance: Attendance.new(),
  }))
}

fn Host.ticket_numbers(self) -> List<Size> {
  @machine.rack.sandboxes.filter_map((_, sandbox) => sandbox.owner?.number).sorted()
}

test "a repeated claim gets one sandbox, and an answer each time" {
  var host = Host.new(sample_school([2000]), :cold, 0, 0)
  for now in [100ms, 200ms] {
    out = host.step(now, [claim_of(0), claim_of(0)])
    expect out.letters.size == 1 and out.letters[0].message is :report(_)
  }

  expect host.ticket_numbers() == [0]
}

test "a full host refuses a claim" {
  var host = Host.new(sample_school([700]), :cold, 0, 0)
  out = host.step(100ms, [claim_of(0), claim_of(1)])
  expect out.letters[0].message is :refusal(ticket) and ticket == ticket_of(1)
}

test "a claim from before a crash is ignored" {
  var host = Host.new(sample_school([2000]), :cold, 0, 1)
  _ = host.step(100ms, [claim_of(0, boot: 0), claim_of(1, boot: 1)])
  expect host.ticket_numbers() == [1]
}

test "a closed ticket loses its sandbox, and a late claim doesn't bring it back" {
  var host = Host.new(sample_school([2000]), :cold, 0, 0)
  _ = host.step(100ms, [claim_of(0), claim_of(1)])
  _ = host.step(2s, [bulletin_of(1s, 2, [1]), bulletin_of(0s, 1, [0]), claim_of(0)])
  expect host.ticket_numbers() == [1]
}

test "a bulletin that's older than a ticket doesn't close it" {
  var host = Host.new(sample_school([2000]), :cold, 0, 0)
  _ = host.step(2s, [claim_of(5), bulletin_of(1s, 5, [])])
  expect host.ticket_numbers() == [5]
}

fn peer_report(sent_at: Duration, waiting: [Kind]) -> Message {
  :report(Frozen.of(Report { host: 1, boot: 0, sent_at, machine: machine_with(waiting) }))
}

// Returns how many sandboxes host 0 begins for a class of one, once it has had these reports.
fn begun_after(reports: [Message]) -> Int {
  var host = Host.new(sample_school([2000, 2000], [lesson_of(:loops, 30s, 1)]), :timetable, 0, 0)
  _ = host.step(3s, [bulletin_of(2s, 0, [])] + reports)
  host.step(3.5s, []).journal.count(event => event is :begun(_, _))
}

test "a host plans by a peer's newest report, whichever comes last" {
  expect begun_after([peer_report(1s, []), peer_report(2s, [:loops])]) == 0
  expect begun_after([peer_report(2s, [:loops]), peer_report(1s, [])]) == 0
  expect begun_after([peer_report(2s, []), peer_report(1s, [:loops])]) == 1
}

test "a host takes over from a peer once it's been silent for longer than the limit" {
  for (sent_at, begun) in [(1.4s, 0), (1.3s, 1)] {
    var host = Host.new(sample_school([2000, 2000], [lesson_of(:loops, 30s, 1)]), :timetable, 0, 0)
    _ = host.step(6s, [bulletin_of(5s, 0, []), peer_report(sent_at, [:loops])])
    expect host.step(6.5s, []).journal.count(event => event is :begun(_, _)) == begun
  }
}

// Host 0 takes on a class that it can't finish in time, and then has a report from its idle peer.
// Returns how many sandboxes it keeps.
fn kept_after(first_plan: Duration, peer_boot: Boot) -> Int {
  var host = Host.new(sample_school([2000, 2000], [lesson_of(:loops, 30s, 20)]), :timetable, 0, 0)
  _ = host.step(first_plan - 500ms, [bulletin_of(first_plan - 1.5s, 0, [])])
  _ = host.step(first_plan, [])
  sent_at = first_plan - 500ms
  report = Frozen.of(Report { host: 1, boot: peer_boot, sent_at, machine: machine_with([]) })
  _ = host.step(first_plan + 500ms, [:report(report)])
  _ = host.step(first_plan + 1s, [])
  host.machine.rack.sandboxes.size
}

test "a peer is back if it was silent or has crashed, but not if its first report was only slow" {
  expect kept_after(5.5s, peer_boot: 0) == 10
  expect kept_after(4.5s, peer_boot: 1) == 10
  expect kept_after(4.5s, peer_boot: 0) == 20
}

test "a host reports to its peers once a heartbeat, and only if they plan" {
  policy = each(Policy.all)
  var host = Host.new(sample_school([2000, 2000]), policy, 0, 0)
  expect host.step(100ms, [claim_of(0)]).letters.map(letter => letter.to) == [:desk]
  expect host.step(1s, []).letters.any(letter => letter.to == :host(1)) == (policy != :cold)
}

test "a host builds in the plan's order, and not in the order that it began" {
  var host = Host.new(sample_school([2000]), :timetable, 0, 0), out = Outbox {}
  host.carry_out(0s, [order_of(:rust, :scratch)], edit out)
  host.carry_out(0s, [order_of(:loops, :scratch), order_of(:rust, :keep(0))], edit out)
  host.machine.work(16.5s, edit out.journal)
  expect host.machine.is_ready(1) and not host.machine.is_ready(0)
}

test "a host gives up a sandbox only if nobody has claimed it and no work on it has begun" {
  var host = Host.new(sample_school([2000]), :timetable, 0, 0), out = Outbox {}
  kinds = [Kind.python, :python, :rust, :rust, :loops, :charts]
  host.carry_out(0s, kinds.map(kind => order_of(kind, :scratch)), edit out)

  // Two are finished, and one of the next two has to stay for the download that's under way. A
  // student gets a seventh.
  host.machine.work(19s, edit out.journal)
  _ = host.machine.admit(ticket_of(0), Kind.base.id(), edit out.journal)
  host.carry_out(19s, List.filled_by(7, serial => order_of(:python, :give_up(serial))), edit out)
  expect host.machine.rack.sandboxes.keys().sorted() == [0, 1, 3, 6]
  expect host.ticket_numbers() == [0]
}

test "a sandbox that was begun too late for the plan to know isn't evicted for a new one" {
  var host = Host.new(sample_school([800]), :timetable, 0, 0), out = Outbox {}
  host.carry_out(0s, [order_of(:python, :scratch)], edit out)
  host.machine.work(1s, edit out.journal)
  host.carry_out(1s, [order_of(:rust, :scratch), order_of(:python, :give_up(0))], edit out)
  expect host.machine.rack.tops() == [Kind.python.id()]
}

test "a spare is kept for as long as the school says" {
  var host = Host.new(sample_school([2000]), :timetable, 0, 0), out = Outbox {}
  host.carry_out(0s, [order_of(:rust, :scratch)], edit out)
  for now in [500ms, 119.5s] { _ = host.step(now, []) }
  expect host.machine.rack.sandboxes.size == 1
  _ = host.step(120.5s, [])
  expect host.machine.rack.sandboxes.is_empty()
}

// The host has kept all but rust. Beside that it has room for loops, or for charts, which was
// needed later.
test "one of a plan's orders doesn't cost the next its kept layers" {
  var school = sample_school([1060], [lesson_of(:rust, 1m, 1), lesson_of(:loops, 1m, 1)])
  school.edit_value(value => value.timing.keep_s = 1h)
  var host = Host.new(school, :timetable, 0, 0), journal = Journal()
  for kind in [Kind.loops, :charts] {
    serial = host.machine.stock(kind.id(), 0s, edit journal) else panic("it fits")
    host.machine.work(1m, edit journal)
    host.machine.destroy(serial, :unclaimed, edit journal)
  }

  _ = host.step(1s, [bulletin_of(0s, 0, [])])
  drops = host.step(1.5s, []).journal.filter(event => event is :dropped_layer(_, _, _))
  expect host.machine.rack.tops() == [Kind.rust.id(), Kind.loops.id()]
  expect drops == [:dropped_layer(Kind.charts.id(), 6s, :unclaimed)]
}

// At 0.5 s, the host asks host 1 for a sandbox. Returns the answer that it's waiting for.
fn Host.fetch(edit self) -> Message {
  var out = Outbox {}
  sandbox = SandboxId { host: 1, boot: 0, serial: 0 }
  @carry_out(500ms, [order_of(:loops, :fetch(sandbox, 3s))], edit out)
  [Letter { to: :host(1), message: :ask(ask), .. }] = out.letters else panic("it sends one ask")
  :parcel(Parcel { ask, sandbox: Sandbox { top: Kind.python.id(), built: 3s } })
}

test "an ask stays open for as long as an answer can take, and no longer" {
  var school = sample_school([2000, 2000])
  school.edit_value(value => value.timing.move_s = 950ms)
  var host = Host.new(school, :trade, 0, 0)
  _ = host.fetch()
  _ = host.step(1.6s, [])
  expect host.trader.open_asks.map(ask => ask.expires) == [1.7s]
  _ = host.step(1.7s, [])
  expect host.trader.open_asks.is_empty()
}

test "a sandbox that has landed since the host's last report is still wanted, and then forgotten" {
  var host = Host.new(sample_school([2000, 2000]), :trade, 0, 0), out = Outbox {}
  _ = host.step(1.2s, [host.fetch()])
  host.carry_out(1.5s, [order_of(:loops, :on_its_way(0))], edit out)
  expect host.machine.rack.sandboxes.size == 1 and host.machine.spares().is_empty()
  _ = host.step(2s, [])
  host.carry_out(2.5s, [order_of(:loops, :on_its_way(0))], edit out)
  expect host.machine.spares() == [0]
}

// Host 1 is to fetch the only sandbox that host 0 has room for.
test "a sandbox that's to be fetched stays, and an order that needs its room waits until it's gone" {
  var host = Host.new(sample_school([750, 2000]), :trade, 0, 0), out = Outbox {}
  host.machine = machine_with([:python], 750)
  sandbox = SandboxId { host: 0, boot: 0, serial: 0 }
  fetch = Order { ..order_of(:charts, :fetch(sandbox, 3s)), host: 1 }
  host.carry_out(500ms, [order_of(:rust, :scratch), fetch], edit out)
  expect host.machine.rack.tops() == [Kind.python.id()] and out.letters.is_empty()

  ask = Ask { asker: 1, boot: 0, number: 0, sandbox, top: fetch.top, kept: 3s, expires: 1.7s }
  expect host.step(600ms, [:ask(ask)]).letters.any(letter => letter.message is :parcel(_))
  expect wanted_tops(host.machine) == [Kind.rust.id()]
}

// The ask was sent at 0.5 s, and may take until 2.5 s.
test "a sandbox stays for an ask that a report has overtaken, but not for one that's lost" {
  var school = sample_school([2000, 2000])
  school.edit_value(value => {
    value.timing.linger_s = 0s
    value.max_delay = 2s
  })

  var host = Host.new(school, :trade, 0, 0)
  host.machine = machine_with([:python])
  sandbox = SandboxId { host: 0, boot: 0, serial: 0 }
  ask = Ask { asker: 1, boot: 0, number: 0, sandbox, top: 0, kept: 1s, expires: 5.5s }
  report = Report { host: 1, boot: 0, sent_at: 1s, machine: machine_with([]), asks: [ask] }
  _ = host.step(1.5s, [:report(Frozen.of(report))])
  expect host.machine.rack.sandboxes.size == 1
  _ = host.step(2.5s, [])
  expect host.machine.rack.sandboxes.is_empty()
}

test "a sandbox that arrives goes ahead of a later lesson's at once" {
  var host = Host.new(sample_school([2000, 2000]), :trade, 0, 0), out = Outbox {}
  sandbox = SandboxId { host: 1, boot: 0, serial: 0 }
  orders = [
    Order { ..order_of(:rust, :scratch), start: 2m },
    Order { ..order_of(:loops, :fetch(sandbox, 3s)), start: 1m },
  ]

  host.carry_out(500ms, orders, edit out)
  parcel = Parcel { ask: host.trader.open_asks[0], sandbox: Sandbox { top: 1, built: 3s } }
  _ = host.step(1.2s, [:parcel(parcel)])
  expect host.machine.wanted == [1, 0]
}

type Few = Int where 1 <= it <= 3

// An order may be dropped only because things have changed since the report.
test "with any room, a host carries out the whole of a plan that's up to date" (
  waiting: [(Kind, Few); 2],
  student: Kind?,
  due: [(Kind, Few); 2],
  later: (Kind, Few),
) {
  demand = Demand {
    urgent: needs(due.map(((kind, count)) => (kind, Int(count)))),
    early: needs([(later.0, Int(later.1))]),
  }

  for capacity_mb in 450..1500 by 10 {
    school = sample_school([capacity_mb])
    var host = Host.new(school, :timetable, 0, 0), out = Outbox {}
    kinds = waiting.flat_map(((kind, count)) => List.filled(count, kind))
    host.machine = machine_with(kinds, capacity_mb)
    if student is some(kind) {
      _ = host.machine.admit(ticket_of(0), kind.id(), edit out.journal)
    }

    reports = reports_of([host.machine])
    fleet = Fleet { reports, now: 500ms, is_anyone_back: false }
    orders = plan.make(school.value, :timetable, demand, fleet)
    host.carry_out(500ms, orders, edit out)
    expect wanted_tops(host.machine).sorted() == orders.map(order => order.top).sorted()
  }
}

// Dividing a class afresh, which is rule 8 of NOTES.md

type Many = Int where 0 <= it <= 8
type Seconds = Int where 0 <= it <= 90
type Room = Int where 600 <= it <= 1600

// A host that has been working on these sandboxes for a while, and may then have had a student.
data Busy { room_mb: Room, waiting: [(Kind, Many); 3], worked: Seconds, student: Kind? }

fn busy_with(
  room_mb: Room,
  waiting: [(Kind, Many)] = [],
  worked: Seconds = 0,
  student: Kind? = none,
) -> Busy {
  var busy = Busy { room_mb, waiting: [(:base, 0); 3], worked, student }
  for at, some_of in waiting { busy.waiting[at] = some_of }
  busy
}

// Given a `kept` kind, the host keeps layers, and began with those of such a sandbox.
fn Busy.machine(self, kept: Kind?) -> Machine {
  keep_time = if kept is none { 0s } else { 1h }
  var machine = Machine.new(sample_catalog(), @room_mb, keep_time), journal = Journal()
  if kept is some(kind) and machine.stock(kind.id(), 0s, edit journal) is some(serial) {
    machine.work(1m, edit journal)
    machine.destroy(serial, :unclaimed, edit journal)
  }

  for (kind, count) in @waiting {
    for _ in 0..count { _ = machine.stock(kind.id(), 0s, edit journal) }
  }

  machine.fit_kept_layers(edit journal)
  machine.work(@worked * 500ms, edit journal)
  if @student is some(kind) { _ = machine.admit(ticket_of(0), kind.id(), edit journal) }
  machine
}

// Hosts as they reported at 0 s, with the plan that they'd make if one of them had just come back.
// The usual plan may undo or evict spares for what's missing, so that's what the tests compare
// with.
data Replan { policy: Policy, hosts: List<Host>, usual: List<Order>, afresh: List<Order> }

// Each lesson is its course, its start and half of those who are booked.
fn replan_of(
  busy: [Busy],
  lessons: [(Kind, Seconds, Many)],
  kept: [Kind?],
  now: Duration = 500ms,
  linger: Duration = 2m,
) -> Replan {
  machines = List.filled_by(busy.size, id => busy[id].machine(kept[id]))
  timetable = lessons.map(((kind, start, count)) => lesson_of(kind, start * 1s, 2 * count))
  var school = school_for(machines, timetable.sorted_by(lesson => lesson.start))
  school.edit_value(value => value.timing = Timing { specialize_s: 20s, linger_s: linger })
  policy = each(Policy.timetable, Policy.trade)
  var hosts = List.filled_by(busy.size, id => Host.new(school, policy, id, 0))
  for id, edit host in hosts { host.machine = machines[id] }
  Replan {
    policy,
    hosts,
    usual: plan_lessons(school.value, machines, policy, now),
    afresh: plan_lessons(school.value, machines, policy, now, is_anyone_back: true),
  }
}

// Carries out a host's orders, and returns the work that this throws away.
fn Host.waste_from(edit self, orders: [Order]) -> Duration {
  var out = Outbox {}, waste = 0s
  @carry_out(500ms, orders.filter(order => order.host == @id), edit out)
  for event in out.journal {
    if event is :wasted(_, time) | :dropped_layer(_, time, _) { waste += time }
  }

  waste
}

// The hosts are still as they reported.
fn expect_harmless(busy: [Busy], lessons: [(Kind, Seconds, Many)], kept: [Kind?; 3] = [none; 3]) {
  Replan { policy, hosts, usual, afresh } = replan_of(busy, lessons, kept)
  for id, before in hosts {
    var host = copy before, twin = copy before
    expect host.waste_from(afresh) <= twin.waste_from(usual)
    for serial, sandbox in before.machine.rack.sandboxes {
      if sandbox.owner is not none { expect host.machine.rack.sandboxes.get(serial) == sandbox }
    }

    if policy == :trade { continue }
    for top in Kind.all {
      courses = Set.of(lessons.map(((kind, _, _)) => kind))
        .keys()
        .filter(kind => kind == top or kind.parent == top.id())
      expect wanted_tops(host.machine).count(each => each == top.id())
        <= courses.sum(kind => most_finished(kind, busy[id].room_mb))
    }
  }
}

test "dividing afresh loses no work, touches no student's sandbox, and stays within the limit" (
  busy: [Busy; 3],
  lessons: [(Kind, Seconds, Many); 3],
) {
  expect_harmless(busy, lessons)
}

test "among kept layers, dividing afresh loses no work, not even a spare's finished download" (
  busy: [Busy; 3],
  lessons: [(Kind, Seconds, Many); 3],
  kept: [Kind?; 3],
) {
  expect_harmless(busy, lessons, kept)
}

// The last host is full of spares, and only one of them holds the download for loops.
test "dividing afresh doesn't evict the spare that holds a download" {
  busy = [
    busy_with(700),
    busy_with(800, [(:python, 1)], worked: 17),
    busy_with(1470, [(:loops, 2), (:charts, 5)], worked: 27, student: :rust),
  ]

  expect_harmless(busy, [(:rust, 21, 2), (:rust, 0, 1), (:rust, 21, 2)])
}

// The usual plan evicts the second host's spare for a new sandbox, which takes over its download.
test "dividing afresh leaves a new sandbox where it inherits a download" {
  busy = [
    busy_with(750, [(:charts, 1)], worked: 10),
    busy_with(750, [(:charts, 1)], worked: 17),
    busy_with(600),
  ]

  expect_harmless(busy, [(:loops, 1, 1), (:python, 21, 1)])
}

// The second host has two partly built spares, and room to finish only one.
test "dividing afresh doesn't evict one spare to finish another" {
  busy = [busy_with(800, [(:rust, 2)]), busy_with(750, [(:base, 2)], worked: 19)]
  expect_harmless(busy, [(:rust, 1, 1)])
}

// The first host fetches the second's spare for charts, and has too much left to do for loops.
test "dividing afresh doesn't evict a spare that another host is to fetch" {
  busy = [busy_with(870, [(:loops, 2)]), busy_with(670, [(:python, 1)], worked: 27)]
  expect_harmless(busy, [(:loops, 1, 1), (:charts, 0, 1)])
}

// The usual plan evicts one of the last host's spares, and the other then holds their download.
test "dividing afresh gives up no spare on a host that's short of room" {
  busy = [
    busy_with(600),
    busy_with(1100, [(:python, 1)], worked: 17),
    busy_with(1370, [(:charts, 1), (:loops, 1)], worked: 17),
  ]

  expect_harmless(busy, [(:base, 13, 3), (:base, 16, 5), (:rust, 1, 2)])
}

// The first host's spare for charts holds a download, until two others have been specialized.
test "dividing afresh doesn't count on the space of a spare that can't be given up yet" {
  busy = [busy_with(1000, [(:base, 5), (:charts, 1)], worked: 27), busy_with(720, [(:loops, 2)])]
  expect_harmless(busy, [(:loops, 1, 2)])
}

// The second host's spare is evicted, and only a new sandbox can take over its download in time.
test "dividing afresh doesn't leave a download to a sandbox that's still to be fetched" {
  busy = [
    busy_with(1000, [(:charts, 6)], worked: 74),
    busy_with(820, [(:charts, 1)], worked: 24, student: :base),
    busy_with(600),
  ]

  expect_harmless(busy, [(:python, 21, 1), (:loops, 1, 4)])
}

type Lag = Int where 1 <= it <= 20

// Returns the setup in a machine's sandboxes, and by layer the download that they hold or that it's
// keeping.
fn work_on(machine: Machine, with_kept: Bool = false) -> List<Duration> {
  left = machine.student_load().download_left
  needed = machine.rack.layers.needed_layers(machine.rack.tops())
  var work: List<Duration> = [0s]
  for _, sandbox in machine.rack.sandboxes { work[0] += sandbox.built }
  for layer, kind in Kind.all {
    work.push(if needed[layer] or with_kept { kind.download_time - left[layer] } else { 0s })
  }

  work
}

// Returns the machine once the host has done its part of a plan and passed on what it was to, and
// how many sandboxes it has begun or specialized.
fn Host.after(self, now: Duration, orders: [Order]) -> (Machine, Int) {
  var host = copy self, out = Outbox {}
  own = orders.filter(order => order.involves(@id))
  host.carry_out(now, own, edit out)
  host.expire_spares(now, own, edit out)
  for serial in host.machine.promised.keys() {
    _ = host.machine.ship(serial, edit out.journal)
    host.agenda.on_departure(edit host.machine, edit host.register, edit out.journal)
  }

  host.machine.fit_kept_layers(edit out.journal)
  (host.machine, out.journal.count(event => event is :begun(_, _) | :specialized(_, _)))
}

// Since its report, each host has gone on working, and may have had a newcomer.
fn expect_no_loss(
  busy: [Busy],
  lessons: [(Kind, Seconds, Many)],
  kept: [Kind?; 3],
  newcomers: [Kind?; 3] = [none; 3],
  lag: Lag = 1,
) {
  now = lag * 500ms
  Replan { hosts, usual, afresh, .. } = replan_of(busy, lessons, kept, now, each(0s, 2m))
  for id, reported in hosts {
    var before = copy reported, out = Outbox {}
    if newcomers[id] is some(kind) {
      _ = before.machine.admit(ticket_of(1), kind.id(), edit out.journal)
    }

    before.machine.work(now, edit out.journal)
    (as_usual, taken_on) = before.after(now, usual)
    (divided, _) = before.after(now, afresh)

    // If a student has crowded out one of the usual orders, that hasn't yet evicted all that it
    // may.
    ordered = usual.count(order => order.host == id and order.source is :scratch | :specialize(_))
    if taken_on < ordered { continue }
    for at, time in work_on(before.machine) {
      expect work_on(divided, with_kept: true)[at] >= min(time, work_on(as_usual)[at])
    }
  }
}

test "however a host has changed since its report, dividing afresh costs it no work" (
  busy: [Busy; 3],
  lessons: [(Kind, Seconds, Many); 3],
  kept: [Kind?; 3],
  newcomers: [Kind?; 3],
  lag: Lag,
) {
  expect_no_loss(busy, lessons, kept, newcomers, lag)
}

// A student evicts one of the second host's two, and the other then holds their download.
test "a sandbox that couldn't be given up doesn't expire as a spare" {
  expect_no_loss(
    [busy_with(600), busy_with(1020, [(:python, 2)], worked: 1), busy_with(650)],
    [(:python, 2, 1), (:loops, 1, 1), (:base, 0, 2)],
    kept: [none, :loops, none],
    newcomers: [none, :rust, none],
  )
}

// A student leaves the second host no room for the sandbox that was to take over the download.
test "nor does the spare that a new sandbox couldn't evict" {
  expect_no_loss(
    [busy_with(800, [(:charts, 2)]), busy_with(1100, [(:charts, 1)]), busy_with(600)],
    [(:charts, 21, 1), (:charts, 1, 1)],
    kept: [none, :loops, none],
    newcomers: [none, :rust, none],
  )
}

test "a download stays with a later lesson's sandbox, though an earlier one's is to be begun" {
  expect_no_loss(
    [
      busy_with(600, [(:base, 2)], student: :base),
      busy_with(870, [(:charts, 1), (:python, 1)]),
      busy_with(600),
    ],
    [(:base, 0, 2), (:python, 1, 1), (:loops, 0, 1)],
    kept: [none, :rust, none],
  )
}
