import ./demand { Attendance, Demand }
import ./ids { SandboxId }
import ./messages { Parcel }
import ./rack { Sandbox }
import ./samples { Kind, lesson_of, machine_with, needs, sample_school, ticket_of, wanted_tops }

fn claim_of(number: Size, boot: Boot = 0) -> Message {
  :claim(Claim { ticket: ticket_of(number), course: Kind.loops.id(), boot })
}

fn bulletin_of(sent_at: Duration, next_ticket: Size, open: [Size]) -> Message {
  open_tickets = Set.of(open.map(number => ticket_of(number)))
  :bulletin(Frozen.of(Bulletin {
    sent_at,
    next_ticket,
    open_tickets,
    attendance: Attendance.new(),
  }))
}

fn Host.ticket_numbers(self) -> List<Size> {
  @machine.rack.sandboxes.filter_map((_, sandbox) => sandbox.owner?.number).sorted()
}

test "a repeated claim gets one sandbox, and an answer each time" {
  var host = Host.new(sample_school([2000]), :cold, 0, 0)
  for now in [100ms, 200ms] {
    out = host.step(now, [claim_of(0), claim_of(0)])
    expect out.letters.size == 1 and out.letters[0].message is :report(_)
  }

  expect host.ticket_numbers() == [0]
}

test "a full host refuses a claim" {
  var host = Host.new(sample_school([700]), :cold, 0, 0)
  out = host.step(100ms, [claim_of(0), claim_of(1)])
  expect out.letters[0].message is :refusal(ticket) and ticket == ticket_of(1)
}

test "a claim from before a crash is ignored" {
  var host = Host.new(sample_school([2000]), :cold, 0, 1)
  _ = host.step(100ms, [claim_of(0, boot: 0), claim_of(1, boot: 1)])
  expect host.ticket_numbers() == [1]
}

test "a closed ticket loses its sandbox, and a late claim doesn't bring it back" {
  var host = Host.new(sample_school([2000]), :cold, 0, 0)
  _ = host.step(100ms, [claim_of(0), claim_of(1)])
  _ = host.step(2s, [bulletin_of(1s, 2, [1]), bulletin_of(0s, 1, [0]), claim_of(0)])
  expect host.ticket_numbers() == [1]
}

test "a bulletin that's older than a ticket doesn't close it" {
  var host = Host.new(sample_school([2000]), :cold, 0, 0)
  _ = host.step(2s, [claim_of(5), bulletin_of(1s, 5, [])])
  expect host.ticket_numbers() == [5]
}

fn peer_report(sent_at: Duration, waiting: [Kind]) -> Message {
  :report(Frozen.of(Report { host: 1, boot: 0, sent_at, machine: machine_with(waiting) }))
}

// Returns how many sandboxes host 0 begins for a class of one, once it has had these reports.
fn begun_after(reports: [Message]) -> Int {
  var host = Host.new(sample_school([2000, 2000], [lesson_of(:loops, 30s, 1)]), :timetable, 0, 0)
  _ = host.step(3s, [bulletin_of(2s, 0, [])] + reports)
  host.step(3.5s, []).journal.count(event => event is :begun(_, _))
}

test "a host plans by a peer's newest report, whichever comes last" {
  expect begun_after([peer_report(1s, []), peer_report(2s, [:loops])]) == 0
  expect begun_after([peer_report(2s, [:loops]), peer_report(1s, [])]) == 0
  expect begun_after([peer_report(2s, []), peer_report(1s, [:loops])]) == 1
}

test "a host takes over from a peer once it's been silent for longer than the limit" {
  for (sent_at, begun) in [(1.4s, 0), (1.3s, 1)] {
    var host = Host.new(sample_school([2000, 2000], [lesson_of(:loops, 30s, 1)]), :timetable, 0, 0)
    _ = host.step(6s, [bulletin_of(5s, 0, []), peer_report(sent_at, [:loops])])
    expect host.step(6.5s, []).journal.count(event => event is :begun(_, _)) == begun
  }
}

test "a host reports to its peers once a heartbeat, and only if they plan" {
  policy = each(Policy.all)
  var host = Host.new(sample_school([2000, 2000]), policy, 0, 0)
  expect host.step(100ms, [claim_of(0)]).letters.map(letter => letter.to) == [:desk]
  expect host.step(1s, []).letters.any(letter => letter.to == :host(1)) == (policy != :cold)
}

fn order_of(kind: Kind, source: plan.Source) -> Order { Order { host: 0, top: kind.id(), source } }

test "a host builds in the plan's order, and not in the order that it began" {
  var host = Host.new(sample_school([2000]), :timetable, 0, 0), out = Outbox {}
  host.carry_out(0s, [order_of(:rust, :scratch)], edit out)
  host.carry_out(0s, [order_of(:loops, :scratch), order_of(:rust, :keep(0))], edit out)
  host.machine.work(16.5s, edit out.journal)
  expect host.machine.is_ready(1) and not host.machine.is_ready(0)
}

test "a host gives up a sandbox only if nobody has claimed it and no work on it has begun" {
  var host = Host.new(sample_school([2000]), :timetable, 0, 0), out = Outbox {}
  kinds = [Kind.python, :python, :rust, :rust, :loops, :charts]
  host.carry_out(0s, kinds.map(kind => order_of(kind, :scratch)), edit out)

  // Two are finished, and one of the next two has to stay for the download that's under way. A
  // student gets a seventh.
  host.machine.work(19s, edit out.journal)
  _ = host.machine.admit(ticket_of(0), Kind.base.id(), edit out.journal)
  host.carry_out(19s, List.filled_by(7, serial => order_of(:python, :give_up(serial))), edit out)
  expect host.machine.rack.sandboxes.keys().sorted() == [0, 1, 3, 6]
  expect host.ticket_numbers() == [0]
}

test "a sandbox that was begun too late for the plan to know isn't evicted for a new one" {
  var host = Host.new(sample_school([800]), :timetable, 0, 0), out = Outbox {}
  host.carry_out(0s, [order_of(:python, :scratch)], edit out)
  host.machine.work(1s, edit out.journal)
  host.carry_out(1s, [order_of(:rust, :scratch), order_of(:python, :give_up(0))], edit out)
  expect host.machine.rack.tops() == [Kind.python.id()]
}

test "a spare is kept for as long as the school says" {
  var host = Host.new(sample_school([2000]), :timetable, 0, 0), out = Outbox {}
  host.carry_out(0s, [order_of(:rust, :scratch)], edit out)
  for now in [500ms, 119.5s] { _ = host.step(now, []) }
  expect host.machine.rack.sandboxes.size == 1
  _ = host.step(120.5s, [])
  expect host.machine.rack.sandboxes.is_empty()
}

// At 0.5 s, the host asks host 1 for a sandbox. Returns the answer that it's waiting for.
fn Host.fetch(edit self) -> Message {
  var out = Outbox {}
  sandbox = SandboxId { host: 1, boot: 0, serial: 0 }
  @carry_out(500ms, [order_of(:loops, :fetch(sandbox, 3s))], edit out)
  [Letter { to: :host(1), message: :ask(ask), .. }] = out.letters else panic("it sends one ask")
  :parcel(Parcel { ask, sandbox: Sandbox { top: Kind.python.id(), built: 3s } })
}

test "an ask stays open for as long as an answer can take, and no longer" {
  var school = sample_school([2000, 2000])
  school.edit_value(value => value.timing.move_s = 950ms)
  var host = Host.new(school, :trade, 0, 0)
  _ = host.fetch()
  _ = host.step(1.6s, [])
  expect host.trader.open_asks.map(ask => ask.expires) == [1.7s]
  _ = host.step(1.7s, [])
  expect host.trader.open_asks.is_empty()
}

test "a sandbox that has landed since the host's last report is still wanted" {
  var host = Host.new(sample_school([2000, 2000]), :trade, 0, 0), out = Outbox {}
  _ = host.step(1.2s, [host.fetch()])
  host.carry_out(1.5s, [order_of(:loops, :on_its_way(0))], edit out)
  expect host.machine.rack.sandboxes.size == 1 and host.machine.spares().is_empty()
  _ = host.step(2s, [])
  expect host.trader.landed_as(0) is none
}

type Few = Int where 1 <= it <= 3

// An order may be dropped only because things have changed since the report.
test "with any room, a host carries out the whole of a plan that's up to date" (
  waiting: [(Kind, Few); 2],
  student: Kind?,
  due: [(Kind, Few); 2],
  later: (Kind, Few),
) {
  demand = Demand {
    urgent: needs(due.map(((kind, count)) => (kind, Int(count)))),
    early: needs([(later.0, Int(later.1))]),
  }

  for capacity_mb in 450..1500 by 10 {
    school = sample_school([capacity_mb])
    var host = Host.new(school, :timetable, 0, 0), out = Outbox {}
    kinds = waiting.flat_map(((kind, count)) => List.filled(count, kind))
    host.machine = machine_with(kinds, capacity_mb)
    if student is some(kind) {
      _ = host.machine.admit(ticket_of(0), kind.id(), edit out.journal)
    }

    report = Frozen.of(Report { host: 0, boot: 0, sent_at: 0s, machine: host.machine })
    orders = plan.make(school.value, :timetable, demand, [report])
    host.carry_out(500ms, orders, edit out)
    expect wanted_tops(host.machine).sorted() == orders.map(order => order.top).sorted()
  }
}
