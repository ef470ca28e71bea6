// A small school that the tests share.
import ./catalog { Catalog, Layer, LayerId, Megabytes }
import ./demand { Attendance, Need, Needs }
import ./journal { Journal }
import ./machine { Machine }
import ./messages { Ask, Report }
import ./plan { Fleet, Order, Purpose, Source }
import ./policy { Policy }
import ./rack { Student, Ticket }
import ./scenario {
  Crowd, Headcount, HostEntry, Lesson, NetworkSettings, Outage, Scenario, School, Timing,
}

pub table Kind | parent: LayerId? | size_mb: u16 | download_time: Duration | setup_time: Duration {
  base         | none             | 400          | 8s                      | 1s
  python       | 0                | 200          | 4s                      | 2s
  loops        | 1                | 20           | 1s                      | 500ms
  charts       | 1                | 100          | 6s                      | 500ms
  rust         | 0                | 300          | 5s                      | 3s
}

pub fn Kind.id(self) -> LayerId { Int(self) }

// Each sandbox takes 50 MB of its own.
pub fn sample_catalog() -> Frozen<Catalog> {
  var layers = Catalog.new(50)
  for kind in Kind.all {
    layer = Layer {
      name: kind.name,
      size_mb: kind.size_mb,
      download_time: kind.download_time,
      setup_time: kind.setup_time,
    }

    layers.add(layer, kind.parent)
  }

  Frozen.of(layers)
}

// How many finished sandboxes of one kind a host has room for, going by the table of kinds.
pub fn most_finished(kind: Kind, capacity_mb: Int) -> Int {
  var room_mb = capacity_mb, next: LayerId? = kind.id()
  while next is some(layer) {
    room_mb -= Kind.all[layer].size_mb
    next = Kind.all[layer].parent
  }

  max(room_mb / 50, 0)
}

pub fn sample_school(capacities: [Megabytes], timetable: [Lesson] = []) -> Frozen<School> {
  hosts = List.filled_by(capacities.size, id => HostEntry { name: "h{id}", mb: capacities[id] })
  Frozen.of(School {
    layers: sample_catalog(),
    hosts,
    timetable,
    timing: Timing {},
    max_delay: 100ms,
  })
}

pub fn ticket_of(number: Size) -> Ticket { Ticket { number, student: Student(number) } }

pub fn crowd_of(kind: Kind, at: Duration, students: Headcount, stay: Duration = 2m) -> Crowd {
  Crowd { course: kind.id(), at, students, spread: 0s, stay }
}

pub fn scenario_of(
  take school: Frozen<School>,
  crowds: [Crowd],
  outages: [Outage] = [],
) -> Scenario {
  Scenario { school, crowds: copy crowds, outages: copy outages, network: NetworkSettings {} }
}

pub fn lesson_of(kind: Kind, start: Duration, booked: Headcount) -> Lesson {
  Lesson { course: kind.id(), start, booked }
}

// Returns a machine that has finished preparing these sandboxes.
pub fn machine_with(kinds: [Kind], capacity_mb: Megabytes = 2000) -> Machine {
  var machine = Machine.new(sample_catalog(), capacity_mb), journal = Journal()
  for kind in kinds { _ = machine.stock(kind.id(), 0s, edit journal) }
  machine.work(1h, edit journal)
  machine
}

// Returns a machine that has been given so many of each kind to build, and has done nothing since.
// It had finished those that are `done`.
pub fn machine_to_build(
  counts: [(Kind, Int)],
  capacity_mb: Megabytes = 9000,
  done: [Kind] = [],
) -> Machine {
  var machine = machine_with(done, capacity_mb), journal = Journal()
  for (kind, count) in counts {
    for _ in 0..count { _ = machine.stock(kind.id(), 0s, edit journal) }
  }

  machine
}

// Returns a school that has a host of the same size as each machine.
pub fn school_for(machines: [Machine], timetable: [Lesson] = []) -> Frozen<School> {
  sample_school(machines.map(machine => machine.rack.capacity_mb), timetable)
}

// Returns what hosts with these machines and open asks would report at 0 s.
pub fn reports_of(machines: [Machine], asks: [Ask] = []) -> List<Frozen<Report>> {
  List.filled_by(machines.size, host => {
    own = asks.filter(ask => ask.asker == host)
    Frozen.of(Report { host, boot: 0, sent_at: 0s, machine: machines[host], asks: own })
  })
}

// Returns the plan for a school's timetable, from such reports, if nobody has come yet.
pub fn plan_lessons(
  school: School,
  machines: [Machine],
  policy: Policy = :timetable,
  now: Duration = 500ms,
  is_anyone_back: Bool = false,
) -> List<Order> {
  demand = Attendance.new().demand(school, policy, now)
  reports = reports_of(machines)
  plan.make(school, policy, demand, Fleet { reports, now, is_anyone_back })
}

// Returns an order for host 0.
pub fn order_of(kind: Kind, source: Source, purpose: Purpose = :other) -> Order {
  Order { host: 0, top: kind.id(), source, purpose }
}

// Returns the top layer of each waiting sandbox that a host means to finish.
pub fn wanted_tops(machine: Machine) -> List<LayerId> {
  spares = machine.spares()
  machine.rack.sandboxes.filter_map((serial, sandbox) => {
    if sandbox.owner is none and not spares.has(serial) { sandbox.top } else { none }
  })
}

// Returns needs that aren't for any lesson.
pub fn needs(counts: [(Kind, Int)]) -> Needs {
  Map.of(counts, ((kind, count)) => (kind.id(), [Need { count }]))
}

// Returns the needs of lessons that nobody has come to, for sandboxes of one kind.
pub fn needs_of(top: Kind, lessons: [Lesson]) -> Needs {
  Map.of_pairs([(top.id(), lessons.map(lesson => Need { count: lesson.booked, lesson }))])
}

// Evens out the spaces in a report, since the width of a column doesn't matter.
pub fn words_by_line(text: Str) -> List<Text> {
  text.lines().map(line => line.words().map(word => copy word).join(" "))
}
