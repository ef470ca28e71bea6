import ./demand { Need }
import ./journal { Journal }
import ./machine { Machine }
import ./samples {
  Kind, lesson_of, machine_with, needs, needs_of, reports_of, school_for, ticket_of,
}

fn plan_for(
  demand: Demand,
  machines: [Machine],
  policy: Policy = :trade,
  asks: [Ask] = [],
) -> List<Order> {
  reports = reports_of(machines, asks)
  fleet = Fleet { reports, now: 500ms, is_anyone_back: false }
  make(school_for(machines).value, policy, demand, fleet)
}

fn urgent(kind: Kind, count: Int) -> Demand { Demand { urgent: needs([(kind, count)]) } }

fn hosts_of(orders: [Order]) -> List<HostId> { orders.map(order => order.host) }

test "equal hosts take equal parts" {
  empty = machine_with([])
  expect hosts_of(plan_for(urgent(:loops, 6), [empty, empty, empty])) == [0, 1, 2, 0, 1, 2]
}

test "a class stays on the host that has its layers, until the queue outlasts a download" {
  orders = plan_for(urgent(:loops, 6), [machine_with([]), machine_with([:loops])])
  expect hosts_of(orders) == [1, 1, 1, 1, 1, 0]
  expect orders[0].source == :keep(0) and orders[1..].all(order => order.source == :scratch)
}

test "what doesn't fit is left out" {
  machines = [machine_with([], 720), machine_with([], 600)]
  expect hosts_of(plan_for(urgent(:loops, 9), machines)) == [0, 0]
}

test "an urgent need takes partly built sandboxes from a later lesson, which is built again" {
  demand = Demand { urgent: needs([(:loops, 1)]), early: needs([(:python, 2)]) }
  sources = plan_for(demand, [machine_with([:python, :python])]).map(order => order.source)
  expect sources == [:specialize(1), :keep(0), :scratch]
}

test "two classes that are both due don't take each other's sandboxes" {
  demand = Demand { urgent: needs([(:loops, 1), (:charts, 1)]) }
  expect plan_for(demand, [machine_with([:charts])]).map(order => order.source)
    == [:keep(0), :scratch]
}

test "a spare moves to the host that has the course's files, if hosts trade" {
  machines = [machine_with([:python]), machine_with([:charts])]
  spare = SandboxId { host: 0, boot: 0, serial: 0 }
  expect plan_for(urgent(:charts, 2), machines)[1].source == :fetch(spare, 3s)
  expect plan_for(urgent(:charts, 2), machines, :adapt)[1].source == :scratch
}

test "a spare stays put if moving it would save no time" {
  orders = plan_for(urgent(:charts, 2), [machine_with([:base]), machine_with([:charts])])
  expect orders[1] == Order { host: 1, top: Kind.charts.id(), source: :scratch }
}

test "a sandbox that's been asked for counts once, where it's going" {
  sandbox = SandboxId { host: 0, boot: 0, serial: 0 }
  ask = Ask { asker: 1, boot: 0, number: 7, sandbox, top: Kind.charts.id(), kept: 3s, expires: 2s }
  orders =
    plan_for(urgent(:charts, 3), [machine_with([:python]), machine_with([:charts])], asks: [ask])
  expect orders.map(order => order.source) == [:keep(0), :on_its_way(7), :scratch]
}

data HostPlan { capacity_mb: Room, waiting: [Kind?; 4], student: Kind? }
type Room = Int where 400 <= it <= 1500

fn HostPlan.machine(self) -> Machine {
  var machine = machine_with(@waiting.filter_map(kind => kind), @capacity_mb), journal = Journal()
  if @student is some(kind) { _ = machine.admit(ticket_of(0), kind.id(), edit journal) }
  machine
}

fn demand_of(due: [Kind?], later: [Kind?]) -> Demand {
  var demand = Demand {}
  for kind in due {
    demand.urgent.get_or_insert((kind else continue).id(), []).push(Need { count: 1 })
  }

  for kind in later {
    demand.early.get_or_insert((kind else continue).id(), []).push(Need { count: 1 })
  }

  demand
}

test "a plan fits, uses each waiting sandbox once at most, and stops only for lack of room" (
  policy: Policy,
  hosts: [HostPlan; 3],
  due: [Kind?; 6],
  later: [Kind?; 6],
) {
  machines = hosts.map(host => host.machine())
  demand = demand_of(due, later)
  orders = plan_for(demand, machines, policy)

  var used = Set<(HostId, Serial)>()
  var tops = machines.map(machine => {
    machine.rack.sandboxes.filter_map((_, each) => if each.owner is none { none } else { each.top })
  })

  for order in orders {
    tops[order.host].push(order.top)
    if order.source is :keep(serial) | :specialize(serial) {
      expect machines[order.host].rack.is_waiting(serial) and used.add((order.host, serial))
    }

    if order.source is :fetch(id, _) {
      expect policy is :trade | :seating and id.host != order.host
      expect machines[id.host].rack.is_waiting(id.serial) and used.add((id.host, id.serial))
    }
  }

  for host, machine in machines {
    expect machine.rack.layers.space_mb(tops[host]) <= machine.rack.capacity_mb
    for kind in Kind.all {
      needed = due.count(each => each == kind) + later.count(each => each == kind)
      ordered = orders.count(order => order.top == kind.id())
      is_full = machine.rack.layers.space_mb(tops[host] + [kind.id()]) > machine.rack.capacity_mb
      expect ordered == needed or (ordered < needed and is_full)
    }
  }
}

test "a host specializes its closest spare, and none that would save nothing" {
  expect plan_for(urgent(:charts, 3), [machine_with([:python, :loops, :rust, :base])])
      .map(order => order.source)
    == [:specialize(0), :specialize(1), :specialize(3)]

  var unbuilt = machine_with([]), journal = Journal()
  _ = unbuilt.stock(Kind.rust.id(), 0s, edit journal)
  expect plan_for(urgent(:charts, 1), [unbuilt])[0].source == :scratch
}

test "a move that's under way counts toward a later lesson too" {
  sandbox = SandboxId { host: 0, boot: 0, serial: 0 }
  ask = Ask { asker: 1, boot: 0, number: 7, sandbox, top: Kind.python.id(), kept: 3s, expires: 2s }
  demand = Demand { early: needs([(:python, 1)]) }
  expect plan_for(demand, [machine_with([:loops]), machine_with([])], asks: [ask])
      .map(order => order.source)
    == [:on_its_way(7)]
}

test "a class that falls due builds on lower layers that are on their way, if that's sooner" {
  (expires, source) = each((2s, Source.on_its_way(7)), (4s, Source.scratch))
  sandbox = SandboxId { host: 0, boot: 0, serial: 0 }
  ask = Ask { asker: 1, boot: 0, number: 7, sandbox, top: Kind.python.id(), kept: 3s, expires }
  orders = plan_for(urgent(:loops, 1), [machine_with([], 500), machine_with([])], asks: [ask])
  expect orders.map(order => order.source) == [source]
}

// Returns the demand for classes in python, some time before they start.
fn booked(classes: [(Kind, Int)]) -> Demand {
  Demand { early: needs_of(:python, classes.map(((kind, count)) => lesson_of(kind, 5m, count))) }
}

// A host of 800 MB could finish two for charts, or three for loops.
test "a host's limit is for each course, however many lessons that has" {
  machines = [machine_with([], 800)]
  expect plan_for(booked([(:charts, 1), (:charts, 3)]), machines, :timetable).size == 2
  expect plan_for(booked([(:charts, 3), (:loops, 1)]), machines, :timetable).size == 3
  expect plan_for(booked([(:charts, 4)]), machines, :trade).size == 4
}

test "what's waiting beyond a host's limit doesn't count toward a lesson" {
  machines = [machine_with([:python, :python, :python], 750), machine_with([])]
  expect plan_for(booked([(:charts, 3)]), machines, :adapt).map(order => (order.host, order.source))
    == [(0, :keep(0)), (1, :scratch), (1, :scratch)]
}

test "a small host's sandboxes count toward the small course, whichever is counted first" {
  large = machine_with([:python, :python])
  small = machine_with([:python, :python], 720)
  demand = booked(each([(:loops, 2), (:charts, 2)], [(:charts, 2), (:loops, 2)]))
  orders = plan_for(demand, each([large, small], [small, large]), :timetable)
  expect orders.size == 4 and orders.all(order => order.source is :keep(_))
}

// The first host has no room for charts, or room to finish one of its two. The second has a
// download of 6 s ahead of it, once it has begun one.
test "what a host can't finish is moved if the builder is busy meanwhile, but only for a class" {
  (capacity_mb, moved) = each((500, 2), (750, 1))
  machines = [machine_with([:base, :base], capacity_mb), machine_with([:python])]
  class = Demand { urgent: needs_of(:charts, [lesson_of(:charts, 1m, 3)]) }
  sources = plan_for(class, machines).map(order => order.source)
  expect sources.count(source => source is :fetch(_, _)) == moved
  expect plan_for(urgent(:charts, 3), machines).all(order => order.source is not :fetch(_, _))
}

test "a slow move isn't made to undo another course's sandbox" {
  var full = machine_with([:rust, :rust], 800), journal = Journal()
  _ = full.admit(ticket_of(0), Kind.rust.id(), edit journal)
  machines = [full, machine_with([:python])]
  class = Demand { urgent: needs_of(:charts, [lesson_of(:charts, 1m, 2)]) }
  expect plan_for(class, machines)[1].source == :scratch
}
