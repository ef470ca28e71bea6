import ./catalog { Layer }
import ./rack { Student }
import ./samples { Kind, sample_catalog, ticket_of }

// A machine with its journal, and a count of the tickets so far.
data Bench { machine: Machine, journal: Journal = [], tickets: Size = 0 }

fn bench_of(capacity_mb: Megabytes, keep_time: WorkTime = 0s) -> Bench {
  Bench { machine: Machine.new(sample_catalog(), capacity_mb, keep_time) }
}

fn Bench.admit(edit self, kind: Kind) -> Serial? {
  ticket = Ticket { number: @tickets, student: Student(@tickets) }
  @tickets += 1
  if not @machine.admit(ticket, kind.id(), edit @journal) { return none }
  @machine.rack.sandboxes.keys().first_where(each => @machine.rack.sandboxes[each].owner == ticket)
}

fn Bench.stock(edit self, kind: Kind) -> Serial? { @machine.stock(kind.id(), 0s, edit @journal) }

fn Bench.work(edit self, time: Duration) { @machine.work(time, edit @journal) }

fn Bench.estimate(self, kind: Kind) -> Duration? { @machine.estimate(kind.id()) }

test "an estimate counts the queue, and each download once" {
  var bench = bench_of(2000)
  expect bench.estimate(:loops) == 13s + 3.5s
  expect bench.admit(:loops) == 0
  expect bench.estimate(:loops) == 13s + 2 * 3.5s
  expect bench.estimate(:charts) == 19s + 2 * 3.5s

  bench.work(16.4s)
  expect not bench.machine.is_ready(0)
  bench.work(1s)
  expect bench.machine.is_ready(0) and bench.journal.has(:readied(0, Kind.loops.id()))
  expect bench.estimate(:loops) == 3.5s
}

test "a full machine gives no estimate, and refuses a claim" {
  var bench = bench_of(700)
  expect bench.admit(:loops) == 0
  expect bench.estimate(:loops) is none and bench.admit(:loops) is none
}

test "a layer goes with the last sandbox that needs it" {
  var bench = bench_of(2000)
  expect bench.admit(:loops) == 0 and bench.admit(:charts) == 1
  bench.work(1m)
  bench.machine.destroy(1, :abandoned, edit bench.journal)
  expect bench.journal.last() == :dropped_layer(Kind.charts.id(), 6s, :abandoned)
  expect bench.estimate(:charts) == 6s + 3.5s
}

test "a student takes the waiting sandbox that's closest to the course" {
  var bench = bench_of(2000)
  expect bench.stock(:rust) == 0 and bench.stock(:loops) == 1 and bench.stock(:python) == 2
  bench.work(1m)
  expect bench.estimate(:loops) == 0s and bench.estimate(:charts) == 6.5s

  expect bench.admit(:charts) == 2
  expect bench.admit(:charts) == 3  // The other two are wanted as they are.
  bench.machine.want([])
  expect bench.admit(:charts) == 1 and bench.journal.has(:wasted(:undone, 500ms))
}

test "a finished sandbox is handed over at once, whoever is in the queue" {
  var bench = bench_of(2000)
  expect bench.stock(:loops) == 0 and bench.stock(:rust) == 1
  bench.work(16.5s)
  expect bench.admit(:rust) == 1 and bench.estimate(:loops) == 0s
  expect bench.admit(:loops) == 0 and bench.journal.last() == :readied(0, Kind.loops.id())
}

test "preparation evicts only spares, but a student evicts wanted sandboxes too" {
  var bench = bench_of(800)
  expect bench.stock(:rust) == 0 and bench.stock(:rust) == 1
  expect bench.stock(:loops) is none
  bench.machine.want([])
  expect bench.stock(:loops) == 2 and bench.machine.rack.sandboxes.keys() == [2]
  expect bench.admit(:rust) == 3 and bench.machine.rack.sandboxes.keys() == [3]
}

test "the builder leaves spares alone, and finishes one that's specialized" {
  var bench = bench_of(2000)
  expect bench.stock(:python) == 0
  bench.work(14s)
  bench.machine.want([])
  bench.work(1m)
  expect bench.estimate(:loops) == 1s + 1.5s
  expect bench.machine.specialize(0, Kind.loops.id(), edit bench.journal)
  bench.work(2.5s)
  expect bench.estimate(:loops) == 0s
}

fn Bench.destroy(edit self, serial: Serial, cause: Waste = :abandoned) {
  @machine.destroy(serial, cause, edit @journal)
}

// A student's sandbox is finished at once, as far as kept layers can tell, and is then destroyed.
fn Bench.visit(edit self, kind: Kind) {
  serial = @admit(kind) else panic("the student fits")
  var time: WorkTime = 1h
  @machine.work_on(serial, edit time)
  @destroy(serial)
}

fn Bench.kept(self) -> List<Kind> {
  @machine.kept_layers.keys().sorted().map(layer => Kind.all[layer])
}

test "a kept layer saves its download but not its setup, until its time is up" {
  var bench = bench_of(2000, 1m)
  bench.visit(:loops)
  bench.work(59.9s)
  expect bench.estimate(:loops) == 3.5s and bench.estimate(:charts) == 6s + 3.5s
  bench.work(100ms)
  expect bench.kept().is_empty() and bench.estimate(:loops) == 13s + 3.5s
}

test "the time starts afresh for the layers that a sandbox needed, and for no others" {
  var bench = bench_of(2000, 1m)
  bench.visit(:loops)
  bench.work(50s)
  bench.visit(:rust)
  bench.work(10s)
  expect bench.kept() == [:base, :rust]
}

test "a layer that's needed again stays for as long as it's needed" {
  var bench = bench_of(2000, 1m)
  bench.visit(:loops)
  expect bench.stock(:python) == 1
  bench.work(1h)
  expect bench.kept().is_empty() and bench.estimate(:loops) == 1.5s
}

test "a layer that's only partly downloaded goes at once" {
  var bench = bench_of(2000, 1m)
  expect bench.admit(:loops) == 0
  bench.work(11.9s)
  bench.destroy(0)
  expect bench.kept() == [:base] and bench.estimate(:loops) == 5s + 3.5s
}

test "a layer is kept when its last sandbox changes course or moves" {
  var bench = bench_of(2000, 1m)
  expect bench.stock(:loops) == 0
  bench.work(1m)
  expect bench.machine.specialize(0, Kind.rust.id(), edit bench.journal)
  expect bench.kept() == [:python, :loops]
  expect bench.machine.ship(0, edit bench.journal) is not none
  expect bench.kept() == [:base, :python, :loops]
}

test "a kept layer is dropped once, and blamed on the last sandbox that needed it" {
  var bench = bench_of(2000, 1m)
  bench.visit(:python)
  expect bench.stock(:base) == 1
  bench.destroy(1, :unclaimed)
  bench.machine.drop_kept_layers(edit bench.journal)
  drops = bench.journal.filter(event => event is :dropped_layer(_, _, _))
  expect drops.size == 2 and drops.has(:dropped_layer(Kind.base.id(), 8s, :unclaimed))
  expect drops.has(:dropped_layer(Kind.python.id(), 4s, :abandoned))
}

test "a kept layer doesn't stop a sandbox from being given up, unless that one holds it" {
  var bench = bench_of(2000, 1m)
  bench.visit(:rust)
  expect bench.stock(:python) == 1 and bench.stock(:python) == 2
  for serial in [2, 1] { bench.machine.give_up(serial, edit bench.journal) }
  expect bench.machine.rack.sandboxes.keys() == [1] and bench.kept() == [:rust]
}

test "kept layers give way to a student, to the megabyte, and the latest keep their room" {
  (capacity_mb, kept) = each(
    (1070, [Kind.loops, :charts][..]),
    (1069, [Kind.charts][..]),
    (1049, [Kind.loops][..]),
    (969, [Kind.loops][..0]),
  )

  var bench = bench_of(capacity_mb, 1m)
  bench.visit(:loops)
  bench.work(1s)
  bench.visit(:charts)
  expect bench.estimate(:rust) == 5s + 4s and bench.admit(:rust) is not none
  expect bench.kept() == [Kind.python] + kept and bench.machine.used_mb() <= capacity_mb
}

test "a kept layer gives way before a spare does" {
  var bench = bench_of(800, 1m)
  bench.visit(:loops)
  expect bench.stock(:base) == 1
  bench.machine.want([])
  expect bench.admit(:rust) == 2 and bench.machine.rack.is_waiting(1) and bench.kept().is_empty()
}

type Step =
  | admit(Kind)
  | stock(Kind)
  | specialize(pick: u8, Kind)
  | strip(pick: u8, Kind)
  | want(pick: u8)
  | work(tenths: u8)
  | destroy(pick: u8)

fn Bench.pick(self, pick: u8) -> Serial? {
  serials = @machine.rack.sandboxes.keys()
  if serials.is_empty() { none } else { serials[Int(pick) % serials.size] }
}

fn Bench.take_step(edit self, step: Step) {
  match step {
    :admit(kind) => _ = @admit(kind)
    :stock(kind) => _ = @stock(kind)
    :specialize(pick, kind) => {
      _ = @machine.specialize(@pick(pick) else return, kind.id(), edit @journal)
    }
    :strip(pick, kind) => @machine.strip(@pick(pick) else return, kind.id(), edit @journal)
    :want(pick) => @machine.want([@pick(pick) else return])
    :work(tenths) => @work(100ms * Int(tenths))
    :destroy(pick) => @machine.destroy(@pick(pick) else return, :abandoned, edit @journal)
  }

  @machine.fit_kept_layers(edit @journal)
}

test "a student waits exactly as long as the estimate says" (steps: List<Step>, kind: Kind) {
  var bench = bench_of(1300, each(0s, 20s))
  for step in steps { bench.take_step(step) }
  estimate = bench.estimate(kind)
  admitted = bench.admit(kind)
  expect (estimate is none) == (admitted is none)

  wait = estimate else return
  serial = admitted else return
  if wait > 0s {
    bench.work(wait - 1us)
    expect not bench.machine.is_ready(serial)
    bench.work(1us)
  }

  expect bench.machine.is_ready(serial)
}

type Cost = Int where 0 <= it <= 2
data LayerPlan { parent: u8?, size: Cost, download: Cost, setup: Cost }

// Returns any forest with a layer for each kind. Some of them take no time or space.
fn odd_catalog(plans: [LayerPlan; 5]) -> Frozen<Catalog> {
  var layers = Catalog.new(50)
  for id, plan in plans {
    layer = Layer {
      name: "{id}",
      size_mb: plan.size * 200,
      download_time: plan.download * 7s,
      setup_time: plan.setup * 3s,
    }

    layers.add(layer, if id == 0 { none } else { plan.parent.map(pick => Int(pick) % id) })
  }

  Frozen.of(layers)
}

test "with any layers, a student waits exactly as long as their estimate, whoever comes after" (
  plans: [LayerPlan; 5],
  steps: List<Step>,
  kind: Kind,
  later: [Kind?; 2],
) {
  var bench = Bench { machine: Machine.new(odd_catalog(plans), 1300, each(0s, 20s)) }
  for step in steps { bench.take_step(step) }
  wait = bench.estimate(kind) else return
  serial = bench.admit(kind) else panic("a student who has an estimate fits")
  for other in later { _ = bench.admit(other else continue) }
  if wait > 0s {
    bench.work(wait - 1us)
    expect not bench.machine.is_ready(serial)
    bench.work(1us)
  }

  expect bench.journal.has(:readied(serial, kind.id()))
}

fn Machine.stack_set(self) -> Set<LayerId> {
  Set.of(@rack.tops().flat_map(top => copy @rack.layers.stack(top)))
}

// This keeps its own note of when each layer lost its last sandbox.
test "with any layers, a download stays just while it's needed, or has time left and room" (
  plans: [LayerPlan; 5],
  steps: List<Step>,
) {
  layers = odd_catalog(plans)
  var bench = Bench { machine: Machine.new(layers, 900, 20s) }
  var now = 0s, needed_at = Map<LayerId, Duration>()
  for step in steps {
    before = copy bench.machine
    for layer in before.stack_set() { needed_at[layer] = now }
    bench.take_step(step)
    if step is :work(tenths) { now += 100ms * Int(tenths) }

    machine = bench.machine
    needed = machine.stack_set()
    var used_mb = 50 * machine.rack.sandboxes.size
    for id, layer in layers.layers {
      if needed.has(id) or machine.downloaded[id] > 0s { used_mb += layer.size_mb }
    }

    expect machine.used_mb() == used_mb and used_mb <= 900
    for id, layer in layers.layers {
      if needed.has(id) {
        expect machine.downloaded[id] >= before.downloaded[id]
      } else if before.downloaded[id] == layer.download_time > 0s and now - needed_at[id] < 20s {
        expect machine.downloaded[id] == layer.download_time
          or (machine.downloaded[id] == 0s and used_mb + layer.size_mb > 900)
      } else {
        expect machine.downloaded[id] == 0s
      }
    }
  }
}

test "all of the builder's time is accounted for" (steps: List<Step>) {
  var bench = bench_of(1300, each(0s, 20s))
  for step in steps { bench.take_step(step) }
  while bench.pick(0) is some(serial) {
    bench.machine.destroy(serial, :crashed, edit bench.journal)
  }

  bench.machine.drop_kept_layers(edit bench.journal)
  var unexplained = 0s
  for event in bench.journal {
    if event is :worked(time) { unexplained += time }
    if event is :wasted(_, time) | :dropped_layer(_, time, _) | :closed(_, time, _) {
      unexplained -= time
    }
  }

  expect unexplained == 0s
}

test "a student evicts the least urgent of the wanted sandboxes" {
  var bench = bench_of(720 + 50)
  for serial in 0..3 { expect bench.stock(:loops) == serial }
  bench.work(1m)
  bench.machine.want([1, 2, 0])
  expect bench.admit(:python) == 3 and bench.machine.rack.sandboxes.keys().sorted() == [1, 2, 3]
}

test "a student evicts a spare before a wanted sandbox, and the least built spare first" {
  var bench = bench_of(600 + 3 * 50)
  for serial in 0..4 { expect bench.stock(:base) == serial }
  bench.work(8s + 2.5s)
  bench.machine.want([3])

  // The student takes the first, and has to evict one more to make room for the language.
  expect bench.admit(:python) == 0 and bench.machine.rack.sandboxes.keys().sorted() == [0, 1, 3]
}

test "a plan can't specialize a sandbox that has since been claimed, or is gone" {
  var bench = bench_of(2000)
  expect bench.admit(:python) == 0
  expect not bench.machine.specialize(each(0, 1), Kind.loops.id(), edit bench.journal)
}

test "a reserved sandbox gives way to a student, and to nothing else" {
  var bench = bench_of(770)
  expect bench.stock(:loops) == 0
  bench.work(1m)
  bench.machine.want([])
  bench.machine.reserve([0])
  before = copy bench.machine
  expect bench.machine.spares().is_empty() and bench.stock(:rust) is none
  expect bench.machine.ship(0, edit bench.journal) is none
  expect not bench.machine.specialize(0, Kind.charts.id(), edit bench.journal)
  bench.machine.strip(0, Kind.charts.id(), edit bench.journal)
  expect bench.machine == before

  expect bench.admit(each(:loops, :rust)) is not none
  expect bench.machine.rack.sandboxes.size == 1 and bench.machine.reserved.is_empty()
}

test "spares and other wanted sandboxes give way to a student before an idle reserved one" {
  var bench = bench_of(850)
  for serial in 0..3 { expect bench.stock(:base) == serial }
  bench.machine.want([1])
  bench.machine.reserve([0])
  for _ in 0..2 { expect bench.admit(:rust) is not none }
  expect bench.machine.rack.is_waiting(0) and bench.machine.rack.sandboxes.size == 3
}

test "work has begun on a sandbox that holds a download, or that the builder is about to reach" {
  var bench = bench_of(2000)
  for kind in [Kind.python, :python, :python, :rust] { _ = bench.stock(kind) }
  expect bench.machine.begun(0s).is_empty() and bench.machine.begun(1ms).keys() == [0]
  bench.work(1s)
  expect bench.machine.begun(14s).keys() == [0] and bench.machine.begun(14.1s).keys() == [0, 1]
  bench.work(15s)
  bench.machine.want([])
  expect bench.machine.begun(1h).keys() == [0, 1]
}

// The machine is full, and is 2 s into the download for rust.
test "a spare that holds a download gives way after others that are as built" {
  var machine = Machine.new(sample_catalog(), 1100), journal = Journal()
  for kind in [Kind.rust, :python, :base, :base] { _ = machine.stock(kind.id(), 0s, edit journal) }
  machine.work(10s, edit journal)
  machine.want([])
  expect machine.spares() == [1, 2, 3, 0]
  expect machine.admit(ticket_of(0), Kind.base.id(), edit journal)
  expect not journal.any(event => event is :dropped_layer(_, _, _))
}
