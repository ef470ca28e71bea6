import ./samples { Kind, machine_with, order_of }

// An agenda, with all that it changes.
data Bench {
  agenda: Agenda = Agenda.new(),
  machine: Machine,
  register: Register = Register {},
  journal: Journal = [],
}

fn Bench.begin(edit self, orders: [Order]) {
  @agenda.begin(orders, edit @machine, edit @register, edit @journal)
}

// Takes in a sandbox for python, as the answer to ask 0.
fn Bench.land(edit self) {
  serial = @machine.stock(Kind.python.id(), 3s, edit @journal) else panic("it fits")
  @agenda.on_arrival(0, serial, edit @machine, edit @register, edit @journal)
}

test "a sandbox that was on its way is specialized as it arrives" {
  var bench = Bench { machine: machine_with([]) }
  bench.begin([order_of(:loops, :on_its_way(0), :stand_in(2))])
  bench.land()
  expect bench.machine.rack.tops() == [Kind.loops.id()] and bench.register.stand_ins.get(0) == 2
}

test "a share that takes a sandbox as it arrives keeps it from the order that asked for it" {
  var bench = Bench { machine: machine_with([]) }
  bench.land()
  bench.begin([
    order_of(:loops, :specialize(0), :share(1)),
    order_of(:python, :on_its_way(0), :stand_in(2)),
  ])

  expect bench.machine.rack.tops() == [Kind.loops.id()] and bench.machine.wanted == [0]
  expect bench.machine.reserved.has(0) and bench.register.stand_ins.is_empty()
}

// There's room for one more for base, but not for rust until the promised sandbox has gone.
test "an order that would fit waits behind one that's held up, and a share is reserved only then" {
  var bench = Bench { machine: machine_with([:python], 800) }
  bench.machine.promise([0])
  bench.begin([order_of(:rust, :scratch, :share(1)), order_of(:base, :scratch)])
  expect bench.machine.rack.sandboxes.size == 1 and bench.register.in_shares.is_empty()

  _ = bench.machine.ship(0, edit bench.journal)
  bench.agenda.on_departure(edit bench.machine, edit bench.register, edit bench.journal)
  expect bench.machine.rack.tops() == [Kind.rust.id(), Kind.base.id()]
  expect bench.machine.reserved.keys() == [1] and bench.register.in_shares.get(1) == 1
}
