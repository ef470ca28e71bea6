import ./samples { Kind, machine_with, ticket_of }

// Host 0 has a finished sandbox for `loops`, and host 1 asks for it to make one for `charts`.
data Pair {
  giver: Trader = Trader.new(0, 0),
  asker: Trader = Trader.new(1, 0),
  from: Machine,
  to: Machine,
  journal: Journal = [],
}

fn new_pair() -> Pair {
  Pair { from: machine_with([:loops]), to: machine_with([:charts]) }
}

fn Pair.ask(edit self) -> Ask {
  @asker.ask(SandboxId { host: 0, boot: 0, serial: 0 }, Kind.charts.id(), 3s, 2s)
}

fn Pair.give(edit self, ask: Ask) -> Parcel? { @giver.give(ask, edit @from, edit @journal) }

fn Pair.receive(edit self, parcel: Parcel) -> Serial? {
  @asker.receive(parcel, edit @to, edit @journal)
}

fn Pair.parcel(edit self) -> Parcel { @give(@ask()) else panic("the sandbox is waiting") }

test "a sandbox moves with the setup that its new course shares" {
  var pair = new_pair()
  expect pair.receive(pair.parcel()) == 1
  expect pair.from.rack.used_mb() == 0 and pair.to.rack.sandboxes[1].built == 3s
  expect pair.journal.has(:wasted(:undone, 500ms))
}

test "a repeated ask or parcel doesn't clone a sandbox, even if it's asked for again" {
  var pair = new_pair()
  parcel = pair.parcel()
  expect pair.give(parcel.ask) is none
  expect pair.receive(parcel) == 1 and pair.receive(parcel) is none
  _ = pair.ask()
  expect pair.receive(parcel) is none
}

test "a sandbox that a student claimed first isn't given" {
  var pair = new_pair()
  ask = pair.ask()
  expect pair.from.admit(ticket_of(0), Kind.loops.id(), edit pair.journal)
  expect pair.give(ask) is none
}

test "a trade doesn't outlive a crash of either host" {
  var pair = new_pair()
  parcel = pair.parcel()
  pair.asker = Trader.new(1, 1)
  ask = pair.ask()
  expect pair.receive(parcel) is none

  pair.giver = Trader.new(0, 1)
  pair.from = machine_with([:loops])
  expect pair.give(ask) is none
}

test "a parcel that's too late, or doesn't fit, is dropped" {
  var pair = new_pair()
  parcel = pair.parcel()
  if each(true, false) { pair.asker.expire(2s) } else { pair.to = machine_with([], 500) }
  expect pair.receive(parcel) is none
}
