import ./samples { Kind, sample_catalog }

fn waiting(kind: Kind) -> Sandbox { Sandbox { top: kind.id() } }

fn owned(kind: Kind, student: Size) -> Sandbox {
  Sandbox { top: kind.id(), owner: Ticket { number: student, student: Student(student) } }
}

test "a rack fills to the last megabyte, and no further" {
  var rack = Rack.new(sample_catalog(), 620 + 2 * 50)
  expect rack.place(owned(:loops, 1), none, []) is not none
  expect rack.has_room(Kind.loops.id()) and not rack.has_room(Kind.charts.id())
  expect rack.place(owned(:loops, 2), none, []) is not none
  expect rack.used_mb() == 720 and not rack.has_room(Kind.loops.id())
  expect rack.place(owned(:loops, 3), none, [0, 1]) is none
}

test "waiting sandboxes give way in the order given, and only as many as it takes" {
  var rack = Rack.new(sample_catalog(), 1100)
  for sandbox in [waiting(:rust), waiting(:python), waiting(:base)] {
    expect rack.place(sandbox, none, []) is not none
  }

  expect rack.place(owned(:charts, 1), none, [2, 0, 1])
    == Placement { serial: 3, evicted: [waiting(:base), waiting(:rust)] }
  expect rack.used_mb() == 700 + 2 * 50
}

test "a claimed sandbox can't be claimed again, traded or brought back" {
  var rack = Rack.new(sample_catalog(), 2000)
  expect rack.place(waiting(:python), none, [])?.serial == 0
  expect rack.place(owned(:loops, 1), 0, [])?.serial == 0
  expect rack.place(owned(:loops, 2), 0, []) is none
  expect rack.withdraw(0) is none

  rack.destroy(0)
  expect rack.used_mb() == 0
  expect rack.place(owned(:loops, 2), 0, []) is none
  expect rack.place(owned(:loops, 2), none, [])?.serial == 1
}
