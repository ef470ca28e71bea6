// The nodes never break these rules, so each test makes up a run that does.
import ./desk { Request }
import ./journal { Waste }
import ./samples { ticket_of }

fn on_host(event: Event) -> Entry { :at_host(0, 0, event) }

fn claimed(student: Size) -> Entry { on_host(:claimed(0, ticket_of(student))) }

fn started(student: Size, course: LayerId = 2) -> Entry {
  sandbox = SandboxId { host: 0, boot: 0, serial: 0 }
  :at_desk(:started(Request { student: Student(student), course }, sandbox))
}

// Students 1 and 2 have already arrived, for course 2.
fn verdict(entries: [Entry]) -> Violation? {
  var audit = Audit.new()
  for student in 1..=2 {
    audit.check(:arrived(Request { student: Student(student), course: 2 }))
  }

  for entry in entries {
    audit.check(entry) catch violation { return violation }
  }

  none
}

test "each broken rule is caught, and a fair run passes" {
  readied = on_host(:readied(0, 2))
  closed = on_host(:closed(0, 1s, :abandoned))
  expect verdict([claimed(1), readied, started(1), :left(Student(1)), closed]) is none
  expect verdict([claimed(1), readied, started(1), on_host(:closed(0, 1s, :crashed))]) is none

  expect verdict([claimed(1), closed, claimed(2)]) == :reused
  expect verdict([claimed(1), readied, started(2)]) == :not_the_owner
  expect verdict([claimed(1), started(1)]) == :not_ready
  expect verdict([claimed(1), on_host(:readied(0, 3)), started(1)]) == :not_ready
  expect verdict([claimed(1), readied, started(1), started(1)]) == :started_twice
  expect verdict([claimed(1), readied, started(1), closed]) == :taken_away
}

test "a move can't clone a sandbox, or pass on a student's" {
  shipped = on_host(:shipped(0, 1s))
  landed: Entry = :at_host(1, 0, :landed(SandboxId { host: 0, boot: 0, serial: 0 }, 0))
  expect verdict([shipped, landed]) is none
  expect verdict([shipped, landed, landed]) == :cloned
  expect verdict([claimed(1), shipped]) == :reused and verdict([shipped, claimed(1)]) == :reused
}

test "the course that counts is the one that the student asked for" {
  expect verdict([claimed(1), on_host(:readied(0, 3)), started(1, course: 3)]) == :not_ready
}

test "only a student who's there can start" {
  readied = on_host(:readied(0, 2))
  expect verdict([claimed(3), readied, started(3)]) == :not_present
  expect verdict([claimed(1), readied, :left(Student(1)), started(1)]) == :not_present
}

test "nobody starts in a destroyed sandbox, whatever destroyed it" {
  closed = on_host(:closed(0, 1s, each(Waste.all)))
  expect verdict([claimed(1), on_host(:readied(0, 2)), closed, started(1)]) == :not_ready
}
