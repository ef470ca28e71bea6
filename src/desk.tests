import ./ids { Boot }
import ./samples { Kind, machine_with, sample_school, ticket_of }

fn Machine.with_student(take self, ticket: Ticket) -> Machine {
  var journal = Journal()
  expect @admit(ticket, Kind.loops.id(), edit journal)
  self
}

fn report_of(host: HostId, sent_at: Duration, machine: Machine, boot: Boot = 0) -> Letter {
  report = Frozen.of(Report { host, boot, sent_at, machine })
  Letter { from: :host(host), to: :desk, message: :report(report) }
}

fn desk_of(machines: [Machine]) -> Desk {
  var desk = Desk.new(sample_school(machines.map(machine => machine.rack.capacity_mb)))
  _ = desk.step(100ms, List.filled_by(machines.size, host => report_of(host, 0s, machines[host])))
  desk
}

fn Desk.greet(edit self, student: Size, kind: Kind = :loops) {
  @arrive(100ms, Request { student: Student(student), course: kind.id() })
}

// Returns the host of each claim that was sent, with its ticket's number.
fn DeskOutbox.claims(self) -> List<(HostId, Size)> {
  @letters.filter_map(letter => {
    :host(host) = letter.to else return none
    :claim(claim) = letter.message else return none
    (host, claim.ticket.number)
  })
}

fn DeskOutbox.starts(self) -> Int { @events.count(event => event is :started(_, _)) }

test "students who arrive together take the ready sandbox, and then the closest ones" {
  var desk = desk_of([machine_with([]), machine_with([:python]), machine_with([:loops])])
  for student in 0..4 { desk.greet(student) }
  sent = desk.step(200ms, []).events.filter_map(event => {
    if event is :sent(_, host, estimate) { (host, estimate) } else { none }
  })

  expect sent == [(2, 0s), (1, 1.5s), (2, 3.5s), (1, 5s)]
}

test "a warm host that's full is passed over" {
  full = machine_with([:loops], 700).with_student(ticket_of(9))
  var desk = desk_of([full, machine_with([])])
  desk.greet(0)
  expect desk.step(200ms, []).claims() == [(1, 0)]
}

test "a student who fits nowhere waits for room, and doesn't hold up others" {
  var desk = desk_of([machine_with([], 700)])
  desk.greet(0, :rust)
  desk.greet(1)
  desk.greet(2)
  expect desk.step(200ms, []).claims() == [(0, 0)]
  desk.leave(Set.of([Student(1)]))
  expect desk.step(300ms, [report_of(0, 200ms, machine_with([], 700))]).claims() == [(0, 1)]
}

test "a report that crosses a claim doesn't offer its sandbox again" {
  var desk = desk_of([machine_with([:loops]), machine_with([:python])])
  desk.greet(0)
  expect desk.step(200ms, []).claims() == [(0, 0)]
  desk.greet(1)
  expect desk.step(300ms, [report_of(0, 200ms, machine_with([:loops]))]).claims() == [(1, 1)]
}

test "a student starts once, when the sandbox for their ticket is ready" {
  var desk = desk_of([machine_with([])])
  desk.greet(0)
  _ = desk.step(200ms, [])
  cold = machine_with([]).with_student(ticket_of(0))
  other_ticket = machine_with([:loops]).with_student(Ticket { number: 7, student: Student(0) })
  ready = machine_with([:loops]).with_student(ticket_of(0))
  expect desk.step(300ms, [report_of(0, 200ms, cold)]).starts() == 0
  expect desk.step(400ms, [report_of(0, 300ms, other_ticket)]).starts() == 0
  expect desk.step(600ms, [report_of(0, 400ms, ready), report_of(0, 500ms, ready)]).starts() == 1
}

test "a refused student is sent elsewhere, once, under a new ticket" {
  var desk = desk_of([machine_with([:loops], 700), machine_with([])])
  desk.greet(0)
  expect desk.step(200ms, []).claims() == [(0, 0)]
  refusal = Letter { from: :host(0), to: :desk, message: :refusal(ticket_of(0)) }
  expect desk.step(300ms, [refusal, refusal]).claims() == [(1, 1)]
}

test "a late report doesn't bring back a sandbox that's gone" {
  var desk = desk_of([machine_with([]), machine_with([:python])])
  desk.greet(0)
  inbox = [report_of(0, 2s, machine_with([])), report_of(0, 1s, machine_with([:loops]))]
  expect desk.step(3s, inbox).claims() == [(1, 0)]
}

test "a late report from before a crash doesn't look like another crash" {
  var desk = desk_of([machine_with([])])
  desk.greet(0)
  expect desk.step(2s, [report_of(0, 1.9s, machine_with([]), boot: 1)]).claims() == [(0, 0)]
  expect desk.step(2.1s, [report_of(0, 1s, machine_with([]))]).events.is_empty()
}

test "a repeated report is no sign of life" {
  var desk = desk_of([machine_with([])])
  expect desk.step(5.2s, [report_of(0, 0s, machine_with([]))]).events.is_empty()
  expect desk.step(5.3s, []).events == [:gave_up_on(0)]
}

test "a tie goes to the host that's listed first" {
  var desk = desk_of([machine_with([]), machine_with([:python]), machine_with([:python])])
  desk.greet(0)
  expect desk.step(200ms, []).claims() == [(1, 0)]
}

// Student 0 has been sent to the only host, which has room for one, and student 1 is waiting.
fn desk_with_queue() -> Desk {
  var desk = desk_of([machine_with([:loops], 700)])
  for student in 0..2 { desk.greet(student) }
  expect desk.step(200ms, []).students_sent() == [Student(0)]
  desk
}

fn DeskOutbox.students_sent(self) -> List<Student> {
  @events.filter_map(event => if event is :sent(request, _, _) { request.student } else { none })
}

test "a refused student stays ahead of those who came later" {
  var desk = desk_with_queue()
  refusal = Letter { from: :host(0), to: :desk, message: :refusal(ticket_of(0)) }
  expect desk.step(400ms, [refusal, report_of(0, 300ms, machine_with([], 700))]).students_sent()
    == [Student(0)]
}

test "an interrupted student stays ahead of those who came later" {
  var desk = desk_with_queue()
  running = machine_with([:loops], 700).with_student(ticket_of(0))
  expect desk.step(400ms, [report_of(0, 300ms, running)]).starts() == 1
  expect desk.step(2s, [report_of(0, 1s, machine_with([], 700), boot: 1)]).students_sent()
    == [Student(0)]
}
