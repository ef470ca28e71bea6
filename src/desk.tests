import ./ids { Boot }
import ./samples { Kind, lesson_of, machine_with, sample_school, school_for, ticket_of }

fn Machine.with_student(take self, ticket: Ticket) -> Machine {
  var journal = Journal()
  expect @admit(ticket, Kind.loops.id(), edit journal)
  self
}

fn report_of(host: HostId, sent_at: Duration, machine: Machine, boot: Boot = 0) -> Letter {
  report = Frozen.of(Report { host, boot, sent_at, machine })
  Letter { from: :host(host), to: :desk, message: :report(report) }
}

fn refusal_of(host: HostId, ticket: Ticket) -> Letter {
  Letter { from: :host(host), to: :desk, message: :refusal(ticket) }
}

fn desk_of(machines: [Machine]) -> Desk {
  var desk = Desk.new(school_for(machines))
  _ = desk.step(100ms, List.filled_by(machines.size, host => report_of(host, 0s, machines[host])))
  desk
}

fn Desk.greet(edit self, student: Size, kind: Kind = :loops) {
  @arrive(100ms, Request { student: Student(student), course: kind.id() })
}

// Returns the host of each claim that was sent, with its ticket's number.
fn DeskOutbox.claims(self) -> List<(HostId, Size)> {
  @letters.filter_map(letter => {
    :host(host) = letter.to else return none
    :claim(claim) = letter.message else return none
    (host, claim.ticket.number)
  })
}

fn DeskOutbox.starts(self) -> Int { @events.count(event => event is :started(_, _)) }

test "students who arrive together take the ready sandbox, and then the closest ones" {
  var desk = desk_of([machine_with([]), machine_with([:python]), machine_with([:loops])])
  for student in 0..4 { desk.greet(student) }
  sent = desk.step(200ms, []).events.filter_map(event => {
    if event is :sent(_, host, estimate) { (host, estimate) } else { none }
  })

  expect sent == [(2, 0s), (1, 1.5s), (2, 3.5s), (1, 5s)]
}

test "a warm host that's full is passed over" {
  full = machine_with([:loops], 700).with_student(ticket_of(9))
  var desk = desk_of([full, machine_with([])])
  desk.greet(0)
  expect desk.step(200ms, []).claims() == [(1, 0)]
}

test "a student who fits nowhere waits for room, and doesn't hold up others" {
  var desk = desk_of([machine_with([], 700)])
  desk.greet(0, :rust)
  desk.greet(1)
  desk.greet(2)
  expect desk.step(200ms, []).claims() == [(0, 0)]
  desk.leave(Set.of([Student(1)]))
  expect desk.step(300ms, [report_of(0, 200ms, machine_with([], 700))]).claims() == [(0, 1)]
}

test "a report that crosses a claim doesn't offer its sandbox again" {
  var desk = desk_of([machine_with([:loops]), machine_with([:python])])
  desk.greet(0)
  expect desk.step(200ms, []).claims() == [(0, 0)]
  desk.greet(1)
  expect desk.step(300ms, [report_of(0, 200ms, machine_with([:loops]))]).claims() == [(1, 1)]
}

test "a student starts once, when the sandbox for their ticket is ready" {
  var desk = desk_of([machine_with([])])
  desk.greet(0)
  _ = desk.step(200ms, [])
  cold = machine_with([]).with_student(ticket_of(0))
  other_ticket = machine_with([:loops]).with_student(Ticket { number: 7, student: Student(0) })
  ready = machine_with([:loops]).with_student(ticket_of(0))
  expect desk.step(300ms, [report_of(0, 200ms, cold)]).starts() == 0
  expect desk.step(400ms, [report_of(0, 300ms, other_ticket)]).starts() == 0
  expect desk.step(600ms, [report_of(0, 400ms, ready), report_of(0, 500ms, ready)]).starts() == 1
}

test "a refused student is sent elsewhere, once, under a new ticket" {
  var desk = desk_of([machine_with([:loops], 700), machine_with([])])
  desk.greet(0)
  expect desk.step(200ms, []).claims() == [(0, 0)]
  refusal = refusal_of(0, ticket_of(0))
  expect desk.step(300ms, [refusal, refusal]).claims() == [(1, 1)]
}

test "a late report doesn't bring back a sandbox that's gone" {
  var desk = desk_of([machine_with([]), machine_with([:python])])
  desk.greet(0)
  inbox = [report_of(0, 2s, machine_with([])), report_of(0, 1s, machine_with([:loops]))]
  expect desk.step(3s, inbox).claims() == [(1, 0)]
}

test "a late report from before a crash doesn't look like another crash" {
  var desk = desk_of([machine_with([])])
  desk.greet(0)
  expect desk.step(2s, [report_of(0, 1.9s, machine_with([]), boot: 1)]).claims() == [(0, 0)]
  expect desk.step(2.1s, [report_of(0, 1s, machine_with([]))]).events.is_empty()
}

test "a repeated report is no sign of life" {
  var desk = desk_of([machine_with([])])
  expect desk.step(5.2s, [report_of(0, 0s, machine_with([]))]).events.is_empty()
  expect desk.step(5.3s, []).events == [:gave_up_on(0)]
}

test "a tie goes to the host that's listed first" {
  var desk = desk_of([machine_with([]), machine_with([:python]), machine_with([:python])])
  desk.greet(0)
  expect desk.step(200ms, []).claims() == [(1, 0)]
}

// Two lessons in loops are open. The plan seats the first's two students on host 2, and the
// second's one on host 1.
fn seated_desk(machines: [Machine]) -> Desk {
  timetable = [lesson_of(:loops, 45s, 2), lesson_of(:loops, 50s, 1)]
  school = sample_school([600, 670, 720], timetable)
  var desk = Desk.new(school, seating.make(school.value))
  _ = desk.step(100ms, List.filled_by(3, host => report_of(host, 0s, machines[host])))
  desk
}

test "a tie goes to a host that has a seat left in the student's own lesson" {
  ready = machine_with([:loops, :loops, :loops, :loops])
  var desk = seated_desk([ready, ready, ready])
  for student in 0..4 { desk.greet(student) }
  expect desk.step(200ms, []).claims() == [(2, 0), (2, 1), (1, 2), (0, 3)]
}

test "a seat doesn't outweigh a shorter estimate" {
  var desk = seated_desk([machine_with([]), machine_with([:loops]), machine_with([:python])])
  desk.greet(0)
  expect desk.step(200ms, []).claims() == [(1, 0)]
}

test "a seat is left again if its student is refused or their host crashes" {
  ready = machine_with([:loops, :loops, :loops, :loops])
  var desk = seated_desk([ready, ready, ready])
  for student in 0..2 { desk.greet(student) }
  _ = desk.step(200ms, [])
  refused = desk.step(300ms, [refusal_of(2, ticket_of(0))])
  expect refused.claims() == [(2, 2)]
  expect desk.step(400ms, [report_of(2, 300ms, ready, boot: 1)]).claims() == [(2, 3), (2, 4)]
}

// Student 0 has been sent to the only host, which has room for one, and student 1 is waiting.
fn desk_with_queue() -> Desk {
  var desk = desk_of([machine_with([:loops], 700)])
  for student in 0..2 { desk.greet(student) }
  expect desk.step(200ms, []).students_sent() == [Student(0)]
  desk
}

fn DeskOutbox.students_sent(self) -> List<Student> {
  @events.filter_map(event => if event is :sent(request, _, _) { request.student } else { none })
}

test "a refused student stays ahead of those who came later" {
  var desk = desk_with_queue()
  refusal = refusal_of(0, ticket_of(0))
  expect desk.step(400ms, [refusal, report_of(0, 300ms, machine_with([], 700))]).students_sent()
    == [Student(0)]
}

test "an interrupted student stays ahead of those who came later" {
  var desk = desk_with_queue()
  running = machine_with([:loops], 700).with_student(ticket_of(0))
  expect desk.step(400ms, [report_of(0, 300ms, running)]).starts() == 1
  expect desk.step(2s, [report_of(0, 1s, machine_with([], 700), boot: 1)]).students_sent()
    == [Student(0)]
}

test "a late refusal doesn't undo a claim that was accepted, or the student's next one" {
  var desk = desk_of([machine_with([]), machine_with([])])
  desk.greet(0)
  expect desk.step(200ms, []).claims() == [(0, 0)]
  refusal = refusal_of(0, ticket_of(0))
  if each(true, false) {
    _ = desk.step(300ms, [report_of(0, 200ms, machine_with([]).with_student(ticket_of(0)))])
  } else {
    expect desk.step(300ms, [refusal, report_of(0, 200ms, machine_with([]))]).claims() == [(0, 1)]
  }

  expect desk.step(400ms, [refusal]).claims().is_empty()
}

test "a claim is repeated only once its answer is overdue" {
  var school = sample_school([2000])
  school.edit_value(value => value.max_delay = 150ms)
  var desk = Desk.new(school)
  desk.greet(0)
  expect desk.step(100ms, [report_of(0, 0s, machine_with([]))]).claims() == [(0, 0)]
  expect desk.step(400ms, []).claims().is_empty() and desk.step(500ms, []).claims() == [(0, 0)]
}

test "a bulletin leaves out the walk-ins that no longer matter" {
  var desk = desk_of([machine_with([])])
  desk.greet(0)
  expect desk.step(21s, []).letters.last()?.message is some(:bulletin(bulletin))
    and bulletin.attendance == Attendance.new()
}

// A plain desk, written from NOTES.md, beside the hosts that it sends students to.
data Model {
  hosts: List<Machine>,
  boots: List<Boot>,
  pictures: List<Machine>,  // Each host's latest report, plus the claims since.
  open: List<Booking> = [],
  waiting: List<Request> = [],
  tickets: Size = 0,
}

data Booking { host: HostId, ticket: Ticket, request: Request, is_received: Bool = false }

fn Machine.try_admit(edit self, booking: Booking) -> Bool {
  var journal = Journal()
  @admit(booking.ticket, booking.request.course, edit journal)
}

fn Model.send_back(edit self, is_lost: fn(Booking) -> Bool) {
  @waiting.append(@open.filter(is_lost).map(booking => booking.request))
  @open.retain(booking => not is_lost(booking))
}

// The host gets the oldest claim that's still on its way. Returns its refusal, if it has no room.
fn Model.receive(edit self, host: HostId) -> List<Letter> {
  at = @open.find_where(each => each.host == host and not each.is_received) else return []
  booking = @open[at]
  @open[at].is_received = true
  if @hosts[host].try_admit(booking) { return [] }
  @send_back(each => each.ticket == booking.ticket)
  [refusal_of(host, booking.ticket)]
}

fn Model.report(edit self, host: HostId, now: Duration) -> Letter {
  @pictures[host] = @hosts[host]
  for booking in @open {
    if booking.host == host and not booking.is_received { _ = @pictures[host].try_admit(booking) }
  }

  report_of(host, now, @hosts[host], @boots[host])
}

// Returns the host and ticket number of each new claim.
fn Model.dispatch(edit self) -> List<(HostId, Size)> {
  var claims = List<(HostId, Size)>()
  for request in @waiting.take().sorted_by(request => request.student) {
    offers = List
      .filled_by(@pictures.size, host => host)
      .filter_map(host => (try @pictures[host].estimate(request.course), host))

    (_, host) = offers.min() else {
      @waiting.push(request)
      continue
    }

    booking = Booking {
      host,
      ticket: Ticket { number: @tickets, student: request.student },
      request,
    }

    expect @pictures[host].try_admit(booking)
    claims.push((host, @tickets))
    @open.push(booking)
    @tickets += 1
  }

  claims
}

type Pick = Int where 0 <= it <= 2

type Step =
  | arrive(Kind)
  | leave(u8)
  | receive(Pick)
  | work(Pick, seconds: u8)
  | report(Pick)
  | crash(Pick)
  | repeat(u8)  // An earlier letter arrives again.

// The steps are a microsecond apart, so no claim is repeated and no host falls silent.
test "the desk sends students where a plain one would" (steps: List<Step>) {
  hosts: List<Machine> = [
    machine_with([:loops], 720),
    machine_with([:python], 800),
    machine_with([], 1100),
  ]
  var desk = desk_of(hosts), model = Model { hosts, boots: [0, 0, 0], pictures: hosts }
  var students = 0, history = List<Letter>()
  for at, step in steps {
    now = 200ms + at * 1us
    var inbox = List<Letter>(), journal = Journal()
    match step {
      :arrive(kind) => {
        desk.greet(students, kind)
        model.waiting.push(Request { student: Student(students), course: kind.id() })
        students += 1
      }
      :leave(pick) => {
        student = Student(Int(pick) % (students + 1))
        desk.leave(Set.of([student]))
        model.waiting.retain(request => request.student != student)
        model.open.retain(booking => booking.request.student != student)
      }
      :receive(host) => inbox = model.receive(host)
      :work(host, seconds) => model.hosts[host].work(Int(seconds) * 1s, edit journal)
      :report(host) => inbox.push(model.report(host, now))
      :crash(host) => {
        model.hosts[host] = machine_with([], hosts[host].rack.capacity_mb)
        model.boots[host] += 1
        model.send_back(booking => booking.host == host)
        inbox.push(model.report(host, now))
      }
      :repeat(pick) => if not history.is_empty() { inbox.push(history[Int(pick) % history.size]) }
    }

    expect desk.step(now, inbox).claims() == model.dispatch()
    history.append(inbox)
  }
}
