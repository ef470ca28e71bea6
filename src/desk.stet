// The rules of the front desk, which sends each student to a host and tracks their claim.
import ./catalog { LayerId }
import ./demand { Attendance }
import ./ids { SandboxId }
import ./journal { Journal }
import ./machine { Machine }
import ./messages { Bulletin, Claim, Letter, Message, Report }
import ./rack { Student, Ticket }
import ./scenario { HostId, School }
import ./seating { Seating }

// The desk fills in `lesson`, which is the position of the one that the student is counted toward.
pub data Request { student: Student, course: LayerId, lesson: Int? = none }

pub type DeskEvent =
  | sent(request: Request, host: HostId, estimate: Duration)
  | started(request: Request, sandbox: SandboxId)
  | interrupted(student: Student, since: Duration)  // The host was last known to be up at `since`.
  | gave_up_on(host: HostId)

pub data DeskOutbox { letters: List<Letter> = [], events: List<DeskEvent> = [] }

type Stage = unanswered(sent_at: Duration) | preparing | running

data Attempt { claim: Claim, stage: Stage }

// What the desk knows of one host.
data Link {
  report: Frozen<Report>? = none,  // The newest that has arrived.
  heard_at: Duration = 0s,
  attempts: Map<Student, Attempt> = Map(),  // The open tickets, oldest first.

  // The reported machine, with the unanswered claims added. Without those, a whole class would be
  // sent after the same sandbox. It's none while the host is given up for dead.
  expected: Machine? = none,

  // By lesson, the host's share in the seating plan, less the students who were sent there.
  seats_left: Map<Int, Int> = Map(),
}

pub type Desk {
  school: Frozen<School>,
  links: List<Link>,          // By host.
  queue: List<Request> = [],  // Students who have no open ticket.
  next_ticket: Size = 0,
  attendance: Attendance = Attendance.new(),
}

pub fn Desk.new(take school: Frozen<School>, seating: Seating = Seating {}) -> Desk {
  links = List.filled_by(school.hosts.size, host => Link {
    seats_left: Map.of(seating.of_host(host), share => (share.lesson, Int(share.seats))),
  })

  Desk { school, links }
}

// Students are numbered in the order that they arrive.
pub fn Desk.arrive(edit self, now: Duration, request: Request) {
  lesson = @attendance.record(@school.value, request.course, now)
  @queue.push(Request { ..request, lesson })
}

pub fn Desk.leave(edit self, students: Set<Student>) {
  if students.is_empty() { return }
  @queue.retain(request => not students.has(request.student))
  for edit link in @links {
    link.attempts.retain((student, _) => not students.has(student))
  }
}

pub fn Desk.step(edit self, now: Duration, inbox: [Letter]) -> DeskOutbox {
  // By the end of each tick, only those who fit nowhere are still waiting.
  claim every request in @queue { fits_nowhere(@links, request.course) }

  // Each of these says what it may send, and to whom.
  claim never uses DeskOutbox.send except [Desk.open_ticket, Desk.repeat_claims, Desk.publish]

  var out = DeskOutbox {}
  for letter in inbox {
    :host(host) = letter.from else panic("only hosts write to the desk")
    match letter.message {
      :report(report) => @on_report(now, report, edit out)
      :refusal(ticket) => @on_refusal(host, ticket)
      else => panic("that message is for a host")
    }
  }

  for host in 0..@links.size {
    if now - @links[host].heard_at > messages.silence_limit(@school.value) {
      @give_up_on(host, edit out)
    }

    @repeat_claims(now, host, edit out)
  }

  @dispatch(now, edit out)
  if messages.is_heartbeat(now) { @publish(now, edit out) }
  out
}

// Lets time pass in which every host would only have repeated its last report.
pub fn Desk.skip(edit self, time: Duration) {
  for edit link in @links { link.heard_at += time }
}

fn Attempt.request(self) -> Request {
  Request { student: @claim.ticket.student, course: @claim.course, lesson: @claim.lesson }
}

fn Desk.on_report(edit self, now: Duration, report: Frozen<Report>, edit out: DeskOutbox) {
  // A report that's late or repeated changes nothing, and any other becomes the latest.
  claim if messages.is_news(report, old @links[report.host].report) {
    identical(@links[report.host].report, some(report)) and @links[report.host].heard_at == now
  } else {
    identical(self, old self) and identical(out, old out)
  }

  if @links[report.host].report is some(known) {
    if known.sent_at >= report.sent_at { return }
    if known.boot != report.boot { @give_up_on(report.host, edit out) }
  }

  edit link = @links[report.host]
  for serial, sandbox in report.machine.rack.sandboxes {
    ticket = sandbox.owner else continue
    edit attempt = link.attempts.get(ticket.student) else continue
    if attempt.claim.ticket != ticket or attempt.stage is :running { continue }
    if report.machine.is_ready(serial) {
      attempt.stage = :running
      id = SandboxId { host: report.host, boot: report.boot, serial }
      out.events.push(:started(attempt.request(), id))
    } else {
      attempt.stage = :preparing
    }
  }

  link.report = report
  link.heard_at = now
  link.expected = report.machine
  for claim in link.unanswered_claims() { link.expect_claim(claim) }
}

fn Link.unanswered_claims(self) -> List<Claim> {
  @attempts.filter_map((_, attempt) => if attempt.stage is :unanswered(_) {
    attempt.claim
  } else {
    none
  })
}

// If the claim no longer fits, the host's own refusal is on its way.
fn Link.expect_claim(edit self, claim: Claim) {
  var unread = Journal()
  if edit @expected is some(machine) { _ = machine.admit(claim.ticket, claim.course, edit unread) }
}

fn Link.has_seat(self, lesson: Int?) -> Bool {
  lesson is some(position) and @seats_left.get(position) is some(left) and left > 0
}

// A student who's sent to a host takes a seat there, and gives it back only if they're sent on.
fn count_seat(edit seats_left: Map<Int, Int>, claim: Claim, change: Int) {
  if claim.lesson is some(lesson) and edit seats_left.get(lesson) is some(left) { left += change }
}

fn Desk.on_refusal(edit self, host: HostId, ticket: Ticket) {
  attempt = @links[host].attempts.get(ticket.student) else return

  // A claim that was sent twice may have been refused once and then accepted.
  if attempt.claim.ticket != ticket or attempt.stage is not :unanswered(_) { return }
  @queue.push(attempt.request())
  count_seat(edit @links[host].seats_left, attempt.claim, 1)
  @links[host].attempts.retain((student, _) => student != ticket.student)
}

// Closes a host's tickets and queues their students again. If the host is only out of reach, a
// later bulletin tells it to destroy their sandboxes.
fn Desk.give_up_on(edit self, host: HostId, edit out: DeskOutbox) {
  edit link = @links[host]
  if link.expected.take() is none { return }
  last_up = link.report?.sent_at else panic("a host that was expected has reported")
  out.events.push(:gave_up_on(host))
  for student, attempt in link.attempts {
    if attempt.stage is :running { out.events.push(:interrupted(student, last_up)) }
    @queue.push(attempt.request())
    count_seat(edit link.seats_left, attempt.claim, 1)
  }

  link.attempts.clear()
}

// The same ticket goes to the same host, in case it was only the answer that got lost.
fn Desk.repeat_claims(edit self, now: Duration, host: HostId, edit out: DeskOutbox) {
  claim before DeskOutbox.send(_, to, message) {
    to == host
      and message is :claim(sent)
      and any _, attempt in old @links[host].attempts { attempt.claim == sent }
  }

  for _, edit attempt in @links[host].attempts {
    :unanswered(sent_at) = attempt.stage else continue
    if now - sent_at < messages.round_trip(@school.value) { continue }
    attempt.stage = :unanswered(now)
    out.send(host, :claim(attempt.claim))
  }
}

// The preparation that a student would wait for there, or none if it has no room or is given up on.
spec fn Link.preparation_left(self, course: LayerId) -> Int? {
  machine = try @expected
  if machine.rack.fits_student(course) { machine.preparation_left(course) } else { none }
}

fn Link.estimate(self, course: LayerId) -> Duration? {
  machine = try @expected
  machine.estimate(course)
}

data Choice { host: HostId, estimate: Duration }

spec fn fits_nowhere(links: [Link], course: LayerId) -> Bool {
  every link in links { link.preparation_left(course) is none }
}

spec fn Link.is_seat_left(self, request: Request) -> Bool {
  lesson = request.lesson else return false
  (@seats_left.get(lesson) else 0) >= 1
}

// The host has room and the least preparation left. If there's a tie, it's one that has a seat left
// in the student's lesson, and then the first.
spec fn Choice.is_best(self, links: [Link], request: Request) -> Bool {
  least = @estimate.micros()
  @host < links.size
    and links[@host].preparation_left(request.course) == least
    and every host, link in links {
      has_seat = links[@host].is_seat_left(request)
      wins_tie = if has_seat == link.is_seat_left(request) { @host <= host } else { has_seat }
      if link.preparation_left(request.course) is some(left) {
        least < left or (least == left and wins_tie)
      }
    }
}

fn choose_host(links: [Link], request: Request) -> Choice? {
  claim if result is some(choice) {
    choice.is_best(links, request)
  } else {
    fits_nowhere(links, request.course)
  }

  var best: Choice? = none
  for host, link in links {
    estimate = link.estimate(request.course) else continue
    if best is some(choice) {
      wins_tie = link.has_seat(request.lesson) and not links[choice.host].has_seat(request.lesson)
      if choice.estimate < estimate or (choice.estimate == estimate and not wins_tie) { continue }
    }

    best = Choice { host, estimate }
  }

  best
}

spec fn DeskOutbox.has_sent(self, request: Request) -> Bool {
  any event in @events { event is :sent(sent, _, _) and sent == request }
}

// Sends students on in the order that they arrived. One who fits nowhere doesn't hold up the rest.
fn Desk.dispatch(edit self, now: Duration, edit out: DeskOutbox) {
  // Nobody is passed over for someone who came later, unless they fit nowhere.
  claim before Desk.open_ticket(desk, _, request, _, so_far) {
    every other in old @queue {
      other.student >= request.student
        or so_far.has_sent(other)
        or fits_nowhere(desk.links, other.course)
    }
  }

  // Nobody is forgotten, or left waiting while a host has room for them.
  claim every request in old @queue { out.has_sent(request) or @queue.has(request) }
  claim every request in @queue { fits_nowhere(@links, request.course) }

  var full_courses = Set<LayerId>()
  waiting = @queue.take().sorted_by(request => request.student)
  for at, request in waiting {
    invariant every course in full_courses { fits_nowhere(@links, course) }
    invariant every other in @queue { full_courses.has(other.course) }
    invariant every other in waiting[..at] { out.has_sent(other) or @queue.has(other) }

    if not full_courses.has(request.course) and choose_host(@links, request) is some(choice) {
      @open_ticket(now, request, choice, edit out)
    } else {
      full_courses.add(request.course)
      @queue.push(request)
    }
  }
}

fn Desk.open_ticket(
  edit self,
  now: Duration,
  request: Request,
  choice: Choice,
  edit out: DeskOutbox,
) {
  // Whoever calls this, a student is only ever sent to the best host.
  proved require choice.is_best(@links, request)

  // Their claim goes to that host alone, under a new ticket, and the desk remembers where it went.
  claim @links[choice.host].attempts.get(request.student) is some(attempt)
    and attempt.claim.ticket == Ticket { number: old @next_ticket, student: request.student }
    and attempt.claim.course == request.course
    and out.letters
      == old out.letters
        + [Letter { from: :desk, to: :host(choice.host), message: :claim(attempt.claim) }]
  claim out.events == old out.events + [:sent(request, choice.host, choice.estimate)]
  claim @next_ticket == old @next_ticket + 1

  // The next student's estimates count this one on that host, and on no other.
  claim @links[choice.host].expected is some(machine) and any _, sandbox in machine.rack.sandboxes {
    sandbox.owner?.number == old @next_ticket and sandbox.top == request.course
  }

  claim @links.size == old @links.size
    and every host, link in @links { host == choice.host or identical(link, old @links[host]) }

  // Nobody else gains room by it.
  claim every course: LayerId {
    if fits_nowhere(old @links, course) { fits_nowhere(@links, course) }
  }

  claim @queue == old @queue

  edit link = @links[choice.host]
  claim = Claim {
    ticket: Ticket { number: @next_ticket, student: request.student },
    course: request.course,
    boot: link.report?.boot else panic("a host that has an estimate has reported"),
    lesson: request.lesson,
  }

  @next_ticket += 1
  count_seat(edit link.seats_left, claim, -1)
  link.attempts[request.student] = Attempt { claim, stage: :unanswered(now) }
  link.expect_claim(claim)
  out.events.push(:sent(request, choice.host, choice.estimate))
  out.send(choice.host, :claim(claim))
}

fn Desk.publish(edit self, now: Duration, edit out: DeskOutbox) {
  // A bulletin never closes a ticket that's open, or one that's still to be given out.
  claim before DeskOutbox.send(_, _, message) {
    message is :bulletin(sent)
      and sent.next_ticket == old @next_ticket
      and every link in old @links {
        every _, attempt in link.attempts { not sent.has_closed(attempt.claim.ticket) }
      }
  }

  @attendance.forget_past(@school.value, now)
  var open_tickets = Set<Ticket>()
  for link in @links {
    for _, attempt in link.attempts { open_tickets.add(attempt.claim.ticket) }
  }

  bulletin = Frozen.of(Bulletin {
    sent_at: now,
    next_ticket: @next_ticket,
    open_tickets,
    attendance: @attendance,
  })

  for host in 0..@links.size { out.send(host, :bulletin(bulletin)) }
}

fn DeskOutbox.send(edit self, host: HostId, take message: Message) {
  claim identical(@letters, old @letters + [Letter { from: :desk, to: :host(host), message }])

  @letters.push(Letter { from: :desk, to: :host(host), message })
}
