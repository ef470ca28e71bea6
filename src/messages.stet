// What the nodes say to each other. Any message may be lost, late or repeated.
import ./catalog { LayerId }
import ./demand { Attendance }
import ./ids { Boot, SandboxId }
import ./machine { Machine }
import ./rack { Sandbox, Serial, Ticket }
import ./scenario { HostId, School }

// Every node acts once each tick, and repeats its state once each heartbeat.
pub const tick = 100ms
pub const heartbeat = 1s

pub fn is_heartbeat(now: Duration) -> Bool { now.round_down(heartbeat) == now }

// Returns the first time from `now` on at which hosts plan. That's halfway between heartbeats, so
// that all hosts are likely to have the same reports.
pub fn next_planning(now: Duration) -> Duration {
  (now + heartbeat / 2).round_up(heartbeat) - heartbeat / 2
}

// How long a node may go unheard before the others give up on it.
pub fn silence_limit(school: School) -> Duration { school.timing.silence_s + school.max_delay }

// How long an answer may take, if nothing is lost.
pub fn round_trip(school: School) -> Duration { school.max_delay.round_up(tick) * 2 }

// How long it may take from asking for a sandbox to having it, if nothing is lost.
pub fn fetch_time(school: School) -> Duration {
  round_trip(school) + school.timing.move_s.round_up(tick)
}

pub type Node = desk | host(HostId)

// Asks a host for a sandbox. The answer is a refusal, or a report that has the ticket in it.
pub data Claim { ticket: Ticket, course: LayerId, boot: Boot, lesson: Int? = none }

// Asks another host for a waiting sandbox, to turn it into one for `top`. If that sandbox is gone,
// there's no answer.
pub data Ask {
  asker: HostId,
  boot: Boot,
  number: Size,  // With the two above, this tells it from every other ask.
  sandbox: SandboxId,
  top: LayerId,
  kept: Duration,  // How much of its setup the asker expects to keep.
  expires: Duration,
  stands_in: Int? = none,  // Under `seating`, the lesson that it's for.
}

pub data Parcel { ask: Ask, sandbox: Sandbox }

// What a host notes down under `seating`, and puts in its reports. It's empty under other policies.
pub data Register {
  admitted: Map<Int, Int> = Map(),      // How many students it has had, by lesson.
  in_shares: Map<Int, Int> = Map(),     // How many sandboxes its last plan reserved, by lesson.
  stand_ins: Map<Serial, Int> = Map(),  // The lesson of each sandbox that isn't part of a share.
  last_cut_off: Duration = 0s,          // When it last couldn't hear the desk.
}

pub data Report {
  host: HostId,
  boot: Boot,
  sent_at: Duration,
  machine: Machine,
  asks: List<Ask> = [],
  register: Register = Register {},
}

// Says whether a report was sent after the one that a node already has from that host.
pub spec fn is_news(report: Frozen<Report>, known: Frozen<Report>?) -> Bool {
  if known is some(latest) { report.sent_at > latest.sent_at } else { true }
}

pub data Bulletin {
  sent_at: Duration,
  next_ticket: Size,
  open_tickets: Set<Ticket>,
  attendance: Attendance,
}

// A ticket is never reopened, so even an old bulletin is right about this.
pub fn Bulletin.has_closed(self, ticket: Ticket) -> Bool {
  claim if @open_tickets.has(ticket) or ticket.number >= @next_ticket { not result }

  ticket.number < @next_ticket and not @open_tickets.has(ticket)
}

pub type Message =
  | claim(Claim)                // From the desk to a host.
  | bulletin(Frozen<Bulletin>)  // From the desk to every host.
  | refusal(Ticket)             // From a host that has no room.
  | report(Frozen<Report>)      // From a host to the desk and to the other hosts.
  | ask(Ask)                    // From one host to another.
  | parcel(Parcel)              // The answer to an ask.

pub data Letter { from: Node, to: Node, message: Message }
