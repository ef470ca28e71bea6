// What the nodes say to each other. Any message may be lost, late or repeated.
import ./catalog { LayerId }
import ./demand { Attendance }
import ./machine { Machine }
import ./rack { Ticket }
import ./scenario { HostId, School }

// Every node acts once each tick, and repeats its state once each heartbeat.
pub const tick = 100ms
pub const heartbeat = 1s

pub fn is_heartbeat(now: Duration) -> Bool { now.round_down(heartbeat) == now }

// How long a node may go unheard before the others give up on it.
pub fn silence_limit(school: School) -> Duration { heartbeat * 5 + school.max_delay }

// How long an answer may take, if nothing is lost.
pub fn round_trip(school: School) -> Duration { school.max_delay.round_up(tick) * 2 }

pub type Node = desk | host(HostId)

// How many times a host has started before. It's the one thing that survives a crash, and it lets
// the host ignore messages that were meant for its earlier life.
pub type Boot = Size

// Asks a host for a sandbox. The answer is a refusal, or a report that has the ticket in it.
pub data Claim { ticket: Ticket, course: LayerId, boot: Boot }

pub data Report { host: HostId, boot: Boot, sent_at: Duration, machine: Machine }

pub data Bulletin {
  sent_at: Duration,
  next_ticket: Size,
  open_tickets: Set<Ticket>,
  attendance: Attendance,
}

// A ticket is never reopened, so even an old bulletin is right about this.
pub fn Bulletin.has_closed(self, ticket: Ticket) -> Bool {
  ticket.number < @next_ticket and not @open_tickets.has(ticket)
}

pub type Message =
  | claim(Claim)                // From the desk to a host.
  | bulletin(Frozen<Bulletin>)  // From the desk to every host.
  | refusal(Ticket)             // From a host that has no room.
  | report(Frozen<Report>)      // From a host to the desk and to the other hosts.

pub data Letter { from: Node, to: Node, message: Message }
