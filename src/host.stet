// The rules that each host follows. A host knows only the school and what its messages tell it.
import ./journal { Journal, Waste }
import ./machine { Machine }
import ./messages { Boot, Bulletin, Claim, Letter, Message, Node, Report, is_heartbeat, tick }
import ./scenario { HostId, School }

pub data Outbox { letters: List<Letter> = [], journal: Journal = [] }

pub type Host {
  school: Frozen<School>,
  id: HostId,
  pub readonly boot: Boot,
  pub readonly machine: Machine,
  bulletin: Frozen<Bulletin>? = none,  // The newest that has arrived.
}

pub fn Host.new(take school: Frozen<School>, id: HostId, boot: Boot) -> Host {
  machine = Machine.new(school.layers, school.hosts[id].mb)
  Host { school, id, boot, machine }
}

// Does the work of the tick that ends now, and then answers the messages that came during it.
pub fn Host.step(edit self, now: Duration, inbox: [Message]) -> Outbox {
  var out = Outbox {}
  @machine.work(tick, edit out.journal)
  for message in inbox {
    match message {
      :claim(claim) => @on_claim(claim, edit out)
      :bulletin(bulletin) => @on_bulletin(bulletin, edit out)
      :refusal(_) | :report(_) => panic("that message is for the desk")
    }
  }

  // A student may be waiting for an answer, for a sandbox to be ready, or for room.
  has_news = inbox.any(message => message is :claim(_))
    or out.journal.any(event => event is :readied(_, _) | :closed(_, _, _))

  if has_news or is_heartbeat(now) {
    report = Report { host: @id, boot: @boot, sent_at: now, machine: @machine }
    @send(:desk, :report(Frozen.of(report)), edit out)
  }

  out
}

fn Host.send(self, to: Node, take message: Message, edit out: Outbox) {
  out.letters.push(Letter { from: :host(@id), to, message })
}

// The desk repeats a claim until it's answered, so one ticket must get only one sandbox.
fn Host.on_claim(edit self, claim: Claim, edit out: Outbox) {
  is_stale = claim.boot != @boot or (@bulletin is some(known) and known.has_closed(claim.ticket))
  is_repeat = @machine.rack.sandboxes.any((_, sandbox) => sandbox.owner == claim.ticket)
  if is_stale or is_repeat { return }
  if not @machine.admit(claim.ticket, claim.course, edit out.journal) {
    @send(:desk, :refusal(claim.ticket), edit out)
  }
}

// A ticket closes when its student leaves or is sent elsewhere. Only that ends a claimed sandbox,
// so a silent desk costs nobody their work.
fn Host.on_bulletin(edit self, bulletin: Frozen<Bulletin>, edit out: Outbox) {
  if @bulletin is some(known) and known.sent_at >= bulletin.sent_at { return }
  @bulletin = bulletin
  closed = @machine.rack.sandboxes.filter_map((serial, sandbox) => {
    if bulletin.has_closed(try sandbox.owner) { serial } else { none }
  })

  for serial in closed { @machine.destroy(serial, :abandoned, edit out.journal) }
}

// Ends the host, and returns the account of what it was holding.
pub fn Host.shut_down(take self, is_crash: Bool) -> Journal {
  var journal = Journal()
  for serial in @machine.rack.sandboxes.keys() {
    idle_cause: Waste = if @machine.rack.is_waiting(serial) { :unclaimed } else { :abandoned }
    @machine.destroy(serial, if is_crash { :crashed } else { idle_cause }, edit journal)
  }

  journal
}
