// The rules that each host follows. A host knows only the school and what its messages tell it.
import ./agenda { Agenda }
import ./catalog { WorkTime }
import ./ids { Boot }
import ./journal { Journal, Waste }
import ./machine { Machine }
import ./messages {
  Ask, Bulletin, Claim, Letter, Message, Node, Parcel, Register, Report, is_heartbeat, tick,
}
import ./plan { Fleet, Order }
import ./policy { Policy }
import ./rack { Rack, Serial, is_same_rack, keeps_students }
import ./rows
import ./scenario { HostId, School }
import ./seated { Standing, View }
import ./seating { Seating }
import ./trade { Trader }

pub data Outbox { letters: List<Letter> = [], journal: Journal = [] }

pub type Host {
  school: Frozen<School>,
  policy: Policy,
  seating: Frozen<Seating>,
  id: HostId,
  pub readonly boot: Boot,
  pub readonly machine: Machine,
  pub readonly trader: Trader,
  agenda: Agenda = Agenda.new(),
  register: Register = Register {},
  bulletin: Frozen<Bulletin>? = none,  // The newest that has arrived.
  reports: List<Frozen<Report>?>,  // The newest from each host, including this one.
  counted_on: List<Boot?>,  // By host, its boot at the last plan, unless it's been silent since.
  spare_since: Map<Serial, Duration> = Map(),
}
  claim every method { is_same_rack(old @machine.rack, @machine.rack) }

pub fn Host.new(
  take school: Frozen<School>,
  policy: Policy,
  id: HostId,
  boot: Boot,
  take seating: Frozen<Seating> = Frozen.of(Seating {}),
) -> Host {
  // The rack's limit is this host's own space, and it's measured in the school's layers.
  claim result.machine.rack.capacity_mb == school.hosts[id].mb
  claim identical(result.machine.rack.layers, school.layers)
  claim result.machine.keep_time == school.timing.keep_s

  machine = Machine.new(school.layers, school.hosts[id].mb, school.timing.keep_s)
  reports = List.filled<Frozen<Report>?>(school.hosts.size, none)
  counted_on = List.filled<Boot?>(school.hosts.size, 0)
  Host {
    school,
    policy,
    seating,
    id,
    boot,
    machine,
    trader: Trader.new(id, boot),
    reports,
    counted_on,
  }
}

// Says whether every student still has their sandbox, unless one of these closed their ticket.
spec fn keeps_open_tickets(before: Rack, after: Rack, inbox: [Message]) -> Bool {
  every serial, was in before.sandboxes {
    if was.owner is some(ticket) {
      (after.sandboxes.get(serial) is some(kept) and kept.owner == ticket) or any message in inbox {
        message is :bulletin(bulletin) and bulletin.has_closed(ticket)
      }
    }
  }
}

// Does the work of the tick that ends now, and then answers the messages that came during it.
pub fn Host.step(edit self, now: Duration, inbox: [Message]) -> Outbox {
  // No claim, plan, trade or passing of time costs a student their sandbox.
  claim keeps_open_tickets(old @machine.rack, @machine.rack, inbox)

  // Its sandboxes and its kept layers fit together.
  claim @machine.space() <= @machine.rack.capacity_mb

  var out = Outbox {}
  @machine.work(tick, edit out.journal)
  for message in inbox {
    invariant keeps_open_tickets(old @machine.rack, @machine.rack, inbox)
    invariant is_same_rack(old @machine.rack, @machine.rack)

    match message {
      :claim(claim) => @on_claim(claim, edit out)
      :bulletin(bulletin) => @on_bulletin(bulletin, edit out)
      :report(report) => @on_report(report)
      :ask(ask) => @on_ask(ask, edit out)
      :parcel(_) => {}
      :refusal(_) => panic("that message is for the desk")
    }
  }

  // These come last, since they may need the room of those that have just left.
  for message in inbox {
    invariant keeps_open_tickets(old @machine.rack, @machine.rack, inbox)
    invariant is_same_rack(old @machine.rack, @machine.rack)

    if message is :parcel(parcel) { @on_parcel(parcel, edit out) }
  }

  if inbox.any(message => message is :ask(_) | :parcel(_)) {
    @machine.want(@agenda.in_turn(@machine.wanted, @machine.reserved))
  }

  @trader.expire(now)
  if @policy.prepares and messages.next_planning(now) == now { @prepare(now, edit out) }
  @machine.fit_kept_layers(edit out.journal)

  // A student may be waiting for an answer, for a sandbox to be ready, or for room.
  has_news = inbox.any(message => message is :claim(_))
    or out.journal.any(event => event is :readied(_, _) | :closed(_, _, _))

  if has_news or is_heartbeat(now) { @report(now, edit out) }
  out
}

// Says whether the host is back where it was a `period` ago, and is waiting for no move, so that it
// would go on repeating that time. Only a lull may ask, since this leaves the other fields out:
// - The bulletin and the reports are replaced every heartbeat, with what the nodes held by then.
// - `counted_on` changes only when a host falls silent or comes back, which no lull has.
// - The agenda is made afresh by each plan, and in between is used only when a sandbox moves.
// - The rest never change.
pub fn Host.has_come_round(self, before: Host, period: Duration) -> Bool {
  @trader.open_asks.is_empty()
    and before.trader.open_asks.is_empty()
    and @machine.has_only_aged(before.machine)
    and @register == before.register
    and @spare_since.all((serial, since) => {
      before.spare_since.get(serial) is some(was) and (since == was or since == was + period)
    })
}

// Returns when its kept layers are to go, and the spares that it had before `cycle_start`. Any
// others are wanted again in each cycle. Its last step was at `now`.
pub fn Host.expiries(self, now: Duration, cycle_start: Duration) -> List<Duration> {
  lasting = @spare_since.values().filter(since => since < cycle_start)
  lasting.map(since => since + @school.timing.linger_s)
    + @machine.kept_times().map(left => now + left)
}

// Lets time pass in which the host would only repeat what it has done since `cycle_start`.
pub fn Host.skip(edit self, time: WorkTime, cycle_start: Duration) {
  for _, edit since in @spare_since {
    if since >= cycle_start { since += time }
  }

  var journal = Journal()
  @machine.work(time, edit journal)
  if not journal.is_empty() { panic("something happened in a lull") }
}

fn Host.state(self, now: Duration) -> Report {
  Report {
    host: @id,
    boot: @boot,
    sent_at: now,
    machine: @machine,
    asks: @trader.open_asks,
    register: @register,
  }
}

fn Host.report(edit self, now: Duration, edit out: Outbox) {
  report = Frozen.of(@state(now))
  @send(:desk, :report(report), edit out)
  if not (@policy.prepares and is_heartbeat(now)) { return }
  @reports[@id] = report
  @agenda.forget_landed()
  for peer in 0..@reports.size {
    if peer != @id { @send(:host(peer), :report(report), edit out) }
  }
}

fn Host.on_report(edit self, report: Frozen<Report>) {
  // A report that's late or repeated changes nothing, and any other becomes the latest.
  claim if messages.is_news(report, old @reports[report.host]) {
    identical(@reports[report.host], some(report))
  } else {
    identical(self, old self)
  }

  if @reports[report.host] is some(known) and known.sent_at >= report.sent_at { return }
  @reports[report.host] = report
}

fn Host.send(self, to: Node, take message: Message, edit out: Outbox) {
  out.letters.push(Letter { from: :host(@id), to, message })
}

// The desk repeats a claim until it's answered, so one ticket must get only one sandbox.
fn Host.on_claim(edit self, claim: Claim, edit out: Outbox) {
  claim keeps_students(old @machine.rack, @machine.rack)

  is_stale = claim.boot != @boot or (@bulletin is some(known) and known.has_closed(claim.ticket))
  is_repeat = @machine.rack.sandboxes.any((_, sandbox) => sandbox.owner == claim.ticket)
  if is_stale or is_repeat { return }
  if not @machine.admit(claim.ticket, claim.course, edit out.journal) {
    @send(:desk, :refusal(claim.ticket), edit out)
  } else if @policy.seats and claim.lesson is some(lesson) {
    @register.admitted.increment(lesson)
  }
}

// A ticket closes when its student leaves or is sent elsewhere. Only that ends a claimed sandbox,
// so a silent desk costs nobody their work.
fn Host.on_bulletin(edit self, bulletin: Frozen<Bulletin>, edit out: Outbox) {
  claim every serial, was in old @machine.rack.sandboxes {
    @machine.rack.sandboxes.get(serial) == was
      or (was.owner is some(ticket) and bulletin.has_closed(ticket))
  }

  if @bulletin is some(known) and known.sent_at >= bulletin.sent_at { return }
  @bulletin = bulletin
  closed = @machine.rack.sandboxes.filter_map((serial, sandbox) => {
    if bulletin.has_closed(try sandbox.owner) { serial } else { none }
  })

  for serial in closed { @machine.destroy(serial, :abandoned, edit out.journal) }
}

fn Host.on_ask(edit self, ask: Ask, edit out: Outbox) {
  claim keeps_students(old @machine.rack, @machine.rack)

  parcel = @trader.give(ask, edit @machine, edit out.journal) else return
  @send(:host(ask.asker), :parcel(parcel), edit out)
  @agenda.on_departure(edit @machine, edit @register, edit out.journal)
}

fn Host.on_parcel(edit self, parcel: Parcel, edit out: Outbox) {
  claim keeps_students(old @machine.rack, @machine.rack)

  serial = @trader.receive(parcel, edit @machine, edit out.journal) else return
  if parcel.ask.stands_in is some(lesson) { @register.stand_ins[serial] = lesson }
  @agenda.on_arrival(parcel.ask.number, serial, edit @machine, edit @register, edit out.journal)
}

// Makes a plan, and does the host's part of it.
fn Host.prepare(edit self, now: Duration, edit out: Outbox) {
  claim keeps_students(old @machine.rack, @machine.rack)

  @note_silences(now)
  standing = @review_shares(now)
  orders = @own_orders(now, standing)
  @carry_out(now, orders, edit out)
  @expire_spares(now, orders, edit out)
}

fn Host.is_recent(self, sent_at: Duration, now: Duration) -> Bool {
  now - sent_at <= messages.silence_limit(@school.value)
}

// A host whose first report is still on its way isn't silent.
fn Host.note_silences(edit self, now: Duration) {
  for peer, report in @reports {
    if not @is_recent(report?.sent_at else 0s, now) { @counted_on[peer] = none }
  }
}

// Returns the host's shares as they stand, and lets go of the sandboxes that those no longer need.
fn Host.review_shares(edit self, now: Duration) -> Standing? {
  if not @policy.seats { return none }
  if not (@bulletin is some(known) and @is_recent(known.sent_at, now)) {
    @register.last_cut_off = now
  }

  state = @state(now)
  shares = rows.of(@school.value, @seating.value, state, now)
  @machine.reserve(rows.reserved_in(shares))
  @register.admitted.retain((lesson, _) => shares.any(row => row.share.lesson == lesson))
  Standing { state, rows: shares }
}

// A host that can't hear the desk prepares nothing. No student could reach it, and it would take
// the silence of the others to mean that the whole timetable was its own.
fn Host.own_orders(edit self, now: Duration, standing: Standing?) -> List<Order> {
  bulletin = @bulletin else return []
  if not @is_recent(bulletin.sent_at, now) { return [] }
  live = @reports.filter_map(report => report).filter(report => @is_recent(report.sent_at, now))
  is_anyone_back = live.any(report => @counted_on[report.host] != report.boot)
  for report in live { @counted_on[report.host] = report.boot }
  fleet = Fleet { reports: live, now, is_anyone_back }
  if standing is some(own) {
    @register.in_shares.clear()
    @register.stand_ins.clear()
    view = View { own, bulletin: bulletin.value, fleet }
    return seated.own_orders(@school.value, @seating.value, view)
  }

  demand = bulletin.attendance.demand(@school.value, @policy, now)
  plan.make(@school.value, @policy, demand, fleet).filter(order => order.involves(@id))
}

// Arranges the moves that these orders call for, and leaves the rest to the agenda.
fn Host.carry_out(edit self, now: Duration, orders: [Order], edit out: Outbox) {
  claim keeps_students(old @machine.rack, @machine.rack)

  @machine.promise(@asked_for(now, orders))
  var own = orders.filter(order => order.host == @id)
  for edit order in own {
    :fetch(sandbox, kept) = order.source else continue
    expires = now + messages.fetch_time(@school.value)
    stands_in = if order.purpose is :stand_in(lesson) { some(lesson) } else { none }
    ask = @trader.ask(sandbox, order.top, kept, expires, stands_in)
    @send(:host(sandbox.host), :ask(ask), edit out)
    order.source = :on_its_way(ask.number)
  }

  @agenda.begin(own, edit @machine, edit @register, edit out.journal)
}

// Returns the host's sandboxes that others are about to ask for, and those whose asks may still be
// on the way. A slow ask can be overtaken by the report that tells of it.
fn Host.asked_for(self, now: Duration, orders: [Order]) -> List<Serial> {
  var ids = orders.filter_map(order => order.taken_from(@id))
  for report in @reports {
    for ask in (report else continue).asks {
      sent_at = ask.expires - messages.fetch_time(@school.value)
      if now - sent_at < @school.max_delay { ids.push(ask.sandbox) }
    }
  }

  ids.filter(id => id.host == @id and id.boot == @boot).map(id => id.serial)
}

// None goes while a class is being divided afresh here, since that may have left work without a use
// until the next plan.
fn Host.expire_spares(edit self, now: Duration, orders: [Order], edit out: Outbox) {
  claim keeps_students(old @machine.rack, @machine.rack)

  @spare_since = Map.of(@machine.spares(), serial => (serial, @spare_since.get(serial) else now))
  if orders.any(order => order.source is :give_up(_) or not order.may_evict) { return }
  for serial, since in @spare_since {
    if now - since >= @school.timing.linger_s and not @machine.promised.has(serial) {
      @machine.destroy(serial, :unclaimed, edit out.journal)
    }
  }
}

// Ends the host, and returns the account of what it was holding.
pub fn Host.shut_down(take self, is_crash: Bool) -> Journal {
  var journal = Journal()
  for serial in @machine.rack.sandboxes.keys() {
    idle_cause: Waste = if @machine.rack.is_waiting(serial) { :unclaimed } else { :abandoned }
    @machine.destroy(serial, if is_crash { :crashed } else { idle_cause }, edit journal)
  }

  @machine.drop_kept_layers(edit journal)
  journal
}
