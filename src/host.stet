// The rules that each host follows. A host knows only the school and what its messages tell it.
import ./catalog { WorkTime }
import ./ids { Boot }
import ./journal { Journal, Waste }
import ./machine { Machine }
import ./messages {
  Bulletin, Claim, Letter, Message, Node, Parcel, Register, Report, is_heartbeat, tick,
}
import ./plan { Order }
import ./policy { Policy }
import ./rack { Rack, Serial, is_same_rack, keeps_students }
import ./rows
import ./scenario { HostId, School }
import ./seated { Standing, View }
import ./seating { Seating }
import ./trade { Trader }

pub data Outbox { letters: List<Letter> = [], journal: Journal = [] }

pub type Host {
  school: Frozen<School>,
  policy: Policy,
  seating: Frozen<Seating>,
  id: HostId,
  pub readonly boot: Boot,
  pub readonly machine: Machine,
  pub readonly trader: Trader,
  register: Register = Register {},
  bulletin: Frozen<Bulletin>? = none,  // The newest that has arrived.
  reports: List<Frozen<Report>?>,  // The newest from each host, including this one.
  counted_on: List<Boot?>,  // By host, its boot at the last plan, unless it's been silent since.
  spare_since: Map<Serial, Duration> = Map(),
  starts: Map<Serial, Duration> = Map(),  // When the lesson of each wanted sandbox starts.

  // The last plan's orders that wait for promised sandboxes to leave, and by ask for one to arrive.
  held_up: List<Order> = [],
  awaited: Map<Size, Order> = Map(),
}
  claim every method { is_same_rack(old @machine.rack, @machine.rack) }

pub fn Host.new(
  take school: Frozen<School>,
  policy: Policy,
  id: HostId,
  boot: Boot,
  take seating: Frozen<Seating> = Frozen.of(Seating {}),
) -> Host {
  // The rack's limit is this host's own space, and it's measured in the school's layers.
  claim result.machine.rack.capacity_mb == school.hosts[id].mb
  claim identical(result.machine.rack.layers, school.layers)
  claim result.machine.keep_time == school.timing.keep_s

  machine = Machine.new(school.layers, school.hosts[id].mb, school.timing.keep_s)
  reports = List.filled<Frozen<Report>?>(school.hosts.size, none)
  counted_on = List.filled<Boot?>(school.hosts.size, 0)
  Host {
    school,
    policy,
    seating,
    id,
    boot,
    machine,
    trader: Trader.new(id, boot),
    reports,
    counted_on,
  }
}

// Says whether every student still has their sandbox, unless one of these closed their ticket.
spec fn keeps_open_tickets(before: Rack, after: Rack, inbox: [Message]) -> Bool {
  every serial, was in before.sandboxes {
    if was.owner is some(ticket) {
      (after.sandboxes.get(serial) is some(kept) and kept.owner == ticket) or any message in inbox {
        message is :bulletin(bulletin) and bulletin.has_closed(ticket)
      }
    }
  }
}

// Does the work of the tick that ends now, and then answers the messages that came during it.
pub fn Host.step(edit self, now: Duration, inbox: [Message]) -> Outbox {
  // No claim, plan, trade or passing of time costs a student their sandbox.
  claim keeps_open_tickets(old @machine.rack, @machine.rack, inbox)

  // Its sandboxes and its kept layers fit together.
  claim @machine.space() <= @machine.rack.capacity_mb

  var out = Outbox {}
  @machine.work(tick, edit out.journal)
  for message in inbox {
    invariant keeps_open_tickets(old @machine.rack, @machine.rack, inbox)
    invariant is_same_rack(old @machine.rack, @machine.rack)

    match message {
      :claim(claim) => @on_claim(claim, edit out)
      :bulletin(bulletin) => @on_bulletin(bulletin, edit out)
      :report(report) => @on_report(report)
      :ask(ask) => if @trader.give(ask, edit @machine, edit out.journal) is some(parcel) {
        @send(:host(ask.asker), :parcel(parcel), edit out)
        _ = @take_on(now, @held_up.take(), edit out)
      }
      :parcel(_) => {}
      :refusal(_) => panic("that message is for the desk")
    }
  }

  // These come last, since they may need the room of those that have just left.
  for message in inbox {
    invariant keeps_open_tickets(old @machine.rack, @machine.rack, inbox)
    invariant is_same_rack(old @machine.rack, @machine.rack)

    if message is :parcel(parcel) { @on_parcel(now, parcel, edit out) }
  }

  if inbox.any(message => message is :ask(_) | :parcel(_)) { @line_up(@machine.wanted) }
  @trader.expire(now)

  if @policy.prepares and messages.next_planning(now) == now {
    @note_silences(now)
    standing = @review_shares(now)
    orders = @own_orders(now, standing)
    @carry_out(now, orders, edit out)
    @expire_spares(now, orders, edit out)
  }

  @machine.fit_kept_layers(edit out.journal)

  // A student may be waiting for an answer, for a sandbox to be ready, or for room.
  has_news = inbox.any(message => message is :claim(_))
    or out.journal.any(event => event is :readied(_, _) | :closed(_, _, _))

  if has_news or is_heartbeat(now) { @report(now, edit out) }
  out
}

// Says whether the host is back where it was a `period` ago, and is waiting for no move, so that it
// would go on repeating that time. Only a lull may ask, since this leaves the other fields out:
// - The bulletin and the reports are replaced every heartbeat, with what the nodes held by then.
// - `counted_on` changes only when a host falls silent or comes back, which no lull has.
// - What's left of the last plan's orders is used only when a sandbox moves.
// - The rest never change.
pub fn Host.has_come_round(self, before: Host, period: Duration) -> Bool {
  @trader.open_asks.is_empty()
    and before.trader.open_asks.is_empty()
    and @machine.has_only_aged(before.machine)
    and @register == before.register
    and @spare_since.all((serial, since) => {
      before.spare_since.get(serial) is some(was) and (since == was or since == was + period)
    })
}

// Returns when its kept layers are to go, and the spares that it had before `cycle_start`. Any
// others are wanted again in each cycle. Its last step was at `now`.
pub fn Host.expiries(self, now: Duration, cycle_start: Duration) -> List<Duration> {
  lasting = @spare_since.values().filter(since => since < cycle_start)
  lasting.map(since => since + @school.timing.linger_s)
    + @machine.kept_times().map(left => now + left)
}

// Lets time pass in which the host would only repeat what it has done since `cycle_start`.
pub fn Host.skip(edit self, time: WorkTime, cycle_start: Duration) {
  for _, edit since in @spare_since {
    if since >= cycle_start { since += time }
  }

  var journal = Journal()
  @machine.work(time, edit journal)
  if not journal.is_empty() { panic("something happened in a lull") }
}

fn Host.state(self, now: Duration) -> Report {
  Report {
    host: @id,
    boot: @boot,
    sent_at: now,
    machine: @machine,
    asks: @trader.open_asks,
    register: @register,
  }
}

fn Host.report(edit self, now: Duration, edit out: Outbox) {
  report = Frozen.of(@state(now))
  @send(:desk, :report(report), edit out)
  if not (@policy.prepares and is_heartbeat(now)) { return }
  @reports[@id] = report
  @trader.forget_landed()
  for peer in 0..@reports.size {
    if peer != @id { @send(:host(peer), :report(report), edit out) }
  }
}

fn Host.on_report(edit self, report: Frozen<Report>) {
  // A report that's late or repeated changes nothing, and any other becomes the latest.
  claim if messages.is_news(report, old @reports[report.host]) {
    identical(@reports[report.host], some(report))
  } else {
    identical(self, old self)
  }

  if @reports[report.host] is some(known) and known.sent_at >= report.sent_at { return }
  @reports[report.host] = report
}

fn Host.send(self, to: Node, take message: Message, edit out: Outbox) {
  out.letters.push(Letter { from: :host(@id), to, message })
}

// The desk repeats a claim until it's answered, so one ticket must get only one sandbox.
fn Host.on_claim(edit self, claim: Claim, edit out: Outbox) {
  claim keeps_students(old @machine.rack, @machine.rack)

  is_stale = claim.boot != @boot or (@bulletin is some(known) and known.has_closed(claim.ticket))
  is_repeat = @machine.rack.sandboxes.any((_, sandbox) => sandbox.owner == claim.ticket)
  if is_stale or is_repeat { return }
  if not @machine.admit(claim.ticket, claim.course, edit out.journal) {
    @send(:desk, :refusal(claim.ticket), edit out)
  } else if @policy.seats and claim.lesson is some(lesson) {
    @register.admitted.increment(lesson)
  }
}

// A ticket closes when its student leaves or is sent elsewhere. Only that ends a claimed sandbox,
// so a silent desk costs nobody their work.
fn Host.on_bulletin(edit self, bulletin: Frozen<Bulletin>, edit out: Outbox) {
  claim every serial, was in old @machine.rack.sandboxes {
    @machine.rack.sandboxes.get(serial) == was
      or (was.owner is some(ticket) and bulletin.has_closed(ticket))
  }

  if @bulletin is some(known) and known.sent_at >= bulletin.sent_at { return }
  @bulletin = bulletin
  closed = @machine.rack.sandboxes.filter_map((serial, sandbox) => {
    if bulletin.has_closed(try sandbox.owner) { serial } else { none }
  })

  for serial in closed { @machine.destroy(serial, :abandoned, edit out.journal) }
}

fn Host.on_parcel(edit self, now: Duration, parcel: Parcel, edit out: Outbox) {
  claim keeps_students(old @machine.rack, @machine.rack)

  serial = @trader.receive(parcel, edit @machine, edit out.journal) else return
  if parcel.ask.stands_in is some(lesson) { @register.stand_ins[serial] = lesson }
  if @awaited.get(parcel.ask.number) is some(order) { _ = @take_on(now, [order], edit out) }
}

fn Host.is_recent(self, sent_at: Duration, now: Duration) -> Bool {
  now - sent_at <= messages.silence_limit(@school.value)
}

// A host whose first report is still on its way isn't silent.
fn Host.note_silences(edit self, now: Duration) {
  for peer, report in @reports {
    if not @is_recent(report?.sent_at else 0s, now) { @counted_on[peer] = none }
  }
}

// Returns the host's shares as they stand, and lets go of the sandboxes that those no longer need.
fn Host.review_shares(edit self, now: Duration) -> Standing? {
  if not @policy.seats { return none }
  if not (@bulletin is some(known) and @is_recent(known.sent_at, now)) {
    @register.last_cut_off = now
  }

  state = @state(now)
  shares = rows.of(@school.value, @seating.value, state, now)
  @machine.reserve(rows.reserved_in(shares))
  @register.admitted.retain((lesson, _) => shares.any(row => row.share.lesson == lesson))
  Standing { state, rows: shares }
}

// A host that can't hear the desk prepares nothing. No student could reach it, and it would take
// the silence of the others to mean that the whole timetable was its own.
fn Host.own_orders(edit self, now: Duration, standing: Standing?) -> List<Order> {
  bulletin = @bulletin else return []
  if not @is_recent(bulletin.sent_at, now) { return [] }
  live = @reports.filter_map(report => report).filter(report => @is_recent(report.sent_at, now))
  is_anyone_back = live.any(report => @counted_on[report.host] != report.boot)
  for report in live { @counted_on[report.host] = report.boot }
  if standing is some(own) {
    @register.in_shares.clear()
    @register.stand_ins.clear()
    view = View { own, bulletin: bulletin.value, reports: live, is_anyone_back }
    return seated.own_orders(@school.value, @seating.value, view, now)
  }

  demand = bulletin.attendance.demand(@school.value, @policy, now)
  orders = if is_anyone_back {
    plan.make_afresh(@school.value, @policy, demand, live, now)
  } else {
    plan.make(@school.value, @policy, demand, live)
  }

  orders.filter(order => order.involves(@id))
}

// Students may have taken sandboxes or space since the reports were made. An order that no longer
// works is dropped, and the next plan will see what's still missing.
fn Host.carry_out(edit self, now: Duration, orders: [Order], edit out: Outbox) {
  claim keeps_students(old @machine.rack, @machine.rack)

  // These two come first, so that one order doesn't evict the sandbox that another needs.
  own = orders.filter(order => order.host == @id)
  @machine.promise(@asked_for(now, orders))
  @machine.want(own.filter_map(order => {
    match order.source {
      :keep(serial) | :specialize(serial) | :give_up(serial) => serial
      :on_its_way(ask) => @trader.landed_as(ask)
      :fetch(_, _) | :scratch => none
    }
  }))

  // The plan counts on the space of the layers that come off, so they all go before any are added.
  for order in own {
    if order.source is :specialize(serial) { @machine.strip(serial, order.top, edit out.journal) }
    if order.source is :give_up(serial) { @machine.give_up(serial, edit out.journal) }
  }

  @held_up.clear()
  @awaited.clear()
  @starts.clear()
  wanted = @take_on(now, own, edit out)
  @line_up(wanted)
}

// Has the builder finish these sandboxes, the earliest lesson's first. Shares go before them all.
fn Host.line_up(edit self, wanted: [Serial]) {
  shares = wanted.filter(serial => @machine.reserved.has(serial))
  others = wanted.filter(serial => not @machine.reserved.has(serial))
  @machine.want(
    [shares, others].flat_map(part => plan.in_lesson_order(part, serial => @starts.get(serial)))
  )
}

// Returns the host's sandboxes that others are about to ask for, and those whose asks may still be
// on the way. A slow ask can be overtaken by the report that tells of it.
fn Host.asked_for(self, now: Duration, orders: [Order]) -> List<Serial> {
  var ids = orders.filter_map(order => order.taken_from(@id))
  for report in @reports {
    for ask in (report else continue).asks {
      sent_at = ask.expires - messages.move_time(@school.value)
      if now - sent_at < @school.max_delay { ids.push(ask.sandbox) }
    }
  }

  ids.filter(id => id.host == @id and id.boot == @boot).map(id => id.serial)
}

// Follows these orders, and returns the sandboxes that they're to have. The plan counts on the room
// of promised sandboxes, so an order that doesn't fit yet is held up, with any after it that need
// room too.
fn Host.take_on(edit self, now: Duration, orders: [Order], edit out: Outbox) -> List<Serial> {
  claim keeps_students(old @machine.rack, @machine.rack)

  var wanted = List<Serial>(), reserved = @machine.reserved.keys()
  for order in orders {
    // A share may have taken a sandbox that has arrived since the host's report.
    landed = if order.source is :on_its_way(ask) { @trader.landed_as(ask) } else { none }
    if landed is some(taken) and reserved.has(taken) { continue }
    may_wait = order.source is :scratch | :specialize(_) and not @machine.promised.is_empty()
    met = if may_wait and not @held_up.is_empty() { none } else { @follow(now, order, edit out) }
    is_held_up = may_wait and met is none
    if is_held_up { @held_up.push(order) }
    serial = (if is_held_up { order.source.serial() } else { met }) else continue
    wanted.push(serial)
    if order.start is some(start) { @starts[serial] = start }
    match order.purpose {
      :share(lesson) => if not is_held_up {
        reserved.push(serial)
        @register.in_shares.increment(lesson)
      }
      :stand_in(lesson) => @register.stand_ins[serial] = lesson
      :other => {}
    }
  }

  @machine.reserve(reserved)
  wanted
}

// Returns the sandbox that meets the order, if it's on this host by now.
fn Host.follow(edit self, now: Duration, order: Order, edit out: Outbox) -> Serial? {
  claim keeps_students(old @machine.rack, @machine.rack)

  may_evict = order.may_evict
  match order.source {
    :keep(serial) => serial
    :give_up(_) => none
    :specialize(serial) => if @machine.specialize(serial, order.top, edit out.journal, may_evict) {
      serial
    } else {
      none
    }
    :scratch => {
      serial = try @machine.stock(order.top, 0s, edit out.journal, may_evict)
      out.journal.push(:begun(serial, order.top))
      serial
    }
    :on_its_way(ask) => {
      @awaited[ask] = order
      serial = try @trader.landed_as(ask)

      // It may have been asked for before its class fell due.
      if @machine.rack.sandboxes.get(serial)?.top != order.top {
        _ = @machine.specialize(serial, order.top, edit out.journal, may_evict)
      }

      serial
    }
    :fetch(sandbox, kept) => {
      expires = now + messages.move_time(@school.value)
      stands_in = if order.purpose is :stand_in(lesson) { some(lesson) } else { none }
      ask = @trader.ask(sandbox, order.top, kept, expires, stands_in)
      @awaited[ask.number] = Order { ..order, source: :on_its_way(ask.number) }
      @send(:host(sandbox.host), :ask(ask), edit out)
      none
    }
  }
}

// None goes while a class is being divided afresh here, since that may have left work without a use
// until the next plan.
fn Host.expire_spares(edit self, now: Duration, orders: [Order], edit out: Outbox) {
  claim keeps_students(old @machine.rack, @machine.rack)

  @spare_since = Map.of(@machine.spares(), serial => (serial, @spare_since.get(serial) else now))
  if orders.any(order => order.source is :give_up(_) or not order.may_evict) { return }
  for serial, since in @spare_since {
    if now - since >= @school.timing.linger_s and not @machine.promised.has(serial) {
      @machine.destroy(serial, :unclaimed, edit out.journal)
    }
  }
}

// Ends the host, and returns the account of what it was holding.
pub fn Host.shut_down(take self, is_crash: Bool) -> Journal {
  var journal = Journal()
  for serial in @machine.rack.sandboxes.keys() {
    idle_cause: Waste = if @machine.rack.is_waiting(serial) { :unclaimed } else { :abandoned }
    @machine.destroy(serial, if is_crash { :crashed } else { idle_cause }, edit journal)
  }

  @machine.drop_kept_layers(edit journal)
  journal
}
