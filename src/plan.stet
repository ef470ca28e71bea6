// Divides the demand among the hosts.
//
// There's no leader. Each host makes the whole plan from the reports that it has, and carries out
// its own part. Hosts that have the same reports make the same plan. When a lost report makes them
// differ, too much or too little gets built, and the next plan corrects for that.
part lineup, redivide

import ./catalog { Catalog, LayerId }
import ./demand { Demand, Need, Needs }
import ./ids { SandboxId }
import ./journal { Journal }
import ./load { Load }
import ./machine { Machine, kept_setup }
import ./messages { Ask, Report }
import ./policy { Policy }
import ./rack { Sandbox, Serial }
import ./scenario { HostId, Lesson, School, Timing }
import ./allotment { Allotment }

pub type Source =
  | keep(Serial)                      // The host already has a sandbox of this kind.
  | specialize(Serial)                // It has one that shares some of the layers.
  | fetch(SandboxId, kept: Duration)  // Another host has one.
  | on_its_way(ask: Size)             // It has already asked for one.
  | scratch
  | give_up(Serial)  // It's to drop one that it hasn't begun, and have one fewer.

// Returns the sandbox of the host's own that this names, if any.
pub fn Source.serial(self) -> Serial? {
  if self is :keep(serial) | :specialize(serial) | :give_up(serial) { serial } else { none }
}

// What a host has to remember about a sandbox, under `seating`.
pub type Purpose =
  | share(lesson: Int)     // It's for one of the host's shares, and is to be reserved.
  | stand_in(lesson: Int)  // It's for a seat that no share covers.
  | other

// Tells a host to have one sandbox for `top` waiting. `start` is when its lesson starts, unless
// it's for walk-ins.
pub data Order {
  host: HostId,
  top: LayerId,
  source: Source,
  start: Duration? = none,
  purpose: Purpose = :other,
  // It's false where a class that's divided afresh may have been given room.
  may_evict: Bool = true,
}

// Returns the sandbox that this order has another host fetch from `giver`, if any.
pub fn Order.taken_from(self, giver: HostId) -> SandboxId? {
  if @source is :fetch(id, _) and id.host == giver { id } else { none }
}

// Says whether a host has a part in this order, which may be to pass a sandbox on.
pub fn Order.involves(self, host: HostId) -> Bool { @host == host or @taken_from(host) is not none }

// The hosts' shares of the seating plan, which go ahead of all that's planned here.
pub data Pinned {
  work: Map<Int, List<(LayerId, Duration)>> = Map(),  // By position, each one's top and setup done.
  sandboxes: Set<SandboxId> = Set(),

  // The stand-ins that the shares count on, which are kept before others that are as built.
  counted: Set<SandboxId> = Set(),
}

// An order for the host at `at`, which is a position in the reports. `built` of its setup is done,
// and the rest would be at `finish`, counting from the host's report.
data Job {
  at: Int,
  top: LayerId,
  source: Source,
  start: Duration? = none,  // Its lesson's.
  built: Duration = 0s,
  finish: Duration = 0s,
  is_done: Bool = false,  // It gives the builder nothing to do.
}

fn Job.order(self, reports: [Frozen<Report>]) -> Order {
  Order { host: reports[@at].host, top: @top, source: @source, start: @start }
}

// A sandbox that's waiting on the host at `at`. That host may want it, or have it as a spare.
data Waiting { at: Int, id: SandboxId, sandbox: Sandbox }

// One way for the host at `at` to get a sandbox, and when its builder would have finished it.
// `base` is the host whose sandbox it builds on, and its position in that host's bases.
data Offer { at: Int, source: Source, base: (Int, Int)?, built: Duration, finish: Duration }

type Planner {
  layers: Frozen<Catalog>,
  move_time: Duration?,  // This is none if hosts don't trade.
  round_trip: Duration,
  specialize_time: Duration,
  reports: [Frozen<Report>],
  pinned: read Pinned,
  loads: List<Load>,          // By position in the reports.
  unplanned: List<Waiting>,   // Those that the plan has no use for yet, the most built first.
  asks: List<(Int, Ask)>,     // The same for moves that have begun.
  overtaken: List<Duration>,  // The part of each load's time that new jobs would go ahead of.
  jobs: List<Job> = [],
}

// Returns the orders for all the hosts that reported. Those for urgent needs are first.
pub fn make(
  school: School,
  policy: Policy,
  demand: Demand,
  reports: [Frozen<Report>],
  pinned: Pinned = Pinned {},
) -> List<Order> {
  if demand == Demand {} { return [] }  // That's most of a day, so it's worth a shortcut.
  var planner = Planner.new(school, policy, reports, pinned)
  planner.meet(demand.urgent)
  planner.meet(demand.early)
  planner.jobs.map(job => job.order(reports))
}

fn Planner.new(
  school: School,
  policy: Policy,
  reports: [Frozen<Report>],
  pinned: Pinned,
) -> Planner {
  var asks = List<(Int, Ask)>()
  for at, report in reports {
    for ask in report.asks { asks.push((at, ask)) }
  }

  var taken = Set.of(asks.map(((_, ask)) => ask.sandbox))
  taken.add_all(pinned.sandboxes)
  var unplanned = waiting_in(reports, taken)
  if not pinned.counted.is_empty() {
    unplanned.sort_by(each => (-each.sandbox.built, not pinned.counted.has(each.id)))
  }

  Planner {
    layers: school.layers,
    move_time: if policy.trades { school.timing.move_s } else { none },
    round_trip: messages.round_trip(school),
    specialize_time: school.timing.specialize_s,
    reports,
    pinned,
    loads: List.filled_by(reports.size, at => pinned.load(reports[at].machine, at)),
    overtaken: List.filled(reports.size, 0s),
    unplanned,
    asks,
  }
}

// Returns what a host owes before any of a plan's jobs, which is to its students and its shares.
fn Pinned.load(self, machine: Machine, at: Int) -> Load {
  var load = machine.student_load()
  for (top, built) in @work.get(at) else [] { load.add(top, built) }
  load
}

fn Planner.first_load(self, at: Int) -> Load { @pinned.load(@reports[at].machine, at) }

fn waiting_in(reports: [Frozen<Report>], taken: Set<SandboxId>) -> List<Waiting> {
  var waiting = List<Waiting>()
  for at, report in reports {
    first = waiting.size
    for serial, sandbox in report.machine.rack.sandboxes {
      id = SandboxId { host: report.host, boot: report.boot, serial }
      if sandbox.owner is none and not taken.has(id) { waiting.push(Waiting { at, id, sandbox }) }
    }

    waiting[first..].sort_by_int(each => each.id.serial)
  }

  waiting.sort_by_int(each => -each.sandbox.built.micros())
  waiting
}

// Every need keeps the sandboxes that match it before any is filled, so that two classes that are
// both due don't take each other's.
fn Planner.meet(edit self, needs: Needs) {
  var found = @empty_allotments(needs)
  first = @jobs.size
  loads = copy @loads
  for each in @unplanned.take() {
    Sandbox { top, built, .. } = each.sandbox
    if @take_need(edit found, each.at, top) {
      @order(each.at, top, :keep(each.id.serial), built, needs[top][0])
    } else {
      @unplanned.push(each)
    }
  }

  for (at, ask) in @asks.take() {
    if @take_need(edit found, at, ask.top) {
      @order(at, ask.top, :on_its_way(ask.number), ask.kept, needs[ask.top][0])
    } else {
      @asks.push((at, ask))
    }
  }

  @sort_out(needs, first, loads)
  latest = @jobs[first..].filter_map(job => job.start).max() else 0s
  for (top, need) in turns_of(needs) {
    edit allotment = found[top]
    if allotment.missing[need] == 0 or not @may_anyone_take(top, allotment, need) { continue }

    // A class holds up a later lesson's queue only with what would be late without that.
    if allotment.needs[need].lesson is some(lesson) and lesson.start < latest {
      lead = if top == lesson.course { messages.heartbeat } else { @specialize_time }
      @fill(top, edit allotment, need, deadline: lesson.start - lead)
      if allotment.missing[need] > 0 { @overtake(top, lesson.start, first, loads) }
    }

    @fill(top, edit allotment, need)
    @overtaken = List.filled(@reports.size, 0s)
  }
}

// A host is limited to what it could finish itself, unless it can still pass the rest on.
fn Planner.empty_allotments(self, needs: Needs) -> Map<LayerId, Allotment> {
  capacities = @reports.map(report => report.machine.rack.capacity_mb)
  Map.of_pairs(needs.map((top, own) => {
    is_limited = @move_time is none or own.any(need => need.is_last_call)
    (top, Allotment.new(@layers, capacities, is_limited, own))
  }))
}

// Counts one sandbox as found, if it's needed and this host has room for it.
fn Planner.take_need(self, edit found: Map<LayerId, Allotment>, at: Int, top: LayerId) -> Bool {
  edit allotment = found.get(top) else return false
  @has_room(at, top) and allotment.count_in(at)
}

// Unplanned sandboxes don't count, since they give way.
fn Planner.has_room(self, at: Int, top: LayerId, count: Int = 1) -> Bool {
  extra_mb = @loads[at].extra_mb(top) + (count - 1) * @layers.sandbox_mb
  @loads[at].space_mb + extra_mb <= @reports[at].machine.rack.capacity_mb
}

fn Planner.may_anyone_take(self, top: LayerId, allotment: Allotment, need: Int) -> Bool {
  for at in 0..@reports.size {
    if @has_room(at, top) and allotment.may_take(at, need) { return true }
  }

  false
}

fn Planner.order(edit self, at: Int, top: LayerId, source: Source, built: Duration, need: Need) {
  before = @loads[at].time
  @loads[at].add(top, built)
  time = @loads[at].time
  start = need.lesson?.start
  @jobs.push(Job {
    at,
    top,
    source,
    start,
    built,
    finish: time - @overtaken[at],
    is_done: time == before,
  })
}

// Gives each sandbox in turn to the host that would finish it first. So a class stays on the hosts
// that have its layers, until their queues are longer than another host's download. It stops at
// the first that wouldn't be finished by the `deadline`.
fn Planner.fill(
  edit self,
  top: LayerId,
  edit allotment: Allotment,
  need: Int,
  deadline: Duration? = none,
) {
  if allotment.missing[need] == 0 { return }
  var bases = @bases_for(top), coming = @coming_for(top), taken = Set<SandboxId>()
  while allotment.missing[need] > 0 {
    usual = @best_offer(top, bases, coming, allotment, need) else break
    offer = @rescue(top, bases, allotment, need, usual) else usual
    if deadline is some(last) and @reports[offer.at].sent_at + offer.finish > last { break }
    allotment.add(offer.at, need)
    if offer.base is some((at, position)) {
      taken.add(bases[at].remove(position).id)
    } else if offer.source is :on_its_way(_) {
      taken.add(coming[offer.at].pop()?.sandbox else panic("the offer was for this host's move"))
    }

    @order(offer.at, top, offer.source, offer.built, allotment.needs[need])
  }

  @unplanned.retain(each => not taken.has(each.id))
  @asks.retain(((_, ask)) => not taken.has(ask.sandbox))
}

// Returns each host's moves that bring the lower layers of `top`, with the first to arrive last. A
// class can fall due while those are on their way.
fn Planner.coming_for(self, top: LayerId) -> List<List<Ask>> {
  var coming = List.filled(@reports.size, List<Ask>())
  for (at, ask) in reverse @asks {
    if @layers.stack(top).has(ask.top) { coming[at].push(ask) }
  }

  coming
}

// An unplanned sandbox to build on, with the setup that it would keep and the setup that would be
// undone.
data Base { id: SandboxId, kept: Duration, undone: Duration }

// Returns each host's bases that would save some work, with the best last.
fn Planner.bases_for(self, top: LayerId) -> List<List<Base>> {
  var bases = List.filled(@reports.size, List<Base>())
  for each in @unplanned {
    kept = kept_setup(@layers.value, each.sandbox, top)
    base = Base { id: each.id, kept, undone: each.sandbox.built - kept }
    if kept > 0s { bases[each.at].push(base) }
  }

  for edit own in bases { own.sort_by(base => (base.kept, -base.undone)) }
  bases
}

// Each host with room may use its own best base or one that's on its way, start from nothing, or
// fetch the best base that there is. A move may be lost, so it's chosen only if it's sooner even
// with its time in transit.
fn Planner.best_offer(
  self,
  top: LayerId,
  bases: [List<Base>],
  coming: [List<Ask>],
  allotment: Allotment,
  need: Int,
) -> Offer? {
  claim if result is some(offer) { allotment.is_under_limit(offer.at, need) }

  giver = bases.find_max_by(own => (own.last()?.kept else 0s, own.size))
  var offers = List<Offer>()
  for at, own in bases {
    invariant every offer in offers { allotment.is_under_limit(offer.at, need) }

    if not (@has_room(at, top) and allotment.may_take(at, need)) { continue }
    if own.last() is some(base) {
      offers.push(@offer(at, top, :specialize(base.id.serial), base.kept, (at, own.size - 1)))
    }

    if coming[at].last() is some(ask) {
      arrival = ask.expires - @reports[at].sent_at
      offers.push(@offer(at, top, :on_its_way(ask.number), ask.kept, none, arrival))
    }

    offers.push(@offer(at, top, :scratch, 0s, none))
    if @move_time is some(transit)
        and giver is some(from)
        and from != at
        and bases[from].last() is some(base) {
      fetch = @offer(at, top, :fetch(base.id, base.kept), base.kept, (from, bases[from].size - 1))
      offers.push(Offer { ..fetch, finish: fetch.finish + transit })
    }
  }

  offers.min_by(offer => (offer.finish, offer.source is :fetch(_, _), -offer.built))
}

// Returns a move of a booked class's sandbox that its own host can't finish, if that saves more
// work than the usual offer and is sooner. Leaving it there is sure to lose it, so its time in
// transit counts only as far as the builder would stand idle.
fn Planner.rescue(
  self,
  top: LayerId,
  bases: [List<Base>],
  allotment: Allotment,
  need: Int,
  usual: Offer,
) -> Offer? {
  claim if result is some(offer) { allotment.is_under_limit(offer.at, need) }

  transit = try @move_time
  if allotment.needs[need].lesson is none { return none }
  var stranded = List<(Int, Int)>()
  for at, own in bases {
    better = own[own.partition_point(base => base.kept <= usual.built)..]
    position = better.find_last_where(base => base.undone == 0s) else continue
    count = better.count(base => base.undone == 0s)
    if not (@has_room(at, top, count) and allotment.may_take(at, need)) {
      stranded.push((at, own.size - better.size + position))
    }
  }

  (from, position) = try stranded.max_by(((at, position)) => bases[at][position].kept)
  Base { id, kept, .. } = bases[from][position]
  var best: Offer? = none
  for at in 0..bases.size {
    if at == from or not (@has_room(at, top) and allotment.may_take(at, need)) { continue }
    offer = @offer(at, top, :fetch(id, kept), kept, (from, position), transit + @round_trip)
    if offer.finish < (best?.finish else usual.finish) { best = offer }
  }

  best
}

// The builder gets on with its queue until the sandbox's `arrival`.
fn Planner.offer(
  self,
  at: Int,
  top: LayerId,
  source: Source,
  built: Duration,
  base: (Int, Int)?,
  arrival: Duration = 0s,
) -> Offer {
  finish = max(@loads[at].time - @overtaken[at], arrival) + @loads[at].extra_time(top, built)
  Offer { at, source, base, built, finish }
}
