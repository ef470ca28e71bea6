// Divides the demand among the hosts.
//
// There's no leader. Each host makes the whole plan from the reports that it has, and carries out
// its own part. Hosts that have the same reports make the same plan. When a lost report makes them
// differ, too much or too little gets built, and the next plan corrects for that.
part lineup, offers, redivide

import ./allotment { Allotment }
import ./catalog { Catalog, LayerId }
import ./demand { Demand, Needs }
import ./ids { SandboxId }
import ./journal { Journal }
import ./load { Load }
import ./machine { Machine }
import ./messages { Ask, Report }
import ./policy { Policy }
import ./rack { Sandbox, Serial }
import ./reuse { Reuse }
import ./scenario { HostId, Lesson, School, Timing }

pub type Source =
  | keep(Serial)                      // The host already has a sandbox of this kind.
  | specialize(Serial)                // It has one that shares some of the layers.
  | fetch(SandboxId, kept: Duration)  // Another host has one.
  | on_its_way(ask: Size)             // It has already asked for one.
  | scratch
  | give_up(Serial)  // It's to drop one that it hasn't begun, and have one fewer.

// Returns the sandbox of the host's own that this names, if any.
pub fn Source.serial(self) -> Serial? {
  if self is :keep(serial) | :specialize(serial) | :give_up(serial) { serial } else { none }
}

// What a host has to remember about a sandbox, under `seating`.
pub type Purpose =
  | share(lesson: Int)     // It's for one of the host's shares, and is to be reserved.
  | stand_in(lesson: Int)  // It's for a seat that no share covers.
  | other

// Tells a host to have one sandbox for `top` waiting. `start` is when its lesson starts, unless
// it's for walk-ins.
pub data Order {
  host: HostId,
  top: LayerId,
  source: Source,
  start: Duration? = none,
  purpose: Purpose = :other,
  // It's false where a class that's divided afresh may have been given room.
  may_evict: Bool = true,
}

// Returns the sandbox that this order has another host fetch from `giver`, if any.
pub fn Order.taken_from(self, giver: HostId) -> SandboxId? {
  if @source is :fetch(id, _) and id.host == giver { id } else { none }
}

// Says whether a host has a part in this order, which may be to pass a sandbox on.
pub fn Order.involves(self, host: HostId) -> Bool { @host == host or @taken_from(host) is not none }

// The hosts' shares of the seating plan, which go ahead of all that's planned here.
pub data Pinned {
  work: Map<Int, List<(LayerId, Duration)>> = Map(),  // By position, each one's top and setup done.
  sandboxes: Set<SandboxId> = Set(),

  // The stand-ins that the shares count on, which are kept before others that are as built.
  counted: Set<SandboxId> = Set(),
}

// An order for the host at `at`, which is a position in the reports. `built` of its setup is done,
// and the rest would be at `finish`, counting from the host's report.
data Job {
  at: Int,
  top: LayerId,
  source: Source,
  start: Duration? = none,  // Its lesson's.
  built: Duration = 0s,
  finish: Duration = 0s,
  is_done: Bool = false,  // It gives the builder nothing to do.
}

fn Job.order(self, reports: [Frozen<Report>]) -> Order {
  Order { host: reports[@at].host, top: @top, source: @source, start: @start }
}

// A sandbox that's waiting on the host at `at`. That host may want it, or have it as a spare.
data Waiting { at: Int, id: SandboxId, sandbox: Sandbox }

// A move that the host at `at` has asked for.
data Move { at: Int, ask: Ask }

type Planner {
  layers: Frozen<Catalog>,
  move_time: Duration?,  // This is none if hosts don't trade.
  round_trip: Duration,
  specialize_time: Duration,
  reports: [Frozen<Report>],
  pinned: read Pinned,
  loads: List<Load>,         // By position in the reports.
  unplanned: List<Waiting>,  // Those that the plan has no use for yet, the most built first.
  moves: List<Move>,         // Those that have begun, and that the plan has no use for yet.
  jobs: List<Job> = [],
}

// What a host knows of the fleet when it plans. `reports` are from the hosts that aren't silent.
pub data Fleet { reports: [Frozen<Report>], now: Duration, is_anyone_back: Bool }

// Returns the orders for all the hosts that reported. If one has just come back, the classes that
// would be late are divided afresh.
pub fn make(
  school: School,
  policy: Policy,
  demand: Demand,
  fleet: Fleet,
  pinned: Pinned = Pinned {},
) -> List<Order> {
  if demand == Demand {} { return [] }  // That's most of a day, so it's worth a shortcut.
  var planner = Planner.new(school, policy, fleet.reports, pinned)
  if fleet.is_anyone_back {
    return divide_afresh(planner, school.timing, demand, fleet.now)
  }

  planner.meet(demand.urgent)
  planner.meet(demand.early)
  planner.jobs.map(job => job.order(fleet.reports))
}

fn Planner.new(
  school: School,
  policy: Policy,
  reports: [Frozen<Report>],
  pinned: Pinned,
) -> Planner {
  var moves = List<Move>()
  for at, report in reports {
    for ask in report.asks { moves.push(Move { at, ask }) }
  }

  var taken = Set.of(moves.map(move => move.ask.sandbox))
  taken.add_all(pinned.sandboxes)
  var unplanned = waiting_in(reports, taken)
  if not pinned.counted.is_empty() {
    unplanned.sort_by(each => (-each.sandbox.built, not pinned.counted.has(each.id)))
  }

  Planner {
    layers: school.layers,
    move_time: if policy.trades { school.timing.move_s } else { none },
    round_trip: messages.round_trip(school),
    specialize_time: school.timing.specialize_s,
    reports,
    pinned,
    loads: List.filled_by(reports.size, at => pinned.load(reports[at].machine, at)),
    unplanned,
    moves,
  }
}

// Returns what a host owes before any of a plan's jobs, which is to its students and its shares.
fn Pinned.load(self, machine: Machine, at: Int) -> Load {
  var load = machine.student_load()
  for (top, built) in @work.get(at) else [] { load.add(top, built) }
  load
}

fn Planner.first_load(self, at: Int) -> Load { @pinned.load(@reports[at].machine, at) }

fn waiting_in(reports: [Frozen<Report>], taken: Set<SandboxId>) -> List<Waiting> {
  var waiting = List<Waiting>()
  for at, report in reports {
    first = waiting.size
    for serial, sandbox in report.machine.rack.sandboxes {
      id = SandboxId { host: report.host, boot: report.boot, serial }
      if sandbox.owner is none and not taken.has(id) { waiting.push(Waiting { at, id, sandbox }) }
    }

    waiting[first..].sort_by_int(each => each.id.serial)
  }

  waiting.sort_by_int(each => -each.sandbox.built.micros())
  waiting
}

// Every need keeps the sandboxes that match it before any is filled, so that two classes that are
// both due don't take each other's.
fn Planner.meet(edit self, needs: Needs) {
  var found = @empty_allotments(needs)
  first = @jobs.size
  loads = copy @loads
  @keep_matching(edit found)
  @label_kept(needs, first, loads)
  latest = @jobs[first..].filter_map(job => job.start).max() else 0s
  none_overtaken = List.filled(@reports.size, 0s)
  for (top, need) in turns_of(needs) {
    edit allotment = found[top]
    if allotment.missing[need] == 0 or not @can_anyone_take(top, allotment, need) { continue }

    // A class holds up a later lesson's queue only with what would be late without that.
    if allotment.needs[need].lesson is some(lesson) and lesson.start < latest {
      lead = if top == lesson.course { messages.heartbeat } else { @specialize_time }
      @fill(top, edit allotment, need, none_overtaken, deadline: lesson.start - lead)
      if allotment.missing[need] == 0 { continue }
      @fill(top, edit allotment, need, @overtaken_by(top, lesson.start, first, loads))
    } else {
      @fill(top, edit allotment, need, none_overtaken)
    }
  }
}

// Adds a job for each sandbox or move that a need can use as it is. Those have no lesson yet.
fn Planner.keep_matching(edit self, edit found: Map<LayerId, Allotment>) {
  for each in @unplanned.take() {
    Sandbox { top, built, .. } = each.sandbox
    if @take_need(edit found, each.at, top) {
      @add_job(each.at, top, :keep(each.id.serial), built)
    } else {
      @unplanned.push(each)
    }
  }

  for Move { at, ask } in @moves.take() {
    if @take_need(edit found, at, ask.top) {
      @add_job(at, ask.top, :on_its_way(ask.number), ask.kept)
    } else {
      @moves.push(Move { at, ask })
    }
  }
}

// A host is limited to what it could finish itself, unless it can still pass the rest on.
fn Planner.empty_allotments(self, needs: Needs) -> Map<LayerId, Allotment> {
  capacities = @reports.map(report => report.machine.rack.capacity_mb)
  Map.of_pairs(needs.map((top, own) => {
    is_limited = @move_time is none or own.any(need => need.is_last_call)
    (top, Allotment.new(@layers, capacities, is_limited, own))
  }))
}

// Counts one sandbox as found, if it's needed and this host has room for it.
fn Planner.take_need(self, edit found: Map<LayerId, Allotment>, at: Int, top: LayerId) -> Bool {
  edit allotment = found.get(top) else return false
  @has_room(at, top) and allotment.count_in(at)
}

// Unplanned sandboxes don't count, since they give way.
fn Planner.has_room(self, at: Int, top: LayerId, count: Int = 1) -> Bool {
  extra_mb = @loads[at].extra_mb(top) + (count - 1) * @layers.sandbox_mb
  @loads[at].space_mb + extra_mb <= @reports[at].machine.rack.capacity_mb
}

// Says whether a host has room for `count` more, and is within its limit for one more.
fn Planner.can_take(
  self,
  at: Int,
  top: LayerId,
  allotment: Allotment,
  need: Int,
  count: Int = 1,
) -> Bool {
  claim if result { allotment.is_under_limit(at, need) }

  @has_room(at, top, count) and allotment.may_take(at, need)
}

fn Planner.can_anyone_take(self, top: LayerId, allotment: Allotment, need: Int) -> Bool {
  for at in 0..@reports.size {
    if @can_take(at, top, allotment, need) { return true }
  }

  false
}

// The job goes ahead of `overtaken` of its host's load.
fn Planner.add_job(
  edit self,
  at: Int,
  top: LayerId,
  source: Source,
  built: Duration,
  start: Duration? = none,
  overtaken: Duration = 0s,
) {
  before = @loads[at].time
  @loads[at].add(top, built)
  time = @loads[at].time
  finish = time - overtaken
  @jobs.push(Job { at, top, source, start, built, finish, is_done: time == before })
}
