// Divides the demand among the hosts.
//
// There's no leader. Each host makes the whole plan from the reports that it has, and carries out
// its own part. Hosts that have the same reports make the same plan. When a lost report makes them
// differ, too much or too little gets built, and the next plan corrects for that.
import ./catalog { Catalog, LayerId }
import ./demand { Demand, Needs }
import ./load { Load }
import ./machine { kept_setup }
import ./messages { Report }
import ./rack { Sandbox, Serial }
import ./scenario { HostId, School }

pub type Source =
  | keep(Serial)        // The host already has a sandbox of this kind.
  | specialize(Serial)  // It has one that shares some of the layers.
  | scratch

// Tells a host to have one sandbox for `top` waiting.
pub data Order { host: HostId, top: LayerId, source: Source }

// A waiting sandbox that the plan has no use for yet. `at` is a position in the reports.
data Spare { at: Int, serial: Serial, sandbox: Sandbox }

// One way for the host at `at` to get a sandbox, and when its builder would have finished it.
data Offer { at: Int, source: Source, built: Duration, finish: Duration }

type Planner {
  layers: Frozen<Catalog>,
  reports: [Frozen<Report>],
  loads: List<Load>,    // By position in the reports.
  spares: List<Spare>,  // The most built first.
  orders: List<Order> = [],
}

// Returns the orders for all the hosts that reported, most urgent first.
pub fn make(school: School, demand: Demand, reports: [Frozen<Report>]) -> List<Order> {
  var spares = List<Spare>()
  for at, report in reports {
    for serial, sandbox in report.machine.rack.sandboxes {
      if sandbox.owner is none { spares.push(Spare { at, serial, sandbox }) }
    }
  }

  spares.sort_by(spare => (-spare.sandbox.built, spare.at, spare.serial))
  loads = reports.map(report => report.machine.student_load())
  var planner = Planner { layers: school.layers, reports, loads, spares }
  planner.meet(demand.urgent)
  planner.meet(demand.early)
  planner.orders
}

// Every need keeps the sandboxes that match it before any is filled, so that two classes that are
// both due don't take each other's.
fn Planner.meet(edit self, needs: Needs) {
  var missing = copy needs
  for spare in @spares.take() {
    top = spare.sandbox.top
    if missing.get(top) is some(count) and count > 0 and @has_room(spare.at, top) {
      missing[top] -= 1
      @order(spare.at, top, :keep(spare.serial), spare.sandbox.built)
    } else {
      @spares.push(spare)
    }
  }

  for top, count in missing {
    if count > 0 { @fill(top, count) }
  }
}

// Spares don't count, since they give way.
fn Planner.has_room(self, at: Int, top: LayerId) -> Bool {
  @loads[at].space_mb + @loads[at].extra_mb(top) <= @reports[at].machine.rack.capacity_mb
}

fn Planner.order(edit self, at: Int, top: LayerId, source: Source, built: Duration) {
  @loads[at].add(top, built)
  @orders.push(Order { host: @reports[at].host, top, source })
}

// Gives each sandbox in turn to the host that would finish it first. So a class stays on the hosts
// that have its layers, until their queues are longer than another host's download.
fn Planner.fill(edit self, top: LayerId, count: Int) {
  var bases = @bases_for(top), taken = Set<(Int, Serial)>()
  for _ in 0..count {
    offer = @best_offer(top, bases) else break
    if offer.source is :specialize(serial) {
      bases[offer.at].pop()
      taken.add((offer.at, serial))
    }

    @order(offer.at, top, offer.source, offer.built)
  }

  @spares.retain(spare => not taken.has((spare.at, spare.serial)))
}

// A spare, with the setup that it would keep and the setup that would be undone.
data Base { serial: Serial, kept: Duration, undone: Duration }

// Returns each host's spares that would save some work, with the best last.
fn Planner.bases_for(self, top: LayerId) -> List<List<Base>> {
  var bases = List.filled(@reports.size, List<Base>())
  for spare in @spares {
    kept = kept_setup(@layers.value, spare.sandbox, top)
    base = Base { serial: spare.serial, kept, undone: spare.sandbox.built - kept }
    if kept > 0s { bases[spare.at].push(base) }
  }

  for edit own in bases { own.sort_by(base => (base.kept, -base.undone)) }
  bases
}

fn Planner.best_offer(self, top: LayerId, bases: [List<Base>]) -> Offer? {
  var offers = List<Offer>()
  for at, own in bases {
    if not @has_room(at, top) { continue }
    if own.last() is some(base) {
      offers.push(@offer(at, top, :specialize(base.serial), base.kept))
    }

    offers.push(@offer(at, top, :scratch, 0s))
  }

  offers.min_by(offer => (offer.finish, -offer.built))
}

fn Planner.offer(self, at: Int, top: LayerId, source: Source, built: Duration) -> Offer {
  Offer { at, source, built, finish: @loads[at].time + @loads[at].extra_time(top, built) }
}
