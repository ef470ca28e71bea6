// A host's orders under `seating`: its own shares first, and then its part of a plan for the rest.
//
// Every host works out from the reports how many seats each share covers, and hands the others to
// the usual plan. But it fills its own shares from its machine as it is now, since students may
// have taken sandboxes since its report.
import ./ids { SandboxId }
import ./messages { Bulletin, Report }
import ./plan { Order, Pinned }
import ./rows { Row }
import ./scenario { HostId, School }
import ./seating { Seating }

// The share of the host at `at`, which is a position in the reports. It covers `count` seats.
data Part { at: Int, row: Row, count: Int = 0 }

type Cover {
  school: read School,
  reports: [Frozen<Report>],
  now: Duration,
  parts: Map<Int, List<Part>> = Map(),  // By lesson.
  covered: Map<Int, Int> = Map(),       // By lesson, the seats that the usual plan is to leave out.
}

// What one host knows when it plans. `reports` are from the hosts that aren't silent.
pub data View {
  host: HostId,
  rows: [Row],
  bulletin: read Bulletin,
  reports: [Frozen<Report>],
  is_anyone_back: Bool,
}

pub fn own_orders(school: School, seating: Seating, view: View, now: Duration) -> List<Order> {
  var cover = Cover { school, reports: view.reports, now }
  for at, report in view.reports {
    for row in rows.of(school, seating, report.value, now) {
      cover.parts.get_or_insert(row.share.lesson, []).push(Part { at, row })
    }
  }

  cover.await_first_reports(seating)
  for lesson in cover.parts.keys().sorted() { cover.divide(lesson, view.bulletin) }

  demand = view.bulletin.attendance.demand(school, :seating, now, cover.covered)
  rest = if view.is_anyone_back {
    plan.make_afresh(school, :seating, demand, view.reports, now, cover.pinned())
  } else {
    plan.make(school, :seating, demand, view.reports, cover.pinned())
  }

  var orders = view.rows.flat_map(row => share_orders(row, cover.count_of(view.host, row)))
  in_shares = Set.of(orders.filter_map(order => order.source.serial()))
  for order in rest {
    if order.source.serial() is some(serial) and in_shares.has(serial) { continue }
    if order.host == view.host { orders.push(order) }
  }

  orders
}

// A host whose first report is still on its way isn't silent.
fn Cover.await_first_reports(edit self, seating: Seating) {
  if @now > messages.silence_limit(@school) { return }
  for host in 0..@school.hosts.size {
    if @reports.any(report => report.host == host) { continue }
    for share in seating.of_host(host) { @covered.get_or_insert(share.lesson, 0) += share.seats }
  }
}

// Returns how many of a lesson's students are still to come.
fn Cover.still_expected(self, lesson: Int, bulletin: Bulletin) -> Int {
  expected = bulletin.attendance.empty_seats(@school, lesson)
  parts = @parts[lesson]
  if parts.all(part => @reports[part.at].sent_at <= bulletin.sent_at) { return expected }

  // A report that's newer than the bulletin may show students that the bulletin doesn't count.
  admitted = parts.sum(part => part.row.share.seats - part.row.left)
  min(expected, @school.timetable[lesson].booked - admitted)
}

// Works out how many of a lesson's seats each of its shares covers.
fn Cover.divide(edit self, lesson: Int, bulletin: Bulletin) {
  var missing = max(@still_expected(lesson, bulletin) - (@covered.get(lesson) else 0), 0)
  for edit part in @parts[lesson] {
    part.count = min(part.row.left, missing)
    missing -= part.count
  }

  @covered[lesson] = bulletin.attendance.empty_seats(@school, lesson) - missing
}

fn Cover.count_of(self, host: HostId, row: Row) -> Int {
  parts = @parts.get(row.share.lesson) else return 0
  parts.first_where(part => part.row.share.host == host)?.count else 0
}

// A share keeps what it has begun, even if the class no longer needs it.
fn is_kept(row: Row, seat: Int, count: Int) -> Bool {
  seat < count or (row.seats[seat].is_reserved and row.seats[seat].built > 0s)
}

fn share_orders(row: Row, count: Int) -> List<Order> {
  var orders = List<Order>()
  for at, seat in row.seats {
    order = Order { host: row.share.host, top: row.share.course, source: seat.source }
    if is_kept(row, at, count) {
      orders.push(Order { ..order, purpose: :share })
    } else if seat.is_reserved and seat.source is :keep(serial) {
      orders.push(Order { ..order, source: :give_up(serial) })
    }
  }

  orders
}

fn Cover.pinned(self) -> Pinned {
  var pinned = Pinned {}
  for _, parts in @parts {
    for Part { at, row, count, .. } in parts {
      report = @reports[at]
      for position, seat in row.seats {
        is_built = is_kept(row, position, count)
        if is_built {
          pinned.work.get_or_insert(at, []).push((row.share.course, seat.built))
        }

        if (is_built or seat.is_reserved) and seat.source.serial() is some(serial) {
          pinned.sandboxes.add(SandboxId { host: report.host, boot: report.boot, serial })
        }
      }
    }
  }

  pinned
}
