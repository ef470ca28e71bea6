// A host's orders under `seating`: its own shares first, and then its part of a plan for the rest.
//
// Every host works out from the reports how many seats each share covers, and hands the others to
// the usual plan. But it fills its own shares from its machine as it is now, since students may
// have taken sandboxes since its report.
//
// What the usual plan prepares for a lesson is a stand-in. Only those count as work begun
// elsewhere. Another lesson's leftovers would draw students to a host that holds no space for them.
import ./catalog { LayerId }
import ./demand { Demand }
import ./diary { Share }
import ./ids { SandboxId }
import ./load { Load }
import ./messages { Bulletin, Report }
import ./plan { Fleet, Order, Pinned }
import ./rows { Row }
import ./scenario { School }
import ./seating { Seating }

// The share of the host at `at`, which is a position in the reports. Its host has room for `room`
// of the seats, and would have `timely` of those ready by the lesson. It covers `count`.
data Part { at: Int, row: Row, room: Int = 0, timely: Int = 0, count: Int = 0 }

type Cover {
  school: read School,
  reports: [Frozen<Report>],
  now: Duration,
  parts: Map<Int, List<Part>> = Map(),  // By lesson.
  covered: Map<Int, Int> = Map(),  // By lesson, the seats that the usual plan is to leave out.
  counted: Set<SandboxId> = Set(),  // The stand-ins that have begun, and that no share takes over.
  loads: Map<Int, Load> = Map(),  // By position, a host's students and the lessons so far.
}

// A host as it is now, and its rows.
pub data Standing { state: Report, rows: List<Row> }

// What one host knows when it plans.
pub data View { own: read Standing, bulletin: read Bulletin, fleet: Fleet }

pub fn own_orders(school: School, seating: Seating, view: View) -> List<Order> {
  Fleet { reports, now, .. } = view.fleet
  var cover = Cover { school, reports, now }
  for at, report in reports {
    for row in rows.of(school, seating, report.value, now) {
      cover.parts.get_or_insert(row.share.lesson, []).push(Part { at, row })
    }
  }

  cover.await_first_reports(seating)
  for lesson in cover.parts.keys().sorted() { cover.divide(lesson, view.bulletin) }

  host = view.own.state.host
  var rest = cover.plan_the_rest(view).filter(order => order.involves(host))
  var orders = view.own.rows.flat_map(row => cover.share_orders(row))
  if orders.any(order => order.source is :scratch | :specialize(_)) {
    rest.retain(order => order.host == host or can_be_finished(school, order))
  }

  // A share may have chosen other sandboxes to build on than it would have at the last report.
  leaving = Set.of(rest.filter_map(order => order.taken_from(host)?.serial))
  if not leaving.is_empty() {
    own_rows = rows.of(school, seating, view.own.state, now, leaving)
    orders = own_rows.flat_map(row => cover.share_orders(row))
  }

  in_shares = Set.of(orders.filter_map(order => order.source.serial()))
  for order in take rest {
    if order.source.serial() is some(serial) and in_shares.has(serial) { continue }
    orders.push(order)
  }

  orders
}

// Says whether an order is for a lesson whose course would fit on its host. A share makes way for
// no other move.
fn can_be_finished(school: School, order: Order) -> Bool {
  :stand_in(lesson) = order.purpose else return false
  school.layers.space_mb([school.timetable[lesson].course]) <= school.hosts[order.host].mb
}

// A host whose first report is still on its way isn't silent.
fn Cover.await_first_reports(edit self, seating: Seating) {
  if @now > messages.silence_limit(@school) { return }
  for host in 0..@school.hosts.size {
    if @reports.any(report => report.host == host) { continue }
    for share in seating.of_host(host) { @covered.get_or_insert(share.lesson, 0) += share.seats }
  }
}

// Returns how many of a lesson's students are still to come.
fn Cover.still_expected(self, lesson: Int, bulletin: Bulletin) -> Int {
  expected = bulletin.attendance.empty_seats(@school, lesson)
  parts = @parts[lesson]
  if parts.all(part => @reports[part.at].sent_at <= bulletin.sent_at) { return expected }

  // A report that's newer than the bulletin may show students that the bulletin doesn't count.
  admitted = parts.sum(part => part.row.share.seats - part.row.left)
  min(expected, @school.timetable[lesson].booked - admitted)
}

// Returns how many of a share's seats its host has room for. Until a stretch begins, the space may
// be an earlier class's. The next bulletin closes the last of those tickets, so it takes a report
// after that to show that the host is full.
fn Cover.room_for(self, part: Part) -> Int {
  cleared_by = part.row.share.from + messages.heartbeat + @school.max_delay
  if @reports[part.at].sent_at > cleared_by { part.row.seats.size } else { part.row.left }
}

// The seats beyond the row's are still to be taken on.
fn Part.built(self, seat: Int) -> Duration { @row.seats.get(seat)?.built else 0s }

// Returns how many seats the host would have ready by the lesson, after its students and its shares
// of earlier lessons. That's not judged until the usual plan could take the others on.
fn Cover.timely_for(self, part: Part, load: Load) -> Int {
  share = part.row.share
  lesson = @school.timetable[share.lesson]
  if demand.top_needed(@school, lesson, @now) is none { return part.room }
  report = @reports[part.at]
  var after = copy load
  for seat in 0..part.room {
    after.add(share.course, part.built(seat))
    if report.sent_at + after.time <= lesson.start { continue }
    source = part.row.seats.get(seat)?.source
    if not (source is some(:keep(serial)) and report.machine.is_ready(serial)) { return seat }
  }

  part.room
}

// Covers up to `most` seats in all, of those that are missing.
fn Part.cover(edit self, most: Int, edit missing: Int) {
  more = min(most - @count, missing)
  @count += more
  missing -= more
}

// Works out how many of a lesson's seats each of its shares covers. Work that has begun counts
// first, wherever it is, and the shares make up the rest.
fn Cover.divide(edit self, lesson: Int, bulletin: Bulletin) {
  var missing = max(@still_expected(lesson, bulletin) - (@covered.get(lesson) else 0), 0)
  var parts = @parts[lesson].take()
  for edit part in parts {
    if not @loads.has(part.at) { @loads[part.at] = @reports[part.at].machine.student_load() }
    part.room = @room_for(part)
    part.timely = @timely_for(part, @loads[part.at])
    part.cover(min(part.row.seats.count(seat => seat.has_begun), part.timely), edit missing)
  }

  elsewhere = min(@count_stand_ins(lesson, parts), missing)
  missing -= elsewhere

  // If they needn't all be whole, it's the host that has come back that builds fewer.
  parts.sort_by(part => (part.lacks_sandboxes(@now), @reports[part.at].register.last_cut_off))
  for edit part in parts {
    part.cover(part.timely, edit missing)
    for seat in 0..part.count { @loads[part.at].add(part.row.share.course, part.built(seat)) }
  }

  @parts[lesson] = parts
  @covered[lesson] = bulletin.attendance.empty_seats(@school, lesson) - elsewhere - missing
}

fn Part.lacks_sandboxes(self, now: Duration) -> Bool {
  @row.share.from <= now and @row.seats.count(seat => seat.is_reserved) < @row.left
}

// Returns how many stand-ins for a lesson have begun, apart from those that its shares take over.
fn Cover.count_stand_ins(edit self, lesson: Int, parts: [Part]) -> Int {
  var count = 0
  for at, report in @reports {
    count += report.asks.count(ask => ask.stands_in == lesson)
    stand_ins = rows.stand_ins_for(report.value, lesson)
    if stand_ins.is_empty() { continue }
    var begun = report.machine.begun(@now - report.sent_at)
    if parts.first_where(part => part.at == at) is some(part) {
      begun = begun.difference(
        Set.of(part.row.seats[..part.count].filter_map(seat => seat.source.serial()))
      )
    }

    for serial in stand_ins.filter(serial => begun.has(serial)) {
      @counted.add(SandboxId { host: report.host, boot: report.boot, serial })
      count += 1
    }
  }

  count
}

// Returns the usual plan's orders, for walk-ins and for the seats that no share covers.
fn Cover.plan_the_rest(edit self, view: View) -> List<Order> {
  needs = view.bulletin.attendance.demand(@school, :seating, @now, @covered)
  if needs == Demand {} { return [] }  // That's all of a good day, so it's worth a shortcut.
  @assign(plan.make(@school, :seating, needs, view.fleet, @pinned()), view.bulletin)
}

// Says which lesson each of the usual plan's orders stands in for. It has the most built of each
// kind first, and those go to the earliest lesson. A late seat stays in its share if that plan
// gives it to the same host, or to none.
fn Cover.assign(edit self, take orders: List<Order>, bulletin: Bulletin) -> List<Order> {
  var by_top = Map<LayerId, List<Int>>(), dropped = Set<Int>()
  for at, order in reverse orders {
    if order.source is not :give_up(_) { by_top.get_or_insert(order.top, []).push(at) }
  }

  for position, lesson in @school.timetable {
    top = demand.top_needed(@school, lesson, @now) else continue
    edit unassigned = by_top.get_or_insert(top, [])
    edit parts = @parts.get_or_insert(position, [])
    var unmet = bulletin.attendance.empty_seats(@school, position) - (@covered.get(position) else 0)
    while unmet > 0 and unassigned.last() is some(at) {
      host = orders[at].host

      // It takes the place of a new sandbox there, so that the host doesn't drop one to begin
      // another.
      if edit parts.first_where(part => part.row.share.host == host and part.late() > 0)
            is some(part)
          and unassigned.find_where(
            other => orders[other].host == host and orders[other].source is :scratch
          ) is some(new) {
        part.count += 1
        dropped.add(replace(edit unassigned[new], at))
      } else {
        orders[at].purpose = :stand_in(position)
      }

      unassigned.pop()
      unmet -= 1
    }

    for edit part in parts {
      if unmet > 0 { part.cover(part.count + part.late(), edit unmet) }
    }
  }

  List.filled_by(orders.size, at => at).filter(at => not dropped.has(at)).map(at => orders[at])
}

// Returns how many more seats the host has room for, once those that it has time for are counted.
fn Part.late(self) -> Int {
  if @count < @timely { 0 } else { @room - @count }
}

// A share keeps what it has begun, even if the class no longer needs it.
fn is_kept(row: Row, seat: Int, count: Int) -> Bool {
  seat < count or (row.seats[seat].is_reserved and row.seats[seat].has_begun)
}

// Returns the orders for one of the host's own shares, from its row as it stands now.
fn Cover.share_orders(self, row: Row) -> List<Order> {
  Share { host, lesson, course, .. } = row.share
  start = @school.timetable[lesson].start
  parts: [Part] = @parts.get(lesson) else []
  reported: read Part? = parts.first_where(part => part.row.share.host == host)
  count = reported?.count else 0

  // The count may be from before these students took their sandboxes, which aren't to be replaced.
  newcomers = (reported?.row.left else row.left) - row.left
  var orders = List<Order>()
  for at, seat in row.seats {
    if is_kept(row, at, if seat.is_reserved { count } else { count - newcomers }) {
      orders.push(Order { host, top: course, source: seat.source, start, purpose: :share(lesson) })
    } else if seat.is_reserved and seat.source is :keep(serial) {
      orders.push(Order { host, top: course, source: :give_up(serial) })
    }
  }

  orders
}

fn Cover.pinned(self) -> Pinned {
  var pinned = Pinned { counted: @counted }
  for _, parts in @parts {
    for Part { at, row, timely, count, .. } in parts {
      report = @reports[at]
      for position, seat in row.seats {
        is_built = is_kept(row, position, count)

        // The usual plan is to weigh a late seat's own host against the others.
        if is_built and position < timely {
          pinned.work.get_or_insert(at, []).push((row.share.course, seat.built))
        }

        if (is_built or seat.is_reserved) and seat.source.serial() is some(serial) {
          pinned.sandboxes.add(SandboxId { host: report.host, boot: report.boot, serial })
        }
      }
    }
  }

  pinned
}
