// What one host has toward its shares of the seating plan, and what it has room to add.
//
// A student takes any finished sandbox of their course, so a reserved one isn't tied to a lesson.
// Each share has a number of them, and the most built ones count toward the earliest.
import ./catalog { LayerId }
import ./demand
import ./diary { Share }
import ./messages { Report }
import ./plan { Source }
import ./rack { Serial }
import ./reuse
import ./scenario { School }
import ./seating { Seating }

// How a host can have a sandbox for one seat, of which `built` is done. `has_begun` says whether
// that's work for this class, or else finished, so that it counts before any that's elsewhere.
pub data Seat {
  source: Source,
  built: Duration = 0s,
  is_reserved: Bool = false,
  has_begun: Bool = false,
}

// `left` of the share's seats have had no student. There's a `Seat` for each of those that the host
// has room for, once the share's stretch has begun. Those that have begun are first.
pub data Row { share: Share, left: Int, seats: List<Seat> = [] }

pub fn reserved_in(rows: [Row]) -> List<Serial> {
  rows.flat_map(
    row => row.seats.filter(seat => seat.is_reserved).filter_map(seat => seat.source.serial())
  )
}

// Returns a row for each share whose stretch has begun, or whose lesson it's time to prepare for,
// until that lesson stops expecting students. The earliest lesson is first. None builds on a
// sandbox that's `leaving`.
pub fn of(
  school: School,
  seating: Seating,
  report: Report,
  now: Duration,
  leaving: Set<Serial> = Set(),
) -> List<Row> {
  var rows = seating.of_host(report.host).filter_map(share => {
    lesson = school.timetable[share.lesson]
    is_current =
      share.from <= now < lesson.start or demand.top_needed(school, lesson, now) is not none
    if not is_current { return none }
    Row { share, left: max(share.seats - (report.register.admitted.get(share.lesson) else 0), 0) }
  })

  if rows.any(row => row.share.from <= now) {
    released = count_reserved(edit rows, report)
    add_missing(edit rows, report, released + report.machine.spares(), leaving, now)
    mark_begun(edit rows, report, now)
  }

  rows
}

// Returns the reserved sandboxes that no share needs any more.
fn count_reserved(edit rows: List<Row>, report: Report) -> List<Serial> {
  sandboxes = report.machine.rack.sandboxes
  var by_course = report.machine.reserved.keys()
    .map(serial => (serial, sandboxes[serial]))
    .sorted_by(((serial, sandbox)) => (sandbox.built, -serial))
    .group_by(((_, sandbox)) => sandbox.top)

  for edit row in rows {
    edit own = by_course.get(row.share.course) else continue
    count = min(row.left, report.register.in_shares.get(row.share.lesson) else 0)
    while row.seats.size < count and own.pop() is some((serial, sandbox)) {
      row.seats.push(Seat { source: :keep(serial), built: sandbox.built, is_reserved: true })
    }
  }

  by_course.values().flat_map(own => own.map(((serial, _)) => serial))
}

// Only students and other shares take room from a share. Whatever else is waiting gives way, but
// it's built on only if it's spare, or stands in for the same lesson.
fn add_missing(
  edit rows: List<Row>,
  report: Report,
  spares: [Serial],
  leaving: Set<Serial>,
  now: Duration,
) {
  var load = report.machine.student_load(), used = copy leaving
  for row in rows {
    for seat in row.seats { load.add(row.share.course, seat.built) }
  }

  // Room goes first to the share that began first. One that has only just begun may be waiting for
  // an earlier class to leave, and mustn't make another seem short.
  for at in List.filled_by(rows.size, at => at).sorted_by(at => rows[at].share.from) {
    edit row = rows[at]
    if now < row.share.from or row.seats.size == row.left { continue }
    course = row.share.course
    free = Set.of(spares + stand_ins_for(report, row.share.lesson))
    var bases = bases_for(report, course, free.difference(used).keys())
    while row.seats.size < row.left
        and load.space_mb + load.extra_mb(course) <= report.machine.rack.capacity_mb {
      seat = bases.pop() else Seat { source: :scratch }
      if seat.source.serial() is some(serial) { used.add(serial) }
      load.add(course, seat.built)
      row.seats.push(seat)
    }
  }
}

pub fn stand_ins_for(report: Report, lesson: Int) -> List<Serial> {
  report.register.stand_ins.filter_map((serial, own) => {
    if own == lesson and report.machine.rack.is_waiting(serial) { serial } else { none }
  })
}

fn mark_begun(edit rows: List<Row>, report: Report, now: Duration) {
  begun = report.machine.begun(now - report.sent_at)
  for edit row in rows {
    for edit seat in row.seats {
      serial = seat.source.serial() else continue
      seat.has_begun = if seat.is_reserved
          or report.register.stand_ins.get(serial) == row.share.lesson {
        begun.has(serial)
      } else {
        seat.source is :keep(_) and report.machine.is_ready(serial)
      }
    }

    row.seats.sort_by(seat => not seat.has_begun)
  }
}

// Returns those of these sandboxes that are for this course or would save some work, the best last.
fn bases_for(report: Report, course: LayerId, serials: [Serial]) -> List<Seat> {
  rack = report.machine.rack
  bases = serials.filter_map(serial => {
    (try reuse.of(rack.layers.value, rack.sandboxes[serial], course), serial)
  })

  bases.sorted_by(((worth, serial)) => (worth.rank(), serial)).map(((worth, serial)) => Seat {
    source: if worth.is_same_kind { :keep(serial) } else { :specialize(serial) },
    built: worth.kept,
  })
}
