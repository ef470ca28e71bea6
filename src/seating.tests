import ./catalog { Megabytes }
import ./samples { Kind, lesson_of, sample_school }
import ./scenario { Lesson }

// A plain planner, written from NOTES.md. Every time in these tests is a whole number of half
// seconds, so it counts in those, and tries every number of seats, stretch and moment.
data Slot { host: HostId, lesson: Int, kind: Kind, seats: Int, from: Int, to: Int, freed: Int }

fn layers_of(kind: Kind) -> List<Kind> {
  if kind.parent is some(below) { layers_of(Kind.all[below]) + [kind] } else { [kind] }
}

fn plain_space_mb(slots: [Slot], moment: Int) -> Int {
  held = slots.filter(slot => slot.from <= moment < slot.freed)
  layers = Set.of(held.flat_map(slot => layers_of(slot.kind)))
  held.sum(slot => slot.seats * 50) + layers.keys().sum(layer => Int(layer.size_mb))
}

fn plain_slot(school: School, placed: [Slot], host: HostId, lesson: Int, seats: Int) -> Slot? {
  Lesson { course, start, length, .. } = school.timetable[lesson]
  kind = Kind.all[course]
  work = layers_of(kind).sum(layer => (layer.download_time + layer.setup_time * seats) / 500ms)
  freed = (start + length + school.timing.grace_s) / 500ms
  own = placed.filter(slot => slot.host == host)
  for from in reverse 0..(start - 10s) / 500ms - work + 1 {
    if own.any(other => other.from < from + work and from < other.to) { continue }
    slot = Slot { host, lesson, kind, seats, from, to: from + work, freed }
    together = own + [slot]
    for moment in from..freed {
      if plain_space_mb(together, moment) > school.hosts[host].mb { return none }
    }

    return slot
  }

  none
}

fn plain_plan(school: School) -> List<Slot> {
  var placed = List<Slot>()
  for position, lesson in school.timetable {
    var remaining: Int = lesson.booked
    loop {
      var best: Slot? = none
      for host in 0..school.hosts.size {
        if placed.any(slot => slot.host == host and slot.lesson == position) { continue }
        for seats in 1..=remaining {
          slot = plain_slot(school, placed, host, position, seats) else continue
          if seats > (best?.seats else 0) { best = slot }
        }
      }

      slot = best else break
      placed.push(slot)
      remaining -= slot.seats
    }
  }

  placed
}

type Room = Int where 0 <= it <= 20
type Halves = Int where 0 <= it <= 400
type Short = Int where 0 <= it <= 60
type Seats = Int where 0 <= it <= 9

test "the plan is the one that a plain planner makes" (
  rooms: [Room; 3],
  lessons: [(Kind, Halves, Seats, Short); 8],
  grace: Short,
) {
  set_time_limit(120s)
  timetable = lessons.map(((kind, start, booked, length)) => {
    Lesson { ..lesson_of(kind, start * 500ms, booked), length: length * 500ms }
  })

  capacities: List<Megabytes> = rooms.map(room => 600 + room * 40)
  var school = sample_school(capacities, timetable.sorted_by(lesson => lesson.start)).into_owned()
  school.timing.grace_s = grace * 500ms
  seating = make(school)
  plain = plain_plan(school)
  for lesson in 0..timetable.size {
    expect seating.of_lesson(lesson).map(share => (share.host, Int(share.seats), share.from))
      == plain
        .filter(slot => slot.lesson == lesson)
        .map(slot => (slot.host, slot.seats, slot.from * 500ms))
  }

  for host in 0..3 {
    expect seating.of_host(host) == List
      .filled_by(8, lesson => lesson)
      .flat_map(lesson => seating.of_lesson(lesson).filter(share => share.host == host))
  }

  expect seating.seats_everyone(school)
    == (plain.sum(slot => slot.seats) == timetable.sum(lesson => Int(lesson.booked)))
}
