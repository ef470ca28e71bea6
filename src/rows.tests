import ./machine { Machine }
import ./messages { Register }
import ./samples { Kind, lesson_of, machine_with, sample_school }
import ./scenario { Lesson }

// Returns the sources of each row's seats, on the one host of a school.
fn sources(
  timetable: [Lesson],
  machine: Machine,
  now: Duration,
  in_shares: [(Int, Int)] = [],
  admitted: [(Int, Int)] = [],
) -> List<List<Source>> {
  school = sample_school([2000], timetable).into_owned()
  register = Register {
    in_shares: Map.of_pairs(copy in_shares),
    admitted: Map.of_pairs(copy admitted),
  }

  report = Report { host: 0, boot: 0, sent_at: now, machine, register }
  of(school, seating.make(school), report, now).map(row => row.seats.map(seat => seat.source))
}

fn Machine.with_reserved(take self, serials: [Serial]) -> Machine {
  @want([])
  @reserve(serials)
  self
}

test "a share has its seats from its stretch's beginning, until its lesson expects nobody" {
  timetable = [lesson_of(:loops, 10m, 2)]
  empty = machine_with([])
  expect sources(timetable, empty, 5m - 1us).is_empty()
  expect sources(timetable, empty, 570s - 1us) == [[]]
  expect sources(timetable, empty, each(570s, 11m - 1us)) == [[:scratch, :scratch]]
  expect sources(timetable, empty, 11m).is_empty()
}

test "a share uses the best spares first, and none that's wanted or would save nothing" {
  var machine = machine_with([:base, :charts, :python, :loops, :loops])
  machine.want([4])
  expect sources([lesson_of(:loops, 1m, 5)], machine, 50s)
    == [[:keep(3), :specialize(2), :specialize(1), :specialize(0), :scratch]]
}

test "a share has no more seats than the host has room for" {
  expect sources([lesson_of(:loops, 1m, 5)], machine_with([:rust], 770), 50s)
    == [[:scratch, :scratch, :scratch]]
}

test "reserved sandboxes count toward the earliest lesson that still has seats there" {
  timetable = [lesson_of(:loops, 1m, 2), lesson_of(:loops, 90s, 2)]
  machine = machine_with([:loops, :loops, :loops]).with_reserved([0, 1, 2])
  held = [(0, 2), (1, 2)]
  expect sources(timetable, machine, 70s, held) == [[:keep(0), :keep(1)], [:keep(2), :scratch]]
  expect sources(timetable, machine, 70s, held, [(0, 1)]) == [[:keep(0)], [:keep(1), :keep(2)]]
  expect sources(timetable, machine, 2m, held) == [[:keep(0), :keep(1)]]
  expect sources(timetable, machine, 70s, [(0, 1), (1, 2)])
    == [[:keep(0), :scratch], [:keep(1), :keep(2)]]
}

test "a share takes another's sandboxes only once that one's lesson expects nobody" {
  timetable = [lesson_of(:loops, 1m, 1), lesson_of(:charts, 140s, 1)]
  machine = machine_with([:loops]).with_reserved([0])
  expect sources(timetable, machine, 2m - 1us, [(0, 1)]) == [[:keep(0)], [:scratch]]
  expect sources(timetable, machine, 2m, [(0, 1)]) == [[:specialize(0)]]
}
