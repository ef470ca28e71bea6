// Works out how many waiting sandboxes the school needs, from the timetable and who has come so
// far.
import ./catalog { LayerId }
import ./messages { heartbeat, tick }
import ./policy { Policy }
import ./scenario { Lesson, School }

// How many sandboxes to have waiting for one lesson, or for walk-ins if there's none.
// `is_last_call` says that they can't be left any longer on a host that couldn't finish them.
pub data Need { count: Int, lesson: Lesson? = none, is_last_call: Bool = false }

pub fn Need.start(self) -> Duration? { @lesson?.start }

// The needs for each top layer, most urgent first.
pub type Needs = Map<LayerId, List<Need>>

pub data Demand {
  urgent: Needs = Map(),  // Finished sandboxes, for students who are due.
  early: Needs = Map(),   // Partly built ones for later lessons, which urgent needs may take.
}

// A student who had no seat in the timetable.
data WalkIn { course: LayerId, at: Duration }

// The desk keeps this, and copies it into its bulletins.
pub type Attendance {
  seated: Map<Int, Int> = Map(),  // How many have come to each lesson that's open, by its position.
  walk_ins: List<WalkIn> = [],
}

pub fn Attendance.new() -> Attendance { Attendance {} }

// Says whether a lesson's students are due, from a little before it starts until a little after.
// That's at least a tick after, since it can take that long to see a student who's on time.
fn is_open(school: School, lesson: Lesson, now: Duration) -> Bool {
  lesson.start - school.timing.specialize_s <= now < lesson.start + max(school.timing.grace_s, tick)
}

// Returns the kind of sandbox that a lesson calls for by now: its course once it's open, and the
// layers below that for a while before.
pub fn top_needed(school: School, lesson: Lesson, now: Duration) -> LayerId? {
  if is_open(school, lesson, now) { return lesson.course }
  if not (lesson.start - school.timing.prepare_s <= now < lesson.start) { return none }
  school.layers.parent(lesson.course) else lesson.course
}

// Lower layers are usually moved once their lesson is open. This says whether that would be too
// late, since a move that the next plan began wouldn't be over by the start. There's no hurry for
// moves that take longer than setting them all up again.
fn is_last_call(school: School, lesson: Lesson, top: LayerId, now: Duration) -> Bool {
  fetch_time = messages.fetch_time(school)
  not is_open(school, lesson, now)
    and now + heartbeat + fetch_time > lesson.start
    and fetch_time < school.layers.setup_time(top) * lesson.booked
}

// Returns every time at which what a lesson calls for may change, if nobody comes.
pub fn turning_points(school: School, lesson: Lesson) -> List<Duration> {
  [
    lesson.start - school.timing.prepare_s,
    lesson.start - school.timing.specialize_s,
    lesson.start - heartbeat - messages.fetch_time(school),
    lesson.start,
    lesson.start + max(school.timing.grace_s, tick),
  ]
}

fn is_recent(school: School, walk_in: WalkIn, now: Duration) -> Bool {
  now - walk_in.at < school.timing.surge_s
}

pub fn Attendance.empty_seats(self, school: School, lesson: Int) -> Int {
  school.timetable[lesson].booked - (@seated.get(lesson) else 0)
}

// Counts a student toward the earliest open lesson in their course that has an empty seat, and
// returns its position. If there's none, they count as a walk-in.
pub fn Attendance.record(
  edit self,
  school: School,
  course: LayerId,
  now: Duration,
) -> ignorable Int? {
  for index, lesson in school.timetable {
    if lesson.course == course
        and is_open(school, lesson, now)
        and @empty_seats(school, index) > 0 {
      @seated.increment(index)
      return index
    }
  }

  @walk_ins.push(WalkIn { course, at: now })
  none
}

// Drops what no longer matters, to keep bulletins small.
pub fn Attendance.forget_past(edit self, school: School, now: Duration) {
  @seated.retain((index, _) => is_open(school, school.timetable[index], now))
  @walk_ins.retain(walk_in => is_recent(school, walk_in, now))
}

// `covered` says how many of each lesson's empty seats to leave out, by its position.
pub fn Attendance.demand(
  self,
  school: School,
  policy: Policy,
  now: Duration,
  covered: Map<Int, Int> = Map(),
) -> Demand {
  var demand = Demand {}
  for index, lesson in school.timetable {
    top = top_needed(school, lesson, now) else continue
    need = Need {
      count: @empty_seats(school, index) - (covered.get(index) else 0),
      lesson,
      is_last_call: policy.trades and is_last_call(school, lesson, top, now),
    }

    if need.count <= 0 { continue }
    edit needs = if is_open(school, lesson, now) { demand.urgent } else { demand.early }
    needs.get_or_insert(top, []).push(need)
  }

  // Each recent walk-in is taken as a sign of one more. That's a guess, so bookings come first.
  var expected = Map<LayerId, Int>()
  for walk_in in @walk_ins {
    if policy.adapts and is_recent(school, walk_in, now) { expected.increment(walk_in.course) }
  }

  for course, count in expected { demand.urgent.get_or_insert(course, []).push(Need { count }) }

  demand
}
