// Works out how many waiting sandboxes the school needs, from the timetable and who has come so
// far.
import ./catalog { LayerId }
import ./scenario { Lesson, School }

// How many sandboxes to have waiting, by their top layer, most urgent first.
pub type Needs = Map<LayerId, Int>

pub data Demand {
  urgent: Needs = Map(),  // Finished sandboxes, for students who are due.
  early: Needs = Map(),   // Partly built ones for later lessons, which urgent needs may take.
}

// The desk keeps this, and copies it into its bulletins.
pub type Attendance {
  seated: Map<Int, Int> = Map(),  // How many have come to each lesson that's open, by its position.
}

pub fn Attendance.new() -> Attendance { Attendance {} }

// Says whether a lesson's students are due, from a little before it starts until a little after.
fn is_open(school: School, lesson: Lesson, now: Duration) -> Bool {
  lesson.start - school.timing.specialize_s <= now < lesson.start + school.timing.grace_s
}

fn Attendance.empty_seats(self, school: School, lesson: Int) -> Int {
  school.timetable[lesson].booked - (@seated.get(lesson) else 0)
}

// Counts a student toward the earliest open lesson in their course that has an empty seat.
pub fn Attendance.record(edit self, school: School, course: LayerId, now: Duration) {
  for index, lesson in school.timetable {
    if lesson.course == course
        and is_open(school, lesson, now)
        and @empty_seats(school, index) > 0 {
      return @seated.increment(index)
    }
  }
}

// Drops what no longer matters, to keep bulletins small.
pub fn Attendance.forget_past(edit self, school: School, now: Duration) {
  @seated.retain((index, _) => is_open(school, school.timetable[index], now))
}

pub fn Attendance.demand(self, school: School, now: Duration) -> Demand {
  var demand = Demand {}
  for index, lesson in school.timetable {
    seats = @empty_seats(school, index)
    if seats == 0 { continue }
    if is_open(school, lesson, now) {
      demand.urgent.get_or_insert(lesson.course, 0) += seats
    } else if lesson.start - school.timing.prepare_s <= now < lesson.start {
      below = school.layers.parent(lesson.course) else lesson.course
      demand.early.get_or_insert(below, 0) += seats
    }
  }

  demand
}
