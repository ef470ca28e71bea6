// Writes the scenario files that the command's tests run. A field that's none is left out, so it
// has the program's own default.
import json { Json }

pub data Layer { name: Text, on: Text? = none, mb: Int, download_s: F64, setup_s: F64 }
pub data Host { name: Text, mb: Int }
pub data Lesson { course: Text, start_s: Int, booked: Int, length_s: Int? }
pub data Crowd { course: Text, at_s: Int, students: Int, stay_s: Int?, spread_s: Int? }
pub data Outage { host: Text, kind: Text, at_s: Int, for_s: F64 }

pub data Day {
  sandbox_mb: Int,
  layers: List<Layer>,
  hosts: List<Host>,
  timetable: List<Lesson> = [],
  arrivals: List<Crowd> = [],
  outages: List<Outage> = [],
  timing: Map<Text, F64> = Map(),
}

pub Day is Json

const morning: [u8] = embed "../examples/morning.json"
pub const one_class_file: [u8] = embed "../examples/one-class.json"

pub fn one_class() -> Day { json.decode<Day>(one_class_file) }

// Returns an empty day with the layers of morning.json, on hosts of these sizes.
pub fn day_on(hosts_mb: [Int]) -> Day {
  Day { sandbox_mb, layers, hosts, .. } = json.decode<Day>(morning)
  own = List.filled_by(hosts_mb.size, at => Host { name: hosts[at].name, mb: hosts_mb[at] })
  Day { sandbox_mb, layers, hosts: own }
}

pub fn Day.lesson(take self, course: Str, start_s: Int, booked: Int, length_s: Int? = none) -> Day {
  @timetable.push(Lesson { course, start_s, booked, length_s })
  self
}

// Adds students who all come on the dot.
pub fn Day.crowd(take self, course: Str, at_s: Int, students: Int, stay_s: Int? = none) -> Day {
  @arrivals.push(Crowd { course, at_s, students, stay_s, spread_s: 0 })
  self
}

// Adds a lesson to which everyone who's booked comes, and stays for its length.
pub fn Day.class(take self, course: Str, start_s: Int, booked: Int, length_s: Int? = none) -> Day {
  @lesson(course, start_s, booked, length_s).crowd(course, start_s, booked, length_s)
}

pub fn Day.outage(take self, host: Str, kind: Str, at_s: Int, for_s: F64) -> Day {
  @outages.push(Outage { host, kind, at_s, for_s })
  self
}

// Sets one field of `timing`.
pub fn Day.timed(take self, field: Str, seconds: F64) -> Day {
  @timing[field] = seconds
  self
}

// Gives sandboxes and layers a size of 0.
pub fn Day.weightless(take self) -> Day {
  @sandbox_mb = 0
  for edit layer in @layers { layer.mb = 0 }
  self
}
