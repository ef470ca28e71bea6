// Writes the scenario files that the command's tests run. A field that's none is left out, so it
// has the program's own default.
import json { Json }

pub data LayerJson { name: Text, on: Text? = none, mb: Int, download_s: F64, setup_s: F64 }
pub data HostJson { name: Text, mb: Int }
pub data LessonJson { course: Text, start_s: Int, booked: Int, length_s: Int? }
pub data CrowdJson { course: Text, at_s: Int, students: Int, stay_s: Int?, spread_s: Int? }
pub data OutageJson { host: Text, kind: Text, at_s: Int, for_s: F64 }

pub data DayFile {
  sandbox_mb: Int,
  layers: List<LayerJson>,
  hosts: List<HostJson>,
  timetable: List<LessonJson> = [],
  arrivals: List<CrowdJson> = [],
  outages: List<OutageJson> = [],
  timing: Map<Text, F64> = Map(),
}

pub DayFile is Json

const morning: [u8] = embed "../examples/morning.json"
pub const one_class_file: [u8] = embed "../examples/one-class.json"

pub fn one_class() -> DayFile { json.decode<DayFile>(one_class_file) }

// Returns an empty day with the layers of morning.json, on hosts of these sizes.
pub fn day_on(hosts_mb: [Int]) -> DayFile {
  DayFile { sandbox_mb, layers, hosts, .. } = json.decode<DayFile>(morning)
  own = List.filled_by(hosts_mb.size, at => HostJson { name: hosts[at].name, mb: hosts_mb[at] })
  DayFile { sandbox_mb, layers, hosts: own }
}

pub fn DayFile.lesson(
  take self,
  course: Str,
  start_s: Int,
  booked: Int,
  length_s: Int? = none,
) -> DayFile {
  @timetable.push(LessonJson { course, start_s, booked, length_s })
  self
}

// Adds students who all come on the dot.
pub fn DayFile.crowd(
  take self,
  course: Str,
  at_s: Int,
  students: Int,
  stay_s: Int? = none,
) -> DayFile {
  @arrivals.push(CrowdJson { course, at_s, students, stay_s, spread_s: 0 })
  self
}

// Adds a lesson to which everyone who's booked comes, and stays for its length.
pub fn DayFile.class(
  take self,
  course: Str,
  start_s: Int,
  booked: Int,
  length_s: Int? = none,
) -> DayFile {
  @lesson(course, start_s, booked, length_s).crowd(course, start_s, booked, length_s)
}

pub fn DayFile.outage(take self, host: Str, kind: Str, at_s: Int, for_s: F64) -> DayFile {
  @outages.push(OutageJson { host, kind, at_s, for_s })
  self
}

// Sets one field of `timing`.
pub fn DayFile.timed(take self, field: Str, seconds: F64) -> DayFile {
  @timing[field] = seconds
  self
}

// Gives sandboxes and layers a size of 0.
pub fn DayFile.weightless(take self) -> DayFile {
  @sandbox_mb = 0
  for edit layer in @layers { layer.mb = 0 }
  self
}
