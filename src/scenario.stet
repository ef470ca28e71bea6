// The file that describes a run: the school, its timetable, and what really happens that day.
import json { Json }
import time
import ./catalog { Catalog, Layer, LayerId, Megabytes }

pub type HostId = Size

// The limits are far above any school's, and keep the report's sums from overflowing.
pub type Seconds = time.Seconds where 0s <= it <= 168h, "must be 0 to 604800 seconds (a week)"
pub type Headcount = Int where 0 <= it <= 1_000_000
pub type Percent = Int where 0 <= it <= 100
pub type Delay = time.Seconds where 1ms <= it <= 1m, "must be 0.001 to 60 seconds"
pub type Silence = time.Seconds where 1s <= it <= 1h, "must be 1 to 3600 seconds"
type Name = Text where not it.is_blank(), "can't be blank"

data LayerEntry { name: Name, on: Name?, mb: Megabytes, download_s: Seconds, setup_s: Seconds }
data LessonEntry { course: Name, start_s: Seconds, booked: Headcount, length_s: Seconds = 10m }

data CrowdEntry {
  course: Name,
  at_s: Seconds,
  students: Headcount,
  spread_s: Seconds = 5s,
  stay_s: Seconds = 10m,
}

data OutageEntry { host: Name, kind: OutageKind, at_s: Seconds, for_s: Seconds }

data File {
  sandbox_mb: Megabytes,
  layers: List<LayerEntry>,
  hosts: List<HostEntry>,
  timetable: List<LessonEntry> = [],
  arrivals: List<CrowdEntry> = [],
  outages: List<OutageEntry> = [],
  timing: Timing = Timing {},
  network: NetworkSettings = NetworkSettings {},
}

File is Json

pub data HostEntry { name: Name, mb: Megabytes }

pub data Timing {
  prepare_s: Seconds = 5m,     // Hosts start on a lesson's lower layers this long before it.
  specialize_s: Seconds = 1m,  // They add its top layer this long before it.
  grace_s: Seconds = 1m,       // They expect latecomers for this long after it starts.
  surge_s: Seconds = 20s,      // They expect as many unbooked students as came in this long.
  linger_s: Seconds = 2m,      // They keep a spare sandbox for this long.
  keep_s: Seconds = 0s,        // They keep a downloaded layer this long after its last sandbox.
  move_s: Seconds = 1s,        // A sandbox takes this much longer to send than a message.
  silence_s: Silence = 5s,     // Nodes give up on one that's unheard for this plus a delay.
}

pub data NetworkSettings {
  max_delay_s: Delay = 100ms,
  loss_percent: Percent = 0,
  repeat_percent: Percent = 0,
  faulty_until_s: Seconds? = none,  // After this, nothing is lost or repeated.
}

// Only the seating plan uses a lesson's length.
pub data Lesson { course: LayerId, start: Duration, booked: Headcount, length: Duration = 10m }

// Students who each press Run within `spread` of `at`, and leave `stay` after they pressed it.
pub data Crowd {
  course: LayerId,
  at: Duration,
  students: Headcount,
  spread: Duration,
  stay: Duration,
}

// A host that crashes loses all that it holds. One that's cut off keeps running, unheard.
pub type OutageKind = crash | cut_off
pub data Outage { host: HostId, kind: OutageKind, from: Duration, until: Duration }

pub fn Outage.covers(self, now: Duration) -> Bool { @from <= now < @until }

// All that the nodes are told in advance.
pub data School {
  layers: Frozen<Catalog>,
  hosts: List<HostEntry>,
  timetable: List<Lesson>,
  timing: Timing,
  max_delay: Duration,
}

pub data Scenario {
  school: Frozen<School>,
  crowds: List<Crowd>,
  outages: List<Outage>,
  network: NetworkSettings,
}

pub data Invalid { message: Text }

pub fn parse(source: [u8]) -> Scenario {
  scenario_in(json.decode_strict<File>(source) catch e { fail Invalid { message: "{e}" } })
}

// Says whether a layer has the figures in the file, and is on the layer that the file names.
spec fn is_as_listed(layers: Catalog, id: Int, entry: LayerEntry) -> Bool {
  layer = layers.layers.get(id) else return false
  layer.name == entry.name
    and layer.size_mb == entry.mb
    and layer.download_time == entry.download_s
    and layer.setup_time == entry.setup_s
    and if layers.parents[id] is some(below) {
      entry.on == layers.layers[below].name
    } else {
      entry.on is none
    }
}

spec fn is_catalog_in(file: File, layers: Catalog) -> Bool {
  layers.sandbox_mb == file.sandbox_mb
    and layers.layers.size == file.layers.size
    and every id, entry in file.layers { is_as_listed(layers, id, entry) }
}

fn scenario_in(file: File) -> Scenario {
  claim if succeeds {
    is_catalog_in(file, result.school.layers.value) and result.school.hosts == file.hosts
  }

  if file.hosts.is_empty() { fail Invalid { message: "there are no hosts" } }
  check_distinct("hosts", file.hosts.map(host => host.name))
  check_distinct("layers", file.layers.map(layer => layer.name))
  layers = catalog_of(file)

  timetable = file.timetable.map(entry => Lesson {
    course: find_course(layers, entry.course),
    start: entry.start_s,
    booked: entry.booked,
    length: entry.length_s,
  })

  crowds = file.arrivals.map(entry => Crowd {
    course: find_course(layers, entry.course),
    at: entry.at_s,
    students: entry.students,
    spread: entry.spread_s,
    stay: entry.stay_s,
  })

  outages = file.outages.map(entry => Outage {
    host: find_host(file.hosts, entry.host),
    kind: entry.kind,
    from: entry.at_s,
    until: entry.at_s + entry.for_s,
  })

  school = School {
    layers: Frozen.of(layers),
    hosts: file.hosts,
    timetable: timetable.sorted_by(lesson => lesson.start),
    timing: file.timing,
    max_delay: file.network.max_delay_s,
  }

  Scenario { school: Frozen.of(school), crowds, outages, network: file.network }
}

fn check_distinct(kind: Str, names: [Name]) {
  var seen = Set<Text>()
  for name in names {
    if not seen.add(name) {
      fail Invalid { message: "two {kind} are named {json.quote(name)}" }
    }
  }
}

// A layer has to come after the one that it's on, which rules out cycles.
fn catalog_of(file: File) -> Catalog {
  claim if succeeds { is_catalog_in(file, result) }

  var layers = Catalog.new(file.sandbox_mb)
  for entry in file.layers {
    var parent: LayerId? = none
    if entry.on is some(name) {
      parent = layers.find(name) else fail Invalid {
        message: "layer {json.quote(entry.name)} is on {json.quote(name)}, which isn't listed above it",
      }
    }

    layer = Layer {
      name: entry.name,
      size_mb: entry.mb,
      download_time: entry.download_s,
      setup_time: entry.setup_s,
    }

    layers.add(layer, parent)
  }

  layers
}

fn find_course(layers: Catalog, name: Str) -> LayerId {
  layers.find(name) else fail Invalid { message: "the course {json.quote(name)} isn't a layer" }
}

fn find_host(hosts: [HostEntry], name: Str) -> HostId {
  hosts.find_where(host => host.name == name)
    else fail Invalid { message: "there's no host {json.quote(name)}" }
}
