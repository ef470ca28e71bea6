// One host's part of the seating plan: when its builder is taken, and what holds its space.
//
// Only this module can add a share, so its claims hold however the seats are divided.
import ./catalog { Catalog, LayerId, Megabytes }
import ./scenario { Headcount, HostId, Lesson, School }

// A share is finished at least this long before its lesson.
const margin = 10s

// Some of one lesson's seats on one host.
pub data Share {
  host: HostId,
  lesson: Int,  // A position in the timetable.
  course: LayerId,
  seats: Headcount,
  from: Duration,  // It takes the builder and its space from this time on.
  built_by: Duration,
  held_until: Duration,
}

fn Share.holds_space(self, moment: Duration) -> Bool { @from <= moment < @held_until }

// Stretches may touch, and one of no length clashes with none.
fn Share.clashes(self, from: Duration, until: Duration) -> Bool {
  max(@from, from) < min(@built_by, until)
}

pub type Diary {
  host: HostId,
  layers: Frozen<Catalog>,
  capacity_mb: Megabytes,
  pub readonly shares: List<Share> = [],  // By when they begin.
}

pub fn Diary.new(school: School, host: HostId) -> Diary {
  Diary { host, layers: school.layers, capacity_mb: school.hosts[host].mb }
}

// Returns when the latest free stretch of this length would begin, which may be before 0.
fn Diary.latest_free(self, length: Duration, deadline: Duration) -> Duration {
  var until = deadline
  for share in reverse @shares {
    if share.clashes(until - length, until) { until = share.from }
  }

  until - length
}

fn space_mb(layers: Catalog, shares: [Share], moment: Duration) -> Int {
  held = shares.filter(share => share.holds_space(moment))
  more_seats = held.sum(share => share.seats - 1)
  layers.space_mb(held.map(share => share.course)) + more_seats * layers.sandbox_mb
}

// The space that's held only grows when a share begins, so those are the moments to try.
fn Diary.has_room(self, added: Share) -> Bool {
  var together =
    @shares.filter(share => share.from < added.held_until and added.from < share.held_until)
  together.push(added)
  together.all(share => {
    share.from < added.from or space_mb(@layers.value, together, share.from) <= @capacity_mb
  })
}

// Returns the share that this many of a lesson's seats would be, if the host can take them.
fn Diary.offer(self, school: School, lesson: Int, seats: Headcount) -> Share? {
  Lesson { course, start, length, .. } = school.timetable[lesson]
  work = @layers.download_time(course) + @layers.setup_time(course) * seats
  from = @latest_free(work, start - margin)
  held_until = start + length + school.timing.grace_s
  share = Share { host: @host, lesson, course, seats, from, built_by: from + work, held_until }
  if from >= 0s and @has_room(share) { share } else { none }
}

// Returns how many of a lesson's seats the host can take. More seats never begin later or take less
// space, so it can take any smaller number too.
pub fn Diary.most_seats(self, school: School, lesson: Int) -> Headcount {
  var most: Headcount = 0, limit = school.timetable[lesson].booked
  while most < limit {
    seats = (most + limit + 1) / 2
    if @offer(school, lesson, seats) is none { limit = seats - 1 } else { most = seats }
  }

  most
}

// Gives the host this many of a lesson's seats, if it can take them.
pub fn Diary.book(edit self, school: School, lesson: Int, seats: Headcount) -> Share? {
  share = try @offer(school, lesson, seats)
  @shares.insert(@shares.partition_point(other => other.from <= share.from), share)
  share
}
