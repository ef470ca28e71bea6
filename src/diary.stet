// One host's part of the seating plan: when its builder is taken, and what holds its space.
//
// Only this module can add a share, so its claims hold however the seats are divided.
part proofs/moments

import ./catalog { Catalog, LayerId, Megabytes }
import ./scenario { Headcount, HostId, Lesson, School }

// A share is finished at least this long before its lesson.
const margin = 10s

// Some of one lesson's seats on one host.
pub data Share {
  host: HostId,
  lesson: Int,  // A position in the timetable.
  course: LayerId,
  seats: Headcount,
  from: Duration,  // It takes the builder and its space from this time on.
  built_by: Duration,
  held_until: Duration,
}

fn Share.holds_space(self, moment: Duration) -> Bool { @from <= moment < @held_until }

// Stretches may touch, and one of no length clashes with none.
fn Share.clashes(self, from: Duration, until: Duration) -> Bool {
  max(@from, from) < min(@built_by, until)
}

pub type Diary {
  host: HostId,
  pub readonly layers: Frozen<Catalog>,
  pub readonly capacity_mb: Megabytes,
  pub readonly shares: List<Share> = [],  // By when they begin.
}
  // The host never has more than fits, or its builder two shares at once.
  claim every moment: Duration { space_at(@layers.value, @shares, moment) <= @capacity_mb }
  claim every later, share in @shares {
    every earlier in 0..later {
      are_apart(@shares[earlier], share) and @shares[earlier].from <= share.from
    }
  }

spec fn is_held(share: Share, moment: Duration) -> Bool {
  share.from <= moment and moment < share.held_until
}

spec fn seats_at(shares: [Share], moment: Duration) -> Int {
  shares.sum(share => if is_held(share, moment) { Int(share.seats) } else { 0 })
}

spec fn needs_at(layers: Catalog, shares: [Share], moment: Duration, layer: Int) -> Bool {
  any share in shares {
    is_held(share, moment) and layers.is_built_on(share.course, layer)
  }
}

spec fn layers_at(layers: Catalog, shares: [Share], moment: Duration) -> Int {
  range_list(0, layers.layers.size).sum(layer => {
    if needs_at(layers, shares, moment, layer) {
      Int(layers.layers.get(layer)?.size_mb else 0)
    } else {
      0
    }
  })
}

// The space that's held at a moment: each seat's own, and once for each layer that any needs.
spec fn space_at(layers: Catalog, shares: [Share], moment: Duration) -> Int {
  seats_at(shares, moment) * layers.sandbox_mb + layers_at(layers, shares, moment)
}

// One stretch is over by the time that the other begins, or else has no length.
spec fn are_apart(one: Share, other: Share) -> Bool {
  one.built_by <= other.from
    or other.built_by <= one.from
    or one.built_by <= one.from
    or other.built_by <= other.from
}

pub fn Diary.new(school: School, host: HostId) -> Diary {
  claim result.capacity_mb == school.hosts[host].mb and identical(result.layers, school.layers)

  Diary { host, layers: school.layers, capacity_mb: school.hosts[host].mb }
}

// Returns when the latest free stretch of this length would end. It may begin before 0.
fn Diary.latest_free(self, length: Duration, deadline: Duration) -> Duration {
  claim every share in @shares { not share.clashes(result - length, result) }

  var until = deadline
  for share in reverse @shares {
    if share.clashes(until - length, until) { until = share.from }
  }

  until
}

fn space_mb(layers: Catalog, shares: [Share], moment: Duration) -> Int {
  claim result == space_at(layers, shares, moment)

  held = shares.filter(share => share.holds_space(moment))
  var total = held.sum(share => Int(share.seats)) * layers.sandbox_mb
  for layer, is_needed in layers.needed_layers(held.map(share => share.course)) {
    if is_needed { total += layers.layers[layer].size_mb }
  }

  total
}

// The space that's held only grows when a share begins, so those are the moments to try.
fn Diary.has_room(self, added: Share) -> Bool {
  claim if result {
    every moment: Duration {
      space_at(@layers.value, @shares + [added], moment) <= @capacity_mb
    }
  }

  var together =
    @shares.filter(share => share.from < added.held_until and added.from < share.held_until)
  together.push(added)
  for share in together {
    if share.from >= added.from and space_mb(@layers.value, together, share.from) > @capacity_mb {
      return false
    }
  }

  prove every moment: Duration {
    space_at(@layers.value, @shares + [added], moment) <= @capacity_mb
  } by {
    only_overlaps_count(@layers.value, @shares, added, together, moment)
    if is_held(added, moment) {
      beginnings_are_enough(@layers.value, together, added, moment, @capacity_mb)
    }
  }

  true
}

// Returns the share that this many of a lesson's seats would be, if the host can take them.
fn Diary.offer(self, school: School, lesson: Int, seats: Headcount) -> Share? {
  claim if result is some(share) {
    share.seats == seats
      and (every other in @shares { are_apart(other, share) })
      and every moment: Duration {
        space_at(@layers.value, @shares + [share], moment) <= @capacity_mb
      }
  }

  Lesson { course, start, length, .. } = school.timetable[lesson]
  work = @layers.download_time(course) + @layers.setup_time(course) * seats
  built_by = @latest_free(work, start - margin)
  from = built_by - work
  held_until = start + length + school.timing.grace_s
  share = Share { host: @host, lesson, course, seats, from, built_by, held_until }
  if from >= 0s and @has_room(share) { share } else { none }
}

// Returns how many of a lesson's seats the host can take. More seats never begin later or take less
// space, so it can take any smaller number too.
pub fn Diary.most_seats(self, school: School, lesson: Int) -> Headcount {
  var most: Headcount = 0, limit = school.timetable[lesson].booked
  while most < limit {
    seats = (most + limit + 1) / 2
    if @offer(school, lesson, seats) is none { limit = seats - 1 } else { most = seats }
  }

  most
}

// Gives the host this many of a lesson's seats, if it can take them.
pub fn Diary.book(edit self, school: School, lesson: Int, seats: Headcount) -> Share? {
  claim @capacity_mb == old @capacity_mb and identical(@layers, old @layers)
  claim if result is some(share) { share.seats == seats and @shares.has(share) }
  claim every share in old @shares { @shares.has(share) }

  share = try @offer(school, lesson, seats)
  spec before = @shares
  at = @shares.find_where(other => other.from > share.from) else @shares.size
  @shares.insert(at, share)
  prove every moment: Duration {
    space_at(@layers.value, @shares, moment) == space_at(@layers.value, before + [share], moment)
  }

  share
}
