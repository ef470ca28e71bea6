// How the sandboxes of one kind are allotted: how many each host has for each need.
//
// Courses in one language use the same lower layers, so a waiting sandbox isn't tied to a lesson.
// Each plan counts it toward one that its host could finish it for.
import ./catalog { Catalog, LayerId, Megabytes }
import ./demand { Need }

pub type Allotment {
  layers: Frozen<Catalog>,
  pub readonly capacities: List<Megabytes>,  // By host.
  is_limited: Bool,  // It's false if hosts can pass on what they can't finish.
  pub readonly needs: List<Need>,
  pub readonly missing: List<Int>,  // By need.
  held: List<List<Size>>,           // By host, and then by need.

  // These two save going through all the needs for each sandbox.
  totals: List<Int>,       // By host.
  first_missing: Int = 0,  // No need before this one is missing any.
}
  // No host has more for a course's lessons than it could hold finished.
  claim @held.size == @capacities.size and every row in @held { row.size == @needs.size }
  claim @totals.size == @held.size and every at, row in @held { @totals[at] == row.sum() }
  claim every at, row in @held {
    every course: LayerId {
      not @is_limited
        or fits_finished(@layers.value, course, for_course(@needs, row, course), @capacities[at])
    }
  }

spec fn for_course(needs: [Need], row: [Size], course: LayerId) -> Int {
  range_list(0, row.size)
    .sum(need => if needs.get(need)?.lesson?.course == course { row[need] } else { 0 })
}

spec fn fits_finished(layers: Catalog, course: LayerId, count: Int, capacity_mb: Int) -> Bool {
  count == 0 or layers.space([course]) + (count - 1) * layers.sandbox_mb <= capacity_mb
}

pub fn Allotment.new(
  take layers: Frozen<Catalog>,
  take capacities: List<Megabytes>,
  is_limited: Bool,
  take needs: List<Need>,
) -> Allotment {
  held = List.filled(capacities.size, List.filled<Size>(needs.size, 0))
  missing = needs.map(need => need.count)
  totals = List.filled(capacities.size, 0)
  Allotment { layers, capacities, is_limited, needs, missing, held, totals }
}

// Says whether a host could finish one more for this need, if it held nothing but that course.
pub spec fn Allotment.is_under_limit(self, at: Int, need: Int) -> Bool {
  row = @held.get(at) else return false
  capacity_mb = @capacities.get(at) else return false
  course = @needs.get(need)?.lesson?.course else return true
  count = for_course(@needs, row, course)
  not @is_limited or fits_finished(@layers.value, course, count + 1, capacity_mb)
}

pub fn Allotment.may_take(self, at: Int, need: Int) -> Bool {
  require 0 <= at < @capacities.size
  claim result == @is_under_limit(at, need)

  if not @is_limited { return true }
  lesson = @needs[need].lesson else return true
  room_mb = @capacities[at] - @layers.stack_mb(lesson.course)
  prove for_course(@needs, @held[at], lesson.course) <= @totals[at]
  if (@totals[at] + 1) * @layers.sandbox_mb <= room_mb { return true }
  var count = 1
  for other, held in @held[at] {
    if @needs[other].lesson?.course == lesson.course { count += held }
  }

  count * @layers.sandbox_mb <= room_mb
}

// Says whether nothing has changed but what one host holds, and so what's missing.
spec fn Allotment.differs_only_at(self, before: Allotment, at: Int) -> Bool {
  identical(@layers, before.layers)
    and @capacities == before.capacities
    and @is_limited == before.is_limited
    and @needs == before.needs
    and every host, row in before.held { host == at or @held.get(host) == row }
}

pub fn Allotment.add(edit self, at: Int, need: Int) {
  proved require @is_under_limit(at, need)
  claim @differs_only_at(old self, at)

  @held[at][need] += 1
  @totals[at] += 1
  @missing[need] -= 1
}

pub fn Allotment.remove(edit self, at: Int, need: Int) {
  claim @differs_only_at(old self, at)

  @held[at][need] -= 1
  @totals[at] -= 1
  @missing[need] += 1
  @first_missing = min(@first_missing, need)
}

// Returns, by host, the need that each of its sandboxes counts toward, the most urgent last.
pub fn Allotment.needs_by_host(self) -> List<List<Int>> {
  var by_host = List.filled(@held.size, List<Int>())
  for at, edit needs in by_host {
    if @totals[at] == 0 { continue }
    for need, count in reverse @held[at] {
      for _ in 0..count { needs.push(need) }
    }
  }

  by_host
}

// Counts a sandbox that a host already has toward the first need that can use it, if any can.
pub fn Allotment.count_in(edit self, at: Int) -> Bool {
  while @missing.get(@first_missing) == 0 { @first_missing += 1 }
  if @first_missing == @needs.size { return false }

  // That's nearly always the one, so it's worth a shortcut.
  if @may_take(at, @first_missing) {
    @add(at, @first_missing)
    return true
  }

  var asked = Set<Int>()
  @find_need(at, edit asked)
}

// A small host's sandbox may be of use only to a lesson that has all that it needs. Then another
// host is asked to count one of its own toward a larger course. Without that, what's kept would
// depend on the order in which it's counted, and a class could be built twice.
fn Allotment.find_need(edit self, at: Int, edit asked: Set<Int>) -> Bool {
  require 0 <= at < @held.size
  claim asked.has_all(old asked)
  claim result or identical(self, old self)
  claim identical(self, Allotment {
    ..old self,
    missing: @missing,
    held: @held,
    totals: @totals,
    first_missing: @first_missing,
  })

  claim every host, row in old @held {
    host == at or not (old asked).has(host) or @held[host] == row
  }

  for need in @first_missing..@needs.size {
    if @missing[need] > 0 and @may_take(at, need) {
      @add(at, need)
      return true
    }
  }

  asked.add(at)
  for need in 0..@needs.size {
    invariant identical(self, old self) and asked.has(at) and asked.has_all(old asked)

    if not @may_take(at, need) { continue }
    for other in 0..@held.size {
      if @held[other][need] > 0 and not asked.has(other) and @find_need(other, edit asked) {
        @remove(other, need)
        @add(at, need)
        return true
      }
    }
  }

  false
}
