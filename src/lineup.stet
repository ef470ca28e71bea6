// Works out which lesson each of a plan's jobs is for, since a host builds for the earliest first.
//
// A new job is for the need that it was made for. One that a host already has could be for any
// lesson that calls for its kind, so it's counted into an allotment, and then `label` says which.
part of plan

// Moves each item ahead of those for later lessons, and changes nothing else. One that's for no
// lesson passes none.
pub fn in_lesson_order<T: Copy>(items: [T], start_of: fn(T) -> Duration?) -> List<T> {
  var latest = 0s, turns = List<(Duration, Int)>()
  for at, item in items {
    start = start_of(item) else latest
    latest = max(latest, start)
    turns.push((start, at))
  }

  turns.sorted().map(((_, at)) => items[at])
}

// Returns each need as its top layer and its position, in the order that they're to be built.
fn turns_of(needs: Needs) -> List<(LayerId, Int)> {
  var turns = List<(LayerId, Int)>()
  for top, own in needs {
    for need in 0..own.size { turns.push((top, need)) }
  }

  in_lesson_order(turns, ((top, need)) => needs[top][need].start())
}

// Gives each job its lesson, and returns the position of each one's need. The allotments have
// counted just these jobs, and a host's first of each kind are for its most urgent needs.
fn label(edit jobs: [Job], allotments: Map<LayerId, Allotment>) -> ignorable List<Int> {
  var left = Map<LayerId, List<List<Int>>>(), needs = List<Int>()
  for edit job in jobs {
    allotment = allotments[job.top]
    edit by_host = left.get_or_insert_by(job.top, () => allotment.needs_by_host())
    need = by_host[job.at].pop() else panic("this job was counted")
    job.start = allotment.needs[need].start()
    needs.push(need)
  }

  needs
}

// Gives a lesson to each job from `first` on, all of which the hosts already had. `loads` are from
// before those.
fn Planner.label_kept(edit self, needs: Needs, first: Int, loads: [Load]) {
  if needs.any((_, own) => own.any(need => need.start() != own[0].start())) {
    allotments = @count_soonest_first(needs, first, loads)
    label(edit @jobs[first..], allotments)
  } else {
    // Each kind has only one start, which is usual, so it's worth a shortcut.
    for edit job in @jobs[first..] { job.start = needs[job.top][0].start() }
  }
}

// Counts the jobs from `first` on. Each lesson in turn has those that could be finished soonest,
// after `loads` and the lessons before it.
fn Planner.count_soonest_first(
  self,
  needs: Needs,
  first: Int,
  loads: [Load],
) -> Map<LayerId, Allotment> {
  var found = @empty_allotments(needs), ahead = copy loads

  var lines = Map<LayerId, Map<Int, Line>>()  // By kind, and then by host.
  for position in first..@jobs.size {
    Job { at, top, is_done, .. } = @jobs[position]
    edit line = lines.get_or_insert(top, Map()).get_or_insert(at, Line {})
    line.jobs.push(position)
    if is_done and line.counted + 1 == line.jobs.size { line.count(at, edit found[top]) }
  }

  var next = Heap<(Duration, Int)>()
  for (top, need) in turns_of(needs) {
    edit own = lines.get(top) else continue
    edit allotment = found[top]
    if allotment.missing[need] == 0 { continue }
    next.clear()
    for _, line in own { @offer_next(line, ahead, edit next) }
    while allotment.missing[need] > 0 and next.pop(is_sooner) is some((_, position)) {
      Job { at, built, .. } = @jobs[position]
      ahead[at].add(top, built)
      own[at].count(at, edit allotment)
      @offer_next(own[at], ahead, edit next)
    }
  }

  found
}

// The positions of one host's jobs for one kind, and how many have been counted toward a need.
data Line { jobs: List<Int> = [], counted: Int = 0 }

fn Line.count(edit self, at: Int, edit allotment: Allotment) {
  if not allotment.count_in(at) { panic("the plan was within the limits") }
  @counted += 1
}

fn is_sooner(one: (Duration, Int), other: (Duration, Int)) -> Bool { one < other }

// Adds a line's next job to the heap, with when it would be finished.
fn Planner.offer_next(self, line: Line, ahead: [Load], edit next: Heap<(Duration, Int)>) {
  position = line.jobs.get(line.counted) else return
  Job { at, top, built, .. } = @jobs[position]
  next.push((ahead[at].time + ahead[at].extra_time(top, built), position), is_sooner)
}

// Returns how much of each host's load new sandboxes for `top` would go ahead of, if they're for a
// lesson at `start`. `loads` are from before the job at `first`.
fn Planner.overtaken_by(
  self,
  top: LayerId,
  start: Duration,
  first: Int,
  loads: [Load],
) -> List<Duration> {
  var ahead = copy loads
  for job in @jobs[first..] {
    if (job.start else start) <= start { ahead[job.at].add(job.top, job.built) }
  }

  List.filled_by(@loads.size, at => next_finish(@loads[at], top) - next_finish(ahead[at], top))
}

// Returns when a new sandbox for `top` would be finished, after this load.
fn next_finish(load: Load, top: LayerId) -> Duration { load.time + load.extra_time(top, 0s) }
