// Divides late classes afresh, once a host that was silent is back.
//
// A plan keeps each sandbox on the host that has it, even if no work on it has begun. So the hosts
// that took over the silent one's work would keep it for good, however long their queues were.
part of plan

// The sandboxes for one need. `allotment` is a position in the division's, and `need` is one in
// that.
data Class { top: LayerId, lesson: Lesson?, is_urgent: Bool, allotment: Int, need: Int }

// A job in a host's queue. `class` is a position in the division's classes.
data Task { job: Job, class: Int, has_begun: Bool = false }

type Division {
  planner: Planner,
  timing: Timing,
  now: Duration,
  machines: List<Machine>,    // As they'll be by now, if they've only worked since their reports.
  classes: List<Class> = [],  // Most urgent first.
  allotments: List<Allotment> = [],
  queues: List<List<Task>>,     // By position in the reports.
  leaving: List<Waiting> = [],  // Those that another host is to fetch, which take space until then.
  given_up: List<Job> = [],
  with_room: Set<Int> = Set(),  // The hosts that have had room for a class without losing any work.
}

// Returns the usual orders, except for each class that those wouldn't finish by its start. Each
// host's are most urgent first.
fn divide_afresh(
  take planner: Planner,
  timing: Timing,
  demand: Demand,
  now: Duration,
) -> List<Order> {
  reports = planner.reports
  var division = Division {
    planner,
    timing,
    now,
    machines: reports.map(report => machine_by(now, report.value)),
    queues: List.filled(reports.size, List<Task>()),
  }

  division.meet(demand.urgent, is_urgent: true)
  division.meet(demand.early, is_urgent: false)
  division.mark_begun()
  division.stop_moves()

  // A class may be late only because of an earlier one, so each is judged once those have moved.
  for class in 0..division.classes.size {
    if division.should_move(class) { division.redivide(class) }
  }

  // If students have taken a host's room since the reports, it's the orders that have to give way.
  jobs = division.queues.flat_map(queue => queue.map(task => task.job)) + division.given_up
  jobs.map(job => Order { ..job.order(reports), may_evict: not division.with_room.has(job.at) })
}

fn machine_by(now: Duration, report: Report) -> Machine {
  var machine = copy report.machine, unread = Journal()
  machine.work(now - report.sent_at, edit unread)
  machine
}

// Returns what a host owes before any of the plan's jobs, with its downloads as they'll be by now.
fn Division.load_now(self, at: Int) -> Load { @planner.pinned.load(@machines[at], at) }

// Plans as usual, and works out which class each job is for. The plan's own labels won't do, since
// they don't tell apart lessons that start together, and it chose among the kept sandboxes before
// it had added any. So this counts all the jobs again, with those that will be finished first for
// the earliest lesson.
fn Division.meet(edit self, needs: Needs, is_urgent: Bool) {
  @planner.meet(needs)
  var jobs = @planner.jobs.take()
  var found = @planner.empty_allotments(needs)
  for job in jobs.sorted_by(job => (job.start is none, job.start else 0s, job.finish)) {
    if not found[job.top].count_in(job.at) { panic("the plan was within the limits") }
  }

  var classes = List<Class>()
  for top, allotment in found {
    for need, each in allotment.needs {
      classes.push(Class { top, lesson: each.lesson, is_urgent, allotment: @allotments.size, need })
    }

    @allotments.push(allotment)
  }

  var positions = Map<(LayerId, Int), Int>()
  for class in classes.sorted_by(class => (class.lesson is none, class.lesson?.start else 0s)) {
    positions[(class.top, class.need)] = @classes.size
    @classes.push(class)
  }

  for position, need in label(edit jobs, found) {
    job = jobs[position]
    @queues[job.at].push(Task { job, class: positions[(job.top, need)] })
  }

  for edit queue in @queues { queue = in_lesson_order(queue, task => task.job.start) }
}

// Returns how much of a waiting sandbox's setup will be done by now.
fn Division.built_now(self, at: Int, serial: Serial) -> Duration {
  @machines[at].rack.sandboxes[serial].built
}

// Marks the tasks that hold work by now, and those that the builder would have reached since its
// host's report. Unlike `Machine.begun`, this goes by the plan's queues, since they have sandboxes
// that are on no machine yet. Nor does being finished count, since only work can be lost.
fn Division.mark_begun(edit self) {
  for at in 0..@queues.size {
    report = @planner.reports[at]
    var load = @planner.first_load(at), holding = @load_now(at)

    // A new sandbox may go ahead of those that are there, but it can't have had their work.
    jobs = @queues[at].map(task => task.job)
    places = List.filled_by(jobs.size, place => place)
    for place in places.sorted_by(place => jobs[place].source is not :keep(_)) {
      Job { top, source, built, .. } = jobs[place]
      is_reached = source is :keep(_) and report.sent_at + load.time < @now
      built_now = if source is :keep(serial) { @built_now(at, serial) } else { built }
      @queues[at][place].has_begun = is_reached or holding.adds_begun_work(top, built_now)

      // One that's still on another host can't keep a download here.
      if source is :fetch(_, _) | :on_its_way(_) { continue }
      load.add(top, built)
      holding.add(top, built)
    }
  }
}

// A move may lose a sandbox that has been worked on, so this adds none to the usual plan's.
fn Division.stop_moves(edit self) {
  @planner.move_time = none
  var ids = Set.of(@planner.reports.flat_map(report => report.asks.map(ask => ask.sandbox)))
  for queue in @queues {
    for task in queue {
      if task.job.source is :fetch(id, _) { ids.add(id) }
    }
  }

  @leaving = waiting_in(@planner.reports, Set()).filter(each => ids.has(each.id))
}

fn Task.may_move(self, class: Int) -> Bool { @class == class and not @has_begun }

fn Division.should_move(self, class: Int) -> Bool {
  lesson = @classes[class].lesson else return false
  if lesson.start <= @now or not @queues.any(queue => queue.any(task => task.may_move(class))) {
    return false
  }

  for at, queue in @queues {
    if queue.any(task => task.class == class) and @finish_time(at, class) > lesson.start {
      return true
    }
  }

  false
}

// Returns when hosts will first plan for a class as an urgent one.
fn Division.due_time(self, class: Class) -> Duration {
  lesson = class.lesson else return @now
  messages.next_planning(lesson.start - @timing.specialize_s)
}

// Returns when a host would have finished its part of a class, course files and all.
fn Division.finish_time(self, at: Int, class: Int) -> Duration {
  report = @planner.reports[at]
  due = @due_time(@classes[class])
  last = @queues[at].find_last_where(task => task.class <= class) else panic("it has part of it")
  queue = @queues[at][..last + 1]
  var load = @planner.first_load(at)
  var clock = report.sent_at + load.time
  for task in queue {
    Job { top, source, built, .. } = task.job
    if source is not :keep(_) { clock = max(clock, @now) }
    finish = clock + load.extra_time(top, built)

    // The lower layers of a lesson that starts at the same time hold this class up only until it's
    // due.
    if task.class > class and not @classes[task.class].is_urgent and finish > due {
      clock = max(clock, due)
    } else {
      clock = finish
      load.add(top, built)
    }
  }

  for task in queue.filter(task => task.class <= class).sorted_by(task => task.class) {
    own = @classes[task.class]
    course = own.lesson?.course else continue
    if course == own.top { continue }
    built = @planner.layers.setup_time(own.top)
    clock = max(clock, @due_time(own)) + load.extra_time(course, built)
    load.add(course, built)
  }

  clock
}

// What dividing a class afresh has taken out of one host's queue: where it was, and the sandboxes.
// `overtaken` is the part of the host's load that a sandbox in the gap doesn't wait for.
data Gap { place: Int, unbuilt: Deque<Serial> = Deque(), overtaken: Duration = 0s }

// Takes the class's sandboxes that haven't been begun out of the queues, and fills its need again.
fn Division.redivide(edit self, class: Int) {
  Class { top, allotment, need, .. } = @classes[class]
  var gaps = List<Gap>()
  unplanned = @planner.unplanned.take().group_by(each => each.at)
  var set_aside = List<Waiting>()
  for at in 0..@queues.size {
    var gap = @take_out(at, class)
    set_aside.append(@sort_unplanned(at, top, unplanned.get(at) else [], edit gap))
    gaps.push(gap)
    if @planner.has_room(at, top) { @with_room.add(at) }
  }

  @planner.fill(top, edit @allotments[allotment], need, gaps.map(gap => gap.overtaken))
  @planner.unplanned.append(set_aside)

  // A host reuses the sandboxes that it had, so that they keep their turn in later plans.
  for job in @planner.jobs.take() {
    edit gap = gaps[job.at]
    reused = if job.source is :scratch { gap.unbuilt.pop_front() } else { none }
    source = reused.map(serial => Source.keep(serial)) else job.source
    @queues[job.at].insert(gap.place, Task { job: Job { ..job, source }, class })
    gap.place += 1
  }

  for at, gap in gaps {
    for serial in gap.unbuilt { @given_up.push(Job { at, top, source: :give_up(serial) }) }
  }
}

// Takes them out of one host's queue, and sets its load to what's left. If it had none, the gap is
// before the first job for a later lesson.
fn Division.take_out(edit self, at: Int, class: Int) -> Gap {
  Class { top, lesson, allotment, need, .. } = @classes[class]
  start = lesson?.start else panic("only a lesson's class is divided afresh")
  edit queue = @queues[at]
  place = queue.find_where(task => task.may_move(class) or (task.job.start else start) > start)

  var gap = Gap { place: place else queue.size }
  for task in queue.filter(task => task.may_move(class)) {
    @allotments[allotment].remove(at, need)
    if task.job.source is :keep(serial) { gap.unbuilt.push_back(serial) }
  }

  queue.retain(task => not task.may_move(class))
  var load = @planner.first_load(at)
  for task in queue[..gap.place] { load.add(task.job.top, task.job.built) }
  for task in queue[gap.place..] { gap.add_behind(edit load, task.job.top, task.job.built, top) }
  for each in @leaving {
    if each.at == at {
      gap.add_behind(edit load, each.sandbox.top, each.sandbox.built, top)
    }
  }

  @planner.loads[at] = load
  gap
}

// A new class would undo or evict spares. This may only add to them, so it gives the planner those
// of a host's that it can turn into `top`. It reserves the space of any others that hold some work,
// and returns them. The rest are reused or given up: a cut-off leaves copies of a class's sandboxes
// as spares, and the next plan might keep those in place of the new ones.
fn Division.sort_unplanned(
  edit self,
  at: Int,
  top: LayerId,
  unplanned: [Waiting],
  edit gap: Gap,
) -> List<Waiting> {
  // A download needs a sandbox that's there already, or the host won't give up its spare. The plan
  // builds none of these, so unlike in `mark_begun`, the builder's reach doesn't count.
  var staying = @load_now(at)
  for Task { job, .. } in @queues[at] {
    if job.source is :keep(_) { staying.add(job.top, job.built) }
  }

  var bases = List<Waiting>(), unbuilt = List<Waiting>(), others = List<Waiting>()
  for each in unplanned {
    Sandbox { top: kind, built, .. } = each.sandbox
    if built > 0s and @planner.layers.stack(top).has(kind) {
      bases.push(each)
    } else if staying.adds_begun_work(kind, @built_now(at, each.id.serial)) {
      gap.add_behind(edit @planner.loads[at], kind, built, top)
      others.push(each)
    } else {
      unbuilt.push(each)
    }

    staying.add(kind, built)
  }

  // Unless it could finish all of them, the layers for one would evict another.
  if not @planner.has_room(at, top, max(bases.size, 1)) {
    for each in bases {
      gap.add_behind(edit @planner.loads[at], each.sandbox.top, each.sandbox.built, top)
    }

    return copy unplanned
  }

  for Waiting { id, sandbox, .. } in unbuilt {
    if sandbox.top == top {
      gap.unbuilt.push_back(id.serial)
    } else {
      @given_up.push(Job { at, top: sandbox.top, source: :give_up(id.serial) })
    }
  }

  @planner.unplanned.append(bases)
  others
}

// Adds a sandbox to a host's load that takes space, but that new ones for `next` won't wait for.
fn Gap.add_behind(edit self, edit load: Load, top: LayerId, built: Duration, next: LayerId) {
  before = next_finish(load, next)
  load.add(top, built)
  @overtaken += next_finish(load, next) - before
}
