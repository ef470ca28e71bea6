// A host's rack together with its builder, which downloads layers and sets up sandboxes.
//
// The builder does one thing at a time: students' sandboxes in the order that they were claimed,
// and then the waiting ones that are wanted. A machine is a plain value, so a host can report a
// copy of it, and the desk can try claims on that copy.
import ./catalog { Catalog, LayerId, Megabytes, WorkTime, capped }
import ./journal { Journal, Waste }
import ./load { Load }
import ./rack { Rack, Sandbox, Serial, Ticket, is_same_rack, keeps_students }
import ./reuse { kept_setup }

// A download that no sandbox needs. It goes once `left` has passed, and `cause` is what to blame if
// nobody has run on it.
data KeptLayer { left: Duration, cause: Waste }

pub type Machine {
  pub readonly rack: Rack,
  downloaded: List<WorkTime>,              // By layer, the time spent on it so far.
  queue: List<Serial> = [],                // Claimed sandboxes that aren't ready yet.
  pub readonly wanted: List<Serial> = [],  // Waiting sandboxes to finish, most urgent first.

  // Waiting sandboxes that give way only to a student. Those in neither of these two are spare.
  pub readonly reserved: Set<Serial> = Set(),

  // Spares that another host is to fetch. They're not evicted for other preparation.
  pub readonly promised: Set<Serial> = Set(),

  pub readonly keep_time: WorkTime,  // How long a layer is kept after its last sandbox.
  kept_layers: Map<LayerId, KeptLayer> = Map(),
}
  claim @downloaded.size == @rack.layers.layers.size
  claim every layer, time in @downloaded { time <= @rack.layers.layers[layer].download_time }

  // A kept layer has nothing left to download, and no more time left than the school allows.
  claim every layer, kept in @kept_layers {
    layer < @downloaded.size
      and 0s < @downloaded[layer] == @rack.layers.layers[layer].download_time
      and 0s < kept.left <= @keep_time
  }

  // Its time never goes up while it's kept.
  claim every method {
    @keep_time == old @keep_time and every layer, kept in @kept_layers {
      if (old @kept_layers).get(layer) is some(was) { kept.left <= was.left }
    }
  }

  claim every method {
    if (old self).has_no_stray_layer() { @has_no_stray_layer() }
  }
  claim every method { is_same_rack(old @rack, @rack) }

spec fn Machine.needs(self, layer: Int) -> Bool {
  any _, sandbox in @rack.sandboxes { @rack.layers.is_built_on(sandbox.top, layer) }
}

// A download that's neither needed nor kept would take space that isn't counted, and never go.
spec fn Machine.has_no_stray_layer(self) -> Bool {
  every layer, time in @downloaded { @kept_layers.has(layer) == (time > 0s and not @needs(layer)) }
}

spec fn size_of(layers: Catalog, some_layers: [LayerId]) -> Int {
  some_layers.sum(layer => layers.layers.get(layer)?.size_mb else 0)
}

// The space that the sandboxes and the kept layers take.
pub spec fn Machine.space(self) -> Int {
  @rack.layers.space(tops_in(@rack.sandboxes.values()))
    + size_of(@rack.layers.value, @kept_layers.keys())
}

// Says whether every reserved sandbox is still there, just as it was.
pub spec fn keeps_reserved(before: Machine, after: Machine) -> Bool {
  every serial, was in before.rack.sandboxes {
    if was.owner is none and before.reserved.has(serial) {
      after.rack.sandboxes.get(serial) == was and after.reserved.has(serial)
    }
  }
}

// Says whether every promised sandbox is still there, just as it was.
spec fn keeps_promised(before: Machine, after: Machine) -> Bool {
  every serial, was in before.rack.sandboxes {
    if before.promised.has(serial) { after.rack.sandboxes.get(serial) == was }
  }
}

// Says whether every sandbox but `base` is still there, just as it was.
spec fn keeps_others(before: Machine, after: Machine, base: Serial?) -> Bool {
  every serial, was in before.rack.sandboxes {
    base == serial or after.rack.sandboxes.get(serial) == was
  }
}

pub fn Machine.new(
  layers: Frozen<Catalog>,
  capacity_mb: Megabytes,
  keep_time: WorkTime = 0s,
) -> Machine {
  claim result.has_no_stray_layer() and result.keep_time == keep_time

  downloaded = List.filled<WorkTime>(layers.layers.size, 0s)
  Machine { rack: Rack.new(layers, capacity_mb), downloaded, keep_time }
}

// Returns the space that the sandboxes and the kept layers take.
pub fn Machine.used_mb(self) -> Int {
  claim result == @space()

  @rack.used_mb() + @kept_layers.keys().sum(layer => Int(@rack.layers.layers[layer].size_mb))
}

// Returns how much longer each kept layer is to be kept.
pub fn Machine.kept_times(self) -> List<Duration> { @kept_layers.map((_, kept) => kept.left) }

// Says whether nothing has changed but the time that the kept layers have left.
pub fn Machine.has_only_aged(self, before: Machine) -> Bool {
  @rack == before.rack
    and @downloaded == before.downloaded
    and (@queue, @wanted) == (before.queue, before.wanted)
    and (@reserved, @promised) == (before.reserved, before.promised)
}

fn Machine.download_left(self, layer: LayerId) -> Duration {
  @rack.layers.layers[layer].download_time - @downloaded[layer]
}

fn Machine.is_complete(self, top: LayerId, built: Duration) -> Bool {
  claim result == (built.micros() == @rack.layers.setup(top) and @downloads_for([top]) == 0)

  built == @rack.layers.setup_time(top)
    and @rack.layers.stack(top).all(layer => @download_left(layer) == 0s)
}

pub fn Machine.is_ready(self, serial: Serial) -> Bool {
  sandbox = @rack.sandboxes[serial]
  @is_complete(sandbox.top, sandbox.built)
}

spec fn Machine.undownloaded(self, layer: Int) -> Int {
  claim result >= 0

  done = @downloaded.get(layer) else return 0
  @rack.layers.layers[layer].download_time.micros() - done.micros()
}

// What's left to download for these sandboxes, with each layer counted once.
spec fn Machine.downloads_for(self, tops: [LayerId]) -> Int {
  claim result >= 0

  range_list(0, @downloaded.size).sum(layer => {
    if @rack.layers.is_needed(layer, tops) { @undownloaded(layer) } else { 0 }
  })
}

spec fn Machine.setup_for(self, sandboxes: [Sandbox]) -> Int {
  sandboxes.sum(sandbox => sandbox.setup_left(@rack.layers.value))
}

spec fn claimed_of(sandboxes: [Sandbox]) -> [Sandbox] {
  sandboxes.filter(sandbox => sandbox.owner is not none)
}

spec fn tops_in(sandboxes: [Sandbox]) -> [LayerId] { sandboxes.map(sandbox => sandbox.top) }

// Says whether a load counts just what's left to do for these sandboxes.
spec fn Machine.is_load_of(self, load: Load, sandboxes: [Sandbox]) -> Bool {
  identical(load.layers, @rack.layers)
    and load.download_left.size == @downloaded.size
    and (every layer, time in load.download_left { time.micros() == @undownloaded(layer) })
    and (every layer, is_counted in load.is_counted {
      is_counted == @rack.layers.is_needed(layer, tops_in(sandboxes))
    })
    and @setup_for(sandboxes) >= 0
    and load.time.micros() == capped(@setup_for(sandboxes) + @downloads_for(tops_in(sandboxes)))
}

proof fn downloads_add_up(machine: Machine, load: Load, sandboxes: [Sandbox], top: LayerId) {
  require machine.is_load_of(load, sandboxes)
  claim machine.downloads_for(tops_in(sandboxes) + [top])
    == machine.downloads_for(tops_in(sandboxes)) + load.extra_downloads(top)
}

// Returns what the machine owes to those of these sandboxes that have a student.
fn Machine.load_of(self, sandboxes: [Sandbox]) -> Load {
  proved require every sandbox in sandboxes { sandbox.setup_left(@rack.layers.value) >= 0 }
  claim @is_load_of(result, claimed_of(sandboxes))

  download_left = List.filled_by<WorkTime>(@downloaded.size, layer => @download_left(layer))
  var load = Load.new(@rack.layers, download_left)
  for at, sandbox in sandboxes {
    invariant @is_load_of(load, claimed_of(sandboxes[..at]))

    spec before = claimed_of(sandboxes[..at])
    proof downloads_add_up(self, load, before, sandbox.top)
    if sandbox.owner is not none {
      prove claimed_of(sandboxes[..at + 1]) == before + [sandbox]
      prove tops_in(before + [sandbox]) == tops_in(before) + [sandbox.top]
      load.add(sandbox.top, sandbox.built)
    }
  }

  load
}

// Returns what the machine owes to the students that it has.
pub fn Machine.student_load(self) -> Load { @load_of(@rack.sandboxes.values()) }

// Says whether building this sandbox brings in all that's left to download for a course.
spec fn Machine.brings_in(self, sandbox: Sandbox, course: LayerId) -> Bool {
  every layer in 0..@downloaded.size {
    if @rack.layers.is_built_on(course, layer) and @undownloaded(layer) > 0 {
      @rack.layers.is_built_on(sandbox.top, layer)
    }
  }
}

// The sandboxes that are built before the last of a course's downloads. Layers come in from the
// base up, so nothing else of the one that brings it in comes first.
spec fn Machine.before_downloads(self, course: LayerId) -> [Sandbox] {
  // The default is never used, since the queue is all on the rack. The code panics if it isn't.
  queued = @queue.map(serial => @rack.sandboxes.get(serial) else Sandbox { top: course })
  queued[..queued.find_where(sandbox => @brings_in(sandbox, course)) else queued.size]
}

fn Machine.ahead_of_downloads(self, course: LayerId) -> List<Sandbox> {
  claim result == @before_downloads(course)
  claim every sandbox in result { sandbox.setup_left(@rack.layers.value) >= 0 }

  missing = @rack.layers.stack(course).filter(layer => @download_left(layer) > 0s)
  var ahead = List<Sandbox>()
  for at, serial in @queue {
    invariant ahead.size == at and every before, each in ahead {
      @rack.sandboxes.get(@queue[before]) == each and not @brings_in(each, course)
    }

    sandbox = @rack.sandboxes[serial]
    stack = @rack.layers.stack(sandbox.top)
    prove missing.all(layer => stack.has(layer)) == @brings_in(sandbox, course)
    if missing.all(layer => stack.has(layer)) { break }
    ahead.push(sandbox)
  }

  ahead
}

// The setup that a student would find done in this sandbox. They can't have another student's, or
// undo work on one that's wanted.
spec fn Machine.usable_setup(self, serial: Serial, course: LayerId) -> Int {
  claim result >= 0

  sandbox = @rack.sandboxes.get(serial) else return 0
  kept = sandbox.kept_as(@rack.layers.value, course)
  is_free = sandbox.owner is none and (kept == sandbox.built.micros() or not @wanted.has(serial))
  if is_free { kept } else { 0 }
}

spec fn Machine.most_usable_setup(self, course: LayerId) -> Int {
  claim every serial, _ in @rack.sandboxes { @usable_setup(serial, course) <= result }
  claim result == 0 or any serial, _ in @rack.sandboxes { @usable_setup(serial, course) == result }
  claim result >= 0

  @rack.sandboxes.keys().map(serial => @usable_setup(serial, course)).max() else 0
}

// The preparation that's left before one more student could start. That's none if a sandbox is
// ready for them. Otherwise it's the setup and the downloads for them and for those ahead of them.
// That's every earlier student, unless they need only downloads.
pub spec fn Machine.preparation_left(self, course: LayerId) -> Int {
  own_setup = @rack.layers.setup(course) - @most_usable_setup(course)
  if own_setup == 0 and @downloads_for([course]) == 0 { return 0 }
  ahead = if own_setup == 0 { @before_downloads(course) } else { @rack.sandboxes.values() }
  students = claimed_of(ahead)
  capped(own_setup + @setup_for(students) + @downloads_for(tops_in(students) + [course]))
}

// Returns how long a student who claimed a sandbox now would wait, or none if there's no room.
pub fn Machine.estimate(self, course: LayerId) -> Duration? {
  claim (result is not none) == @rack.fits_student(course)
  claim if result is some(wait) { wait.micros() == @preparation_left(course) }

  if not @rack.has_room(course) { return none }
  built = @head_start(@best_base(course), course)
  if @is_complete(course, built) { return 0s }
  is_set_up = built == @rack.layers.setup_time(course)
  ahead = if is_set_up { @ahead_of_downloads(course) } else { @rack.sandboxes.values() }
  load = @load_of(ahead)
  proof downloads_add_up(self, load, claimed_of(ahead), course)
  load.time + load.extra_time(course, built)
}

fn Machine.head_start(self, base: Serial?, top: LayerId) -> Duration {
  serial = base else return 0s
  kept_setup(@rack.layers.value, @rack.sandboxes[serial], top)
}

// Returns the best waiting sandbox for a student to build on. It never undoes work on a wanted one,
// which would cost a class more time than it saved this student.
fn Machine.best_base(self, course: LayerId) -> Serial? {
  claim if result is some(serial) {
    @rack.is_waiting(serial)
      and @most_usable_setup(course) == @rack.sandboxes[serial].kept_as(@rack.layers.value, course)
  } else {
    @most_usable_setup(course) == 0
  }

  wanted = Set.of(@wanted)
  candidates = @rack.sandboxes.filter_map((serial, sandbox) => {
    if sandbox.owner is not none { return none }
    worth = try reuse.of(@rack.layers.value, sandbox, course)
    if worth.undone > 0s and wanted.has(serial) { return none }
    (worth, serial)
  })

  (_, serial) = try candidates.max_by(((worth, serial)) => (worth.rank(), -serial))
  serial
}

// Says whether a sandbox may be taken for other preparation, here or on another host.
fn Machine.is_unreserved(self, serial: Serial) -> Bool {
  @rack.is_waiting(serial) and not @reserved.has(serial)
}

// Returns the waiting sandboxes that aren't wanted or reserved, the least built first. A download
// is work too, so one that holds a download comes after others that are as built.
pub fn Machine.spares(self) -> List<Serial> {
  claim every serial in result { not @reserved.has(serial) }
  claim every serial, sandbox in @rack.sandboxes {
    sandbox.owner is not none or @wanted.has(serial) or @reserved.has(serial) or result.has(serial)
  }

  wanted = Set.of(@wanted)
  spares = @rack.sandboxes.keys().filter(each => @is_unreserved(each) and not wanted.has(each))
  held = @downloads_held(spares)
  spares.sorted_by(serial => (@rack.sandboxes[serial].built, held.get(serial) else 0s))
}

// Returns how much of the downloads each of these spares is to hold. One that no other sandbox
// needs is left to the most built spare that does, and of those to the one that has most
// downloaded.
fn Machine.downloads_held(self, spares: [Serial]) -> Map<Serial, Duration> {
  var held = Map<Serial, Duration>()
  if spares.is_empty() { return held }
  layers = @rack.layers
  spare = Set.of(spares)
  tops =
    @rack.sandboxes.filter_map((serial, each) => if spare.has(serial) { none } else { each.top })
  var is_held = layers.needed_layers(tops)
  ranked = spares.sorted_by(serial => {
    Sandbox { top, built, .. } = @rack.sandboxes[serial]
    (built, layers.stack(top).sum(layer => @downloaded[layer].micros()))
  })

  for serial in reverse ranked {
    for layer in layers.stack(@rack.sandboxes[serial].top) {
      if not replace(edit is_held[layer], true) {
        held.get_or_insert(serial, 0s) += @downloaded[layer]
      }
    }
  }

  held
}

// Returns the spares that give way to other preparation, which is none unless it `may_evict`.
fn Machine.evictable(self, may_evict: Bool) -> List<Serial> {
  claim every serial in result { not @reserved.has(serial) and not @promised.has(serial) }
  claim may_evict or result.is_empty()

  if not may_evict { return [] }
  @spares().filter(serial => not @promised.has(serial))
}

// Returns all the waiting sandboxes, in the order that they give way to a student.
fn Machine.giving_way(self) -> List<Serial> {
  claim every serial, sandbox in @rack.sandboxes { sandbox.owner is not none or result.has(serial) }

  @spares() + @wanted.reversed() + @reserved.keys()
}

// Returns the waiting sandboxes that have had some work by the time the builder has run `ahead`
// more, taking them in the builder's order. One that's finished counts even if it took no work,
// since `seating` asks this to find which seats are already provided for.
pub fn Machine.begun(self, ahead: Duration) -> Set<Serial> {
  var load = @student_load(), begun = Set<Serial>(), seen = Set<LayerId>()
  wanted = Set.of(@wanted)
  for at, serial in @wanted + @rack.sandboxes.keys().filter(serial => not wanted.has(serial)) {
    Sandbox { top, built, owner, .. } = @rack.sandboxes[serial]
    if owner is not none { continue }
    is_reached = at < @wanted.size and load.time < ahead
    if is_reached or load.adds_begun_work(top, built) or @is_complete(top, built) {
      begun.add(serial)
    }

    // Beyond the builder's reach only the layers matter, so one of each kind is enough.
    is_first = seen.add(top)
    if is_reached or is_first { load.add(top, built) }
  }

  begun
}

// Gives a student a sandbox, if there's room.
pub fn Machine.admit(edit self, ticket: Ticket, course: LayerId, edit journal: Journal) -> Bool {
  // A student who fits is never refused, and gets a sandbox for their own course.
  claim if (old @rack).fits_student(course) { result }
  claim if result {
    any _, each in @rack.sandboxes { each.owner == ticket and each.top == course }
  }

  // It has the head start that the estimate counted on.
  claim if result {
    any _, each in @rack.sandboxes {
      each.owner == ticket and each.built.micros() == (old self).most_usable_setup(course)
    }
  }

  // No download that they need is dropped to make room for them, so it isn't done again.
  claim every layer, time in old @downloaded {
    if @rack.layers.is_built_on(course, layer) and (old self).has_no_stray_layer() {
      @downloaded[layer] == time
    }
  }

  // No other student pays for it.
  claim every serial, was in old @rack.sandboxes {
    was.owner is none or @rack.sandboxes.get(serial) == was
  }

  // Nobody gains room by it.
  claim every top: LayerId {
    if @rack.fits_student(top) { (old @rack).fits_student(top) }
  }

  evictable = @giving_way()
  base = @best_base(course)
  sandbox = Sandbox { top: course, built: @head_start(base, course), owner: ticket }
  serial = @place(sandbox, base, evictable, edit journal) else return false
  @fit_kept_layers(edit journal)
  journal.push(:claimed(serial, ticket))
  @queue.push(serial)
  @hand_over_ready(edit journal)
  true
}

// Adds a wanted sandbox, of which `built` is already done, if it fits. If it `may_evict`, the
// spares that aren't promised give way to it. Otherwise nothing does.
pub fn Machine.stock(
  edit self,
  top: LayerId,
  built: Duration,
  edit journal: Journal,
  may_evict: Bool = true,
) -> Serial? {
  proved require built.micros() <= @rack.layers.setup(top)
  claim keeps_reserved(old self, self) and keeps_promised(old self, self)
  claim may_evict or keeps_others(old self, self, none)

  serial = try @place(Sandbox { top, built }, none, @evictable(may_evict), edit journal)
  @wanted.push(serial)
  serial
}

// Turns a waiting sandbox that isn't reserved into a wanted one for `top`, if that fits. It makes
// room as `stock` does.
pub fn Machine.specialize(
  edit self,
  base: Serial,
  top: LayerId,
  edit journal: Journal,
  may_evict: Bool = true,
) -> Bool {
  claim keeps_reserved(old self, self)
  claim (old @promised).has(base) or keeps_promised(old self, self)
  claim may_evict or keeps_others(old self, self, base)

  if not @is_unreserved(base) { return false }
  sandbox = Sandbox { top, built: @head_start(base, top) }
  if @place(sandbox, base, @evictable(may_evict), edit journal) is none { return false }
  @wanted.push_unique(base)
  journal.push(:specialized(base, top))
  true
}

// Takes off a waiting sandbox the layers that it wouldn't keep as one for `top`.
pub fn Machine.strip(edit self, base: Serial, top: LayerId, edit journal: Journal) {
  claim keeps_students(old @rack, @rack) and keeps_reserved(old self, self)

  if not @is_unreserved(base) { return }
  old_top = @rack.sandboxes[base].top
  shared = @rack.layers.shared_top(old_top, top) else return
  if shared == old_top { return }
  sandbox = Sandbox { top: shared, built: @head_start(base, shared) }
  _ = @place(sandbox, base, [], edit journal) else panic("fewer layers take no more space")
}

// Takes a waiting sandbox off the machine, to send it to another.
pub fn Machine.ship(edit self, serial: Serial, edit journal: Journal) -> Sandbox? {
  claim if result is some(sandbox) { sandbox.owner is none and not @rack.sandboxes.has(serial) }
  claim result is none or result == (old @rack).sandboxes.get(serial)
  claim keeps_reserved(old self, self)

  if not @is_unreserved(serial) { return none }
  sandbox = try @rack.withdraw(serial)
  journal.push(:shipped(serial, sandbox.built))
  @tidy(:unclaimed, edit journal)
  sandbox
}

// Drops a waiting sandbox so that another host can build it, unless work on it has begun. That's
// `Load.adds_begun_work` with every other sandbox added first, since a download is lost only with
// the last one that needs it. It's spelled out on the machine's own state, so that it's proved to
// lose nothing whatever a plan has foreseen.
pub fn Machine.give_up(edit self, serial: Serial, edit journal: Journal) {
  // No student's sandbox is touched, and no setup or download is lost.
  claim every other, was in old @rack.sandboxes {
    @rack.sandboxes.get(other) == was or (other == serial and was.owner is none and was.built == 0s)
  }

  claim @downloaded == old @downloaded

  if not @rack.is_waiting(serial) or @rack.sandboxes[serial].built > 0s { return }
  var rest = copy @rack
  rest.destroy(serial)
  for layer, is_needed in @rack.layers.needed_layers(rest.tops()) {
    if not is_needed and @downloaded[layer] > 0s and not @kept_layers.has(layer) { return }
  }

  @rack = rest
  @tidy(:unclaimed, edit journal)
}

// Says which waiting sandboxes to finish, most urgent first.
pub fn Machine.want(edit self, serials: [Serial]) {
  @wanted = serials.filter(serial => @rack.is_waiting(serial))
}

// Says which waiting sandboxes are not to be moved, undone or evicted for other preparation.
pub fn Machine.reserve(edit self, serials: [Serial]) {
  @reserved = Set.of(serials.filter(serial => @rack.is_waiting(serial)))
}

// Reserves one more, if it's still waiting.
pub fn Machine.add_reserved(edit self, serial: Serial) {
  if @rack.is_waiting(serial) { @reserved.add(serial) }
}

// Says which waiting sandboxes other hosts are to fetch.
pub fn Machine.promise(edit self, serials: [Serial]) {
  @promised = Set.of(serials.filter(serial => @rack.is_waiting(serial)))
}

fn Machine.place(
  edit self,
  sandbox: Sandbox,
  base: Serial?,
  evictable: [Serial],
  edit journal: Journal,
) -> Serial? {
  proved require sandbox.setup_left(@rack.layers.value) >= 0
  claim if every serial in old @reserved { base != serial and not evictable.has(serial) } {
    keeps_reserved(old self, self)
  }

  claim if every serial in old @promised { base != serial and not evictable.has(serial) } {
    keeps_promised(old self, self)
  }

  claim if evictable.is_empty() { keeps_others(old self, self, base) }

  undone = if base is some(serial) { @rack.sandboxes[serial].built - sandbox.built } else { 0s }
  placed = try @rack.place(sandbox, base, evictable)
  if undone > 0s { journal.push(:wasted(:undone, undone)) }
  for gone in placed.evicted { journal.push(:wasted(:unclaimed, gone.built)) }
  @tidy(:unclaimed, edit journal)
  placed.serial
}

// Says whether a layer that was kept has that much less time left, or else is gone.
spec fn Machine.has_aged(self, layer: LayerId, was: KeptLayer, time: WorkTime) -> Bool {
  if was.left > time {
    @kept_layers.get(layer) is some(kept)
      and kept.left == was.left - time
      and kept.cause == was.cause
  } else {
    not @kept_layers.has(layer) and @downloaded.get(layer) == 0s
  }
}

// Runs the builder for this long, and drops the kept layers whose time is then up.
pub fn Machine.work(edit self, time: WorkTime, edit journal: Journal) {
  claim keeps_students(old @rack, @rack)

  // A kept layer stays for just as long as it had left.
  claim every layer, was in old @kept_layers { @has_aged(layer, was, time) }

  var left: WorkTime = time
  for serial in @queue + @wanted {
    if left == 0s { break }
    @work_on(serial, edit left)
  }

  if left < time { journal.push(:worked(time - left)) }
  @hand_over_ready(edit journal)
  @age_kept_layers(time, edit journal)
}

fn Machine.age_kept_layers(edit self, time: WorkTime, edit journal: Journal) {
  claim identical(self, Machine { ..old self, downloaded: @downloaded, kept_layers: @kept_layers })
  claim every layer, was in old @kept_layers { @has_aged(layer, was, time) }

  before = copy @kept_layers
  for layer, kept in before {
    invariant every other, _ in @kept_layers { (old @kept_layers).has(other) }
    invariant every other, was in old @kept_layers {
      if _rest.has(other) { @kept_layers.get(other) == was } else { @has_aged(other, was, time) }
    }

    if kept.left > time {
      @kept_layers[layer].left -= time
    } else {
      @drop_layer(layer, kept.cause, edit journal)
    }
  }
}

fn Machine.work_on(edit self, serial: Serial, edit left: WorkTime) {
  // A layer that's being kept is never downloaded.
  claim every layer, _ in @kept_layers { @downloaded[layer] == (old @downloaded)[layer] }

  Sandbox { top, built, .. } = @rack.sandboxes[serial]
  for layer in @rack.layers.stack(top) {
    invariant every other, _ in @kept_layers { @downloaded[other] == (old @downloaded)[other] }

    spent = min(left, @download_left(layer))
    @downloaded[layer] += spent
    left -= spent
  }

  spent = min(left, @rack.layers.setup_time(top) - built)
  @rack.build(serial, spent)
  left -= spent
}

fn Machine.hand_over_ready(edit self, edit journal: Journal) {
  for serial in @queue.filter(serial => @is_ready(serial)) {
    @queue.retain(other => other != serial)
    journal.push(:readied(serial, @rack.sandboxes[serial].top))
  }
}

// Destroys a sandbox. `cause` is what to blame if no student has been in it.
pub fn Machine.destroy(edit self, serial: Serial, cause: Waste, edit journal: Journal) {
  Sandbox { built, owner, .. } = @rack.sandboxes[serial]
  journal.push(if owner is none { :wasted(cause, built) } else { :closed(serial, built, cause) })
  @rack.destroy(serial)
  @tidy(cause, edit journal)
}

// Forgets the sandboxes that have left the rack, and keeps or drops the layers that only they
// needed.
fn Machine.tidy(edit self, cause: Waste, edit journal: Journal) {
  claim @has_no_stray_layer()
  claim every layer, time in old @downloaded {
    if time == 0s or @needs(layer) or (old @kept_layers).has(layer) { @downloaded[layer] == time }
  }

  @queue.retain(serial => @rack.sandboxes.has(serial))
  @wanted.retain(serial => @rack.is_waiting(serial))
  @reserved.retain(serial => @rack.is_waiting(serial))
  @promised.retain(serial => @rack.is_waiting(serial))
  for layer, is_needed in @rack.layers.needed_layers(@rack.tops()) {
    invariant every other, _ in old @downloaded {
      if other < layer {
        @kept_layers.has(other) == (@downloaded[other] > 0s and not @needs(other))
      } else {
        @kept_layers.has(other) == (old @kept_layers).has(other)
      }
    }

    invariant every other, time in old @downloaded {
      if other >= layer or time == 0s or @needs(other) or (old @kept_layers).has(other) {
        @downloaded[other] == time
      }
    }

    invariant every other, kept in @kept_layers {
      if (old @kept_layers).get(other) is some(was) { kept == was }
    }

    if @downloaded[layer] == 0s { continue }
    if is_needed { @kept_layers.swap_remove(layer) }
    if is_needed or @kept_layers.has(layer) { continue }
    if @keep_time > 0s and @download_left(layer) == 0s {
      @kept_layers[layer] = KeptLayer { left: @keep_time, cause }
    } else {
      @drop_layer(layer, cause, edit journal)
    }
  }
}

fn Machine.drop_layer(edit self, layer: LayerId, cause: Waste, edit journal: Journal) {
  @kept_layers.swap_remove(layer)
  journal.push(:dropped_layer(layer, replace(edit @downloaded[layer], 0s), cause))
}

// Drops the kept layers that the sandboxes leave no room for. Those that were needed last get the
// room first. Preparing a sandbox doesn't call this, since the next one may need what would go.
pub fn Machine.fit_kept_layers(edit self, edit journal: Journal) {
  claim @space() <= @rack.capacity_mb

  // Nothing else goes.
  claim identical(self, Machine { ..old self, downloaded: @downloaded, kept_layers: @kept_layers })
  claim every layer, time in old @downloaded {
    (old @kept_layers).has(layer) or @downloaded[layer] == time
  }

  if @kept_layers.is_empty() { return }
  var room_mb = @rack.capacity_mb - @rack.used_mb()
  latest_first = @kept_layers.keys().sorted_by(layer => (-@kept_layers[layer].left, layer))
  for at, layer in latest_first {
    invariant room_mb >= 0
    invariant @space() + room_mb
      == @rack.capacity_mb + size_of(@rack.layers.value, latest_first[at..])

    size_mb = @rack.layers.layers[layer].size_mb
    if size_mb <= room_mb {
      room_mb -= size_mb
    } else {
      @drop_layer(layer, @kept_layers[layer].cause, edit journal)
    }
  }
}

// Drops all the kept layers, as when the host ends.
pub fn Machine.drop_kept_layers(edit self, edit journal: Journal) {
  @age_kept_layers(@keep_time, edit journal)
}
