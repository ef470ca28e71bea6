// A host's rack together with its builder, which downloads layers and sets up sandboxes.
//
// The builder does one thing at a time: students' sandboxes in the order that they were claimed,
// and then the waiting ones that are wanted. A machine is a plain value, so a host can report a
// copy of it, and the desk can try claims on that copy.
import ./catalog { Catalog, LayerId, Megabytes }
import ./journal { Journal, Waste }
import ./load { Load }
import ./rack { Rack, Sandbox, Serial, Ticket }

data Download { done: Duration = 0s, was_used: Bool = false }

pub type Machine {
  pub readonly rack: Rack,
  downloads: List<Download>,  // By layer.
  queue: List<Serial> = [],   // Claimed sandboxes that aren't ready yet.
}

pub fn Machine.new(layers: Frozen<Catalog>, capacity_mb: Megabytes) -> Machine {
  Machine {
    rack: Rack.new(layers, capacity_mb),
    downloads: List.filled(layers.layers.size, Download {}),
  }
}

fn Machine.download_left(self, layer: LayerId) -> Duration {
  @rack.layers.layers[layer].download_time - @downloads[layer].done
}

fn Machine.is_complete(self, top: LayerId, built: Duration) -> Bool {
  built == @rack.layers.setup_time(top)
    and @rack.layers.stack(top).all(layer => @download_left(layer) == 0s)
}

pub fn Machine.is_ready(self, serial: Serial) -> Bool {
  sandbox = @rack.sandboxes[serial]
  @is_complete(sandbox.top, sandbox.built)
}

// Returns what the machine owes to the students that it has.
pub fn Machine.student_load(self) -> Load {
  download_left = List.filled_by(@downloads.size, layer => @download_left(layer))
  var load = Load.new(@rack.layers, download_left)
  for _, sandbox in @rack.sandboxes {
    if sandbox.owner is not none { load.add(sandbox.top, sandbox.built) }
  }

  load
}

// Returns how long a student who claimed a sandbox now would wait, or none if there's no room.
pub fn Machine.estimate(self, course: LayerId) -> Duration? {
  claim (result is not none) == @rack.fits_student(course)

  if not @rack.has_room(course) { return none }
  if @is_complete(course, 0s) { return 0s }
  load = @student_load()
  load.time + load.extra_time(course, 0s)
}

// Gives a student a sandbox, if there's room.
pub fn Machine.admit(edit self, ticket: Ticket, course: LayerId, edit journal: Journal) -> Bool {
  placed = @rack.place(Sandbox { top: course, owner: ticket }, none, []) else return false
  journal.push(:claimed(placed.serial, ticket))
  @queue.push(placed.serial)
  @hand_over_ready(edit journal)
  true
}

// Runs the builder for this long.
pub fn Machine.work(edit self, time: Duration, edit journal: Journal) {
  var left = time
  for serial in copy @queue { @work_on(serial, edit left) }
  if left < time { journal.push(:worked(time - left)) }
  @hand_over_ready(edit journal)
}

fn Machine.work_on(edit self, serial: Serial, edit left: Duration) {
  Sandbox { top, built, .. } = @rack.sandboxes[serial]
  for layer in @rack.layers.stack(top) {
    spent = min(left, @download_left(layer))
    @downloads[layer].done += spent
    left -= spent
  }

  spent = min(left, @rack.layers.setup_time(top) - built)
  @rack.build(serial, spent)
  left -= spent
}

fn Machine.hand_over_ready(edit self, edit journal: Journal) {
  for serial in @queue.filter(serial => @is_ready(serial)) {
    top = @rack.sandboxes[serial].top
    for layer in @rack.layers.stack(top) { @downloads[layer].was_used = true }
    @queue.retain(other => other != serial)
    journal.push(:readied(serial, top))
  }
}

// Destroys a sandbox. `cause` is what to blame if no student has been in it.
pub fn Machine.destroy(edit self, serial: Serial, cause: Waste, edit journal: Journal) {
  Sandbox { built, owner, .. } = @rack.sandboxes[serial]
  journal.push(if owner is none { :wasted(cause, built) } else { :closed(serial, built, cause) })
  @rack.destroy(serial)
  @tidy(cause, edit journal)
}

// Forgets the sandboxes that have left the rack, and drops the layers that only they needed.
fn Machine.tidy(edit self, cause: Waste, edit journal: Journal) {
  @queue.retain(serial => @rack.sandboxes.has(serial))
  for layer, is_needed in @rack.layers.needed_layers(@rack.tops()) {
    if is_needed or @downloads[layer] == Download {} { continue }
    Download { done, was_used } = replace(edit @downloads[layer], Download {})
    journal.push(if was_used { :used_download(done) } else { :wasted(cause, done) })
  }
}
