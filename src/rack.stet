// The sandboxes on one host: who owns each, and whether they fit.
//
// Only this module can change them, so its claims hold whatever the rest of a host decides to do.
part proofs/room

import ./catalog { Catalog, LayerId, Megabytes, WorkTime }

pub type Student = distinct Size

// A sandbox's number on its rack.
pub type Serial = Size

// One attempt to get a student a sandbox. The desk numbers them in order, and never reuses a
// number.
pub data Ticket { number: Size, student: Student }

pub data Sandbox {
  top: LayerId,
  built: WorkTime = 0s,   // How much of its setup is done, counting from the base layer.
  owner: Ticket? = none,  // A sandbox that has no owner is waiting.
}

pub spec fn Sandbox.setup_left(self, layers: Catalog) -> Int {
  layers.setup(@top) - @built.micros()
}

// The setup that's still done once a sandbox has been turned into one for `top`.
pub spec fn Sandbox.kept_as(self, layers: Catalog, top: LayerId) -> Int {
  min(@built.micros(), layers.shared_setup(@top, top))
}

pub data Placement { serial: Serial, evicted: List<Sandbox> }

pub type Rack {
  pub readonly layers: Frozen<Catalog>,
  pub readonly capacity_mb: Megabytes,
  pub readonly sandboxes: Map<Serial, Sandbox> = Map(),
  next_serial: Serial = 0,
}
  claim @layers.space(all_tops(@sandboxes)) <= @capacity_mb
  claim every serial, _ in @sandboxes { serial < @next_serial }
  claim every _, sandbox in @sandboxes { sandbox.setup_left(@layers.value) >= 0 }
  claim every method { is_same_rack(old self, self) }

// A sandbox that has an owner keeps that owner and its course, and one that's gone never returns.
spec fn is_never_reused(before: Rack, after: Rack) -> Bool {
  before.next_serial <= after.next_serial and every serial, sandbox in after.sandboxes {
    if before.sandboxes.get(serial) is some(was) {
      was.owner is none or (sandbox.owner == was.owner and sandbox.top == was.top)
    } else {
      serial >= before.next_serial
    }
  }
}

// Says whether `after` can be the same rack later on. What holds a rack claims this too, so that it
// can't get round the rack's rules by swapping in another one.
pub spec fn is_same_rack(before: Rack, after: Rack) -> Bool {
  is_never_reused(before, after)
    and after.capacity_mb == before.capacity_mb
    and identical(after.layers, before.layers)
}

// Says whether every student still has their sandbox.
pub spec fn keeps_students(before: Rack, after: Rack) -> Bool {
  every serial, was in before.sandboxes {
    was.owner is none or (after.sandboxes.get(serial) is some(kept) and kept.owner == was.owner)
  }
}

spec fn all_tops(sandboxes: Map<Serial, Sandbox>) -> [LayerId] {
  sandboxes.values().map(sandbox => sandbox.top)
}

fn tops_of(sandboxes: Map<Serial, Sandbox>) -> List<LayerId> {
  sandboxes.values().map(sandbox => sandbox.top)
}

pub fn Rack.new(take layers: Frozen<Catalog>, capacity_mb: Megabytes) -> Rack {
  Rack { layers, capacity_mb }
}

pub fn Rack.tops(self) -> List<LayerId> { tops_of(@sandboxes) }

pub fn Rack.used_mb(self) -> Int {
  claim result == @layers.space(all_tops(@sandboxes)) and result <= @capacity_mb

  @layers.space_mb(@tops())
}

pub fn Rack.is_waiting(self, serial: Serial) -> Bool {
  @sandboxes.get(serial) is some(sandbox) and sandbox.owner is none
}

spec fn claimed_tops(sandboxes: Map<Serial, Sandbox>) -> [LayerId] {
  sandboxes.values().filter(sandbox => sandbox.owner is not none).map(sandbox => sandbox.top)
}

spec fn claimed_count(sandboxes: Map<Serial, Sandbox>) -> Int {
  sandboxes.values().count(sandbox => sandbox.owner is not none)
}

// A host has room for a student who fits beside its other students. Waiting sandboxes don't count.
pub spec fn Rack.fits_student(self, top: LayerId) -> Bool {
  @layers.space(claimed_tops(@sandboxes) + [top]) <= @capacity_mb
}

pub fn Rack.has_room(self, top: LayerId) -> Bool {
  claim result == @fits_student(top)

  var tops = @sandboxes.values().filter(sandbox => sandbox.owner is not none).map(each => each.top)
  tops.push(top)
  @layers.space_mb(tops) <= @capacity_mb
}

// Adds a sandbox, or turns the waiting sandbox `base` into it. To make it fit, this evicts waiting
// sandboxes from `evictable`, in that order. Returns none, and changes nothing, if that's not
// enough.
pub fn Rack.place(edit self, sandbox: Sandbox, base: Serial?, evictable: [Serial]) -> Placement? {
  proved require sandbox.setup_left(@layers.value) >= 0

  claim if result is some(placed) { @sandboxes.get(placed.serial) == sandbox }
  claim if result is none { identical(self, old self) }

  claim if result is some(placed) and base is none { not (old @sandboxes).has(placed.serial) }

  // No student's sandbox is taken to make room.
  claim every serial, was in old @sandboxes { was.owner is none or @sandboxes.get(serial) == was }

  // Nor is any other that wasn't offered.
  claim every serial, was in old @sandboxes {
    base == serial or evictable.has(serial) or @sandboxes.get(serial) == was
  }

  // It never makes room for a student who didn't fit before.
  claim every top: LayerId {
    if @fits_student(top) { (old self).fits_student(top) }
  }

  // A student who fits is placed, so long as every waiting sandbox may give way.
  claim if sandbox.owner is not none
      and (old self).fits_student(sandbox.top)
      and (if base is some(reused) { (old self).is_waiting(reused) } else { true })
      and every other, was in old @sandboxes { was.owner is not none or evictable.has(other) } {
    result is not none
  }

  if base is some(reused) and not @is_waiting(reused) { return none }
  serial = base else @next_serial
  var after = copy @sandboxes, evicted = List<Sandbox>()
  after[serial] = sandbox
  for at, victim in evictable {
    invariant claimed_count(after) <= claimed_count(@sandboxes) + 1
    invariant claimed_count(after) >= claimed_count(@sandboxes)
    invariant every other, was in @sandboxes { was.owner is none or after.get(other) == was }
    invariant every other, was in @sandboxes {
      other == serial or evictable.has(other) or after.get(other) == was
    }

    invariant after.get(serial) == sandbox
    invariant every other, kept in after { other == serial or @sandboxes.get(other) == kept }
    invariant every other in evictable[..at] {
      other == serial or not (@is_waiting(other) and after.has(other))
    }

    if @layers.space_mb(tops_of(after)) <= @capacity_mb { break }
    if victim != serial and @is_waiting(victim) and after.swap_remove(victim) is some(gone) {
      evicted.push(gone)
    }
  }

  if @layers.space_mb(tops_of(after)) > @capacity_mb {
    prove if sandbox.owner is not none and every _, each in after { each.owner is not none } {
      not @fits_student(sandbox.top)
    } by {
      only_students_are_left(@layers.value, @sandboxes, after, sandbox.top)
    }

    return none
  }

  prove every top: LayerId {
    @layers.space(claimed_tops(@sandboxes) + [top]) <= @layers.space(claimed_tops(after) + [top])
  } by {
    more_students_take_more(@layers.value, @sandboxes, after, top)
  }

  @sandboxes = after
  if base is none { @next_serial += 1 }
  Placement { serial, evicted }
}

pub fn Rack.build(edit self, serial: Serial, time: WorkTime) {
  proved require @sandboxes.get(serial) is some(sandbox)
    and time.micros() <= sandbox.setup_left(@layers.value)

  @sandboxes[serial].built += time
}

// Takes out a waiting sandbox, to trade it or throw it away.
pub fn Rack.withdraw(edit self, serial: Serial) -> Sandbox? {
  // A sandbox that a student has claimed can't leave this way.
  claim (result is not none) == (old self).is_waiting(serial)
  claim if result is some(sandbox) { sandbox.owner is none and not @sandboxes.has(serial) }
  claim result is none or result == (old @sandboxes).get(serial)
  claim every other, was in old @sandboxes { was.owner is none or @sandboxes.get(other) == was }

  if not @is_waiting(serial) { return none }
  @sandboxes.swap_remove(serial)
}

// Destroys a sandbox. It isn't returned, so that nobody can pass it on.
pub fn Rack.destroy(edit self, serial: Serial) {
  claim not @sandboxes.has(serial)
  claim every other, was in old @sandboxes { other == serial or @sandboxes.get(other) == was }

  @sandboxes.swap_remove(serial)
}
