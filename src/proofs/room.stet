// Lemmas about the space that a rack's students take.
part of rack

proof fn more_students_take_more(
  layers: Catalog,
  before: Map<Serial, Sandbox>,
  after: Map<Serial, Sandbox>,
  top: LayerId,
) {
  require claimed_count(before) <= claimed_count(after)
  require every serial, was in before { was.owner is none or after.get(serial) == was }
  claim layers.space(claimed_tops(before) + [top]) <= layers.space(claimed_tops(after) + [top])

  prove claimed_tops(before).size <= claimed_tops(after).size
  prove every _, each in after { each.owner is none or claimed_tops(after).has(each.top) }
  prove every each in claimed_tops(before) {
    any _, was in before { was.owner is not none and was.top == each }
  }

  catalog.fewer_fit(layers, claimed_tops(before) + [top], claimed_tops(after) + [top])
}

// Once every waiting sandbox has given way, a rack takes no more than its students and the new one.
proof fn only_students_are_left(
  layers: Catalog,
  before: Map<Serial, Sandbox>,
  after: Map<Serial, Sandbox>,
  top: LayerId,
) {
  require claimed_count(after) <= claimed_count(before) + 1
  require every serial, kept in after {
    kept.owner is not none and (kept.top == top or before.get(serial) == kept)
  }

  claim layers.space(all_tops(after)) <= layers.space(claimed_tops(before) + [top])

  catalog.fewer_fit(layers, all_tops(after), claimed_tops(before) + [top])
}
