// Lemmas about the space that a host's shares hold at each moment.
part of diary

// If every share that's held at one moment is also held at another, that one has as much held.
proof fn more_held_takes_more(layers: Catalog, shares: [Share], less: Duration, more: Duration) {
  require every share in shares { not is_held(share, less) or is_held(share, more) }
  claim space_at(layers, shares, less) <= space_at(layers, shares, more)
}

// What's held at any moment was all held when the last share to begin before it began.
proof fn beginnings_are_enough(
  layers: Catalog,
  shares: [Share],
  added: Share,
  moment: Duration,
  capacity_mb: Int,
) {
  require shares.has(added), added.from <= moment
  require every share in shares {
    share.from < added.from or space_at(layers, shares, share.from) <= capacity_mb
  }

  claim space_at(layers, shares, moment) <= capacity_mb

  if shares.filter(share => share.from <= moment).max_by(share => share.from) is some(last) {
    more_held_takes_more(layers, shares, moment, last.from)
  }
}

// While a new share is held, only the shares that overlap it are. At other times it adds nothing.
proof fn only_overlaps_count(
  layers: Catalog,
  shares: [Share],
  added: Share,
  together: [Share],
  moment: Duration,
) {
  require together
    == shares.filter(share => share.from < added.held_until and added.from < share.held_until)
      + [added]
  claim space_at(layers, shares + [added], moment)
    == space_at(layers, if is_held(added, moment) { together } else { shares }, moment)

  spec same = if is_held(added, moment) { together } else { shares }
  prove seats_at(shares + [added], moment) == seats_at(same, moment)
  prove every layer: Int {
    needs_at(layers, shares + [added], moment, layer) == needs_at(layers, same, moment, layer)
  }
}
