// Finds the sandboxes that a need is missing, by comparing what each host can offer.
part of plan

// An unplanned sandbox to build on.
data Base { id: SandboxId, worth: Reuse }

// Where a base is: its host's position in the reports, and its own in that host's bases.
data Slot { at: Int, position: Int }

// One way for the host at `at` to get a sandbox, and when its builder would have finished it.
data Offer { at: Int, source: Source, base: Slot? = none, built: Duration = 0s, finish: Duration }

// The search for one need's sandboxes. Its lists are by position in the reports.
data Search {
  top: LayerId,
  need: Int,
  overtaken: [Duration],    // The part of each load's time that these sandboxes go ahead of.
  bases: List<List<Base>>,  // The best last.
  coming: List<List<Ask>>,  // Moves that bring the lower layers, with the first to arrive last.
}

fn Search.base(self, slot: Slot) -> Base { @bases[slot.at][slot.position] }

fn Search.best_on(self, at: Int) -> Slot? {
  if @bases[at].is_empty() { none } else { Slot { at, position: @bases[at].size - 1 } }
}

// Gives each sandbox in turn to the host that would finish it first. So a class stays on the hosts
// that have its layers, until their queues are longer than another host's download. It stops at
// the first that wouldn't be finished by the `deadline`.
fn Planner.fill(
  edit self,
  top: LayerId,
  edit allotment: Allotment,
  need: Int,
  overtaken: [Duration],
  deadline: Duration? = none,
) {
  if allotment.missing[need] == 0 { return }
  var search = Search { top, need, overtaken, bases: @bases_for(top), coming: @coming_for(top) }
  var taken = Set<SandboxId>()
  while allotment.missing[need] > 0 {
    usual = @best_offer(search, allotment) else break
    offer = @rescue(search, allotment, usual) else usual
    Offer { at, source, base, built, finish } = offer
    if deadline is some(last) and @reports[at].sent_at + finish > last { break }
    allotment.add(at, search.need)
    if base is some(slot) {
      taken.add(search.bases[slot.at].remove(slot.position).id)
    } else if source is :on_its_way(_) {
      taken.add(search.coming[at].pop()?.sandbox else panic("the offer was for this host's move"))
    }

    @add_job(at, top, source, built, allotment.needs[need].start(), overtaken[at])
  }

  @unplanned.retain(each => not taken.has(each.id))
  @moves.retain(move => not taken.has(move.ask.sandbox))
}

// A class can fall due while its lower layers are on their way.
fn Planner.coming_for(self, top: LayerId) -> List<List<Ask>> {
  var coming = List.filled(@reports.size, List<Ask>())
  for Move { at, ask } in reverse @moves {
    if @layers.stack(top).has(ask.top) { coming[at].push(ask) }
  }

  coming
}

// Returns each host's bases that would save some work, with the best last. Being of the right kind
// counts for nothing here, since the plan has already kept those that it can use as they are.
fn Planner.bases_for(self, top: LayerId) -> List<List<Base>> {
  var bases = List.filled(@reports.size, List<Base>())
  for each in @unplanned {
    worth = reuse.of(@layers.value, each.sandbox, top) else continue
    if worth.kept > 0s { bases[each.at].push(Base { id: each.id, worth }) }
  }

  for edit own in bases { own.sort_by(base => base.worth.saving()) }
  bases
}

// Each host with room may use its own best base or one that's on its way, start from nothing, or
// fetch the best base that there is. A move may be lost, so it's chosen only if it's sooner even
// with its time in transit.
fn Planner.best_offer(self, search: Search, allotment: Allotment) -> Offer? {
  claim if result is some(offer) { allotment.is_under_limit(offer.at, search.need) }

  giver = try search.bases.find_max_by(own => (own.last()?.worth.kept else 0s, own.size))
  best = search.best_on(giver)
  var offers = List<Offer>()
  for at in 0..@reports.size {
    invariant every offer in offers { allotment.is_under_limit(offer.at, search.need) }

    if not @can_take(at, search.top, allotment, search.need) { continue }
    if search.best_on(at) is some(own) { offers.push(@offer_on(search, at, own)) }
    if search.coming[at].last() is some(ask) {
      arrival = ask.expires - @reports[at].sent_at
      finish = @finish_on(search, at, ask.kept, arrival)
      offers.push(Offer { at, source: :on_its_way(ask.number), built: ask.kept, finish })
    }

    offers.push(Offer { at, source: :scratch, finish: @finish_on(search, at, 0s) })
    if @move_time is some(transit) and best is some(slot) and slot.at != at {
      fetch = @offer_on(search, at, slot)
      offers.push(Offer { ..fetch, finish: fetch.finish + transit })
    }
  }

  offers.min_by(offer => (offer.finish, offer.source is :fetch(_, _), -offer.built))
}

// Returns a move of a booked class's sandbox that its own host can't finish, if that saves more
// work than the usual offer and is sooner. Leaving it there is sure to lose it, so its time in
// transit counts only as far as the builder would stand idle.
fn Planner.rescue(self, search: Search, allotment: Allotment, usual: Offer) -> Offer? {
  claim if result is some(offer) { allotment.is_under_limit(offer.at, search.need) }

  transit = try @move_time
  if allotment.needs[search.need].lesson is none { return none }
  slot = try @best_stranded(search, allotment, usual.built)
  var best: Offer? = none
  for at in 0..@reports.size {
    if at == slot.at or not @can_take(at, search.top, allotment, search.need) { continue }
    offer = @offer_on(search, at, slot, arrival: transit + @round_trip)
    if offer.finish < (best?.finish else usual.finish) { best = offer }
  }

  best
}

// Returns the most built base that keeps more than `built`, has nothing to undo, and is on a host
// that can't finish all such bases of its own.
fn Planner.best_stranded(self, search: Search, allotment: Allotment, built: Duration) -> Slot? {
  var stranded = List<Slot>()
  for at, own in search.bases {
    first = own.partition_point(base => base.worth.kept <= built)
    last = own[first..].find_last_where(base => base.worth.undone == 0s) else continue
    count = own[first..].count(base => base.worth.undone == 0s)
    if not @can_take(at, search.top, allotment, search.need, count) {
      stranded.push(Slot { at, position: first + last })
    }
  }

  stranded.max_by(slot => search.base(slot).worth.kept)
}

// Returns a host's offer to build on a base, which it fetches if that's on another host.
fn Planner.offer_on(self, search: Search, at: Int, slot: Slot, arrival: Duration = 0s) -> Offer {
  Base { id, worth: Reuse { kept, .. } } = search.base(slot)
  source: Source = if slot.at == at { :specialize(id.serial) } else { :fetch(id, kept) }
  Offer { at, source, base: slot, built: kept, finish: @finish_on(search, at, kept, arrival) }
}

// Returns when a host would finish one more sandbox, of which `built` is done. Its builder gets on
// with its queue until the sandbox's `arrival`.
fn Planner.finish_on(
  self,
  search: Search,
  at: Int,
  built: Duration,
  arrival: Duration = 0s,
) -> Duration {
  max(@loads[at].time - search.overtaken[at], arrival) + @loads[at].extra_time(search.top, built)
}
