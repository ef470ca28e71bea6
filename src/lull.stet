// Skips the time in which the nodes would only repeat themselves.
//
// A plan depends on the reports, and on the clock only at moments that are known in advance. So
// once every host is back as it was, with nothing having happened, they'll go round that cycle
// until the next such moment. It's one heartbeat long, unless lessons under `seating` keep swapping
// equal stand-ins.
part of simulation

// After a moment, it can take this long for the desk, the reports and then a plan to follow.
const settling = 3s

// Skipping changes the messages' luck, and a shorter lull costs too little to be worth that.
const shortest_lull = 10s

// Returns the moments at which a quiet day may change, the earliest last. There are none on a
// network that loses, repeats or holds up messages, since then a node may fall silent at any time.
fn moments_of(
  scenario: Scenario,
  seating_plan: Seating,
  stays: [Stay],
  end: Duration,
) -> List<Duration> {
  NetworkSettings { max_delay_s, loss_percent, repeat_percent, .. } = scenario.network
  if max_delay_s > tick or loss_percent > 0 or repeat_percent > 0 { return [] }
  school = scenario.school.value
  var moments = Set.of([0s, end])
  for Stay { arrives, leaves, .. } in stays {
    moments.extend([arrives, arrives + school.timing.surge_s, leaves])
  }

  for outage in scenario.outages { moments.extend([outage.from, outage.until]) }
  for position, lesson in school.timetable {
    moments.extend(demand.turning_points(school, lesson))
    moments.extend(seating_plan.of_lesson(position).map(share => share.from))
  }

  moments.keys().sorted().reversed()
}

// The hosts as they were at the heartbeat `since`. If they aren't like that again within
// `patience`, the watch starts afresh for twice as long.
data Watch { since: Duration, hosts: List<Host>, patience: Duration }

// Returns the next moment, if it's a while off and nothing is going on before it.
fn Simulation.end_of_lull(edit self) -> Duration? {
  while @moments.last() is some(past) and past + settling < @now { @moments.pop() }
  next = try @moments.last()
  is_busy = @present > 0 or not @network.is_empty() or @outages.any(outage => outage.covers(@now))
  if is_busy or next < @now + shortest_lull { none } else { next }
}

// Moves on by whole cycles, if it has seen one. It stops at least a heartbeat short, so that every
// node has fresh reports again by the time that anything happens.
fn Simulation.skip_lull(edit self) {
  watch = @watch.take()
  next = @end_of_lull() else return
  if watch is some(past) and past.has_come_round(@now, @hosts) {
    expiries = @hosts.flat_map(host => host.expiries(@now - tick, past.since))
    until = min(next, expiries.min() else next)
    time = max(until - heartbeat - @now, 0s).round_down(@now - past.since)
    @desk.skip(time)
    for edit host in @hosts { host.skip(time, past.since) }
    @now += time
  } else if watch is some(past) and @now - past.since < past.patience {
    @watch = watch
  } else {
    @watch = Watch { since: @now, hosts: @hosts, patience: (watch?.patience else heartbeat) * 2 }
  }
}

fn Watch.has_come_round(self, now: Duration, hosts: [Host]) -> Bool {
  for id, host in hosts {
    if not host.has_come_round(@hosts[id], now - @since) { return false }
  }

  true
}
