// Watches a run from outside, and adds up its waits, its preparation and its memory.
import ./audit { Audit }
import ./catalog { Catalog, LayerId }
import ./desk { DeskEvent }
import ./ids { Boot, SandboxId }
import ./journal { Event, Waste }
import ./messages { tick }
import ./policy { Policy }
import ./rack { Student }
import ./scenario { HostId, Scenario }
import ./simulation { Entry, Simulation }

// A student who left before starting has no wait.
pub data Visit { course: LayerId, arrived: Duration, wait: Duration? = none }

pub data Memory { peak_mb: Int = 0, total_mb: i128 = 0 }  // The total is over all ticks.

pub data Outcome {
  visits: Map<Student, Visit> = Map(),
  lost_claims: Int = 0,
  interruptions: Int = 0,
  restart_waits: List<Duration> = [],
  moves: Int = 0,
  worked: Duration = 0s,
  used: Duration = 0s,
  wasted: Map<Waste, Duration> = Map(),
  ticks: Int = 0,
  memory: Memory = Memory {},  // Of all hosts together.
  host_memory: List<Memory>,
}

type Ledger {
  layers: Frozen<Catalog>,
  outcome: Outcome,
  audit: Audit = Audit.new(),
  interrupted_since: Map<Student, Duration> = Map(),
  in_transit: Map<SandboxId, Duration> = Map(),
  entered: Set<SandboxId> = Set(),
  readied_on: Map<(HostId, LayerId), List<SandboxId>> = Map(),  // Since the layer was downloaded.
}

// Runs a scenario to its end.
pub fn run(scenario: Scenario, policy: Policy, seed: Int) -> Outcome {
  run_and_watch(scenario, policy, seed, (_, _) => {})
}

// Runs a scenario to its end, and shows each entry to `watch`.
pub fn run_and_watch<E>(
  scenario: Scenario,
  policy: Policy,
  seed: Int,
  watch: fn(Duration, Entry) fails E,
) -> Outcome {
  // This holds because `settle` checks it, and panics otherwise.
  claim if succeeds { result.worked == result.used + result.total_waste() }

  var simulation = Simulation.new(scenario, policy, seed)
  host_memory = List.filled(scenario.school.hosts.size, Memory {})
  var ledger = Ledger { layers: scenario.school.layers, outcome: Outcome { host_memory } }
  while not simulation.is_over() {
    now = simulation.now
    for entry in simulation.step() {
      watch(now, entry)
      ledger.record(now, entry)
    }

    used_mb = simulation.hosts.map(host => host.machine.used_mb())
    ledger.measure(used_mb, ticks: (simulation.now - now) / tick)
  }

  end = simulation.now
  ledger.outcome.lost_claims = simulation.network.lost_claims
  for entry in simulation.finish() { ledger.record(end, entry) }
  ledger.settle()
}

fn Ledger.record(edit self, now: Duration, entry: Entry) {
  // A run never gets past an entry that the audit hasn't passed.
  claim Audit.check(_, entry) returned _

  @audit.check(entry) catch violation { panic("a rule was broken at {now}: {violation}") }
  match entry {
    :arrived(request) => @outcome.visits[request.student] = Visit {
      course: request.course,
      arrived: now,
    }
    :stranded(_) => @outcome.interruptions += 1
    :left(_) | :crashed(_) => {}
    :at_desk(event) => @record_desk(now, event)
    :at_host(host, boot, event) => @record_host(host, boot, event)
  }
}

fn Ledger.record_desk(edit self, now: Duration, event: DeskEvent) {
  match event {
    :sent(_, _, _) | :gave_up_on(_) => {}
    :interrupted(student, since) => {
      @outcome.interruptions += 1
      @interrupted_since[student] = since
    }
    :started(request, sandbox) => {
      @entered.add(sandbox)
      if @interrupted_since.swap_remove(request.student) is some(since) {
        @outcome.restart_waits.push(now - since)
      } else {
        edit visit = @outcome.visits[request.student]
        visit.wait = now - visit.arrived
      }
    }
  }
}

fn Ledger.record_host(edit self, host: HostId, boot: Boot, event: Event) {
  match event {
    :worked(time) => @outcome.worked += time
    :wasted(cause, time) => @outcome.waste(cause, time)
    :readied(serial, top) => for layer in @layers.stack(top) {
      @readied_on.get_or_insert((host, layer), []).push(SandboxId { host, boot, serial })
    }
    :dropped_layer(layer, time, cause) => {
      @book(@readied_on.swap_remove((host, layer)) else [], time, cause)
    }
    :closed(serial, time, cause) => @book([SandboxId { host, boot, serial }], time, cause)
    :shipped(serial, built) => @in_transit[SandboxId { host, boot, serial }] = built
    :landed(was, _) => {
      @in_transit.swap_remove(was)
      @outcome.moves += 1
    }
    :begun(_, _) | :specialized(_, _) | :claimed(_, _) => {}
  }
}

// Counts work as used if a student entered any of these sandboxes, which are all gone by now.
fn Ledger.book(edit self, sandboxes: [SandboxId], time: Duration, cause: Waste) {
  is_used = sandboxes.any(sandbox => @entered.has(sandbox))
  if is_used { @outcome.used += time } else { @outcome.waste(cause, time) }
}

fn Outcome.waste(edit self, cause: Waste, time: Duration) {
  @wasted.get_or_insert(cause, 0s) += time
}

pub fn Outcome.total_waste(self) -> Duration {
  var total = 0s
  for _, time in @wasted { total += time }
  total
}

fn Ledger.measure(edit self, used_mb: [Int], ticks: Int) {
  @outcome.ticks += ticks
  @outcome.memory.add(used_mb.sum(), ticks)
  for host, edit memory in @outcome.host_memory { memory.add(used_mb[host], ticks) }
}

fn Memory.add(edit self, used_mb: Int, ticks: Int) {
  @peak_mb = max(@peak_mb, used_mb)
  @total_mb += i128(used_mb) * ticks
}

fn Ledger.settle(take self) -> Outcome {
  for _, built in @in_transit { @outcome.waste(:dropped, built) }
  if @outcome.worked != @outcome.used + @outcome.total_waste() {
    panic("the ledger doesn't balance")
  }

  @outcome
}
