// Runs the desk and the hosts on a simulated network, a tick at a time, and says what happens.
part lull

import random
import ./catalog { LayerId }
import ./demand
import ./desk { Desk, DeskEvent, Request }
import ./host { Host }
import ./ids { Boot, SandboxId }
import ./journal { Event, Journal }
import ./messages { Letter, Message, Node, heartbeat, tick }
import ./network { Network }
import ./policy { Policy }
import ./rack { Student }
import ./scenario { Crowd, HostId, NetworkSettings, Outage, Scenario, School }
import ./seating { Seating }

// A run goes on for this long, plus a message's delay, so that hosts can clear up after the last
// student. It counts toward the mean memory, so it's short.
const wind_down = 5s

pub type Entry =
  | arrived(Request)
  | stranded(Student)  // A crash took their sandbox, and they leave before the desk notices.
  | left(Student)
  | crashed(HostId)
  | at_desk(DeskEvent)
  | at_host(host: HostId, boot: Boot, event: Event)

// When one student presses Run, and when they leave.
data Stay { course: LayerId, arrives: Duration, leaves: Duration }

pub type Simulation {
  pub readonly now: Duration = 0s,
  pub readonly hosts: List<Host>,
  pub readonly network: Network,
  school: Frozen<School>,
  policy: Policy,
  seating_plan: Frozen<Seating>,
  outages: List<Outage>,
  desk: Desk,
  arrivals: Map<Duration, List<Request>>,  // By tick.
  departures: Map<Duration, Set<Student>>,
  entered: Map<Student, SandboxId> = Map(),  // Until they leave, or the desk takes them out.
  present: Int = 0,
  moments: List<Duration>,  // When a lull has to end, the earliest last.
  watch: Watch? = none,
  end: Duration,
}

pub fn Simulation.new(scenario: Scenario, policy: Policy, seed: Int) -> Simulation {
  var arrivals = Map<Duration, List<Request>>(), departures = Map<Duration, Set<Student>>()
  stays = draw_stays(scenario.crowds, seed)
  for number, stay in stays {
    student = Student(number)
    arrivals.get_or_insert(stay.arrives, []).push(Request { student, course: stay.course })
    departures.get_or_insert(stay.leaves, Set()).add(student)
  }

  school = scenario.school
  last_departure = departures.keys().max() else 0s
  last_lesson = school.timetable.last().map(lesson => lesson.start + school.timing.grace_s) else 0s
  end = max(last_departure, last_lesson) + wind_down + school.max_delay
  seating_plan = Frozen.of(if policy.seats { seating.make(school.value) } else { Seating {} })
  Simulation {
    hosts: List.filled_by(school.hosts.size, id => Host.new(school, policy, id, 0, seating_plan)),
    network: Network.new(scenario.network, school.timing.move_s, random.stream(seed, 1)),
    school,
    policy,
    seating_plan,
    outages: scenario.outages,
    desk: Desk.new(school, seating_plan.value),
    arrivals,
    departures,
    moments: moments_of(scenario, seating_plan.value, stays, end),
    end,
  }
}

// This has its own random stream, so that the same students come whatever the nodes do.
fn draw_stays(crowds: [Crowd], seed: Int) -> List<Stay> {
  var rng = random.stream(seed, 0), stays = List<Stay>()
  for crowd in crowds {
    for _ in 0..crowd.students {
      arrives = (crowd.at + rng.between(0, crowd.spread.micros()) * 1us).round_up(tick)
      leaves = (arrives + crowd.stay).round_up(tick)
      stays.push(Stay { course: crowd.course, arrives, leaves })
    }
  }

  stays.sorted_by(stay => stay.arrives)
}

pub fn Simulation.is_over(self) -> Bool { @now > @end }

// Runs the tick at `now`, and moves on to the next in which anything might happen.
pub fn Simulation.step(edit self) -> List<Entry> {
  entries = @run_tick()
  if not entries.is_empty() { @watch = none } else if messages.is_heartbeat(@now) { @skip_lull() }

  entries
}

fn Simulation.run_tick(edit self) -> List<Entry> {
  var entries = List<Entry>()
  @move_students(edit entries)
  @crash_hosts(edit entries)
  @network.cut_off(
    @outages.filter(outage => outage.covers(@now)).map(outage => Node.host(outage.host))
  )

  var for_desk = List<Letter>(), for_host = List.filled(@hosts.size, List<Message>())
  for letter in take @network.deliver(@now) {
    if letter.to is :host(id) { for_host[id].push(letter.message) } else { for_desk.push(letter) }
  }

  from_desk = @desk.step(@now, for_desk)
  for event in from_desk.events {
    if @take_effect(event) { entries.push(:at_desk(event)) }
  }

  for letter in from_desk.letters { @network.send(@now, letter) }

  for id, edit host in @hosts {
    out = host.step(@now, for_host[id])
    record(id, host.boot, out.journal, edit entries)
    for letter in out.letters { @network.send(@now, letter) }
  }

  @now += tick
  entries
}

fn Simulation.has_crashed(self, sandbox: SandboxId) -> Bool {
  @hosts[sandbox.host].boot != sandbox.boot
}

// Returns whether it really happens. The desk may hear that a sandbox is ready after its host has
// crashed. Then the student can't get in, and is still waiting when the desk finds that out.
fn Simulation.take_effect(edit self, event: DeskEvent) -> Bool {
  match event {
    :started(request, sandbox) => {
      if @has_crashed(sandbox) { return false }
      @entered[request.student] = sandbox
      true
    }
    :interrupted(student, _) => @entered.swap_remove(student) is not none
    :sent(_, _, _) | :gave_up_on(_) => true
  }
}

fn Simulation.move_students(edit self, edit entries: List<Entry>) {
  for request in @arrivals.swap_remove(@now) else [] {
    @desk.arrive(@now, request)
    @present += 1
    entries.push(:arrived(request))
  }

  leaving = @departures.swap_remove(@now) else return
  @desk.leave(leaving)
  @present -= leaving.size
  for student in leaving {
    if @entered.swap_remove(student) is some(sandbox) and @has_crashed(sandbox) {
      entries.push(:stranded(student))
    }

    entries.push(:left(student))
  }
}

// A crash replaces the host with an empty one. That's cut off until the outage ends, and a host
// does nothing until it hears from the desk, so it's as good as switched off.
fn Simulation.crash_hosts(edit self, edit entries: List<Entry>) {
  for outage in @outages {
    if outage.kind is not :crash or outage.from.round_up(tick) != @now { continue }
    boot = @hosts[outage.host].boot
    empty = Host.new(@school, @policy, outage.host, boot + 1, @seating_plan)
    crashed = replace(edit @hosts[outage.host], empty)
    entries.push(:crashed(outage.host))
    record(outage.host, boot, crashed.shut_down(is_crash: true), edit entries)
  }
}

fn record(id: HostId, boot: Boot, journal: Journal, edit entries: List<Entry>) {
  for event in journal { entries.push(:at_host(id, boot, event)) }
}

// Shuts the hosts down, so that what they still hold is accounted for.
pub fn Simulation.finish(take self) -> List<Entry> {
  var entries = List<Entry>()
  for id, host in take @hosts {
    record(id, host.boot, host.shut_down(is_crash: false), edit entries)
  }

  entries
}
