import ./days { Day, Few, Second }
import ./samples { crowd_of, lesson_of, sample_school, scenario_of }
import ./scenario { Timing }

// How many of a day's units each of its timings is.
data Pace { prepare: Second, specialize: Few, grace: Few, surge: Few, linger: Few, keep: Few }

// Returns the day on the default network, with `unit` between the times at which things can begin.
// Outages and visits stay short.
fn Day.stretched(self, unit: Duration, pace: Pace) -> Scenario {
  var day = Day { ..self, lag: :quick, loss_percent: 0, repeat_percent: 0 }.scenario()
  day.school.edit_value(school => {
    for edit lesson in school.timetable { lesson.start = unit * lesson.start.seconds() }
    school.timing = Timing {
      prepare_s: unit * pace.prepare,
      specialize_s: unit * pace.specialize,
      grace_s: unit * pace.grace,
      surge_s: unit * pace.surge,
      linger_s: unit * pace.linger,
      keep_s: unit * pace.keep,
    }
  })

  for edit crowd in day.crowds { crowd.at = unit * crowd.at.seconds() }
  for edit outage in day.outages {
    from = unit * outage.from.seconds()
    outage = Outage { ..outage, from, until: from + (outage.until - outage.from) }
  }

  day
}

// Any one wait that isn't skipped takes 10,000 steps.
test "time with nobody present, no work and no outage takes few steps, however long it is" (
  day: Day,
  pace: Pace,
) {
  set_time_limit(120s)
  scenario = day.stretched(1000.3s, pace)
  var simulation = Simulation.new(scenario, day.policy, day.seed), present = 0, idle_steps = 0
  while not simulation.is_over() {
    is_out = scenario.outages.any(outage => outage.covers(simulation.now))
    entries = simulation.step()
    present += entries.count(entry => entry is :arrived(_))
      - entries.count(entry => entry is :left(_))
    if present == 0 and not is_out and entries.is_empty() { idle_steps += 1 }
    expect idle_steps < 5000
  }
}

// Returns how many steps the run takes. After each lull, the plain run is given the same luck.
fn expect_as_plain(take skipping: Simulation) -> Int {
  var plain = copy skipping, steps = 0
  while not skipping.is_over() {
    steps += 1
    expect skipping.step() == plain.run_tick()
    used_mb = skipping.hosts.map(host => host.machine.used_mb())
    while plain.now < skipping.now {
      expect plain.run_tick().is_empty()
      expect plain.hosts.map(host => host.machine.used_mb()) == used_mb
      if plain.now == skipping.now { plain.network = skipping.network }
    }

    expect plain.hosts.map(host => copy host.machine)
      == skipping.hosts.map(host => copy host.machine)
  }

  expect skipping.now == skipping.end.round_down(tick) + tick
  steps
}

test "skipping lulls changes nothing that happens, and no host's memory at any tick" (
  day: Day,
  pace: Pace,
) {
  set_time_limit(120s)
  _ = expect_as_plain(Simulation.new(day.stretched(each(12.3s, 31s), pace), day.policy, day.seed))
}

// The first lesson has no share, and the second has one for two of its seats.
test "a lull is skipped even if two lessons swap their stand-ins at every plan" {
  start = each(1000s, 1001s)
  var school = sample_school([500, 500, 800], [lesson_of(:base, 0s, 1), lesson_of(:rust, start, 3)])
  school.edit_value(value => value.timing = Timing { prepare_s: start, grace_s: start })
  expect expect_as_plain(Simulation.new(scenario_of(school, []), :seating, 1)) < 2000
}

test "no time is skipped on a network that loses, repeats or holds up messages" {
  var day = scenario_of(sample_school([2000]), [crowd_of(:loops, 1m, 1)])
  day.network = each(
    NetworkSettings { loss_percent: 1 },
    NetworkSettings { repeat_percent: 1 },
    NetworkSettings { max_delay_s: 101ms },
  )

  var simulation = Simulation.new(day, :trade, 1)
  for _ in 0..500 { _ = simulation.step() }
  expect simulation.now == 50s
}
