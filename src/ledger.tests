// Whole runs, small enough to work out by hand. A claim and its answer take 200 ms between them.
import ./samples { Kind, crowd_of, sample_school, scenario_of }

fn Outcome.waits(self) -> List<Duration> { @visits.filter_map((_, visit) => visit.wait) }

test "on a cold host, students wait for the downloads and for each other" {
  outcome = run(scenario_of(sample_school([2000]), [crowd_of(:loops, 10s, 3)]), 1)
  expect outcome.waits() == [16.7s, 20.2s, 23.7s]
  expect outcome.worked == 13s + 3 * 3.5s and outcome.used == outcome.worked
  expect outcome.memory.peak_mb == 620 + 3 * 50
}

test "a late student goes to the host that has the layers" {
  crowds = [crowd_of(:rust, 1s, 1), crowd_of(:loops, 2s, 1), crowd_of(:loops, 1m, 1)]
  outcome = run(scenario_of(sample_school([2000, 2000]), crowds), 1)
  expect outcome.waits() == [17.2s, 16.7s, 3.7s]
  expect outcome.host_memory.map(memory => memory.peak_mb) == [750, 720]
}

test "a student waits for room, and gets a new sandbox and not the last student's" {
  crowds = [crowd_of(:loops, 1s, 1, stay: 29s), crowd_of(:loops, 2s, 1)]
  outcome = run(scenario_of(sample_school([700]), crowds), 1)
  expect outcome.waits() == [16.7s, 28s + 200ms + 16.7s]
  expect outcome.worked == 2 * 16.5s
}

test "work for a student who gives up is wasted" {
  outcome = run(scenario_of(sample_school([2000]), [crowd_of(:loops, 1s, 1, stay: 5s)]), 1)
  expect outcome.visits.size == 1 and outcome.waits().is_empty()
  expect outcome.wasted.get(:abandoned) == 5s and outcome.used == 0s
}

test "a course that fits on no host never starts" {
  outcome = run(scenario_of(sample_school([600]), [crowd_of(:loops, 1s, 2)]), 1)
  expect outcome.visits.size == 2 and outcome.waits().is_empty() and outcome.worked == 0s
}
