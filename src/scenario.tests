const example = """
  \{
    "sandbox_mb": 50,
    "layers": [
      \{"name": "base", "mb": 400, "download_s": 8, "setup_s": 1},
      \{"name": "loops", "on": "base", "mb": 20, "download_s": 1, "setup_s": 0.5}
    ],
    "hosts": [\{"name": "ash", "mb": 2000}, \{"name": "elm", "mb": 1000}],
    "timetable": [
      \{"course": "base", "start_s": 900, "booked": 5},
      \{"course": "loops", "start_s": 300, "booked": 20}
    ],
    "arrivals": [\{"course": "loops", "at_s": 300, "students": 18}],
    "outages": [\{"host": "elm", "kind": "cut_off", "at_s": 310, "for_s": 20}],
    "network": \{"loss_percent": 5, "max_delay_s": 0.3}
  }
  """

// Returns why the example is refused once `from` is changed to `to`.
fn refusal(from: Str, to: Str) -> Text {
  _ = parse(example.replace(from, to)) catch e { return e.message }
  "accepted"
}

test "names become numbers, and the timetable is sorted" {
  Scenario { school, crowds, outages, .. } = parse(example)
  expect school.layers.stack(1) == [0, 1] and school.layers.setup_time(1) == 1.5s
  expect school.timetable.map(lesson => lesson.start) == [5m, 15m]
  expect crowds == [Crowd { course: 1, at: 5m, students: 18, spread: 5s, stay: 10m }]
  expect outages == [Outage { host: 1, kind: :cut_off, from: 310s, until: 330s }]
}

test "a lesson lasts ten minutes, unless it says otherwise, and a week at most" {
  day = parse(example.replace(`"booked": 5`, `"booked": 5, "length_s": 0.5`))
  expect day.school.timetable.map(lesson => lesson.length) == [10m, 500ms]
  expect refusal(`"booked": 5`, `"booked": 5, "length_s": 604800`) == "accepted"
  expect refusal(`"booked": 5`, `"booked": 5, "length_s": ` + each("-1", "604801"))
    .contains("timetable[0].length_s")
}

test "the file's timing and network reach the run" {
  day = parse(example.replace(`"network"`, `"timing": {"move_s": 3, "silence_s": 9}, "network"`))
  expect day.school.timing == Timing { move_s: 3s, silence_s: 9s }
  expect day.network == NetworkSettings { loss_percent: 5, max_delay_s: 300ms }
  expect day.school.max_delay == 300ms
}

test "layers are kept for no time, unless the file says otherwise, and a week at most" {
  expect parse(example).school.timing.keep_s == 0s
  week = `"timing": {"keep_s": 604800}, "network"`
  expect parse(example.replace(`"network"`, week)).school.timing.keep_s == 168h
  expect refusal(`"network"`, week.replace("604800", each("-1", "604801")))
    .contains("timing.keep_s")
}

test "a mistake in the names is refused" {
  expect refusal(`"elm"`, `"ash"`) == `two hosts are named "ash"`
  expect refusal(`"host": "elm"`, `"host": "oak"`) == `there's no host "oak"`
  expect refusal(`"name": "loops"`, `"name": "base"`) == `two layers are named "base"`
  expect refusal(`"course": "base"`, `"course": "c"`) == `the course "c" isn't a layer`
  expect refusal(`"on": "base"`, `"on": "loops"`)
    == `layer "loops" is on "loops", which isn't listed above it`
  expect refusal(`{"name": "ash", "mb": 2000}, {"name": "elm", "mb": 1000}`, "")
    == "there are no hosts"
}

test "a misspelled field or a number out of range is refused" {
  expect refusal(`"arrivals"`, `"arivals"`).contains("arivals")
  expect refusal(`"booked": 5`, `"booked": -5`).contains("timetable[0].booked")
  expect refusal(`"at_s": 300`, `"at_s": 1e9`).contains("must be 0 to 604800 seconds")
}

test "a damaged file is read or refused, without a panic" (position: u16, new_byte: u8?) {
  var source = copy example.bytes
  at = Int(position) % source.size
  if new_byte is some(byte) { source[at] = byte } else { source.truncate(at) }
  _ = parse(source) catch _ { return }
}

test "a layer is on the one that it names, and not just the one above it" {
  more = `{"name": "rust", "on": "base", "mb": 300, "download_s": 5, "setup_s": 3}, `
    + `{"name": "bsd", "mb": 100, "download_s": 1, "setup_s": 1}, {"name": "loops"`
  layers = parse(example.replace(`{"name": "loops"`, more)).school.layers
  expect layers.stack(1) == [0, 1] and layers.stack(2) == [2] and layers.stack(3) == [0, 3]
  expect layers.space_mb([1, 2, 3]) == 400 + 300 + 100 + 20 + 3 * 50
}
