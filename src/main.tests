// These tests run the real main on a simulated machine.
import server/scenarios { CommandResult, run_command, write_file }
import ./samples { words_by_line }

const one_class: [u8] = embed "../examples/one-class.json"

fn with_tool(scene: fn()) {
  scenarios.run(main, autostart: false, () => {
    write_file("class.json", one_class)
    scene()
  })
}

const cold_report = """
  Students                   cold
    pressed Run                 4
    started                     4
    gave up                     0
    interruptions               0
    restarts                    0
    lost claims                 0

  Startup wait (s)           cold
    median                   16.7
    95th percentile          20.2
    longest                  20.2
    mean                     18.4
    mean for loops           18.4
    mean to restart             -

  Preparation (s)            cold
    done                     40.0
    used                     40.0
    wasted                    0.0
      never claimed           0.0
      undone to specialize    0.0
      claimed, never entered  0.0
      lost in a crash         0.0
      lost in a move          0.0
    sandboxes moved (count)     0

  Memory (MB)                cold
    mean                      236
    peak, of 2,000          1,440
    peak on ash, of 1,000     720
    peak on elm, of 1,000     720
  """

test "the report for one class" with scenarios {
  with_tool(() => {
    CommandResult { exit_code, stdout, stderr, .. } = run_command("class.json --policy cold")
    expect exit_code == 0 and stderr == ""
    expect words_by_line(stdout) == words_by_line(cold_report)
  })
}

test "a file that's missing or wrong exits with 2" with scenarios {
  with_tool(() => {
    expect run_command("x")
      == CommandResult { exit_code: 2, stderr: "warm: \"x\": no such file or folder\n" }

    write_file("empty.json", `{"sandbox_mb": 1, "layers": [], "hosts": []}`)
    expect run_command("empty.json")
      == CommandResult { exit_code: 2, stderr: "warm: empty.json: there are no hosts\n" }

    expect run_command("class.json --policy hot").exit_code == 2
    expect run_command("").exit_code == 2
    expect run_command("--help").stdout.contains("usage")
  })
}

test "a trace follows a sandbox from its start to its end" with scenarios {
  with_tool(() => {
    lines = words_by_line(run_command("class.json --policy trade --trace").stdout)
    expect lines[0] == "Policy trade"
    expect lines.has("300.0 student 0 is sent to ash, with 0.0 s to go")
    expect lines.filter(line => line.contains("elm/0.0")).first()
      == "0.5 elm/0.0 is begun for python"
    for step in ["specialized for loops", "claimed for student", "destroyed"] {
      expect lines.count(line => line.contains("ash/0.0 is {step}")) == 1
    }
  })
}

test "a trace tells of a crash and what follows it" with scenarios {
  with_tool(() => {
    crash = `"outages": [{"host": "ash", "kind": "crash", "at_s": 330, "for_s": 60}], "arrivals"`
    write_file("crash.json", one_class.replace(`"arrivals"`, crash))
    lines = words_by_line(run_command("crash.json --policy cold --trace").stdout)
    expect lines.has("330.0 ash crashes") and lines.has("334.3 the desk gives up on ash")
    expect lines.has("334.3 student 0 is interrupted")
    expect lines.has("334.3 student 0 is sent to elm, with 3.5 s to go")
  })
}

test "a trace tells of a student who leaves before their crash is noticed" with scenarios {
  with_tool(() => {
    crash = `"outages": [{"host": "ash", "kind": "crash", "at_s": 358, "for_s": 60}], "arrivals"`
    write_file("crash.json", one_class.replace(`"arrivals"`, crash))
    lines = words_by_line(run_command("crash.json --policy cold --trace").stdout)
    expect lines.has("360.0 student 0 has had no sandbox since a crash")
    expect lines.has("interruptions 2") and lines.has("restarts 0")
  })
}

test "without --policy, every policy has a column" with scenarios {
  with_tool(() => {
    lines = words_by_line(run_command("class.json").stdout)
    expect lines[0] == "Students cold timetable adapt trade seating"
    expect lines.has("median 16.7 0.2 0.2 0.2 0.2") and lines.has("wasted 0.0 7.0 7.0 7.0 7.0")
  })
}

test "the seed decides when students arrive, and every policy gets the same ones" with scenarios {
  with_tool(() => {
    write_file("spread.json", one_class.replace(`"spread_s": 0`, `"spread_s": 60`))
    first = arrivals_in("spread.json --policy cold")
    expect first.size == 4 and arrivals_in("spread.json --policy trade --seed 1") == first
    expect arrivals_in("spread.json --policy cold --seed 2") != first
  })
}

fn arrivals_in(arguments: Str) -> List<Text> {
  words_by_line(run_command("{arguments} --trace").stdout).filter(line => line.contains("presses"))
}

const morning: [u8] = embed "../examples/morning.json"

// Returns a day with the layers of morning.json, on which a class is booked for 600 s and all come.
fn class_day(course: Str, students: Int, hosts_mb: [Int]) -> Text {
  (layers, _) = morning.utf8_lossy().cut_text(`"hosts"`)
  names = ["ash", "birch", "cedar", "elm"]
  hosts =
    List.filled_by(hosts_mb.size, at => "\{\"name\": \"{names[at]}\", \"mb\": {hosts_mb[at]}}")
  """
    {layers}
    "hosts": [{hosts.join(", ")}],
    "timetable": [\{"course": "{course}", "start_s": 600, "booked": {students}}],
    "arrivals": [\{"course": "{course}", "at_s": 600, "students": {students}, "spread_s": 0}]
    }
    """
}

// Returns a report's main figures, and each host's peak.
fn figures_of(day: Str, policy: Str) -> Text {
  write_file("day.json", day)
  lines = words_by_line(run_command("day.json --policy {policy}").stdout)
  labels = ["started", "longest", "done", "wasted", "mean"]
  figures = lines.filter(line => line.cut_last(' ') is (label, _) and labels.has(label))
  peaks = lines.filter(line => line.starts_with("peak on")).filter_map(line => line.words().last())
  "{figures.join("; ")}; peaks {peaks.join(" ")}"
}

test "hosts that are too small for a course don't slow its class down" with scenarios {
  with_tool(() => {
    day = class_day("data-science", 20, [12000, 3000, 3000, 3000])
    expect figures_of(day, each("timetable", "adapt"))
      == "started 20; longest 0.2; mean 0.2; done 148.0; wasted 0.0; mean 3,458; peaks 5,300 0 0 0"
  })
}

test "a host prepares as many as it could hold finished, to the megabyte" with scenarios {
  with_tool(() => {
    day = class_day("data-science", 20, [12000, 3500, 3400, 3399])
    expect figures_of(day, each("timetable", "adapt"))
      == "started 20; longest 0.2; mean 0.2; done 264.0; wasted 0.0; mean 7,389; "
        + "peaks 5,000 3,500 3,400 0"
  })
}

test "what no host could finish isn't begun" with scenarios {
  with_tool(() => {
    expect figures_of(class_day("data-science", 10, [3000, 3000]), each("timetable", "adapt"))
      == "started 0; longest -; mean -; done 0.0; wasted 0.0; mean 0; peaks 0 0"
  })
}

test "a small host prepares for a large course if it can trade what it builds" with scenarios {
  with_tool(() => {
    expect figures_of(class_day("data-science", 20, [12000, 3000, 3000, 3000]), "trade")
      == "started 20; longest 0.2; mean 0.2; done 187.0; wasted 39.0; mean 3,935; "
        + "peaks 5,300 1,300 1,300 1,300"
  })
}

test "a small host prepares its share of a small course" with scenarios {
  with_tool(() => {
    expect figures_of(class_day("loops", 30, [12000, 3000]), each("timetable", "adapt"))
      == "started 30; longest 0.2; mean 0.2; done 157.0; wasted 0.0; mean 3,455; peaks 2,320 2,320"
  })
}

// Adds an outage of 10 s on the second host.
fn with_outage(day: Str, kind: Str, at_s: Int) -> Text {
  outage = "\{\"host\": \"birch\", \"kind\": \"{kind}\", \"at_s\": {at_s}, \"for_s\": 10}"
  day.replace(`"arrivals"`, "\"outages\": [{outage}], \"arrivals\"")
}

// Gives sandboxes and layers a size of 0.
fn weightless(day: Str) -> Text {
  var changed = day.replace(`"sandbox_mb": 100`, `"sandbox_mb": 0`)
  for mb in [500, 300, 250, 20, 2500, 150] {
    changed = changed.replace("\"mb\": {mb},", `"mb": 0,`)
  }

  changed
}

test "a short outage doesn't spoil a class five minutes later" with scenarios {
  with_tool(() => {
    day = class_day("loops", 140, [20000, 20000]).replace(`, "spread_s": 0`, "")
    figures = figures_of(with_outage(day, "crash", 293), each("timetable", "adapt", "trade"))
    expect figures.starts_with("started 140;")
    expect figures.contains("; mean 0.") or figures.contains("; mean 1.")
  })
}

test "a host that's back from a crash takes a share of a class that would be late" with scenarios {
  with_tool(() => {
    day = with_outage(weightless(class_day("loops", 100, [1000, 1000])), "crash", 315)
    expect figures_of(day, each("timetable", "adapt"))
      == "started 100; longest 0.2; mean 0.2; done 472.4; wasted 14.4; mean 0; peaks 0 0"
  })
}

test "so does one that was cut off, and no work is lost" with scenarios {
  with_tool(() => {
    day = with_outage(weightless(class_day("loops", 100, [1000, 1000])), "cut_off", 330)
    expect figures_of(day, each("timetable", "adapt"))
      == "started 100; longest 0.2; mean 0.2; done 458.0; wasted 0.0; mean 0; peaks 0 0"
  })
}

test "a class that will be finished in time stays where it is" with scenarios {
  with_tool(() => {
    day = with_outage(class_day("loops", 30, [20000, 20000]), "crash", 293)
    expect figures_of(day, each("timetable", "adapt"))
      == "started 30; longest 0.2; mean 0.2; done 143.0; wasted 0.0; mean 2,847; peaks 3,820 0"
  })
}

// Returns a day with the layers of morning.json. `rest` is the file's fields after its hosts.
fn day_of(hosts_mb: [Int], rest: Str) -> Text {
  (start, _) = class_day("web", 0, hosts_mb).cut_text(`"timetable"`)
  "{start}{rest}}"
}

fn run_on(day: Str, options: Str) -> CommandResult {
  write_file("day.json", day)
  run_command("day.json {options}")
}

const two_classes = """
  "timetable": [
    \{"course": "web", "start_s": 600, "booked": 90, "length_s": 2700},
    \{"course": "data-science", "start_s": 900, "booked": 20, "length_s": 2400}
  ],
  "arrivals": [
    \{"course": "web", "at_s": 600, "students": 90, "spread_s": 0, "stay_s": 2700},
    \{"course": "data-science", "at_s": 900, "students": 20, "spread_s": 0, "stay_s": 2400}
  ]
  """

test "--seats prints the plan" with scenarios {
  with_tool(() => {
    stdout = """
      web at 600.0: 90 of 90 seated
        ash 51, from 396.5
        birch 39, from 438.5
      data-science at 900.0: 20 of 20 seated
        cedar 20, from 742.0

      """

    expect run_on(day_of([6000, 6000, 6000], two_classes), "--seats")
      == CommandResult { exit_code: 0, stdout }
  })
}

test "--seats lists lessons in the order placed, whatever the other options" with scenarios {
  with_tool(() => {
    day = day_of([20000], """
      "timetable": [
        \{"course": "web", "start_s": 700, "booked": 10},
        \{"course": "loops", "start_s": 600, "booked": 20},
        \{"course": "web", "start_s": 600, "booked": 30},
        \{"course": "data-science", "start_s": 640, "booked": 0},
        \{"course": "loops", "start_s": 720, "booked": 2},
        \{"course": "data-science", "start_s": 740, "booked": 10},
        \{"course": "blank", "start_s": 650, "booked": 3}
      ]
      """)

    blank = `"layers": [{"name": "blank", "mb": 0, "download_s": 0, "setup_s": 0},`
    stdout = """
      loops at 600.0: 20 of 20 seated
        ash 20, from 490.0
      web at 600.0: 30 of 30 seated
        ash 30, from 370.0
      data-science at 640.0: 0 of 0 seated
      blank at 650.0: 3 of 3 seated
        ash 3, from 640.0
      web at 700.0: 10 of 10 seated
        ash 10, from 640.0
      loops at 720.0: 2 of 2 seated
        ash 2, from 617.4
      data-science at 740.0: 10 of 10 seated
        ash 10, from 267.0

      """

    expect run_on(day.replace(`"layers": [`, blank), "--seats --policy cold --trace")
      == CommandResult { exit_code: 0, stdout }
  })
}

test "--seats exits with 1 if a seat has no place" with scenarios {
  with_tool(() => {
    day = day_of([1820, 2820], """
      "timetable": [
        \{"course": "loops", "start_s": 50, "booked": 15, "length_s": 100},
        \{"course": "data-science", "start_s": 300, "booked": 4},
        \{"course": "loops", "start_s": 600, "booked": 30, "length_s": 300},
        \{"course": "loops", "start_s": 1007, "booked": 30, "length_s": 300}
      ],
      "timing": \{"grace_s": 40}
      """)

    stdout = """
      loops at 50.0: 12 of 15 seated
        ash 6, from 0.2
        birch 6, from 0.2
      data-science at 300.0: 0 of 4 seated
      loops at 600.0: 30 of 30 seated
        birch 20, from 490.0
        ash 10, from 533.0
      loops at 1007.0: 20 of 30 seated
        ash 10, from 940.0
        birch 10, from 940.0

      """

    expect run_on(day, "--seats") == CommandResult { exit_code: 1, stdout }
  })
}

test "--seats prints nothing for a bad file or an empty timetable" with scenarios {
  with_tool(() => {
    long = `"timetable": [{"course": "loops", "start_s": 600, "booked": 10, "length_s": 604801}]`
    CommandResult { exit_code, stdout, stderr, .. } = run_on(day_of([6000], long), "--seats")
    expect exit_code == 2 and stdout == "" and stderr.contains("length_s")
    expect run_on(day_of([6000], `"timetable": []`), "--seats") == CommandResult { exit_code: 0 }
  })
}

test "under seating, two classes that both fit are both ready" with scenarios {
  with_tool(() => {
    day = day_of([6000, 6000, 6000], two_classes)
    expect figures_of(day, "seating")
      == "started 110; longest 0.2; mean 0.2; done 493.0; wasted 0.0; mean 13,527; "
        + "peaks 6,000 4,800 5,300"
    expect figures_of(day, "trade")
      == "started 90; longest 0.2; mean 0.2; done 455.0; wasted 95.0; mean 10,900; "
        + "peaks 4,900 4,900 4,800"
  })
}

test "under seating, a large class is begun as early as it needs" with scenarios {
  with_tool(() => {
    day = class_day("loops", 300, [40000, 40000]).replace("_s\": 600", "_s\": 1000")
    expect figures_of(day, "seating")
      == "started 300; longest 0.2; mean 0.2; done 1318.0; wasted 0.0; mean 28,101; "
        + "peaks 23,420 8,220"
  })
}

test "under seating, students sit where their own lesson's space is held" with scenarios {
  with_tool(() => {
    day = day_of([1820, 2820], """
      "timetable": [
        \{"course": "loops", "start_s": 600, "booked": 20, "length_s": 300},
        \{"course": "loops", "start_s": 615, "booked": 10, "length_s": 3000},
        \{"course": "web", "start_s": 1200, "booked": 19}
      ],
      "arrivals": [
        \{"course": "loops", "at_s": 600, "students": 20, "spread_s": 0, "stay_s": 300},
        \{"course": "loops", "at_s": 615, "students": 10, "spread_s": 0, "stay_s": 3000},
        \{"course": "web", "at_s": 1200, "students": 19, "spread_s": 0, "stay_s": 600}
      ]
      """)

    expect figures_of(day, "seating")
      == "started 49; longest 0.2; mean 0.2; done 238.5; wasted 0.0; mean 2,395; peaks 1,820 2,820"
  })
}

test "under seating, a silent host's seats are prepared as under trade" with scenarios {
  with_tool(() => {
    crash = `"outages": [{"host": "ash", "kind": "crash", "at_s": 100, "for_s": 3000}], "arrivals"`
    day = class_day("loops", 40, [6000, 6000, 6000]).replace("_s\": 600", "_s\": 900")
    expect figures_of(day.replace(`"arrivals"`, crash), each("trade", "seating"))
      == "started 40; longest 0.2; mean 0.2; done 200.0; wasted 0.0; mean 3,364; peaks 0 2,820 2,820"
  })
}

// Returns a day with these hosts, on which layers are kept for 60 s. Each visit is one student's
// course, `at_s` and `stay_s`.
fn keeping_day(hosts_mb: [Int], visits: [(Str, Int, Int)], rest: Str = "") -> Text {
  crowds = visits.map(((course, at_s, stay_s)) => """
    \{"course": "{course}", "at_s": {at_s}, "students": 1, "spread_s": 0, "stay_s": {stay_s}}
    """)

  day_of(hosts_mb, """
    {rest} "timing": \{"keep_s": 60}, "arrivals": [{crowds.join(", ")}]
    """)
}

// Returns the lines of a report that have a figure other than 0, one after another.
fn report_of(day: Str, policy: Str = "cold") -> Text {
  CommandResult { exit_code, stdout, stderr, .. } = run_on(day, "--policy {policy}")
  expect exit_code == 0 and stderr == ""
  blanks = ["0", "0.0", "-", policy]
  words_by_line(stdout)
    .filter(line => line.words().last() is some(last) and not blanks.has(last))
    .join("; ")
}

test "a student who comes soon after another doesn't wait for their downloads" with scenarios {
  with_tool(() => {
    visits = [("data-science", 10, 100), ("data-science", 140, 100)]
    expect report_of(keeping_day([8000], visits))
      == "pressed Run 2; started 2; median 4.7; 95th percentile 62.7; longest 62.7; mean 33.7; "
        + "mean for data-science 33.7; done 67.0; used 67.0; mean 3,245; peak, of 8,000 3,400; "
        + "peak on ash, of 8,000 3,400"
  })
}

test "each layer is kept from its own last sandbox" with scenarios {
  with_tool(() => {
    visits = [("data-science", 10, 100), ("loops", 140, 40), ("data-science", 220, 100)]
    expect report_of(keeping_day([8000], visits))
      == "pressed Run 3; started 3; median 49.7; 95th percentile 62.7; longest 62.7; mean 39.3; "
        + "mean for loops 5.5; mean for data-science 56.2; done 117.3; used 117.3; mean 2,893; "
        + "peak, of 8,000 3,420; peak on ash, of 8,000 3,420"
  })
}

test "a partial download isn't kept, and a kept one is used if anyone ever runs on it"
    with scenarios {
  with_tool(() => {
    visits = [("data-science", 10, 30), ("data-science", 60, 100), ("web", 180, 8)]
    expect report_of(keeping_day([8000], visits))
      == "pressed Run 3; started 1; gave up 2; median 49.7; 95th percentile 49.7; longest 49.7; "
        + "mean 49.7; mean for data-science 49.7; done 87.5; used 62.5; wasted 25.0; "
        + "claimed, never entered 25.0; mean 2,967; peak, of 8,000 3,800; "
        + "peak on ash, of 8,000 3,800"
  })
}

test "a student goes to the host that kept their layers, even if it was cut off" with scenarios {
  with_tool(() => {
    cut_off = `"outages": [{"host": "birch", "kind": "cut_off", "at_s": 115, "for_s": 15}],`
    visits = [("web", 10, 100), ("data-science", 10, 100), ("data-science", 140, 100)]
    expect report_of(keeping_day([8000, 8000], visits, each("", cut_off)))
      == "pressed Run 3; started 3; median 18.7; 95th percentile 62.7; longest 62.7; mean 28.7; "
        + "mean for data-science 33.7; mean for web 18.7; done 85.5; used 85.5; mean 3,873; "
        + "peak, of 16,000 4,400; peak on ash, of 8,000 1,000; peak on birch, of 8,000 3,400"
  })
}

test "a crash loses the kept layers" with scenarios {
  with_tool(() => {
    crash = `"outages": [{"host": "birch", "kind": "crash", "at_s": 120, "for_s": 2}],`
    visits = [("web", 10, 100), ("data-science", 10, 100), ("data-science", 140, 100)]
    expect report_of(keeping_day([8000, 8000], visits, crash))
      == "pressed Run 3; started 3; median 54.7; 95th percentile 62.7; longest 62.7; mean 45.4; "
        + "mean for data-science 58.7; mean for web 18.7; done 135.5; used 135.5; mean 3,542; "
        + "peak, of 16,000 4,400; peak on ash, of 8,000 3,800; peak on birch, of 8,000 3,400"
  })
}

test "a share is built on kept layers, but the seating plan doesn't count on them" with scenarios {
  with_tool(() => {
    day = day_of([8000], """
      "timing": \{"keep_s": 200},
      "timetable": [
        \{"course": "web", "start_s": 100, "booked": 2, "length_s": 100},
        \{"course": "web", "start_s": 400, "booked": 2, "length_s": 100}
      ],
      "arrivals": [
        \{"course": "web", "at_s": 100, "students": 2, "spread_s": 0, "stay_s": 100},
        \{"course": "web", "at_s": 400, "students": 2, "spread_s": 0, "stay_s": 100}
      ]
      """)

    expect report_of(day, "seating")
      == "pressed Run 4; started 4; median 0.2; 95th percentile 0.2; longest 0.2; mean 0.2; "
        + "mean for web 0.2; done 29.0; used 29.0; mean 882; peak, of 8,000 1,100; "
        + "peak on ash, of 8,000 1,100"
    expect run_on(day, "--seats").stdout
      == "web at 100.0: 2 of 2 seated\n  ash 2, from 68.0\n"
        + "web at 400.0: 2 of 2 seated\n  ash 2, from 368.0\n"
  })
}

test "a negative time to keep layers exits with 2" with scenarios {
  with_tool(() => {
    day = keeping_day([8000], [("data-science", 10, 100)]).replace(`"keep_s": 60`, `"keep_s": -1`)
    CommandResult { exit_code, stdout, stderr, .. } = run_on(day, "")
    expect exit_code == 2 and stdout == "" and stderr.contains("604800")
  })
}

// Returns a day on which everyone who's booked comes on the dot. Each lesson is its course,
// `start_s` and `booked`.
fn booked_day(hosts_mb: [Int], lessons: [(Str, Int, Int)], timing: Str = "") -> Text {
  timetable = lessons.map(((course, start_s, booked)) => """
    \{"course": "{course}", "start_s": {start_s}, "booked": {booked}}
    """)

  crowds = lessons.map(((course, start_s, booked)) => """
    \{"course": "{course}", "at_s": {start_s}, "students": {booked}, "spread_s": 0}
    """)

  day_of(hosts_mb, """
    "timing": \{{timing}}, "timetable": [{timetable.join(", ")}], "arrivals": [{crowds.join(", ")}]
    """)
}

test "a full host passes on what it can't finish, and then finishes the rest" with scenarios {
  with_tool(() => {
    expect figures_of(booked_day([12000, 3500], [("data-science", 600, 30)]), "trade")
      .starts_with("started 30; longest 0.2; mean 0.2; done 251.0; wasted 0.0;")
  })
}

// The small host's downloads are wasted, since no student fits there. None of its setup is.
test "a full host passes on one class's sandboxes before it begins the next's" with scenarios {
  with_tool(() => {
    day = booked_day([12000, 1500], [("data-science", 600, 30), ("data-science", 840, 20)])
    expect figures_of(day, "trade")
      .starts_with("started 50; longest 0.6; mean 0.2; done 296.0; wasted 13.0;")
  })
}

test "a host that keeps no spares still passes its sandboxes on" with scenarios {
  with_tool(() => {
    day = booked_day([12000, 3000, 3000, 3000], [("data-science", 600, 20)], `"linger_s": 0`)
    expect figures_of(day, "trade")
      .starts_with("started 20; longest 0.2; mean 0.2; done 187.0; wasted 39.0;")
  })
}

test "a move that's as slow as the setup it saves is made while the builder is busy"
    with scenarios {
  with_tool(() => {
    fleet = [12000, 3000, 3000, 3000]
    slow = booked_day(fleet, [("data-science", 600, 20)], "\"move_s\": {each("3.9", "4")}")
    expect report_of(slow, "trade")
      == "pressed Run 20; started 20; median 0.2; 95th percentile 0.2; longest 0.2; mean 0.2; "
        + "mean for data-science 0.2; done 187.0; used 148.0; wasted 39.0; never claimed 39.0; "
        + "sandboxes moved (count) 15; mean 3,931; peak, of 21,000 7,700; "
        + "peak on ash, of 12,000 5,300; peak on birch, of 3,000 1,300; "
        + "peak on cedar, of 3,000 1,300; peak on elm, of 3,000 1,300"
  })
}

test "so is the usual move, when the lower layers are quick" with scenarios {
  with_tool(() => {
    day = booked_day([12000, 3000, 3000, 3000], [("data-science", 600, 20)])
      .replace(`"setup_s": 1}`, `"setup_s": 0.2}`)
      .replace(`"setup_s": 3}`, `"setup_s": 0.8}`)
    expect report_of(day, "trade")
      == "pressed Run 20; started 20; median 0.2; 95th percentile 0.2; longest 0.2; mean 0.2; "
        + "mean for data-science 0.2; done 127.0; used 88.0; wasted 39.0; never claimed 39.0; "
        + "sandboxes moved (count) 15; mean 3,935; peak, of 21,000 7,700; "
        + "peak on ash, of 12,000 5,300; peak on birch, of 3,000 1,300; "
        + "peak on cedar, of 3,000 1,300; peak on elm, of 3,000 1,300"
  })
}

test "a later lesson doesn't make an earlier class late" with scenarios {
  with_tool(() => {
    lessons = [("web", 600, 60), ("data-science", 620, 1)]
    day = booked_day([12000], each(copy lessons[..], lessons.reversed()))
    expect report_of(day, each("timetable", "adapt", "trade"))
      == "pressed Run 61; started 61; median 0.2; 95th percentile 0.2; longest 0.2; mean 0.2; "
        + "mean for data-science 0.2; mean for web 0.2; done 279.5; used 279.5; mean 6,684; "
        + "peak, of 12,000 9,800; peak on ash, of 12,000 9,800"
  })
}

test "where there isn't time for both, the later lesson waits" with scenarios {
  with_tool(() => {
    day = booked_day([12000], [("web", 600, 60), ("data-science", 610, 1)])
    expect report_of(day, each("timetable", "adapt", "trade"))
      == "pressed Run 61; started 61; median 0.2; 95th percentile 0.2; longest 9.1; mean 0.3; "
        + "mean for data-science 9.1; mean for web 0.2; done 279.5; used 279.5; mean 6,735; "
        + "peak, of 12,000 9,800; peak on ash, of 12,000 9,800"
  })
}

test "a week with two lessons and a crash is quick, and has the same trace" with scenarios {
  with_tool(() => {
    day = booked_day(
      List.filled(4, 16000),
      [("web", 32400, 1), ("web", 378000, 1)],
      `"keep_s": 86400`,
    )
    crash =
      `"outages": [{"host": "birch", "kind": "crash", "at_s": 200000, "for_s": 600}], "arrivals"`
    lines =
      words_by_line(run_on(day.replace(`"arrivals"`, crash), "--policy timetable --trace").stdout)
    story = """
      Policy timetable
      32100.5 ash/0.0 is begun for node
      32340.5 ash/0.0 is specialized for web
      32400.0 student 0 presses Run for web
      32400.0 student 0 is sent to ash, with 0.0 s to go
      32400.1 ash/0.0 is claimed for student 0
      32400.2 student 0 starts in ash/0.0
      33000.0 student 0 leaves
      33000.1 ash/0.0 is destroyed
      200000.0 birch crashes
      200004.3 the desk gives up on birch
      377700.5 ash/0.1 is begun for node
      377940.5 ash/0.1 is specialized for web
      378000.0 student 1 presses Run for web
      378000.0 student 1 is sent to ash, with 0.0 s to go
      378000.1 ash/0.1 is claimed for student 1
      378000.2 student 1 starts in ash/0.1
      378600.0 student 1 leaves
      378600.1 ash/0.1 is destroyed
      """

    expect lines[..lines.find("") else 0] == words_by_line(story)
    expect ["done 37.0", "used 37.0", "mean 209", "peak, of 64,000 1,000"].all(
      line => lines.has(line)
    )
  })
}

// Birch has room for the lower layers of data-science, and not for the course.
test "a share evicts a sandbox that would only move to another host that can't finish it"
    with scenarios {
  with_tool(() => {
    day = booked_day([6000, 2000], [("web", 600, 20), ("data-science", 660, 10)])
    expect figures_of(day, "seating")
      .starts_with("started 30; longest 571.9; mean 130.4; done 225.0; wasted 45.0;")
  })
}
