// These tests run the real main on a simulated machine.
import json
import server/scenarios { CommandResult, run_command, write_file }
import ./files { DayFile, LayerJson, day_on, one_class, one_class_file }
import ./samples { words_by_line }

fn with_tool(scene: fn()) {
  scenarios.run(main, autostart: false, () => {
    write_file("class.json", one_class_file)
    scene()
  })
}

fn run_on(day: DayFile, options: Str) -> CommandResult {
  write_file("day.json", json.encode(day))
  run_command("day.json {options}")
}

// Returns the lines that a run prints, if it has no trouble.
fn lines_of(day: DayFile, options: Str) -> List<Text> {
  CommandResult { exit_code, stdout, stderr, .. } = run_on(day, options)
  expect exit_code == 0 and stderr == ""
  words_by_line(stdout)
}

// Returns the lines of a report that have a figure other than 0, one after another.
fn report_of(day: DayFile, policy: Str = "cold") -> Text {
  blanks = ["0", "0.0", "-", policy]
  lines_of(day, "--policy {policy}")
    .filter(line => line.words().last() is some(last) and not blanks.has(last))
    .join("; ")
}

// Returns the lines of a trace, without its heading or the report.
fn trace_of(day: DayFile, policy: Str) -> List<Text> {
  lines = lines_of(day, "--policy {policy} --trace")
  expect lines[0] == "Policy {policy}"
  copy lines[1..lines.find("") else panic("a blank line comes before the report")]
}

const cold_report = """
  Students                   cold
    pressed Run                 4
    started                     4
    gave up                     0
    interruptions               0
    restarts                    0
    lost claims                 0

  Startup wait (s)           cold
    median                   16.7
    95th percentile          20.2
    longest                  20.2
    mean                     18.4
    mean for loops           18.4
    mean to restart             -

  Preparation (s)            cold
    done                     40.0
    used                     40.0
    wasted                    0.0
      never claimed           0.0
      undone to specialize    0.0
      claimed, never entered  0.0
      lost in a crash         0.0
      lost in a move          0.0
    sandboxes moved (count)     0

  Memory (MB)                cold
    mean                      236
    peak, of 2,000          1,440
    peak on ash, of 1,000     720
    peak on elm, of 1,000     720
  """

test "the report for one class" with scenarios {
  with_tool(() => {
    CommandResult { exit_code, stdout, stderr, .. } = run_command("class.json --policy cold")
    expect exit_code == 0 and stderr == ""
    expect words_by_line(stdout) == words_by_line(cold_report)
  })
}

test "a file that's missing or wrong exits with 2" with scenarios {
  with_tool(() => {
    expect run_command("x")
      == CommandResult { exit_code: 2, stderr: "warm: \"x\": no such file or folder\n" }

    write_file("empty.json", `{"sandbox_mb": 1, "layers": [], "hosts": []}`)
    expect run_command("empty.json")
      == CommandResult { exit_code: 2, stderr: "warm: empty.json: there are no hosts\n" }

    expect run_command("class.json --policy hot").exit_code == 2
    expect run_command("").exit_code == 2
    expect run_command("--help").stdout.contains("usage")
  })
}

test "a course that isn't a layer exits with 2" with scenarios {
  with_tool(() => {
    CommandResult { exit_code, stdout, stderr, .. } =
      run_on(day_on([2000]).crowd("cobol", 10, 1), "")
    expect exit_code == 2 and stdout == "" and stderr.contains("cobol")
  })
}

test "a trace follows a sandbox from its start to its end" with scenarios {
  with_tool(() => {
    lines = words_by_line(run_command("class.json --policy trade --trace").stdout)
    expect lines[0] == "Policy trade"
    expect lines.has("300.0 student 0 is sent to ash, with 0.0 s to go")
    expect lines.filter(line => line.contains("elm/0.0")).first()
      == "0.5 elm/0.0 is begun for python"
    for step in ["specialized for loops", "claimed for student", "destroyed"] {
      expect lines.count(line => line.contains("ash/0.0 is {step}")) == 1
    }
  })
}

test "a trace tells of a crash and what follows it" with scenarios {
  with_tool(() => {
    lines = lines_of(one_class().outage("ash", "crash", 330, 60), "--policy cold --trace")
    expect lines.has("330.0 ash crashes") and lines.has("334.3 the desk gives up on ash")
    expect lines.has("334.3 student 0 is interrupted")
    expect lines.has("334.3 student 0 is sent to elm, with 3.5 s to go")
  })
}

test "a trace tells of a student who leaves before their crash is noticed" with scenarios {
  with_tool(() => {
    lines = lines_of(one_class().outage("ash", "crash", 358, 60), "--policy cold --trace")
    expect lines.has("360.0 student 0 has had no sandbox since a crash")
    expect lines.has("interruptions 2") and lines.has("restarts 0")
  })
}

test "without --policy, every policy has a column" with scenarios {
  with_tool(() => {
    lines = words_by_line(run_command("class.json").stdout)
    expect lines[0] == "Students cold timetable adapt trade seating"
    expect lines.has("median 16.7 0.2 0.2 0.2 0.2") and lines.has("wasted 0.0 7.0 7.0 7.0 7.0")
  })
}

test "the seed decides when students arrive, and every policy gets the same ones" with scenarios {
  with_tool(() => {
    var day = one_class()
    day.arrivals[0].spread_s = 60
    first = arrivals_in(day, "--policy cold")
    expect first.size == 4 and arrivals_in(day, "--policy trade --seed 1") == first
    expect arrivals_in(day, "--policy cold --seed 2") != first
  })
}

fn arrivals_in(day: DayFile, options: Str) -> List<Text> {
  lines_of(day, "{options} --trace").filter(line => line.contains("presses"))
}

// Crashes, lost claims and walk-ins

test "a student whose host crashes starts again on another" with scenarios {
  with_tool(() => {
    day = day_on([2000, 2000]).crowd("web", 10, 1, stay_s: 100).outage("ash", "crash", 60, 3600)
    story = """
      10.0 student 0 presses Run for web
      10.0 student 0 is sent to ash, with 18.5 s to go
      10.1 ash/0.0 is claimed for student 0
      28.7 student 0 starts in ash/0.0
      60.0 ash crashes
      60.0 ash/0.0 is destroyed
      64.3 the desk gives up on ash
      64.3 student 0 is interrupted
      64.3 student 0 is sent to birch, with 18.5 s to go
      64.4 birch/0.0 is claimed for student 0
      83.0 student 0 starts in birch/0.0
      110.0 student 0 leaves
      110.1 birch/0.0 is destroyed
      """

    expect trace_of(day, "cold") == words_by_line(story)
    expect report_of(day)
      == "pressed Run 1; started 1; interruptions 1; restarts 1; median 18.7; "
        + "95th percentile 18.7; longest 18.7; mean 18.7; mean for web 18.7; mean to restart 24.0; "
        + "done 37.0; used 37.0; mean 829; peak, of 4,000 1,000; peak on ash, of 2,000 1,000; "
        + "peak on birch, of 2,000 1,000"
  })
}

test "a claim that's lost is counted, and sent again" with scenarios {
  with_tool(() => {
    day = day_on([2000, 2000]).crowd("web", 10, 1, stay_s: 100).outage("ash", "cut_off", 10, 0.5)
    expect report_of(day)
      == "pressed Run 1; started 1; lost claims 2; median 19.1; 95th percentile 19.1; "
        + "longest 19.1; mean 19.1; mean for web 19.1; done 18.5; used 18.5; mean 864; "
        + "peak, of 4,000 1,000; peak on ash, of 2,000 1,000"
  })
}

test "a student waits for room, and one who fits nowhere gives up" with scenarios {
  with_tool(() => {
    day = day_on([1000])
      .crowd("web", 10, 1, stay_s: 50)
      .crowd("data-science", 15, 1, stay_s: 30)
      .crowd("web", 20, 1, stay_s: 100)

    story = """
      10.0 student 0 presses Run for web
      10.0 student 0 is sent to ash, with 18.5 s to go
      10.1 ash/0.0 is claimed for student 0
      15.0 student 1 presses Run for data-science
      20.0 student 2 presses Run for web
      28.7 student 0 starts in ash/0.0
      45.0 student 1 leaves
      60.0 student 0 leaves
      60.1 ash/0.0 is destroyed
      60.2 student 2 is sent to ash, with 18.5 s to go
      60.3 ash/0.1 is claimed for student 2
      78.9 student 2 starts in ash/0.1
      120.0 student 2 leaves
      120.1 ash/0.1 is destroyed
      """

    expect trace_of(day, "cold") == words_by_line(story)
    expect report_of(day)
      == "pressed Run 3; started 2; gave up 1; median 18.7; 95th percentile 58.9; longest 58.9; "
        + "mean 38.8; mean for web 38.8; done 37.0; used 37.0; mean 876; peak, of 1,000 1,000; "
        + "peak on ash, of 1,000 1,000"
  })
}

test "under adapt, one walk-in shortens the next one's wait" with scenarios {
  with_tool(() => {
    day = day_on([2000]).crowd("web", 10, 1, stay_s: 100).crowd("web", 40, 1, stay_s: 100)
    lines = lines_of(day, "--policy timetable --policy adapt")
    expect lines[0] == "Students timetable adapt" and lines.has("mean 11.2 10.3")
    expect report_of(day, "timetable")
      == "pressed Run 2; started 2; median 3.7; 95th percentile 18.7; longest 18.7; mean 11.2; "
        + "mean for web 11.2; done 22.0; used 22.0; mean 943; peak, of 2,000 1,100; "
        + "peak on ash, of 2,000 1,100"
    expect report_of(day, "adapt")
      == "pressed Run 2; started 2; median 1.8; 95th percentile 18.7; longest 18.7; mean 10.3; "
        + "mean for web 10.3; done 25.5; used 22.0; wasted 3.5; never claimed 3.5; mean 1,066; "
        + "peak, of 2,000 1,200; peak on ash, of 2,000 1,200"
  })
}

test "a walk-in takes a missed lesson's sandbox, which changes course" with scenarios {
  with_tool(() => {
    day = day_on([4000]).lesson("loops", 100, 1).crowd("data-science", 170, 1, stay_s: 100)
    story = """
      0.5 ash/0.0 is begun for python
      40.5 ash/0.0 is specialized for loops
      170.0 student 0 presses Run for data-science
      170.0 student 0 is sent to ash, with 45.5 s to go
      170.1 ash/0.0 is claimed for student 0
      215.7 student 0 starts in ash/0.0
      270.0 student 0 leaves
      270.1 ash/0.0 is destroyed
      """

    expect trace_of(day, "timetable") == words_by_line(story)
    expect report_of(day, "timetable")
      == "pressed Run 1; started 1; median 45.7; 95th percentile 45.7; longest 45.7; mean 45.7; "
        + "mean for data-science 45.7; done 63.8; used 62.5; wasted 1.3; never claimed 1.0; "
        + "undone to specialize 0.3; mean 1,799; peak, of 4,000 3,400; peak on ash, of 4,000 3,400"
  })
}

// The limit for a course

test "hosts that are too small for a course don't slow its class down" with scenarios {
  with_tool(() => {
    day = day_on([12000, 3000, 3000, 3000]).class("data-science", 600, 20)
    expect report_of(day, each("timetable", "adapt"))
      == "pressed Run 20; started 20; median 0.2; 95th percentile 0.2; longest 0.2; mean 0.2; "
        + "mean for data-science 0.2; done 148.0; used 148.0; mean 3,458; peak, of 21,000 5,300; "
        + "peak on ash, of 12,000 5,300"
  })
}

test "a host prepares as many as it could hold finished, to the megabyte" with scenarios {
  with_tool(() => {
    day = day_on([12000, 3500, 3400, 3399]).class("data-science", 600, 20)
    expect report_of(day, each("timetable", "adapt"))
      == "pressed Run 20; started 20; median 0.2; 95th percentile 0.2; longest 0.2; mean 0.2; "
        + "mean for data-science 0.2; done 264.0; used 264.0; mean 7,389; peak, of 22,299 11,900; "
        + "peak on ash, of 12,000 5,000; peak on birch, of 3,500 3,500; "
        + "peak on cedar, of 3,400 3,400"
  })
}

test "what no host could finish isn't begun" with scenarios {
  with_tool(() => {
    day = day_on([3000, 3000]).class("data-science", 600, 10)
    expect report_of(day, each("timetable", "adapt")) == "pressed Run 10; gave up 10"
  })
}

test "a small host prepares for a large course if it can trade what it builds" with scenarios {
  with_tool(() => {
    day = day_on([12000, 3000, 3000, 3000]).class("data-science", 600, 20)
    expect report_of(day, "trade")
      == "pressed Run 20; started 20; median 0.2; 95th percentile 0.2; longest 0.2; mean 0.2; "
        + "mean for data-science 0.2; done 187.0; used 148.0; wasted 39.0; never claimed 39.0; "
        + "sandboxes moved (count) 15; mean 3,935; peak, of 21,000 7,700; "
        + "peak on ash, of 12,000 5,300; peak on birch, of 3,000 1,300; "
        + "peak on cedar, of 3,000 1,300; peak on elm, of 3,000 1,300"
  })
}

test "a small host prepares its part of a small course" with scenarios {
  with_tool(() => {
    day = day_on([12000, 3000]).class("loops", 600, 30)
    expect report_of(day, each("timetable", "adapt"))
      == "pressed Run 30; started 30; median 0.2; 95th percentile 0.2; longest 0.2; mean 0.2; "
        + "mean for loops 0.2; done 157.0; used 157.0; mean 3,455; peak, of 15,000 4,640; "
        + "peak on ash, of 12,000 2,320; peak on birch, of 3,000 2,320"
  })
}

// A host that comes back

test "a short outage doesn't spoil a class five minutes later" with scenarios {
  with_tool(() => {
    var day = day_on([20000, 20000]).class("loops", 600, 140).outage("birch", "crash", 293, 10)
    day.arrivals[0].spread_s = none
    figures = report_of(day, each("timetable", "adapt", "trade"))
    expect figures.starts_with("pressed Run 140; started 140;")
    expect figures.contains("; mean 0.") or figures.contains("; mean 1.")
  })
}

test "a host that's back from a crash takes part of a class that would be late" with scenarios {
  with_tool(() => {
    day = day_on([1000, 1000])
      .weightless()
      .class("loops", 600, 100)
      .outage("birch", "crash", 315, 10)
    expect report_of(day, each("timetable", "adapt"))
      == "pressed Run 100; started 100; median 0.2; 95th percentile 0.2; longest 0.2; mean 0.2; "
        + "mean for loops 0.2; done 472.4; used 458.0; wasted 14.4; lost in a crash 14.4"
  })
}

test "so does one that was cut off, and no work is lost" with scenarios {
  with_tool(() => {
    day = day_on([1000, 1000])
      .weightless()
      .class("loops", 600, 100)
      .outage("birch", "cut_off", 330, 10)
    expect report_of(day, each("timetable", "adapt"))
      == "pressed Run 100; started 100; median 0.2; 95th percentile 0.2; longest 0.2; mean 0.2; "
        + "mean for loops 0.2; done 458.0; used 458.0"
  })
}

test "a class that will be finished in time stays where it is" with scenarios {
  with_tool(() => {
    day = day_on([20000, 20000]).class("loops", 600, 30).outage("birch", "crash", 293, 10)
    expect report_of(day, each("timetable", "adapt"))
      == "pressed Run 30; started 30; median 0.2; 95th percentile 0.2; longest 0.2; mean 0.2; "
        + "mean for loops 0.2; done 143.0; used 143.0; mean 2,847; peak, of 40,000 3,820; "
        + "peak on ash, of 20,000 3,820"
  })
}

// The seating plan

fn two_classes() -> DayFile {
  day_on([6000, 6000, 6000]).class("web", 600, 90, 2700).class("data-science", 900, 20, 2400)
}

test "--seats prints the plan" with scenarios {
  with_tool(() => {
    stdout = """
      web at 600.0: 90 of 90 seated
        ash 51, from 396.5
        birch 39, from 438.5
      data-science at 900.0: 20 of 20 seated
        cedar 20, from 742.0

      """

    expect run_on(two_classes(), "--seats") == CommandResult { exit_code: 0, stdout }
  })
}

test "--seats lists lessons in the order placed, whatever the other options" with scenarios {
  with_tool(() => {
    var day = day_on([20000])
      .lesson("web", 700, 10)
      .lesson("loops", 600, 20)
      .lesson("web", 600, 30)
      .lesson("data-science", 640, 0)
      .lesson("loops", 720, 2)
      .lesson("data-science", 740, 10)
      .lesson("blank", 650, 3)

    day.layers.insert(0, LayerJson { name: "blank", mb: 0, download_s: 0, setup_s: 0 })
    stdout = """
      loops at 600.0: 20 of 20 seated
        ash 20, from 490.0
      web at 600.0: 30 of 30 seated
        ash 30, from 370.0
      data-science at 640.0: 0 of 0 seated
      blank at 650.0: 3 of 3 seated
        ash 3, from 640.0
      web at 700.0: 10 of 10 seated
        ash 10, from 640.0
      loops at 720.0: 2 of 2 seated
        ash 2, from 617.4
      data-science at 740.0: 10 of 10 seated
        ash 10, from 267.0

      """

    expect run_on(day, "--seats --policy cold --trace") == CommandResult { exit_code: 0, stdout }
  })
}

test "--seats exits with 1 if a seat has no place" with scenarios {
  with_tool(() => {
    day = day_on([1820, 2820])
      .lesson("loops", 50, 15, length_s: 100)
      .lesson("data-science", 300, 4)
      .lesson("loops", 600, 30, length_s: 300)
      .lesson("loops", 1007, 30, length_s: 300)
      .timed("grace_s", 40)

    stdout = """
      loops at 50.0: 12 of 15 seated
        ash 6, from 0.2
        birch 6, from 0.2
      data-science at 300.0: 0 of 4 seated
      loops at 600.0: 30 of 30 seated
        birch 20, from 490.0
        ash 10, from 533.0
      loops at 1007.0: 20 of 30 seated
        ash 10, from 940.0
        birch 10, from 940.0

      """

    expect run_on(day, "--seats") == CommandResult { exit_code: 1, stdout }
  })
}

test "--seats prints nothing for a bad file or an empty timetable" with scenarios {
  with_tool(() => {
    long = day_on([6000]).lesson("loops", 600, 10, length_s: 604801)
    CommandResult { exit_code, stdout, stderr, .. } = run_on(long, "--seats")
    expect exit_code == 2 and stdout == "" and stderr.contains("length_s")
    expect run_on(day_on([6000]), "--seats") == CommandResult { exit_code: 0 }
  })
}

test "under seating, two classes that both fit are both ready" with scenarios {
  with_tool(() => {
    expect report_of(two_classes(), "seating")
      == "pressed Run 110; started 110; median 0.2; 95th percentile 0.2; longest 0.2; mean 0.2; "
        + "mean for data-science 0.2; mean for web 0.2; done 493.0; used 493.0; mean 13,527; "
        + "peak, of 18,000 16,100; peak on ash, of 6,000 6,000; peak on birch, of 6,000 4,800; "
        + "peak on cedar, of 6,000 5,300"
    expect report_of(two_classes(), "trade")
      == "pressed Run 110; started 90; gave up 20; median 0.2; 95th percentile 0.2; longest 0.2; "
        + "mean 0.2; mean for web 0.2; done 455.0; used 360.0; wasted 95.0; never claimed 95.0; "
        + "mean 10,900; peak, of 18,000 14,600; peak on ash, of 6,000 4,900; "
        + "peak on birch, of 6,000 4,900; peak on cedar, of 6,000 4,800"
  })
}

test "under seating, a large class is begun as early as it needs" with scenarios {
  with_tool(() => {
    day = day_on([40000, 40000]).class("loops", 1000, 300)
    expect report_of(day, "seating")
      == "pressed Run 300; started 300; median 0.2; 95th percentile 0.2; longest 0.2; mean 0.2; "
        + "mean for loops 0.2; done 1318.0; used 1318.0; mean 28,101; peak, of 80,000 31,640; "
        + "peak on ash, of 40,000 23,420; peak on birch, of 40,000 8,220"
  })
}

test "under seating, students sit where their own lesson's space is held" with scenarios {
  with_tool(() => {
    day = day_on([1820, 2820])
      .class("loops", 600, 20, 300)
      .class("loops", 615, 10, 3000)
      .class("web", 1200, 19)
    expect report_of(day, "seating")
      == "pressed Run 49; started 49; median 0.2; 95th percentile 0.2; longest 0.2; mean 0.2; "
        + "mean for loops 0.2; mean for web 0.2; done 238.5; used 238.5; mean 2,395; "
        + "peak, of 4,640 4,640; peak on ash, of 1,820 1,820; peak on birch, of 2,820 2,820"
  })
}

test "under seating, a silent host's seats are prepared as under trade" with scenarios {
  with_tool(() => {
    day = day_on([6000, 6000, 6000]).class("loops", 900, 40).outage("ash", "crash", 100, 3000)
    expect report_of(day, each("trade", "seating"))
      == "pressed Run 40; started 40; median 0.2; 95th percentile 0.2; longest 0.2; mean 0.2; "
        + "mean for loops 0.2; done 200.0; used 200.0; mean 3,364; peak, of 18,000 5,640; "
        + "peak on birch, of 6,000 2,820; peak on cedar, of 6,000 2,820"
  })
}

// Birch has room for the lower layers of data-science, and not for the course.
test "a share evicts a sandbox that would only move to another host that can't finish it"
    with scenarios {
  with_tool(() => {
    day = day_on([6000, 2000]).class("web", 600, 20).class("data-science", 660, 10)
    expect report_of(day, "seating")
      == "pressed Run 30; started 30; median 0.2; 95th percentile 567.4; longest 571.9; "
        + "mean 130.4; mean for data-science 390.9; mean for web 0.2; done 225.0; used 180.0; "
        + "wasted 45.0; never claimed 45.0; mean 4,175; peak, of 8,000 7,500; "
        + "peak on ash, of 6,000 6,000; peak on birch, of 2,000 1,500"
  })
}

// Kept layers

test "a student who comes soon after another doesn't wait for their downloads" with scenarios {
  with_tool(() => {
    day = day_on([8000])
      .timed("keep_s", 60)
      .crowd("data-science", 10, 1, stay_s: 100)
      .crowd("data-science", 140, 1, stay_s: 100)

    expect report_of(day)
      == "pressed Run 2; started 2; median 4.7; 95th percentile 62.7; longest 62.7; mean 33.7; "
        + "mean for data-science 33.7; done 67.0; used 67.0; mean 3,245; peak, of 8,000 3,400; "
        + "peak on ash, of 8,000 3,400"
  })
}

test "each layer is kept from its own last sandbox" with scenarios {
  with_tool(() => {
    day = day_on([8000])
      .timed("keep_s", 60)
      .crowd("data-science", 10, 1, stay_s: 100)
      .crowd("loops", 140, 1, stay_s: 40)
      .crowd("data-science", 220, 1, stay_s: 100)

    expect report_of(day)
      == "pressed Run 3; started 3; median 49.7; 95th percentile 62.7; longest 62.7; mean 39.3; "
        + "mean for loops 5.5; mean for data-science 56.2; done 117.3; used 117.3; mean 2,893; "
        + "peak, of 8,000 3,420; peak on ash, of 8,000 3,420"
  })
}

test "a partial download isn't kept, and a kept one is used if anyone ever runs on it"
    with scenarios {
  with_tool(() => {
    day = day_on([8000])
      .timed("keep_s", 60)
      .crowd("data-science", 10, 1, stay_s: 30)
      .crowd("data-science", 60, 1, stay_s: 100)
      .crowd("web", 180, 1, stay_s: 8)

    expect report_of(day)
      == "pressed Run 3; started 1; gave up 2; median 49.7; 95th percentile 49.7; longest 49.7; "
        + "mean 49.7; mean for data-science 49.7; done 87.5; used 62.5; wasted 25.0; "
        + "claimed, never entered 25.0; mean 2,967; peak, of 8,000 3,800; "
        + "peak on ash, of 8,000 3,800"
  })
}

test "a student goes to the host that kept their layers, even if it was cut off" with scenarios {
  with_tool(() => {
    day = day_on([8000, 8000])
      .timed("keep_s", 60)
      .crowd("web", 10, 1, stay_s: 100)
      .crowd("data-science", 10, 1, stay_s: 100)
      .crowd("data-science", 140, 1, stay_s: 100)

    expect report_of(each(day, day.outage("birch", "cut_off", 115, 15)))
      == "pressed Run 3; started 3; median 18.7; 95th percentile 62.7; longest 62.7; mean 28.7; "
        + "mean for data-science 33.7; mean for web 18.7; done 85.5; used 85.5; mean 3,873; "
        + "peak, of 16,000 4,400; peak on ash, of 8,000 1,000; peak on birch, of 8,000 3,400"
  })
}

test "a crash loses the kept layers" with scenarios {
  with_tool(() => {
    day = day_on([8000, 8000])
      .timed("keep_s", 60)
      .crowd("web", 10, 1, stay_s: 100)
      .crowd("data-science", 10, 1, stay_s: 100)
      .crowd("data-science", 140, 1, stay_s: 100)
      .outage("birch", "crash", 120, 2)

    expect report_of(day)
      == "pressed Run 3; started 3; median 54.7; 95th percentile 62.7; longest 62.7; mean 45.4; "
        + "mean for data-science 58.7; mean for web 18.7; done 135.5; used 135.5; mean 3,542; "
        + "peak, of 16,000 4,400; peak on ash, of 8,000 3,800; peak on birch, of 8,000 3,400"
  })
}

test "a share is built on kept layers, but the seating plan doesn't count on them" with scenarios {
  with_tool(() => {
    day = day_on([8000]).timed("keep_s", 200).class("web", 100, 2, 100).class("web", 400, 2, 100)
    expect report_of(day, "seating")
      == "pressed Run 4; started 4; median 0.2; 95th percentile 0.2; longest 0.2; mean 0.2; "
        + "mean for web 0.2; done 29.0; used 29.0; mean 882; peak, of 8,000 1,100; "
        + "peak on ash, of 8,000 1,100"
    expect run_on(day, "--seats").stdout
      == "web at 100.0: 2 of 2 seated\n  ash 2, from 68.0\n"
        + "web at 400.0: 2 of 2 seated\n  ash 2, from 368.0\n"
  })
}

test "a negative time to keep layers exits with 2" with scenarios {
  with_tool(() => {
    day = day_on([8000]).timed("keep_s", -1).crowd("data-science", 10, 1, stay_s: 100)
    CommandResult { exit_code, stdout, stderr, .. } = run_on(day, "")
    expect exit_code == 2 and stdout == "" and stderr.contains("604800")
  })
}

// Moves

test "a trace follows a sandbox from one host to another" with scenarios {
  with_tool(() => {
    day = day_on([4000, 1000])
      .lesson("data-science", 600, 2)
      .crowd("data-science", 600, 1, stay_s: 100)
      .crowd("data-science", 601, 1, stay_s: 100)

    story = """
      300.5 ash/0.0 is begun for python
      300.5 birch/0.0 is begun for python
      540.5 ash/0.0 is specialized for data-science
      540.6 birch/0.0 is sent to another host
      541.7 birch/0.0 arrives as ash/0.1
      600.0 student 0 presses Run for data-science
      600.0 student 0 is sent to ash, with 0.0 s to go
      600.1 ash/0.0 is claimed for student 0
      600.2 student 0 starts in ash/0.0
      601.0 student 1 presses Run for data-science
      601.0 student 1 is sent to ash, with 0.0 s to go
      601.1 ash/0.1 is claimed for student 1
      601.2 student 1 starts in ash/0.1
      700.0 student 0 leaves
      700.1 ash/0.0 is destroyed
      701.0 student 1 leaves
      701.1 ash/0.1 is destroyed
      """

    expect trace_of(day, "trade") == words_by_line(story)
    expect report_of(day, "trade")
      == "pressed Run 2; started 2; median 0.2; 95th percentile 0.2; longest 0.2; mean 0.2; "
        + "mean for data-science 0.2; done 80.0; used 67.0; wasted 13.0; never claimed 13.0; "
        + "sandboxes moved (count) 1; mean 1,407; peak, of 5,000 4,300; "
        + "peak on ash, of 4,000 3,500; peak on birch, of 1,000 900"
  })
}

test "a full host passes on what it can't finish, and then finishes the rest" with scenarios {
  with_tool(() => {
    day = day_on([12000, 3500]).class("data-science", 600, 30)
    expect report_of(day, "trade")
      == "pressed Run 30; started 30; median 0.2; 95th percentile 0.2; longest 0.2; mean 0.2; "
        + "mean for data-science 0.2; done 251.0; used 251.0; sandboxes moved (count) 13; "
        + "mean 6,168; peak, of 15,500 9,600; peak on ash, of 12,000 6,100; "
        + "peak on birch, of 3,500 3,500"
  })
}

// The small host's downloads are wasted, since no student fits there. None of its setup is.
test "a full host passes on one class's sandboxes before it begins the next's" with scenarios {
  with_tool(() => {
    day = day_on([12000, 1500]).class("data-science", 600, 30).class("data-science", 840, 20)
    expect report_of(day, "trade")
      == "pressed Run 50; started 50; median 0.2; 95th percentile 0.2; longest 0.6; mean 0.2; "
        + "mean for data-science 0.2; done 296.0; used 283.0; wasted 13.0; never claimed 13.0; "
        + "sandboxes moved (count) 14; mean 5,564; peak, of 13,500 9,100; "
        + "peak on ash, of 12,000 8,300; peak on birch, of 1,500 1,500"
  })
}

test "a host that keeps no spares still passes its sandboxes on" with scenarios {
  with_tool(() => {
    day = day_on([12000, 3000, 3000, 3000]).class("data-science", 600, 20).timed("linger_s", 0)
    expect report_of(day, "trade")
      == "pressed Run 20; started 20; median 0.2; 95th percentile 0.2; longest 0.2; mean 0.2; "
        + "mean for data-science 0.2; done 187.0; used 148.0; wasted 39.0; never claimed 39.0; "
        + "sandboxes moved (count) 15; mean 3,935; peak, of 21,000 7,700; "
        + "peak on ash, of 12,000 5,300; peak on birch, of 3,000 1,300; "
        + "peak on cedar, of 3,000 1,300; peak on elm, of 3,000 1,300"
  })
}

test "a move that's as slow as the setup it saves is made while the builder is busy"
    with scenarios {
  with_tool(() => {
    day = day_on([12000, 3000, 3000, 3000]).class("data-science", 600, 20)
    expect report_of(day.timed("move_s", each(3.9, 4.0)), "trade")
      == "pressed Run 20; started 20; median 0.2; 95th percentile 0.2; longest 0.2; mean 0.2; "
        + "mean for data-science 0.2; done 187.0; used 148.0; wasted 39.0; never claimed 39.0; "
        + "sandboxes moved (count) 15; mean 3,931; peak, of 21,000 7,700; "
        + "peak on ash, of 12,000 5,300; peak on birch, of 3,000 1,300; "
        + "peak on cedar, of 3,000 1,300; peak on elm, of 3,000 1,300"
  })
}

test "so is the usual move, when the lower layers are quick" with scenarios {
  with_tool(() => {
    var day = day_on([12000, 3000, 3000, 3000]).class("data-science", 600, 20)
    day.layers[0].setup_s = 0.2  // linux
    day.layers[1].setup_s = 0.8  // python
    expect report_of(day, "trade")
      == "pressed Run 20; started 20; median 0.2; 95th percentile 0.2; longest 0.2; mean 0.2; "
        + "mean for data-science 0.2; done 127.0; used 88.0; wasted 39.0; never claimed 39.0; "
        + "sandboxes moved (count) 15; mean 3,935; peak, of 21,000 7,700; "
        + "peak on ash, of 12,000 5,300; peak on birch, of 3,000 1,300; "
        + "peak on cedar, of 3,000 1,300; peak on elm, of 3,000 1,300"
  })
}

// The order of lessons

test "a later lesson doesn't make an earlier class late" with scenarios {
  with_tool(() => {
    day = each(
      day_on([12000]).class("web", 600, 60).class("data-science", 620, 1),
      day_on([12000]).class("data-science", 620, 1).class("web", 600, 60),
    )

    expect report_of(day, each("timetable", "adapt", "trade"))
      == "pressed Run 61; started 61; median 0.2; 95th percentile 0.2; longest 0.2; mean 0.2; "
        + "mean for data-science 0.2; mean for web 0.2; done 279.5; used 279.5; mean 6,684; "
        + "peak, of 12,000 9,800; peak on ash, of 12,000 9,800"
  })
}

test "where there isn't time for both, the later lesson waits" with scenarios {
  with_tool(() => {
    day = day_on([12000]).class("web", 600, 60).class("data-science", 610, 1)
    expect report_of(day, each("timetable", "adapt", "trade"))
      == "pressed Run 61; started 61; median 0.2; 95th percentile 0.2; longest 9.1; mean 0.3; "
        + "mean for data-science 9.1; mean for web 0.2; done 279.5; used 279.5; mean 6,735; "
        + "peak, of 12,000 9,800; peak on ash, of 12,000 9,800"
  })
}

// Lulls

test "a week with two lessons and a crash is quick, and has the same trace" with scenarios {
  with_tool(() => {
    day = day_on(List.filled(4, 16000))
      .class("web", 32400, 1)
      .class("web", 378000, 1)
      .outage("birch", "crash", 200000, 600)
      .timed("keep_s", 86400)

    story = """
      32100.5 ash/0.0 is begun for node
      32340.5 ash/0.0 is specialized for web
      32400.0 student 0 presses Run for web
      32400.0 student 0 is sent to ash, with 0.0 s to go
      32400.1 ash/0.0 is claimed for student 0
      32400.2 student 0 starts in ash/0.0
      33000.0 student 0 leaves
      33000.1 ash/0.0 is destroyed
      200000.0 birch crashes
      200004.3 the desk gives up on birch
      377700.5 ash/0.1 is begun for node
      377940.5 ash/0.1 is specialized for web
      378000.0 student 1 presses Run for web
      378000.0 student 1 is sent to ash, with 0.0 s to go
      378000.1 ash/0.1 is claimed for student 1
      378000.2 student 1 starts in ash/0.1
      378600.0 student 1 leaves
      378600.1 ash/0.1 is destroyed
      """

    expect trace_of(day, "timetable") == words_by_line(story)
    expect report_of(day, "timetable")
      .contains("; done 37.0; used 37.0; mean 209; peak, of 64,000 1,000;")
  })
}
