// Lays out the outcomes of runs side by side, with a column for each, or else the seating plan.
import printf
import unicode { Align }
import ./catalog { LayerId }
import ./journal { Waste }
import ./ledger { Memory, Outcome }
import ./scenario { School }
import ./seating { Seating }

pub data Column { title: Text, outcome: Outcome }

type Table { columns: [Column], rows: List<List<Text>> = [] }

fn Table.section(edit self, title: Str) {
  if not @rows.is_empty() { @rows.push([]) }
  @rows.push([copy title] + @columns.map(column => copy column.title))
}

fn Table.row(edit self, label: Str, cell: fn(Outcome) -> Text) {
  @rows.push(["  {label}"] + @columns.map(column => cell(column.outcome)))
}

pub fn render(school: School, columns: [Column]) -> Text {
  var table = Table { columns }
  table.section("Students")
  table.row("pressed Run", run => run.visits.size.with_commas())
  table.row("started", run => waits(run, none).size.with_commas())
  table.row("gave up", run => run.visits.count((_, visit) => visit.wait is none).with_commas())
  table.row("interruptions", run => run.interruptions.with_commas())
  table.row("restarts", run => run.restart_waits.size.with_commas())
  table.row("lost claims", run => run.lost_claims.with_commas())

  table.section("Startup wait (s)")
  table.row("median", run => percentile(waits(run, none), 50))
  table.row("95th percentile", run => percentile(waits(run, none), 95))
  table.row("longest", run => percentile(waits(run, none), 100))
  table.row("mean", run => mean(waits(run, none)))
  for course, layer in school.layers.layers {
    if columns.any(column => column.outcome.visits.any((_, visit) => visit.course == course)) {
      table.row("mean for {layer.name}", run => mean(waits(run, course)))
    }
  }

  table.row("mean to restart", run => mean(run.restart_waits))

  table.section("Preparation (s)")
  table.row("done", run => seconds(run.worked))
  table.row("used", run => seconds(run.used))
  table.row("wasted", run => seconds(run.total_waste()))
  for cause in Waste.all {
    table.row("  {cause.label}", run => seconds(run.wasted.get(cause) else 0s))
  }

  table.row("sandboxes moved (count)", run => run.moves.with_commas())

  table.section("Memory (MB)")
  capacity_mb = school.hosts.sum(host => Int(host.mb))
  table.row("mean", run => mean_mb(run.memory, run.ticks))
  table.row("peak, of {capacity_mb.with_commas()}", run => run.memory.peak_mb.with_commas())
  for id, host in school.hosts {
    label = "peak on {host.name}, of {host.mb.with_commas()}"
    table.row(label, run => run.host_memory[id].peak_mb.with_commas())
  }

  unicode.format_table(table.rows, [Align.left] + List.filled(columns.size, Align.right))
}

pub fn render_seating(school: School, seating: Seating) -> Text {
  var text = ""
  for position, lesson in school.timetable {
    course = printf.replace_control_chars(school.layers.layers[lesson.course].name)
    seated = seating.seated(position)
    text.add("{course} at {seconds(lesson.start)}: {seated} of {lesson.booked} seated\n")
    for share in seating.of_lesson(position) {
      host = printf.replace_control_chars(school.hosts[share.host].name)
      text.add("  {host} {share.seats}, from {seconds(share.from)}\n")
    }
  }

  text
}

// Returns the waits of those who started, in one course or in all.
fn waits(outcome: Outcome, course: LayerId?) -> List<Duration> {
  outcome.visits.filter_map((_, visit) => {
    if course is none or course == visit.course { visit.wait } else { none }
  })
}

pub fn seconds(time: Duration) -> Text { time.float_seconds().to_fixed(1) }

// This uses the nearest rank, so the answer is a wait that somebody really had.
fn percentile(times: [Duration], percent: Int) -> Text {
  if times.is_empty() { return "-" }
  seconds(times.sorted()[(times.size * percent).ceil_div(100) - 1])
}

fn mean(times: [Duration]) -> Text {
  if times.is_empty() { return "-" }
  (times.sum(time => time.float_seconds()) / F64(times.size)).to_fixed(1)
}

fn mean_mb(memory: Memory, ticks: Int) -> Text { Int(memory.total_mb / ticks).with_commas() }

expect percentile([4s, 1s, 3s, 2s], 50) == "2.0" and percentile([4s, 1s, 3s, 2s], 95) == "4.0"
expect percentile([], 50) == "-" and mean([]) == "-" and mean([1s, 2s]) == "1.5"
