// Made-up outcomes in which every figure is different, so that no row can show another's.
import ./ledger { Visit }
import ./rack { Student }
import ./samples { Kind, sample_school, words_by_line }

fn visits_of(waits: [(Kind, Duration?)]) -> Map<Student, Visit> {
  var visits = Map<Student, Visit>()
  for number, (kind, wait) in waits {
    visits[Student(number)] = Visit { course: kind.id(), arrived: 0s, wait }
  }

  visits
}

// Twenty students wait 1 to 20 s for `loops`, one waits 63 s for `rust`, and three give up.
fn busy_run() -> Outcome {
  var waits = List.filled_by<(Kind, Duration?)>(20, number => (:loops, 20s - number * 1s))
  waits.append([(:rust, 63s), (:rust, none), (:loops, none), (:charts, none)])
  wasted: List<(Waste, Duration)> = [
    (:dropped, 0.1s),
    (:crashed, 0.2s),
    (:abandoned, 0.4s),
    (:undone, 0.8s),
    (:unclaimed, 1.6s),
  ]

  Outcome {
    visits: visits_of(waits),
    lost_claims: 1234,
    interruptions: 5,
    restart_waits: [30s, 41s],
    moves: 7,
    worked: 100s,
    used: 96.9s,
    wasted: Map.of_pairs(wasted),
    ticks: 10,
    memory: Memory { peak_mb: 2100, total_mb: 15_000 },
    host_memory: [Memory { peak_mb: 1400 }, Memory { peak_mb: 900 }],
  }
}

const side_by_side = """
  Students                    busy  idle
    pressed Run                 24     0
    started                     21     0
    gave up                      3     0
    interruptions                5     0
    restarts                     2     0
    lost claims              1,234     0

  Startup wait (s)            busy  idle
    median                    11.0     -
    95th percentile           20.0     -
    longest                   63.0     -
    mean                      13.0     -
    mean for loops            10.5     -
    mean for charts              -     -
    mean for rust             63.0     -
    mean to restart           35.5     -

  Preparation (s)             busy  idle
    done                     100.0   0.0
    used                      96.9   0.0
    wasted                     3.1   0.0
      never claimed            1.6   0.0
      undone to specialize     0.8   0.0
      claimed, never entered   0.4   0.0
      lost in a crash          0.2   0.0
      lost in a move           0.1   0.0
    sandboxes moved (count)      7     0

  Memory (MB)                 busy  idle
    mean                     1,500     0
    peak, of 3,000           2,100     0
    peak on h0, of 2,000     1,400     0
    peak on h1, of 1,000       900     0
  """

test "each row shows its own figure, and each course its own mean" {
  idle = Outcome { ticks: 1, host_memory: [Memory {}, Memory {}] }
  columns = [Column { title: "busy", outcome: busy_run() }, Column { title: "idle", outcome: idle }]
  expect words_by_line(render(sample_school([2000, 1000]).value, columns))
    == words_by_line(side_by_side)
}
