import ./rack { Student }
import ./samples { Kind, sample_catalog }

// A machine with its journal, and a count of the tickets so far.
data Bench { machine: Machine, journal: Journal = [], tickets: Size = 0 }

fn bench_of(capacity_mb: Megabytes) -> Bench {
  Bench { machine: Machine.new(sample_catalog(), capacity_mb) }
}

fn Bench.admit(edit self, kind: Kind) -> Serial? {
  ticket = Ticket { number: @tickets, student: Student(@tickets) }
  @tickets += 1
  if not @machine.admit(ticket, kind.id(), edit @journal) { return none }
  @machine.rack.sandboxes.keys().first_where(each => @machine.rack.sandboxes[each].owner == ticket)
}

fn Bench.work(edit self, time: Duration) { @machine.work(time, edit @journal) }

fn Bench.estimate(self, kind: Kind) -> Duration? { @machine.estimate(kind.id()) }

test "an estimate counts the queue, and each download once" {
  var bench = bench_of(2000)
  expect bench.estimate(:loops) == 13s + 3.5s
  expect bench.admit(:loops) == 0
  expect bench.estimate(:loops) == 13s + 2 * 3.5s
  expect bench.estimate(:charts) == 19s + 2 * 3.5s

  bench.work(16.4s)
  expect not bench.machine.is_ready(0)
  bench.work(1s)
  expect bench.machine.is_ready(0) and bench.journal.has(:readied(0, Kind.loops.id()))
  expect bench.estimate(:loops) == 3.5s
}

test "a full machine gives no estimate, and refuses a claim" {
  var bench = bench_of(700)
  expect bench.admit(:loops) == 0
  expect bench.estimate(:loops) is none and bench.admit(:loops) is none
}

test "a layer goes with the last sandbox that needs it" {
  var bench = bench_of(2000)
  expect bench.admit(:loops) == 0 and bench.admit(:charts) == 1
  bench.work(1m)
  bench.machine.destroy(1, :abandoned, edit bench.journal)
  expect bench.journal.last() == :used_download(6s)
  expect bench.estimate(:charts) == 6s + 3.5s
}

type Step = admit(Kind) | work(tenths: u8) | destroy(pick: u8)

fn Bench.take_step(edit self, step: Step) {
  match step {
    :admit(kind) => _ = @admit(kind)
    :work(tenths) => @work(100ms * Int(tenths))
    :destroy(pick) => {
      serials = @machine.rack.sandboxes.keys()
      if serials.is_empty() { return }
      @machine.destroy(serials[Int(pick) % serials.size], :abandoned, edit @journal)
    }
  }
}

test "a student waits exactly as long as the estimate says" (steps: List<Step>, kind: Kind) {
  var bench = bench_of(1300)
  for step in steps { bench.take_step(step) }
  estimate = bench.estimate(kind)
  admitted = bench.admit(kind)
  expect (estimate is none) == (admitted is none)

  wait = estimate else return
  serial = admitted else return
  if wait > 0s {
    bench.work(wait - 1us)
    expect not bench.machine.is_ready(serial)
    bench.work(1us)
  }

  expect bench.machine.is_ready(serial)
}
