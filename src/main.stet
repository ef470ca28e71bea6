// The command: reads a scenario, and prints the report of its simulation or its seating plan.
import cli
import io
import system
import ./ledger
import ./policy { Policy }
import ./report { Column }
import ./scenario { Scenario, School }
import ./seating
import ./story

// Simulates hosts that prepare coding sandboxes for a school's lessons.
data Options {
  file: cli.File,          // a JSON file that describes the school and its day
  policies: List<Policy>,  // run only this policy, instead of comparing them all
  seed: Int = 1,           // decides when students arrive, and what the network does
  trace: Bool,             // print what happens, before the report
  seats: Bool,             // print the seating plan instead, and exit with 1 if a seat has no place
}

Options is cli.Cli { file as "SCENARIO", policies as "--policy" }

fn refuse(message: Str) -> u8 { io.report(2, "warm: {system.unquoted_line(message)}") }

fn simulate_all(day: Scenario, options: Options, add: fn([u8]) fails io.Error) {
  var columns = List<Column>()
  for policy in Policy.all {
    if not (options.policies.is_empty() or options.policies.has(policy)) { continue }
    if options.trace { add("Policy {policy.name}\n") }
    outcome = ledger.run_and_watch(day, policy, options.seed, (now, entry) => {
      if options.trace and story.line(day.school.value, now, entry) is some(line) {
        add("{line}\n")
      }
    })

    if options.trace { add("\n") }
    columns.push(Column { title: policy.name, outcome })
  }

  add(report.render(day.school.value, columns))
}

fn output_lost(error: io.Error) -> u8 { io.report(3, "warm: output was lost: {error}") }

fn print_seating(school: School) -> u8 {
  seating_plan = seating.make(school)
  text = report.render_seating(school, seating_plan)
  io.with_stdout(add => add(text)) catch e { return output_lost(e) }
  if seating_plan.seats_everyone(school) { 0 } else { 1 }
}

fn main() -> u8 {
  options = cli.read<Options>("warm") catch e { return cli.report(e) }
  source = io.read(options.file.path()) catch e { return refuse("{e}") }
  day = scenario.parse(source) catch e { return refuse("{options.file.text()}: {e.message}") }

  if options.seats { return print_seating(day.school.value) }
  io.with_stdout(add => simulate_all(day, options, add)) catch e { return output_lost(e) }
  0
}
