// The command: reads a scenario, simulates it, and prints the report.
import cli
import io
import system
import ./ledger
import ./policy { Policy }
import ./report { Column }
import ./scenario

// Simulates hosts that prepare coding sandboxes for a school's lessons.
data Options {
  file: cli.File,          // a JSON file that describes the school and its day
  policies: List<Policy>,  // run only this policy, instead of comparing them all
  seed: Int = 1,           // decides when students arrive, and what the network does
}

Options is cli.Cli { file as "SCENARIO", policies as "--policy" }

fn refuse(message: Str) -> u8 { io.report(2, "warm: {system.unquoted_line(message)}") }

fn main() -> u8 {
  options = cli.read<Options>("warm") catch e { return cli.report(e) }
  source = io.read(options.file.path()) catch e { return refuse("{e}") }
  day = scenario.parse(source) catch e { return refuse("{options.file.text()}: {e.message}") }

  policies =
    Policy.all.filter(policy => options.policies.is_empty() or options.policies.has(policy))
  columns = policies.map(policy => {
    Column { title: policy.name, outcome: ledger.run(day, policy, options.seed) }
  })

  io.write_stdout(report.render(day.school.value, columns)) catch e {
    return io.report(3, "warm: output was lost: {e}")
  }

  0
}
