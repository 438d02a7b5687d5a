// poison [SCRIPT]
//
// Reads a script of messages and faults, simulates the queue, and reports on every message.
import cli
import io
import system
import ./report
import ./script
import ./simulation
import ./spans { Span }
import ./timeline

// Simulates a work queue that keeps each group in order and sets poison messages aside.
data Options {
  script: cli.FileOrDash?,  // the messages and faults (standard input if there's none)
  seed: Int = 1,            // decides which packets are dropped, duplicated or delayed
  until: Span?,             // stop at this simulated time, such as 30s
  trace: Bool,              // print each event before the report
}

Options is cli.Cli { script as "SCRIPT", until as "--until TIME" }

fn read_script(file: cli.FileOrDash?) -> List<u8> {
  reader = io.reader_or_stdin(file?.path())
  reader.read_all()
}

fn complain(exit_code: u8, message: Str) -> u8 {
  io.report(exit_code, "poison: {system.unquoted_line(message)}")
}

fn main() -> u8 {
  options = cli.read<Options>("poison") catch e { return cli.report(e) }
  bytes = read_script(options.script) catch e { return complain(2, "{e}") }
  text = bytes.utf8() else return complain(2, "the script isn't UTF-8")
  scenario = script.parse(text) catch e {
    return complain(2, if e.line is some(line) { "line {line}: {e.problem}" } else { e.problem })
  }

  io.with_stdout(print => {
    ending = simulation.run(
      scenario,
      options.seed,
      options.until else simulation.end_of_time,
      (at, event) => {
        if options.trace { print(timeline.line(scenario, at, event)) }
      },
    )

    if options.trace { print("\n") }
    print(report.describe(scenario, ending))
  }) catch e {
    return complain(3, "the output is incomplete: {e}")
  }

  0
}
