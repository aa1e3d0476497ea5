// rehearse SCRIPT
import cli
import io
import system
import ./script

// Checks a script of log messages and restarts.
data Options { script: cli.File }

Options is cli.Cli { script as "SCRIPT" }

fn report_error(exit_code: u8, message: Str) -> u8 {
  io.report(exit_code, "rehearse: {system.unquoted_line(message)}")
}

fn main() -> u8 {
  options = cli.read<Options>("rehearse") catch e { return cli.report(e) }
  events = script.parse(io.read(options.script.path())) catch e {
    return report_error(2, match e {
      io.Error(error) => "{error}"
      script.InvalidLine(invalid) => "script line {invalid.line_number}: {invalid.problem.message}"
    })
  }

  Console.print(events.size.with_noun("event", "events"))
  0
}
