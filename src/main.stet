// repipe [OPTION...] PROGRAM [ARG...]
import cli
import exec
import io
import ./attempt { Streams }
import ./report

// Runs a filter in a pipeline, and runs it again on the same input if it crashes.
data Options {
  spool_dir: cli.File?,  // where to keep the spool (default: $TMPDIR or /tmp)
  program: cli.Setting,
  arguments: cli.Rest,
}

Options is cli.Cli {
  spool_dir as "-d --spool-dir DIR"
  program as "PROGRAM"
  arguments as "ARG"
}

fn main() -> u8 {
  options = cli.read<Options>("repipe") catch e {
    _ = cli.report(e)
    return report.own_failure_code
  }

  folder = options.spool_dir?.path() else io.temp_folder()
  var streams = Streams.create(folder) catch e {
    report.say("can't make a spool in {folder.display()}: {e.reason}")
    return report.own_failure_code
  }

  command = exec.any_program(options.program.setting(), options.arguments.texts())
  last = streams.attempt(command) catch e { return report.start_failure(options.program.text(), e) }
  report.say(report.attempt_line(1, last))
  report.exit_code(last.outcome)
}
