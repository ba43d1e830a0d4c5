// repipe [OPTION...] PROGRAM [ARG...]
import cli
import exec
import io
import ./attempt { Streams }
import ./report
import ./retry

// Runs a filter in a pipeline, and runs it again on the same input if it crashes.
data Options {
  attempts: retry.Attempts = 3,  // how many times to run the filter, at most
  spool_dir: cli.File?,          // where to keep the spool (default: $TMPDIR or /tmp)
  program: cli.Setting,
  arguments: cli.Rest,
}

Options is cli.Cli {
  attempts as "-n --attempts N"
  spool_dir as "-d --spool-dir DIR"
  program as "PROGRAM"
  arguments as "ARG"
}

fn main() -> u8 {
  options = cli.read<Options>("repipe") catch e {
    _ = cli.report(e)
    return report.own_failure_code
  }

  folder = options.spool_dir?.path() else io.temp_folder()
  var streams = Streams.create(folder) catch e {
    report.say("can't make a spool in {folder.display()}: {e.reason}")
    return report.own_failure_code
  }

  command = exec.any_program(options.program.setting(), options.arguments.texts())
  outcome = retry.run(edit streams, command, options.attempts) catch e {
    return report.start_failure(options.program.text(), e)
  }

  report.exit_code(outcome)
}
