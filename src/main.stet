// repipe [OPTION...] PROGRAM [ARG...]
import cli
import exec
import io
import settings
import ./attempt { Streams }
import ./budget { Allowance, Budget }
import ./log
import ./report
import ./retry

// Runs a filter in a pipeline, and runs it again on the same input if it crashes.
data Options {
  attempts: retry.Attempts = 3,  // how many times to run the filter, at most
  // the most input and output to keep, as in 500M
  spool_limit: ByteCount = ByteCount { bytes: 1 << 30 },
  spool_dir: cli.File?,  // where to keep the spool (default: $TMPDIR or /tmp)
  program: cli.Setting,
  arguments: cli.Rest,
}

Options is cli.Cli {
  attempts as "-n --attempts N"
  spool_limit as "-l --spool-limit SIZE"
  spool_dir as "-d --spool-dir DIR"
  program as "PROGRAM"
  arguments as "ARG"
}

data ByteCount { bytes: Size }

ByteCount is Shown {
  fn text(self) -> Text { "{@bytes}" }
}

ByteCount is FromText {
  misfit = "must be a size, such as 4096, 500M or 2G"

  fn read(text: Str) -> ByteCount? {
    ByteCount { bytes: try Size.of(try settings.SizeBase.binary.parse_size(text)) }
  }
}

fn main() -> u8 {
  options = cli.read<Options>("repipe") catch e {
    _ = cli.report(e)
    return report.own_failure_code
  }

  folder = options.spool_dir?.path() else io.temp_folder()
  var streams = Streams.create(folder) catch e {
    log.say("can't make a spool in {folder.display()}: {e.reason}")
    return report.own_failure_code
  }

  command = exec.any_program(options.program.setting(), options.arguments.texts())
  with Budget = Allowance.new(options.spool_limit.bytes) {
    outcome = retry.run(edit streams, command, options.attempts) catch e {
      return report.start_failure(options.program.text(), e)
    }

    report.exit_code(outcome)
  }
}
