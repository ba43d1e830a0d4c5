// The command line. The comments on Options are the text of --help.
import cli
import exec
import io
import settings
import ./job { Attempts, Job, Kind }

// Runs a filter in a pipeline, and runs it again on the same input if it crashes.
pub data Options {
  attempts: Attempts = 3,  // how many times to run the filter, at most
  // the most input and output to keep, as in 500M
  spool_limit: ByteCount = ByteCount { bytes: 1 << 30 },
  spool_dir: cli.File?,  // where to keep the spool (default: $TMPDIR or /tmp)
  keep: cli.File?,       // make DIR, and leave the whole stream there if the run fails
  resume: cli.File?,     // go on with the stream that was kept in DIR
  lines: Bool,           // forward whole lines, and drop a failed attempt's unfinished one
  program: cli.Setting,
  arguments: cli.Rest,
}
  where [spool_dir is not none, keep is not none, resume is not none].count(given => given) <= 1,
    "give only one of --spool-dir, --keep and --resume"

pub Options is cli.Cli {
  attempts as "-n --attempts N"
  spool_limit as "-l --spool-limit SIZE"
  spool_dir as "-d --spool-dir DIR"
  keep as "--keep DIR"
  resume as "--resume DIR"
  lines as "--lines"
  program as "PROGRAM"
  arguments as "ARG"
}

pub fn Options.job(self) -> Job {
  (kind, folder) = @kind_and_folder()
  Job {
    command: exec.any_program(@program.setting(), @arguments.texts()),
    program: @program.text(),
    attempts: @attempts,
    limit: @spool_limit.bytes,
    mode: if @lines { :by_lines(folder) } else { :at_once },
    kind,
    folder,
  }
}

fn Options.kind_and_folder(self) -> (Kind, Path) {
  if @keep is some(folder) { return (:keep, folder.path()) }
  if @resume is some(folder) { return (:resume, folder.path()) }
  (:unnamed, @spool_dir?.path() else io.temp_folder())
}

pub data ByteCount { bytes: Size }

ByteCount is Shown {
  fn text(self) -> Text { "{@bytes}" }
}

ByteCount is FromText {
  misfit = "must be a size, such as 4096, 500M or 2G"

  fn read(text: Str) -> ByteCount? {
    ByteCount { bytes: try Size.of(try settings.SizeBase.binary.parse_size(text)) }
  }
}
