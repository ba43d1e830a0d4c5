// What the user is told: a line on standard error for each attempt, and the exit code.
import io
import unix
import ./attempt { Outcome, Report }
import ./filter { Ending, StartError }
import ./log

// From 125 up, these are the codes that env, timeout and the shells use.
pub const mismatch_code: u8 = 123
pub const own_failure_code: u8 = 125
const not_runnable_code: u8 = 126
const not_found_code: u8 = 127

pub fn attempt_line(number: Int, report: Report) -> Text {
  "attempt {number}: read {report.bytes_read} bytes, "
    + "wrote {report.bytes_written} ({report.bytes_new} new): {describe(report.outcome)}"
}

fn describe(outcome: Outcome) -> Text {
  match outcome {
    :ended(:exited(0)) => "succeeded"
    :ended(:exited(code)) => "exited with {code}"
    :ended(:killed(signal)) => "killed by {signal_name(signal)}"
    :mismatch(:differs(offset)) =>
      "mismatch at output offset {offset}: it differs from the byte that was forwarded"
    :mismatch(:ends_early(offset)) =>
      "mismatch at output offset {offset}: it ended there, but more was forwarded"
    :input_failed(:unreadable(reason)) => "can't read standard input: {reason}"
    :input_failed(:unreadable_spool(e)) | :output_failed(:unreadable_spool(e)) =>
      "can't read the spool: {e.reason}"
    :output_failed(:unreadable_line(e)) => "can't read the line that was held back: {e.reason}"
    :input_failed(:canceled) | :pipe_failed(:canceled) => "interrupted"
    :output_failed(:lost(io.Error { reason: :canceled, .. })) => "interrupted"
    :output_failed(:lost(io.Error { reason: :closed, .. })) => "the reader went away"
    :output_failed(:lost(e)) => "can't write standard output: {e.reason}"
    :pipe_failed(:broken) => "can't read the filter's output"
    :kill_failed(reason) => "it crashed, and what it started can't be found: {reason}"
  }
}

fn signal_name(number: Int) -> Text {
  kind = unix.SignalKind.of_number(number) else return "signal {number}"
  "SIG{kind.name.upper_ascii()}"
}

pub fn exit_code(outcome: Outcome) -> u8 {
  claim (result == 0) == (outcome is :ended(:exited(0)))
  claim if outcome is :mismatch(_) { result == 123 }

  match outcome {
    :ended(:exited(code)) => u8(code)
    :ended(:killed(signal)) => 128 + u8(signal)
    :mismatch(_) => mismatch_code
    :output_failed(:lost(io.Error { reason: :closed, .. })) => unix.SignalKind.pipe.exit_code()
    :input_failed(_) | :output_failed(_) | :pipe_failed(_) | :kill_failed(_) => own_failure_code
  }
}

// Says why the filter didn't start, and returns the exit code.
pub fn start_failure(program: Str, error: StartError) -> u8 {
  reason = match error {
    :not_runnable => "it isn't a program"
    :failed(cause) => "{cause}"
  }

  log.say("can't run {program}: {reason}")
  if error is :failed(:missing) { not_found_code } else { not_runnable_code }
}
