// Stopping signals: which they are, how long a run has after one, and when one comes too late.
import sockets
import tasks
import unix
import ./filter
import ./job { Job }
import ./log
import ./overtime

// The filter has a session of its own, so the terminal's signals only reach it through us.
pub const signals: List<unix.SignalKind> = [:int, :term, :hup, :quit, :xcpu]

// Syncing DIR can take minutes on a slow disk.
const sync_time = 10m

// Runs `work`, which a stopping signal cancels, and returns its exit code. After a signal it ends
// the program by that signal instead, unless a success stands.
pub fn catch_during(job: Job, work: fn() -> u8) -> u8 {
  (exit_code, received) = sockets.until_signal(signals, time_to_stop(job), work)
  if received is some(signal) and not success_stands(job, exit_code, is_signaled: true) {
    Signals.exit_with_signal(signal)
  }

  exit_code
}

// There has to be time to finish a write, to stop the filter, to say so and to sync any DIR.
fn time_to_stop(job: Job) -> Duration {
  shutdown_time = overtime.time_to_finish(job.is_by_lines()) + filter.grace + log.last_chance
  if job.has_dir() { shutdown_time + sync_time } else { shutdown_time }
}

// A signal spoils a success, unless the run has done something that a failed one mustn't. With
// --lines, it may have left no newline at the end. The other case is below.
pub fn success_stands(job: Job, exit_code: u8, is_signaled: Bool) -> Bool {
  exit_code == 0 and (job.is_by_lines() or not is_signaled)
}

// Exits with 0 whatever signals have come, for a run that has removed DIR and so can't be resumed.
pub fn exit_with_success() -> never {
  log.flush()
  tasks.quit(0)
}
