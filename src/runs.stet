// The three kinds of run. Each sets up the spool, runs the attempts, and then sees to any DIR.
import io
import tasks
import ./attempt { Streams }
import ./budget { Budget }
import ./job { Job }
import ./kept { KeptFolder }
import ./lines
import ./log
import ./report
import ./retry
import ./stopping

// Returns the run's exit code.
pub fn carry_out(job: Job) -> u8 {
  match job.kind {
    :unnamed => run_unnamed(job)
    :keep => run_and_keep(job)
    :resume => resume(job)
  }
}

// Whether the last attempt succeeded, and what has been printed after `earlier` is exactly the rest
// of the stream that it left. `Streams.attempt` claims that this stream is that attempt's output.
spec fn has_printed_a_success(earlier: [u8]) -> Bool {
  last Streams.attempt(streams, _, _, _) returned latest
    and latest.outcome is :ended(:exited(0))
    and io.printed() is some(printed)
    and earlier + printed == streams.forwarded()
}

// Whether `code` is the exit code of the attempts, or 125 if they never began.
spec fn is_exit_code(code: u8) -> Bool {
  if last run returned latest { code == latest } else { code == 125 }
}

fn run(job: Job, edit streams: Streams) -> u8 {
  proved require streams.can_replay()
  claim if result == 0 { retry.run returned :ended(:exited(0)) }
  claim if last retry.run returned :mismatch(_) { result == 123 }
  claim if result == 0 { has_printed_a_success((old streams).forwarded()) }
  claim if (old streams).input().has_ended { Stdin.read never called }

  // However it ends, a spool that's still whole has gained exactly what was printed.
  claim if streams.sent.is_whole {
    io.printed() is some(printed) and streams.forwarded() == (old streams).forwarded() + printed
  }

  // With --lines, a run that fails has printed nothing, or ended with a newline.
  claim if result != 0 and lines.are_held_back(job.mode) {
    retry.run returned :output_failed(:lost(_) | :unreadable_line(_))
      or io.printed() is some(printed) and (printed.is_empty() or printed.last() == '\n')
  }

  outcome = retry.run(edit streams, job) catch e { return report.start_failure(job.program, e) }

  report.exit_code(outcome)
}

fn run_unnamed(job: Job) -> u8 {
  claim run.calls.size <= 1 and is_exit_code(result)
  claim before run(_, streams) { streams.forwarded().is_empty() }

  var streams = Streams.create(job.folder) catch e {
    log.say("can't make a spool in {job.folder.display()}: {e.reason}")
    return report.own_failure_code
  }

  with Budget = job.allowance() { run(job, edit streams) }
}

fn run_and_keep(job: Job) -> u8 {
  claim run.calls.size <= 1 and is_exit_code(result)
  claim before run(_, streams) { streams.forwarded().is_empty() }

  // Only a success removes the folder, and every other run closes it once nothing more can go out.
  claim before KeptFolder.remove(_) { last run returned 0 }
  claim if result != 0 { KeptFolder.remove never called }
  claim before tasks.Exit.quit(code) { code == 0 and last run returned 0 }
  claim after run(_, _) returned _ { KeptFolder.close called }
  claim before KeptFolder.close(_, streams) {
    last run(_, left) returned _ and identical(streams.sent, left.sent)
  }

  var (folder, streams) = tasks.uncanceled(forever, () => kept.create(job.folder)) catch e {
    log.say("can't make {job.folder.display()}: {e.reason}")
    return report.own_failure_code
  }

  with Budget = job.allowance() {
    exit_code = run(job, edit streams)
    if stopping.success_stands(job, exit_code, is_signaled: tasks.is_canceled()) {
      folder.remove()
      stopping.exit_with_success()
    }

    streams.save_rest_of_input()
    folder.close(streams)
    exit_code
  }
}

fn resume(job: Job) -> u8 {
  claim run.calls.size <= 1 and is_exit_code(result)
  claim Stdin.read never called

  // The attempts start from what was kept, and what they leave is kept in turn.
  claim before run(_, streams) {
    any kept.reopen(_, _) returned found { identical(streams, found.1) }
  }

  claim after run(_, _) returned _ { KeptFolder.close called }
  claim before KeptFolder.close(_, streams) {
    last run(_, left) returned _ and identical(streams, left)
  }

  var (folder, streams) = tasks.uncanceled(
    forever,
    () => kept.reopen(job.folder, job.limit),
  ) catch e {
    log.say("resume of {job.folder.display()} refused: {e.reason()}")
    return report.own_failure_code
  }

  exit_code = with Budget = job.allowance(streams.size()) { run(job, edit streams) }
  folder.close(streams)
  exit_code
}
