// repipe [OPTION...] PROGRAM [ARG...]
import cli
import exec
import io
import sockets
import tasks
import unix
import ./attempt { Streams }
import ./budget { Budget }
import ./filter
import ./fresh
import ./input { Input }
import ./job { Job }
import ./kept { KeptFolder }
import ./lines
import ./log
import ./options { Options }
import ./orphans
import ./output
import ./overtime
import ./report
import ./retry
import ./scratch { ScratchFile }
import ./spool { Spool }

// A spool's file only changes in the ways that its ScratchFile records.
claim never uses files except [
  exec.start,
  io.list_names,
  ScratchFile.create,
  ScratchFile.read,
  ScratchFile.append,
  ScratchFile.clear,
  io.File.size,
  kept.create,
  kept.reopen,
  KeptFolder.close,
  KeptFolder.remove,
]

claim never uses KeptFolder.remove except [run_and_keep]

// Only what's on the disk counts toward the limit, and only a spool can end the spooling.
claim never uses Budget.reserve except [ScratchFile.append]
claim never uses Budget.release except [ScratchFile.clear]
claim never uses Budget.end_spooling except [Spool.extend]

// Apart from the text of --help, no byte comes in or goes out without going through its spool.
claim never uses Stdin except [Input.next]
claim never uses Input.next except [attempt.Feeder.feed, Input.save_rest]
claim never uses Stdout except [output.forward, cli.read, cli.report]

// A write to standard error holds up every task, and no signal ends it. So that's only done for a
// wrong command line, or by an outbox that has no stream.
claim never uses Stderr except [cli.read, cli.report, log.as_printed, log.Unsent.post]

// The filter has a session of its own, so the terminal's signals only reach it through us.
const stop_signals: List<unix.SignalKind> = [:int, :term, :hup, :quit, :xcpu]

// After a signal, there has to be time to stop the filter and to say so.
const shutdown_time = filter.grace + log.last_chance

// A kept folder is synced after that, which can take minutes on a slow disk.
const sync_time = 10m

// With --lines a success may leave no newline at the end, so a signal mustn't make it a failure.
fn is_success_final(job: Job) -> Bool { job.is_by_lines() }

// Whether the last attempt succeeded, and what has been printed after `earlier` is exactly the rest
// of the stream that it left. `Streams.attempt` claims that this stream is that attempt's output.
spec fn has_printed_a_success(earlier: [u8]) -> Bool {
  last Streams.attempt(streams, _, _, _) returned latest
    and latest.outcome is :ended(:exited(0))
    and io.printed() is some(printed)
    and earlier + printed == streams.forwarded()
}

// Whether `code` is the exit code of the attempts, or 125 if they never began.
spec fn is_exit_code(code: u8) -> Bool {
  if last run returned latest { code == latest } else { code == 125 }
}

fn run(job: Job, edit streams: Streams) -> u8 {
  proved require streams.can_replay()
  claim if result == 0 { retry.run returned :ended(:exited(0)) }
  claim if last retry.run returned :mismatch(_) { result == 123 }
  claim if result == 0 { has_printed_a_success((old streams).forwarded()) }
  claim if (old streams).input().has_ended { Stdin.read never called }

  // However it ends, a spool that's still whole has gained exactly what was printed.
  claim if streams.sent.is_whole {
    io.printed() is some(printed) and streams.forwarded() == (old streams).forwarded() + printed
  }

  // With --lines, a run that fails has printed nothing, or ended with a newline.
  claim if result != 0 and lines.are_held_back(job.mode) {
    retry.run returned :output_failed(:lost(_) | :unreadable_line(_))
      or io.printed() is some(printed) and (printed.is_empty() or printed.last() == '\n')
  }

  outcome = retry.run(edit streams, job) catch e { return report.start_failure(job.program, e) }

  report.exit_code(outcome)
}

fn run_unnamed(job: Job) -> u8 {
  claim run.calls.size <= 1 and is_exit_code(result)
  claim before run(_, streams) { streams.forwarded().is_empty() }

  var streams = Streams.create(job.folder) catch e {
    log.say("can't make a spool in {job.folder.display()}: {e.reason}")
    return report.own_failure_code
  }

  with Budget = job.allowance() { run(job, edit streams) }
}

fn run_and_keep(job: Job) -> u8 {
  claim run.calls.size <= 1 and is_exit_code(result)
  claim before run(_, streams) { streams.forwarded().is_empty() }

  // Only a success removes the folder, and every other run closes it once nothing more can go out.
  claim before KeptFolder.remove(_) { last run returned 0 }
  claim if result != 0 { KeptFolder.remove never called }
  claim before tasks.Exit.quit(code) { code == 0 and last run returned 0 }
  claim after run(_, _) returned _ { KeptFolder.close called }
  claim before KeptFolder.close(_, streams) {
    last run(_, left) returned _ and identical(streams.sent, left.sent)
  }

  var (folder, streams) = tasks.uncanceled(forever, () => kept.create(job.folder)) catch e {
    log.say("can't make {job.folder.display()}: {e.reason}")
    return report.own_failure_code
  }

  with Budget = job.allowance() {
    exit_code = run(job, edit streams)
    if exit_code == 0 and (is_success_final(job) or not tasks.is_canceled()) {
      folder.remove()
      log.flush()
      tasks.quit(0)  // With the folder gone, it's too late for a signal to change the exit code.
    }

    streams.save_rest_of_input()
    folder.close(streams)
    exit_code
  }
}

fn resume(job: Job) -> u8 {
  claim run.calls.size <= 1 and is_exit_code(result)
  claim Stdin.read never called

  // The attempts start from what was kept, and what they leave is kept in turn.
  claim before run(_, streams) {
    any kept.reopen(_, _) returned found { identical(streams, found.1) }
  }

  claim after run(_, _) returned _ { KeptFolder.close called }
  claim before KeptFolder.close(_, streams) {
    last run(_, left) returned _ and identical(streams, left)
  }

  var (folder, streams) = tasks.uncanceled(
    forever,
    () => kept.reopen(job.folder, job.limit),
  ) catch e {
    log.say("resume of {job.folder.display()} refused: {e.reason()}")
    return report.own_failure_code
  }

  exit_code = with Budget = job.allowance(streams.size()) { run(job, edit streams) }
  folder.close(streams)
  exit_code
}

fn main() -> u8 {
  claim if last run returned code {
    result == code
  } else if last fresh.run returned code {
    result == code
  } else {
    result == 125
  }

  claim run.calls.size + fresh.run.calls.size <= 1
  claim never uses output.forward except [run]

  // Attempts only run in a process whose descendants will all be theirs, and stay below it.
  claim before run(_, _) {
    Exec.adopt_orphans returned :done and last fresh.is_needed returned false
  }

  options = cli.read<Options>("repipe") catch e {
    _ = cli.report(e)
    return report.own_failure_code
  }

  needs_copy = {
    orphans.adopt()
    fresh.is_needed()
  } catch reason {
    log.say("can't keep track of the filter's processes: {reason}")
    return report.own_failure_code
  }

  if needs_copy { return orphans.reap_during(() => fresh.run(stop_signals)) }

  job = options.job()
  var time_to_stop = overtime.time_to_finish(job.is_by_lines()) + shutdown_time
  if job.has_dir() { time_to_stop += sync_time }

  (exit_code, received) = sockets.until_signal(stop_signals, time_to_stop, () => {
    log.deliver_during(() => orphans.reap_during(() => match job.kind {
      :unnamed => run_unnamed(job)
      :keep => run_and_keep(job)
      :resume => resume(job)
    }))
  })

  if exit_code == 0 and is_success_final(job) { return 0 }
  if received is some(signal) { Signals.exit_with_signal(signal) }
  exit_code
}
