// Runs attempts until one succeeds, or there's a reason not to try again.
import io
import tasks
import ./attempt { Outcome, Streams }
import ./descriptors
import ./job { Job }
import ./lines
import ./log
import ./overtime { Policy }
import ./report
import ./spool { Spool }

// Only a filter that failed by itself is worth running again.
fn is_crash(outcome: Outcome) -> Bool { outcome is :ended(ending) and ending != :exited(0) }

// Whether a signal has asked us to stop.
fn is_interrupted() -> Bool { tasks.is_canceled() }

// Lets our messages go out ahead of the next attempt's. A kept folder has to be saved in the end,
// so that run goes on without a reader that has stalled.
fn wait_for_messages(job: Job) {
  _ = log.catch_up(if job.has_dir() { 1s } else { forever })
}

// Returns the last attempt's outcome. Fails if the filter can't be started.
pub fn run(edit streams: Streams, job: Job) -> Outcome {
  proved require streams.can_replay()
  claim Streams.attempt.calls.size <= job.attempts
  claim if succeeds {
    last Streams.attempt(left, _, _, _) returned latest
      and result == latest.outcome
      and streams.forwarded() == left.forwarded()
  }

  // Every attempt has the same spools.
  claim never uses Spool.create
  claim never uses Spool.keep

  // An input that has ended is only replayed.
  claim if (old streams).input().has_ended { Stdin.read never called }

  // Nothing runs after a success, a mismatch or a failure of our own.
  claim before Streams.attempt(_, _, _, _) {
    every Streams.attempt(_, _, _, _) returned earlier {
      earlier.outcome is :ended(:killed(_))
        or earlier.outcome is :ended(:exited(code)) and code != 0
    }
  }

  // A filter that's given a descriptor never runs twice.
  claim if descriptors.is_any_named(job.command) { Streams.attempt.calls.size <= 1 }

  // A crash is only the last word if the attempts ran out, an input can't be replayed or we were
  // stopped.
  claim if succeeds and result is :ended(ending) and ending != :exited(0) {
    Streams.attempt.calls.size == job.attempts
      or descriptors.is_any_named(job.command)
      or not streams.can_replay()
      or last is_interrupted returned true
  }

  // Over all the attempts, each byte of the forwarded stream is printed once.
  claim if fails or result is not :output_failed(:lost(_)) or streams.sent.is_whole {
    io.printed() is some(printed) and streams.forwarded() == (old streams).forwarded() + printed
  }

  claim if lines.are_held_back(job.mode) and (fails or not attempt.may_end_in_a_line(result)) {
    lines.adds_whole_lines((old streams).forwarded(), streams.forwarded())
  }

  descriptor = descriptors.first_named(job.command)
  if descriptor is some(argument) and job.attempts > 1 {
    log.say("retries are off: {argument} can't be replayed")
    wait_for_messages(job)
  }

  var number = 1
  loop {
    invariant number <= job.attempts and Streams.attempt.calls.size == number - 1
    invariant if (old streams).input().has_ended {
      streams.input().has_ended and Stdin.read never called
    }

    invariant io.printed() is some(printed)
      and streams.forwarded() == (old streams).forwarded() + printed

    invariant if lines.are_held_back(job.mode) {
      lines.adds_whole_lines((old streams).forwarded(), streams.forwarded())
    }

    latest = streams.attempt(job.command, job.mode, Policy.of(job.has_dir()))
    log.say(report.attempt_line(number, latest))
    if not is_crash(latest.outcome) or is_interrupted() { return latest.outcome }
    if number >= job.attempts {
      log.say("giving up after {number.with_noun("attempt", "attempts")}")
      return latest.outcome
    }

    if descriptor is some(argument) {
      log.say("retry refused: {argument} can't be replayed")
      return latest.outcome
    }

    if not streams.can_replay() {
      log.say("retry refused: the spool doesn't hold the whole stream")
      return latest.outcome
    }

    wait_for_messages(job)
    if is_interrupted() { return latest.outcome }
    number += 1
  }
}
