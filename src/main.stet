// repipe [OPTION...] PROGRAM [ARG...]
import cli
import exec
import io
import ./attempt
import ./budget { Budget }
import ./fresh
import ./input { Input }
import ./kept { KeptFolder }
import ./log
import ./options { Options }
import ./orphans
import ./output
import ./report
import ./runs
import ./scratch { ScratchFile }
import ./spool { Spool }
import ./stopping

// A spool's file only changes in the ways that its ScratchFile records.
claim never uses files except [
  exec.start,
  io.list_names,
  ScratchFile.create,
  ScratchFile.read,
  ScratchFile.append,
  ScratchFile.clear,
  io.File.size,
  kept.create,
  kept.reopen,
  KeptFolder.close,
  KeptFolder.remove,
]

claim never uses KeptFolder.remove except [runs.run_and_keep]

// Only what's on the disk counts toward the limit, and only a spool can end the spooling.
claim never uses Budget.reserve except [ScratchFile.append]
claim never uses Budget.release except [ScratchFile.clear]
claim never uses Budget.end_spooling except [Spool.extend]

// Apart from the text of --help, no byte comes in or goes out without going through its spool.
claim never uses Stdin except [Input.next]
claim never uses Input.next except [attempt.Feeder.feed, Input.save_rest]
claim never uses Stdout except [output.forward, cli.read, cli.report]

// A write to standard error holds up every task, and no signal ends it. So that's only done for a
// wrong command line, or by an outbox that has no stream.
claim never uses Stderr except [cli.read, cli.report, log.as_printed, log.Unsent.post]

fn main() -> u8 {
  claim if last runs.run returned code {
    result == code
  } else if last fresh.run returned code {
    result == code
  } else {
    result == 125
  }

  claim runs.run.calls.size + fresh.run.calls.size <= 1
  claim never uses output.forward except [runs.run]

  // Attempts only run in a process whose descendants will all be theirs, and stay below it.
  claim before runs.run(_, _) {
    Exec.adopt_orphans returned :done and last fresh.is_needed returned false
  }

  options = cli.read<Options>("repipe") catch e {
    _ = cli.report(e)
    return report.own_failure_code
  }

  needs_copy = {
    orphans.adopt()
    fresh.is_needed()
  } catch reason {
    log.say("can't keep track of the filter's processes: {reason}")
    return report.own_failure_code
  }

  if needs_copy {
    return orphans.reap_during(() => fresh.run(stopping.signals))
  }

  job = options.job()
  stopping.catch_during(job, () => {
    log.deliver_during(() => orphans.reap_during(() => runs.carry_out(job)))
  })
}
