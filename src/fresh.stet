// In `repipe load < <(producer)`, the shell may start the producer and then become repipe. An
// orphan of the producer's would look just like one of the filter's, so the run is handed to a
// fresh copy of repipe, which has no children yet.
import exec
import sockets
import tasks
import unix
import ./idle
import ./log
import ./orphans
import ./report

type NotStarted {}

// Whether a process that no attempt started is below us, or could be later. Process 1 of a
// container inherits everyone's orphans.
pub fn is_needed() -> Bool { Process.pid() == 1 or orphans.exist() }

// Runs the copy with our arguments, passes these signals on to it, and ends as it does.
pub fn run(signals: [unix.SignalKind]) -> u8 {
  command = exec.any_program("/proc/self/exe", Env.args().map(argument => copy argument.text()))
  options = exec.Start {
    input: :inherit,
    output: :inherit,
    error: :inherit,
    passes_inherited_fds: true,
    group: :inherit,
    argv0: "repipe",
  }

  sockets.receive_signals(signals, received => {
    :started(child) = exec.start(command, options) else fail NotStarted {}
    ending = tasks.cancel_when(
      () => exec.wait_for_end(child),
      () => {
        while received.next() is some(signal) { _ = Exec.signal(child, signal, false) }
        idle.until_canceled()
      },
    )

    match ending {
      :exited(code) => u8(code)
      :killed(number) => {
        if unix.SignalKind.of_number(number) is some(signal) { Signals.exit_with_signal(signal) }
        128 + u8(number)
      }
      :gone | :timed_out => report.own_failure_code
    }
  }) catch _ {
    // No signal is being held by now, so one can end the wait for this message's reader.
    log.say("can't start a copy of itself to run the filter")
    report.own_failure_code
  }
}
