// Stopping signals, and those that come too late to spoil a success.
import exec { Script }
import unix
import server/scenarios { start_command }
import /src/main { is_folder, keep_a_crash, lines, with_repipe }
import ./filters { capitals }

with scenarios

const signal_exit_codes: List<(unix.SignalKind, Int)> = [
  (:hup, 129),
  (:int, 130),
  (:quit, 131),
  (:term, 143),
  (:xcpu, 152),
]

test "a signal stops the filter, which isn't run again" {
  with_repipe(() => {
    (signal, exit_code) = each(signal_exit_codes)
    steps: List<exec.ScriptStep> = [:stdout("A"), :read_to_end, :stdout("B")]
    Exec.register("convert", Script { steps, ignores_signals: each(false, true) })
    process = start_command("convert")
    expect process.wait_for_exit(1s) is none
    process.signal(signal)
    expect process.wait_for_exit(1m) == exit_code and process.stdout() == "A"
    expect process.stderr() == lines(["attempt 1: read 0 bytes, wrote 1 (1 new): interrupted"])
  })
}

test "a signal leaves the folder, however slow its sync" {
  with_repipe(() => {
    (signal, exit_code) = each(signal_exit_codes)
    Exec.register("convert", Script { steps: [:read_to_end, :stdout("A"), :sleep(1h)] })
    process = start_command("--keep job convert", piped_input: "abc")
    expect process.wait_for_exit(1s) is none
    scenarios.set_disk_fault(:slow(10s))
    process.signal(signal)
    expect process.wait_for_exit(5m) == exit_code
    expect process.stderr()
      .ends_with("kept job: input 3 bytes (whole), output 1 bytes: resumable\n")
  })
}

test "--lines drops half a line when a signal stops the run" {
  with_repipe(() => {
    (signal, exit_code) = each(signal_exit_codes)
    Exec.register("convert", Script { steps: [:stdout("a\nb"), :sleep(1h)] })
    process = start_command("--lines convert")
    expect process.wait_for_exit(1s) is none
    process.signal(signal)
    expect process.wait_for_exit(1m) == exit_code and process.stdout() == "a\n"
    expect process.stderr() == lines(["attempt 1: read 0 bytes, wrote 3 (2 new): interrupted"])
  })
}

test "a signal around a success either leaves the folder whole, or is too late" {
  with_repipe(() => {
    Exec.register("convert", Script { steps: [:read_to_end, :stdout("A"), :sleep(1s)] })
    scenarios.set_disk_fault(:slow(1s))
    process = start_command("--keep job convert", piped_input: "abc")
    (delay, exit_code) = each((900ms, 143), (1500ms, 0))
    expect process.wait_for_exit(delay) is none
    process.signal(:term)
    expect process.wait_for_exit(1m) == exit_code and is_folder("job") == (exit_code != 0)
  })
}

test "with --lines, a signal doesn't fail a run whose unfinished last line has gone out" {
  with_repipe(filters: capitals, () => {
    keep_a_crash()
    Exec.register("convert", Script { steps: [:read_to_end, :stdout("AB")] })
    scenarios.set_disk_fault(:slow(10s))
    process = start_command("--resume job --lines convert")
    while process.stdout() == "" { expect process.wait_for_exit(1s) is none }
    process.signal(:term)
    expect process.wait_for_exit(5m) == 0 and process.stdout() == "B"
    expect process.stderr().ends_with("output 2 bytes: resumable\n")
  })
}
