// What follows an attempt: a retry, or the end of the run.
import exec { Script }
import server/scenarios { CommandResult, run_command, start_command }
import /src/main { keep_attempts_undamaged, lines, with_repipe }

with scenarios

test "a filter that crashes is run again, and each attempt is reported" {
  with_repipe(() => {
    Exec.register_once("convert", Script { steps: [:read_to_end, :stdout("AB")], code: 3 })
    Exec.register_once("convert", Script { steps: [:read_to_end, :stdout("A")], code: 4 })
    Exec.register_once("convert", Script { steps: [:read_to_end, :stdout("ABC")] })
    expect run_command("convert", input: "abc") == CommandResult {
      stdout: "ABC",
      stderr: lines([
        "attempt 1: read 3 bytes, wrote 2 (2 new): exited with 3",
        "attempt 2: read 3 bytes, wrote 1 (0 new): exited with 4",
        "attempt 3: read 3 bytes, wrote 3 (1 new): succeeded",
      ]),
    }

    for attempt in 0..3 { expect Exec.stdin_of(attempt) == "abc" }
  })
}

test "when the attempts run out, the exit code is the filter's" {
  keep_attempts_undamaged()
  with_repipe(() => {
    Exec.register("convert", Script { steps: [:stdout("AB")], code: 3 })
    expect run_command("--attempts 2 convert") == CommandResult {
      exit_code: 3,
      stdout: "AB",
      stderr: lines([
        "attempt 1: read 0 bytes, wrote 2 (2 new): exited with 3",
        "attempt 2: read 0 bytes, wrote 2 (0 new): exited with 3",
        "giving up after 2 attempts",
      ]),
    }

    expect run_command("--attempts 0 convert").exit_code == 125
  })
}

test "a mismatch ends the run, even if that attempt crashes too" {
  with_repipe(() => {
    Exec.register_once("convert", Script { steps: [:stdout("ABC")], code: 1 })
    Exec.register("convert", Script { steps: [:stdout("ABXD")], code: each(0, 1) })
    expect run_command("convert") == CommandResult {
      exit_code: 123,
      stdout: "ABC",
      stderr: lines([
        "attempt 1: read 0 bytes, wrote 3 (3 new): exited with 1",
        "attempt 2: read 0 bytes, wrote 2 (0 new): "
          + "mismatch at output offset 2: it differs from the byte that was forwarded",
      ]),
    }
  })
}

test "a reader that goes away ends the run with 141" {
  with_repipe(() => {
    Exec.register("convert", Script { steps: [:sleep(1s), :stdout("A"), :sleep(1h)] })
    process = start_command("convert")
    process.close_output()
    expect process.wait_for_exit(1m) == 141
    expect process.stderr().ends_with("the reader went away\n")
  })
}
