// The spool limit, in a run with no DIR.
import exec { Script }
import server/scenarios { CommandResult, run_command, start_command }
import /src/main { keep_attempts_undamaged, lines, with_repipe }
import ./filters { doublers }

with scenarios

test "the limit counts input and output, and reaching it exactly isn't passing it" {
  keep_attempts_undamaged()
  with_repipe(() => {
    Exec.register("convert", Script { steps: [:read_to_end, :stdout("AB")], code: 3 })
    expect run_command("-n 2 --spool-limit 5 convert", input: "abc").stderr.contains("attempt 2")
    expect run_command("-n 2 --spool-limit 4 convert", input: "abc") == CommandResult {
      exit_code: 3,
      stdout: "AB",
      stderr: lines([
        "the spool limit of 4 bytes was passed: streaming on without retries",
        "attempt 1: read 3 bytes, wrote 2 (2 new): exited with 3",
        "retry refused: the spool doesn't hold the whole stream",
      ]),
    }

    expect run_command("--spool-limit lots convert").exit_code == 125
  })
}

test "a retry that passes the limit is still checked, and streams to its end" {
  with_repipe(() => {
    (second, expected, exit_code) = each(("ABCD", "ABCD", 0), ("AXCD", "AB", 123))
    Exec.register_once("convert", Script { steps: [:read_until("a"), :stdout("AB")], code: 3 })
    Exec.register_once("convert", Script { steps: [:read_to_end, :stdout(second)] })
    process = start_command("--spool-limit 4 convert")
    process.type_text("a")
    expect process.wait_for_exit(1m) is none
    process.type_text("bcdef")
    process.close_input()
    expect process.wait_for_exit(1m) == exit_code and process.stdout() == expected
    expect Exec.stdin_of(1) == "abcdef" and process.stderr().count("was passed") == 1
  })
}

test "a filter that streams is retried only if it crashes within the limit" {
  with_repipe(filters: doublers, () => {
    // The first attempt is offered 8 bytes, and writes 10.
    (limit, stdout, exit_code) = each((18, "aabbccddeeffgghh", 0), (17, "aabbccddee", 1))
    result = run_command("--spool-limit {limit} flaky", input: "abcdefgh")
    expect result.stdout == stdout and result.exit_code == exit_code
  })
}
