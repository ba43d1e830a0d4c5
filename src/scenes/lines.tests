// --lines, with lines that are short enough for memory.
import exec { Script }
import tasks
import server/scenarios { CommandResult, read_file, run_command, start_command }
import /src/main { keep_a_crash, lines, with_repipe }
import ./filters { capitals }

with scenarios

test "--lines is in the help, and takes no value" {
  with_repipe(() => {
    expect run_command("--help").stdout.contains("--lines ")
    expect run_command("--lines=2 convert").exit_code == 125 and Exec.calls.is_empty()
  })
}

test "--lines forwards each line once it's complete, and the last one after a success" {
  with_repipe(() => {
    pieces = ["a", "b\nc\nd", "e", "\n", "f"]
    steps = pieces.flat_map(piece => [exec.ScriptStep.stdout(piece), :sleep(1m)])
    Exec.register("convert", Script { steps })
    process = start_command("--lines convert")
    _ = tasks.sleep(30s)
    for so_far in ["", "ab\nc\n", "ab\nc\n", "ab\nc\nde\n", "ab\nc\nde\n"] {
      expect process.stdout() == so_far
      _ = tasks.sleep(1m)
    }

    expect process.exit_code() == 0 and process.stdout() == "ab\nc\nde\nf"
  })
}

test "--lines drops a crashed attempt's half line, which the next needn't repeat" {
  with_repipe(() => {
    Exec.register_once("convert", Script { steps: [:stdout("a\nXX")], code: 3 })
    Exec.register_once("convert", Script { steps: [:stdout("a\nb\nc")] })
    expect run_command("--lines convert") == CommandResult {
      stdout: "a\nb\nc",
      stderr: lines([
        "attempt 1: read 0 bytes, wrote 4 (2 new): exited with 3",
        "attempt 2: read 0 bytes, wrote 5 (3 new): succeeded",
      ]),
    }
  })
}

test "a resume with --lines has to repeat half a line that was forwarded" {
  with_repipe(filters: capitals, () => {
    keep_a_crash()
    (text, code, exit_code, stdout) = each(
      ("X", 7, 123, ""),
      ("", 0, 123, ""),
      ("AB", 7, 7, ""),
      ("AB\nC", 7, 7, "B\n"),
      ("AB", 0, 0, "B"),
    )

    Exec.register("convert", Script { steps: [:stdout(text)], code })
    result = run_command("--resume job --lines -n 1 convert")
    expect result.exit_code == exit_code and result.stdout == stdout
    expect read_file("job/output") == "A{stdout}"
  })
}
