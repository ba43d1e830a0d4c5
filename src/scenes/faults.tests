// Simulated faults, such as kills, power cuts and a failing disk.
import server/scenarios { read_file, run_command }
import /src/main { with_repipe }
import /src/plans
import ./filters { doublers }

with scenarios

test "whatever fails, the output is a prefix of the right one, and all of it after a success" {
  with_repipe(filters: doublers, () => {
    limit = each("1K", "12", "20")
    result = simulate(() => run_command("--spool-limit {limit} flaky", input: "abcdefgh"))
    expect "aabbccddeeffgghh".starts_with(result.stdout)
    if result.exit_code == 0 { expect result.stdout == "aabbccddeeffgghh" }

    // This filter repeats itself whenever it gets the same input.
    expect result.exit_code != 123
  })
}

// A kept run and a resume crash after these many bytes, and two more resumes have a fixed filter.
// One of the first three meets faults.
fn expect_outputs_to_join(by_lines: Bool, crashes: (Int, Int), input: Str, expected: Str) {
  with_repipe(filters: doublers, () => {
    commands = [
      "--keep job -n 1 crash{crashes.0}",
      "--resume job -n 1 crash{crashes.1}",
      "--resume job fixed",
      "--resume job fixed",
    ]

    unlucky = each(0..3)
    var joined = ""
    for index, command in commands {
      arguments = "{plans.lines_option(by_lines)}{command}"
      result = if index == unlucky {
        simulate(() => run_command(arguments, input: input))
      } else {
        run_command(arguments, input: input)
      }

      joined.add(result.stdout)
      expect expected.starts_with(joined) and result.exit_code != 123
      if result.exit_code == 0 { expect joined == expected }

      // Only a success of the filter lets out its last line, though repipe may be killed after it.
      is_cut_short = result.stderr.contains("can't write standard output")
      may_end_in_a_line = not by_lines or joined == expected or is_cut_short
      expect may_end_in_a_line or result.stdout == "" or result.stdout.ends_with("\n")

      if index < unlucky or result.stderr.ends_with(": resumable\n") {
        expect read_file("job/input") == input and read_file("job/output") == joined
      }
    }
  })
}

test "whatever fails in a run or a resume, no byte is forwarded twice or skipped" {
  expect_outputs_to_join(by_lines: false, crashes: (1, 2), "abcd", "aabbccdd")
}

test "with --lines, the outputs of a run and its resumes also join up at newlines" {
  expect_outputs_to_join(by_lines: true, crashes: (3, 5), "a\nb\nc", "aa\n\nbb\n\ncc")
}
