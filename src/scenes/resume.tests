// --resume, and each reason to refuse one.
import exec { Script }
import server/scenarios { CommandResult, main_host, read_file, run_command, start_command }
import /src/main { is_folder, keep_a_crash, lines, with_repipe }
import ./filters { capitals }

with scenarios

test "a resume forwards only the continuation, and counts its own attempts" {
  with_repipe(filters: capitals, () => {
    keep_a_crash()
    Exec.register_once("fixed", Script { steps: [:read_to_end, :stdout("AB")], code: 3 })
    expect run_command("--resume job -l 6 fixed", input: "unread") == CommandResult {
      stdout: "BC",
      stderr: lines([
        "attempt 1: read 3 bytes, wrote 2 (1 new): exited with 3",
        "attempt 2: read 3 bytes, wrote 3 (1 new): succeeded",
        "kept job: input 3 bytes (whole), output 3 bytes: resumable",
      ]),
    }

    expect Exec.stdin_of(1) == "abc" and Exec.stdin_of(2) == "abc"
    again = run_command("--resume job fixed")
    expect again.exit_code == 0 and again.stdout == "" and read_file("job/output") == "ABC"
  })
}

fn expect_refusal(arguments: Str, reason: Str) {
  files = main_host().edit_disk(disk => copy disk.files)
  expect run_command("--resume job {arguments}")
    == CommandResult { exit_code: 125, stderr: lines(["resume of job refused: {reason}"]) }
  expect main_host().edit_disk(disk => copy disk.files) == files
}

test "a folder that repipe didn't keep is refused" {
  with_repipe(filters: capitals, () => {
    expect_refusal("cat", "job: no such file or folder")
    scenarios.write_file("job/input", "abc")
    scenarios.write_file("job/output", "")
    expect_refusal("cat", "repipe didn't keep it")
    scenarios.write_file("job/state", each("", "x".repeat(300)))
    expect_refusal("cat", "repipe didn't keep it")
  })
}

test "a resume is refused past the limit, or if a file's size has changed" {
  with_repipe(filters: capitals, () => {
    keep_a_crash()
    expect_refusal("-l 3 fixed", "its 4 bytes pass the spool limit of 3 bytes")
    (name, was) = each(("input", "abc"), ("output", "A"))
    edited = each("", "abcd")
    scenarios.write_file("job/{name}", edited)
    expect_refusal(
      "fixed",
      "the size of its {name} has changed from {was.size} to {edited.size} bytes",
    )
    scenarios.write_file("job/{name}", was)

    // This one starts at the limit, and streams on past it.
    result = run_command("--resume job -l 4 fixed")
    expect result.exit_code == 0 and result.stdout == "BC"
    expect result.stderr.ends_with("output 1 bytes: not resumable\n")
    expect_refusal("fixed", "its output may not be exactly what was forwarded")
  })
}

test "a partial input is refused" {
  with_repipe(filters: capitals, () => {
    expect run_command("--keep job -l 2 crash", input: "abc").stderr.contains("(partial)")
    expect_refusal("crash", "its input is partial")
  })
}

test "a folder is refused while a run uses it, and after that run is killed" {
  with_repipe(filters: capitals, () => {
    first = each("--keep", "--resume")
    if first == "--resume" { keep_a_crash() }
    Exec.register("slow", Script { steps: [:read_to_end, :stdout("AB"), :sleep(1h)] })
    process = start_command("{first} job slow", piped_input: "abc")
    expect process.wait_for_exit(1m) is none
    expect_refusal("slow", "another run is using it")
    process.signal(:kill)
    expect process.wait_for_exit(1m) == 137
    expect_refusal(
      "slow",
      "its last run didn't finish saving it, so what was forwarded isn't known",
    )
  })
}

test "--resume can't be given with --keep or --spool-dir" {
  with_repipe(filters: capitals, () => {
    keep_a_crash()
    expect run_command("--resume job {each("--keep new", "-d job")} fixed").exit_code == 125
    expect Exec.calls.size == 1 and not is_folder("new")
  })
}
