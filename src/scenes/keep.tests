// --keep: what's left in DIR, the saving of the rest of the input, and trouble with DIR's files.
import exec { Script }
import server/scenarios { CommandResult, main_host, read_file, run_command, start_command }
import /src/main { is_folder, keep_attempts_undamaged, lines, with_repipe }
import ./filters { capitals, copier }

with scenarios

test "--keep leaves a failed run's streams, and they outlast a power cut" {
  keep_attempts_undamaged()
  with_repipe(() => {
    Exec.register("convert", Script { steps: [:read_to_end, :stdout("AB")], code: 7 })
    expect run_command("--keep job -n 1 convert", input: "abc") == CommandResult {
      exit_code: 7,
      stdout: "AB",
      stderr: lines([
        "attempt 1: read 3 bytes, wrote 2 (2 new): exited with 7",
        "giving up after 1 attempt",
        "kept job: input 3 bytes (whole), output 2 bytes: resumable",
      ]),
    }

    scenarios.power_loss()
    expect read_file("job/input") == "abc" and read_file("job/output") == "AB"
  })
}

test "--keep leaves nothing after a success, even one that passed the limit" {
  with_repipe(() => {
    Exec.register("convert", Script { steps: [:read_to_end, :stdout("AB")] })
    result = run_command("--keep job -l {each(4, 5)} convert", input: "abc")
    expect result.exit_code == 0 and result.stdout == "AB"
    expect result.stderr.ends_with("succeeded\n") and not is_folder("job")
  })
}

test "--keep runs nothing unless it can make its folder" {
  with_repipe(() => {
    scenarios.write_file("job/input", "earlier")
    for arguments in ["job", "job/input", "no/job", "new -d job"] {
      result = run_command("--keep {arguments} convert", input: "abc")
      expect result.exit_code == 125 and not result.stderr.contains("kept")
    }

    expect Exec.calls.is_empty() and read_file("job/input") == "earlier"
    expect not is_folder("no") and not is_folder("new")
  })
}

test "what was kept stays when the limit is passed" {
  with_repipe(() => {
    steps: List<exec.ScriptStep> = [:read_to_end, :stdout("AB"), :sleep(1s), :stdout("CD")]
    Exec.register("convert", Script { steps, code: 7 })
    result = run_command("--keep job -l 6 convert", input: "abc")
    expect result.exit_code == 7 and result.stdout == "ABCD"
    expect result.stderr.ends_with(
      "kept job: input 3 bytes (whole), output 2 bytes: not resumable\n"
    )
    expect read_file("job/input") == "abc" and read_file("job/output") == "AB"
  })
}

test "however a run fails, --keep saves the rest of the input" {
  keep_attempts_undamaged()
  with_repipe(() => {
    Exec.only_scripts = true
    Exec.register("crash", Script { steps: [:stdout("A")], code: 7 })
    Exec.register_once("waver", Script { steps: [:stdout("A")], code: 7 })
    Exec.register("waver", Script { steps: [:stdout("X"), :sleep(1h)] })
    Exec.register("unread", Script { steps: [:sleep(1s), :stdout("A"), :sleep(1h)] })
    (program, exit_code, output) = each(
      ("crash", 7, "1 bytes: resumable"),
      ("waver", 123, "1 bytes: resumable"),
      ("missing", 127, "0 bytes: resumable"),
      ("unread", 141, "0 bytes: not resumable"),
    )

    process = start_command("--keep job -n 2 {program}")
    if program == "unread" { process.close_output() }
    process.type_text("abc")
    expect process.wait_for_exit(1m) is none
    process.type_text("def")
    process.close_input()
    expect process.wait_for_exit(1m) == exit_code and read_file("job/input") == "abcdef"
    expect process.stderr().ends_with(lines([
      "saving the rest of the input",
      "kept job: input 6 bytes (whole), output {output}",
    ]))
  })
}

test "the limit, a full disk or a signal ends the saving" {
  keep_attempts_undamaged()
  with_repipe(() => {
    Exec.register("convert", Script { steps: [:stdout("A")], code: 7 })
    process = start_command("--keep job -n 1 -l 6 convert")
    process.type_text("abc")
    expect process.wait_for_exit(1m) is none
    (exit_code, message) = match each(0..3) {
      0 => {
        process.type_text("def")
        (7, "the spool limit of 6 bytes was passed: no more can be saved")
      }
      1 => {
        main_host().edit_disk(disk => disk.free_bytes = 0)
        process.type_text("d")
        (7, "can't write the spool (the disk is full): no more can be saved")
      }
      else => {
        process.signal(:term)
        (143, "saving the rest of the input")
      }
    }

    expect process.wait_for_exit(1m) == exit_code and read_file("job/input") == "abc"
    expect process.stderr().ends_with(lines([
      message,
      "kept job: input 3 bytes (partial), output 1 bytes: not resumable",
    ]))
  })
}

test "the saving doesn't begin after a signal, or once the limit is passed" {
  with_repipe(() => {
    (limit, exit_code) = each((1, 7), (9, 143))
    Exec.register("convert", Script { steps: [:stdout("AB"), :sleep(1m)], code: 7 })
    process = start_command("--keep job -l {limit} convert")
    expect process.wait_for_exit(1s) is none
    if exit_code == 143 { process.signal(:term) }
    expect process.wait_for_exit(5m) == exit_code and not process.stderr().contains("saving")
    expect process.stderr().contains("(partial)")
  })
}

test "however a kept file is cut, the stream goes on and nothing is replayed" {
  run_as_written()  // What's expected depends on the count of attempts.
  with_repipe(filters: copier, () => {
    stream = "abc"
    name = each("input", "output")
    cut_after = each(1..=stream.size)
    left = stream[..each(0..cut_after)]
    (arguments, exit_code) = each(("copy", 0), ("crash", 7), ("-n 1 crash", 7))

    process = start_command("--keep job {arguments}")
    for at in 0..stream.size {
      process.type_text(stream[at..at + 1])
      expect process.wait_for_exit(1s) is none
      if at + 1 == cut_after { scenarios.write_file("job/{name}", left) }
    }

    process.close_input()
    expect process.wait_for_exit(1m) == exit_code and process.stdout() == stream
    expect Exec.calls.size == 1 and is_folder("job") == (exit_code != 0)
    if exit_code == 0 { return }

    expect read_file("job/{name}") == left
    expect read_file(if name == "input" { "job/output" } else { "job/input" }) == stream
    expect process.stderr().contains("(partial)") == (name == "input")
    expect process.stderr().ends_with("not resumable\n")
    expect run_command("--resume job copy").exit_code == 125
  })
}

test "a folder that can't be synced isn't resumable" {
  with_repipe(filters: capitals, () => {
    scenarios.set_disk_fault(:error_after(each(0..4)))
    result = run_command("--keep job -n 1 crash", input: "abc")
    expect result.exit_code == 7 and result.stderr.contains("can't sync job")
    expect result.stderr.ends_with("not resumable\n")
    scenarios.set_disk_fault(:ok)
    expect run_command("--resume job fixed").exit_code == 125
  })
}

test "a disk that fills up after the stream was saved doesn't prevent a resume" {
  with_repipe(filters: capitals, () => {
    Exec.register("slow", Script { steps: [:read_to_end, :stdout("A"), :sleep(1m)], code: 7 })
    process = start_command("--keep job -n 1 slow", piped_input: "abc")
    expect process.wait_for_exit(1s) is none
    main_host().edit_disk(disk => disk.free_bytes = 0)
    expect process.wait_for_exit(5m) == 7 and process.stderr().ends_with(": resumable\n")
    expect run_command("--resume job fixed").stdout == "BC"
  })
}
