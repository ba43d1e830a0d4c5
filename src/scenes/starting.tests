// Getting the filter started, and the runs that never get that far.
import exec { Script }
import server/scenarios { CommandResult, run_command }
import /src/main { lines, with_repipe }

with scenarios

test "a filter that works is run once" {
  with_repipe(() => {
    Exec.register("convert", Script { steps: [:read_to_end, :stdout("ABCD")] })
    expect run_command("convert -d --help", input: "abc") == CommandResult {
      stdout: "ABCD",
      stderr: lines(["attempt 1: read 3 bytes, wrote 4 (4 new): succeeded"]),
    }

    expect Exec.calls == [["convert", "-d", "--help"]]
  })
}

test "a run that can't begin has its own exit codes" {
  with_repipe(() => {
    Exec.only_scripts = true
    Exec.register("notes.txt", Script { runnable: false })
    expect run_command("convert") == CommandResult {
      exit_code: 127,
      stderr: lines(["can't run convert: no such file or folder"]),
    }

    expect run_command("notes.txt") == CommandResult {
      exit_code: 126,
      stderr: lines(["can't run notes.txt: it isn't a program"]),
    }

    expect run_command("-d nowhere convert") == CommandResult {
      exit_code: 125,
      stderr: lines(["can't make a spool in nowhere: no such file or folder"]),
    }

    expect run_command("").exit_code == 125
  })
}

test "a repipe that already has a child hands the run to a fresh copy" {
  run_as_written()  // The copy has to get these very arguments.
  with_repipe(() => {
    Exec.orphans = [exec.Orphan { pid: 50, is_running: each(true, false) }]
    Exec.register("/proc/self/exe", Script { code: 9 })
    expect run_command("-n 2 convert -d") == CommandResult { exit_code: 9 }
    expect Exec.calls == [["/proc/self/exe", "-n", "2", "convert", "-d"]]
    expect Exec.signals.is_empty() and Exec.signal_adopted never called
  })
}

test "a filter isn't run if its processes could get away" {
  with_repipe(() => {
    Exec.adopt_orphans.answer_next(:failed(:unsupported))
    result = run_command("convert")
    expect result.exit_code == 125 and result.stderr.contains("can't keep track")
    expect Exec.calls.is_empty()
  })
}
