// These tests run the real main on a simulated machine. The scripts in test/ use real processes.
import exec { Script }
import server/scenarios { CommandResult, run_command, start_command }

fn with_tool(scene: fn()) { scenarios.run(main, autostart: false, scene) }

fn lines(messages: [Str]) -> Text { messages.map(message => "repipe: {message}\n").join("") }

test "a filter that works is run once" with scenarios {
  with_tool(() => {
    Exec.register("convert", Script { steps: [:read_to_end, :stdout("ABCD")] })
    expect run_command("convert -d --help", input: "abc") == CommandResult {
      stdout: "ABCD",
      stderr: lines(["attempt 1: read 3 bytes, wrote 4 (4 new): succeeded"]),
    }

    expect Exec.calls == [["convert", "-d", "--help"]]
  })
}

test "a run that can't begin has its own exit codes" with scenarios {
  with_tool(() => {
    Exec.only_scripts = true
    Exec.register("notes.txt", Script { runnable: false })
    expect run_command("convert") == CommandResult {
      exit_code: 127,
      stderr: lines(["can't run convert: no such file or folder"]),
    }

    expect run_command("notes.txt") == CommandResult {
      exit_code: 126,
      stderr: lines(["can't run notes.txt: it isn't a program"]),
    }

    expect run_command("-d nowhere convert") == CommandResult {
      exit_code: 125,
      stderr: lines(["can't make a spool in nowhere: no such file or folder"]),
    }

    expect run_command("").exit_code == 125
  })
}

test "a reader that goes away ends the run with 141" with scenarios {
  with_tool(() => {
    Exec.register("convert", Script { steps: [:sleep(1s), :stdout("A"), :sleep(1h)] })
    process = start_command("convert")
    process.close_output()
    expect process.wait_for_exit(1m) == 141
    expect process.stderr().ends_with("the reader went away\n")
  })
}
