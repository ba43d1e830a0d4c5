// Generated runs, compared with `model` and with the models in plans.tests.
import exec { Script }
import tasks
import server/scenarios { CommandResult, run_command, start_command }
import /src/main { with_repipe }
import /src/plans { Attempt, Plan }

with scenarios

// One attempt of a filter that reads its input, and then writes these bits with pauses among them.
data Play { pieces: List<List<Bool>>, crashes: Bool }

fn digits(bits: [Bool]) -> Text {
  bits.map(bit => if bit { "1" } else { "0" }).join("")
}

fn Play.script(self) -> Script {
  var script = Script { steps: [:read_to_end], code: if @crashes { 7 } else { 0 } }
  for piece in @pieces { script.steps.extend([:stdout(digits(piece)), :sleep(1s)]) }
  script
}

// What the spec asks for, a byte at a time: the output, the exit code and any mismatch's offset.
fn model(plays: [Play]) -> (Text, Int, Int?) {
  var sent = List<Bool>()
  for play in plays {
    bits = play.pieces.flat_map(piece => piece)
    for offset, bit in bits {
      if offset == sent.size { sent.push(bit) }
      if sent[offset] != bit { return (digits(sent), 123, offset) }
    }

    if not play.crashes and bits.size < sent.size { return (digits(sent), 123, bits.size) }
    if not play.crashes { return (digits(sent), 0, none) }
  }

  (digits(sent), 7, none)
}

test "any three attempts match a simple model" (plays: [Play; 3]) {
  (stdout, exit_code, offset) = model(plays)
  with_repipe(() => {
    for play in plays { Exec.register_once("convert", play.script()) }
    result = run_command("convert", input: "abc")
    expect result.stdout == stdout and result.exit_code == exit_code
    if offset is some(at) {
      expect result.stderr.contains("mismatch at output offset {at}:")
    }

    for attempt in 0..Exec.calls.size { expect Exec.stdin_of(attempt) == "abc" }
  })
}

fn expect_as_modeled(plan: Plan) {
  process = start_command(plan.arguments())
  _ = tasks.sleep(plans.attempt_time / 4)
  var is_open = true
  for attempt in plan.attempts {
    if is_open { process.type_bytes(attempt.arrives) }
    if is_open and attempt.ends_input {
      process.close_input()
      is_open = false
    }

    if process.wait_for_exit(plans.attempt_time) is not none { break }
  }

  exit_code = process.exit_code() else panic("the run hangs")
  expect CommandResult { exit_code, stdout: process.stdout(), stderr: process.stderr() }
    == plan.expected()
}

test "any run has the model's output, reports and exit code" (plan: Plan) {
  with_repipe(filters: _ => plan.act(Exec.calls.size), () => { expect_as_modeled(plan) })
}

// Generated runs seldom get this far, or meet the limit exactly.
test "a run of four attempts matches the model at each limit" {
  run_as_written()  // The model is of these arguments.
  plan = Plan {
    max_attempts: 4,
    limit: plans.Limit(each(0..=15)),
    by_lines: each(false, true),
    attempts: [
      Attempt { arrives: [0, 1], wants: 1, pieces: [2], ending: :terminated },
      Attempt { arrives: [2], pieces: [1, 3], ending: :exits_1 },
      Attempt { arrives: [3, 4], wants: 0, pieces: [3], ending: :interrupted },
      Attempt {
        arrives: [255],
        ends_input: true,
        pieces: each([3], [3, 5]),
        flaws: each([], [3]),
        ending: each(:success, :exits_255),
      },
    ],
  }

  with_repipe(filters: _ => plan.act(Exec.calls.size), () => { expect_as_modeled(plan) })
}

test "any kept run and its resumes match the model" (series: plans.Series) {
  run_as_written()  // The model is of these arguments.
  expected = series.expected()
  with_repipe(() => {
    for index, run in series.runs {
      script = Script { steps: [:read_to_end, :stdout(run.output())], code: Int(run.crashes) }
      Exec.register("convert{index}", script)
      (option, input) = if index == 0 { ("--keep", series.input) } else { ("--resume", [0]) }
      limit = run.limit.map(bytes => "-l {bytes}") else ""
      by_lines = plans.lines_option(run.by_lines)
      result = run_command("{option} job -n 1 {limit} {by_lines}convert{index}", input: input)
      kept = result.stderr.cut_text("repipe: kept job: ").1.map(rest => copy rest.trim_end())
      expect plans.Seen { exit_code: result.exit_code, stdout: result.stdout, kept }
        == expected[index]
    }

    // The fake gives a child's input as text, so the bytes are compared in the file.
    for attempt in 0..Exec.calls.size { expect Exec.stdin_of(attempt) == series.input.utf8_lossy() }
    if expected[0].kept is some(line) and line.contains("whole") {
      expect scenarios.read_file_bytes("job/input") == series.input
    }
  })
}
