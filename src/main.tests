// These tests run the real main on a simulated machine. The scripts in test/ use real processes.
import exec { Script }
import io
import tasks
import unix
import server/scenarios { CommandResult, main_host, read_file, run_command, start_command }
import ./plans { Attempt, Plan }

with scenarios

// Starts a scenario. A filter is either registered with Exec, or played by `filters`, which is
// given its name and returns its exit code.
fn with_repipe(filters: concurrent fn(Str) -> u8 = scenarios.no_other_programs, scene: fn()) {
  scenarios.run(main, autostart: false, other_programs: filters, scene)
}

// `stet test --thorough` runs each passing test again with its arguments or input damaged. That can
// turn the N of `-n N` into a huge number, and a filter that always crashes would run for minutes.
fn keep_attempts_undamaged() { run_as_written() }

fn lines(messages: [Str]) -> Text { messages.map(message => "repipe: {message}\n").join("") }

test "a filter that works is run once" {
  with_repipe(() => {
    Exec.register("convert", Script { steps: [:read_to_end, :stdout("ABCD")] })
    expect run_command("convert -d --help", input: "abc") == CommandResult {
      stdout: "ABCD",
      stderr: lines(["attempt 1: read 3 bytes, wrote 4 (4 new): succeeded"]),
    }

    expect Exec.calls == [["convert", "-d", "--help"]]
  })
}

test "a run that can't begin has its own exit codes" {
  with_repipe(() => {
    Exec.only_scripts = true
    Exec.register("notes.txt", Script { runnable: false })
    expect run_command("convert") == CommandResult {
      exit_code: 127,
      stderr: lines(["can't run convert: no such file or folder"]),
    }

    expect run_command("notes.txt") == CommandResult {
      exit_code: 126,
      stderr: lines(["can't run notes.txt: it isn't a program"]),
    }

    expect run_command("-d nowhere convert") == CommandResult {
      exit_code: 125,
      stderr: lines(["can't make a spool in nowhere: no such file or folder"]),
    }

    expect run_command("").exit_code == 125
  })
}

test "a reader that goes away ends the run with 141" {
  with_repipe(() => {
    Exec.register("convert", Script { steps: [:sleep(1s), :stdout("A"), :sleep(1h)] })
    process = start_command("convert")
    process.close_output()
    expect process.wait_for_exit(1m) == 141
    expect process.stderr().ends_with("the reader went away\n")
  })
}

test "a filter that crashes is run again, and each attempt is reported" {
  with_repipe(() => {
    Exec.register_once("convert", Script { steps: [:read_to_end, :stdout("AB")], code: 3 })
    Exec.register_once("convert", Script { steps: [:read_to_end, :stdout("A")], code: 4 })
    Exec.register_once("convert", Script { steps: [:read_to_end, :stdout("ABC")] })
    expect run_command("convert", input: "abc") == CommandResult {
      stdout: "ABC",
      stderr: lines([
        "attempt 1: read 3 bytes, wrote 2 (2 new): exited with 3",
        "attempt 2: read 3 bytes, wrote 1 (0 new): exited with 4",
        "attempt 3: read 3 bytes, wrote 3 (1 new): succeeded",
      ]),
    }

    for attempt in 0..3 { expect Exec.stdin_of(attempt) == "abc" }
  })
}

test "when the attempts run out, the exit code is the filter's" {
  keep_attempts_undamaged()
  with_repipe(() => {
    Exec.register("convert", Script { steps: [:stdout("AB")], code: 3 })
    expect run_command("--attempts 2 convert") == CommandResult {
      exit_code: 3,
      stdout: "AB",
      stderr: lines([
        "attempt 1: read 0 bytes, wrote 2 (2 new): exited with 3",
        "attempt 2: read 0 bytes, wrote 2 (0 new): exited with 3",
        "giving up after 2 attempts",
      ]),
    }

    expect run_command("--attempts 0 convert").exit_code == 125
  })
}

test "a mismatch ends the run, even if that attempt crashes too" {
  with_repipe(() => {
    Exec.register_once("convert", Script { steps: [:stdout("ABC")], code: 1 })
    Exec.register("convert", Script { steps: [:stdout("ABXD")], code: each(0, 1) })
    expect run_command("convert") == CommandResult {
      exit_code: 123,
      stdout: "ABC",
      stderr: lines([
        "attempt 1: read 0 bytes, wrote 3 (3 new): exited with 1",
        "attempt 2: read 0 bytes, wrote 2 (0 new): "
          + "mismatch at output offset 2: it differs from the byte that was forwarded",
      ]),
    }
  })
}

// One attempt of a filter that reads its input, and then writes these bits with pauses among them.
data Play { pieces: List<List<Bool>>, crashes: Bool }

fn digits(bits: [Bool]) -> Text {
  bits.map(bit => if bit { "1" } else { "0" }).join("")
}

fn Play.script(self) -> Script {
  var script = Script { steps: [:read_to_end], code: if @crashes { 7 } else { 0 } }
  for piece in @pieces { script.steps.extend([:stdout(digits(piece)), :sleep(1s)]) }
  script
}

// What the spec asks for, a byte at a time: the output, the exit code and any mismatch's offset.
fn model(plays: [Play]) -> (Text, Int, Int?) {
  var sent = List<Bool>()
  for play in plays {
    bits = play.pieces.flat_map(piece => piece)
    for offset, bit in bits {
      if offset == sent.size { sent.push(bit) }
      if sent[offset] != bit { return (digits(sent), 123, offset) }
    }

    if not play.crashes and bits.size < sent.size { return (digits(sent), 123, bits.size) }
    if not play.crashes { return (digits(sent), 0, none) }
  }

  (digits(sent), 7, none)
}

test "any three attempts match a simple model" (plays: [Play; 3]) {
  (stdout, exit_code, offset) = model(plays)
  with_repipe(() => {
    for play in plays { Exec.register_once("convert", play.script()) }
    result = run_command("convert", input: "abc")
    expect result.stdout == stdout and result.exit_code == exit_code
    if offset is some(at) {
      expect result.stderr.contains("mismatch at output offset {at}:")
    }

    for attempt in 0..Exec.calls.size { expect Exec.stdin_of(attempt) == "abc" }
  })
}

fn expect_as_modeled(plan: Plan) {
  process = start_command(plan.arguments())
  _ = tasks.sleep(plans.attempt_time / 4)
  var is_open = true
  for attempt in plan.attempts {
    if is_open { process.type_bytes(attempt.arrives) }
    if is_open and attempt.ends_input {
      process.close_input()
      is_open = false
    }

    if process.wait_for_exit(plans.attempt_time) is not none { break }
  }

  exit_code = process.exit_code() else panic("the run hangs")
  expect CommandResult { exit_code, stdout: process.stdout(), stderr: process.stderr() }
    == plan.expected()
}

test "any run has the model's output, reports and exit code" (plan: Plan) {
  with_repipe(filters: _ => plan.act(Exec.calls.size), () => { expect_as_modeled(plan) })
}

// Generated runs seldom get this far, or meet the limit exactly.
test "a run of four attempts matches the model at each limit" {
  run_as_written()  // The model is of these arguments.
  plan = Plan {
    max_attempts: 4,
    limit: plans.Limit(each(0..=15)),
    by_lines: each(false, true),
    attempts: [
      Attempt { arrives: [0, 1], wants: 1, pieces: [2], ending: :terminated },
      Attempt { arrives: [2], pieces: [1, 3], ending: :exits_1 },
      Attempt { arrives: [3, 4], wants: 0, pieces: [3], ending: :interrupted },
      Attempt {
        arrives: [255],
        ends_input: true,
        pieces: each([3], [3, 5]),
        flaws: each([], [3]),
        ending: each(:success, :exits_255),
      },
    ],
  }

  with_repipe(filters: _ => plan.act(Exec.calls.size), () => { expect_as_modeled(plan) })
}

test "the limit counts input and output, and reaching it exactly isn't passing it" {
  keep_attempts_undamaged()
  with_repipe(() => {
    Exec.register("convert", Script { steps: [:read_to_end, :stdout("AB")], code: 3 })
    expect run_command("-n 2 --spool-limit 5 convert", input: "abc").stderr.contains("attempt 2")
    expect run_command("-n 2 --spool-limit 4 convert", input: "abc") == CommandResult {
      exit_code: 3,
      stdout: "AB",
      stderr: lines([
        "the spool limit of 4 bytes was passed: streaming on without retries",
        "attempt 1: read 3 bytes, wrote 2 (2 new): exited with 3",
        "retry refused: the spool doesn't hold the whole stream",
      ]),
    }

    expect run_command("--spool-limit lots convert").exit_code == 125
  })
}

test "a retry that passes the limit is still checked, and streams to its end" {
  with_repipe(() => {
    (second, expected, exit_code) = each(("ABCD", "ABCD", 0), ("AXCD", "AB", 123))
    Exec.register_once("convert", Script { steps: [:read_until("a"), :stdout("AB")], code: 3 })
    Exec.register_once("convert", Script { steps: [:read_to_end, :stdout(second)] })
    process = start_command("--spool-limit 4 convert")
    process.type_text("a")
    expect process.wait_for_exit(1m) is none
    process.type_text("bcdef")
    process.close_input()
    expect process.wait_for_exit(1m) == exit_code and process.stdout() == expected
    expect Exec.stdin_of(1) == "abcdef" and process.stderr().count("was passed") == 1
  })
}

const signal_exit_codes: List<(unix.SignalKind, Int)> = [
  (:hup, 129),
  (:int, 130),
  (:quit, 131),
  (:term, 143),
  (:xcpu, 152),
]

test "a signal stops the filter, which isn't run again" {
  with_repipe(() => {
    (signal, exit_code) = each(signal_exit_codes)
    steps: List<exec.ScriptStep> = [:stdout("A"), :read_to_end, :stdout("B")]
    Exec.register("convert", Script { steps, ignores_signals: each(false, true) })
    process = start_command("convert")
    expect process.wait_for_exit(1s) is none
    process.signal(signal)
    expect process.wait_for_exit(1m) == exit_code and process.stdout() == "A"
    expect process.stderr() == lines(["attempt 1: read 0 bytes, wrote 1 (1 new): interrupted"])
  })
}

// A filter that streams, so that input and output are spooled at the same time. It doubles each
// byte as it comes, and crashes once it has doubled `count` of them.
fn double(count: Int = Int.max_value()) -> u8 {
  for _ in 0..count {
    match Stdin.read(1) {
      :ok(byte) => io.write_stdout(byte + byte) catch _ { return 1 }
      :closed => return 0
      else => return 1
    }
  }

  1
}

// Plays "crash3" and the like, which crash after that many bytes, "flaky", whose first attempt
// crashes after five, and "fixed".
fn doublers(program: Str) -> u8 {
  if program.trim_prefix("crash").to_int() is some(count) { return double(count) }
  if program == "flaky" and Exec.calls.size == 1 { double(5) } else { double() }
}

test "a filter that streams is retried only if it crashes within the limit" {
  with_repipe(filters: doublers, () => {
    // The first attempt is offered 8 bytes, and writes 10.
    (limit, stdout, exit_code) = each((18, "aabbccddeeffgghh", 0), (17, "aabbccddee", 1))
    result = run_command("--spool-limit {limit} flaky", input: "abcdefgh")
    expect result.stdout == stdout and result.exit_code == exit_code
  })
}

test "whatever fails, the output is a prefix of the right one, and all of it after a success" {
  with_repipe(filters: doublers, () => {
    limit = each("1K", "12", "20")
    result = simulate(() => run_command("--spool-limit {limit} flaky", input: "abcdefgh"))
    expect "aabbccddeeffgghh".starts_with(result.stdout)
    if result.exit_code == 0 { expect result.stdout == "aabbccddeeffgghh" }

    // This filter repeats itself whenever it gets the same input.
    expect result.exit_code != 123
  })
}

// An argument is made of these three parts, and names a descriptor if each of them `fits`.
table Lead   | text: Str | fits: Bool {
  bare       | ""        | true
  option     | "--list=" | true
  equals     | "="       | true
  two_equals | "a=b="    | false
  folder     | "old"     | false
}

table Folder | text: Str        | fits: Bool {
  dev        | "/dev/fd/"       | true
  proc       | "/proc/self/fd/" | true
  another    | "/proc/1/fd/"    | false
}

table Number | text: Str                | fits: Bool {
  three      | "3"                      | true
  ten        | "10"                     | true
  padded     | "003"                    | true
  huge       | "1000000000000000000000" | true
  zero       | "0"                      | false
  two        | "2"                      | false
  padded_two | "002"                    | false
  missing    | ""                       | false
  signed     | "+3"                     | false
  file       | "63.txt"                 | false
  assigned   | "63=a"                   | false
}

data Argument { lead: Lead, folder: Folder, number: Number }

fn Argument.word(self) -> Text { "{@lead.text}{@folder.text}{@number.text}" }

// Runs a filter that always crashes.
fn expect_retries(arguments: [Argument], attempts: plans.AttemptCount) {
  run_as_written()  // What's expected depends on each byte of the arguments.
  with_repipe(filters: _ => 7, () => {
    words = arguments.map(argument => " {argument.word()}").join("")
    result = run_command("-n {attempts} convert{words}")
    expect result.exit_code == 7
    named = arguments.first_where(part => part.lead.fits and part.folder.fits and part.number.fits)
    if named is some(first) and attempts > 1 {
      expect result.stderr == lines([
        "retries are off: {first.word()} can't be replayed",
        "attempt 1: read 0 bytes, wrote 0 (0 new): exited with 7",
        "retry refused: {first.word()} can't be replayed",
      ])
    } else {
      expect result.stderr.count("exited with 7") == attempts
      expect result.stderr.contains("giving up") and not result.stderr.contains("replayed")
    }
  })
}

test "a filter is retried unless its argument names a descriptor" {
  argument = Argument { lead: each(Lead.all), folder: each(Folder.all), number: each(Number.all) }
  expect_retries([argument], 2)
}

test "whatever its other arguments, a filter that's given a descriptor runs once" (
  arguments: List<Argument>,
  attempts: plans.AttemptCount,
) {
  expect_retries(arguments, attempts)
}

test "a filter that's given a descriptor may still succeed" {
  with_repipe(() => {
    Exec.register("convert", Script { steps: [:read_to_end, :stdout("AB")] })
    expect run_command("convert --list=/proc/self/fd/3", input: "ab") == CommandResult {
      stdout: "AB",
      stderr: lines([
        "retries are off: --list=/proc/self/fd/3 can't be replayed",
        "attempt 1: read 2 bytes, wrote 2 (2 new): succeeded",
      ]),
    }
  })
}

test "a descriptor is the only reason given, even if the spool has a gap too" {
  with_repipe(() => {
    Exec.register("convert", Script { steps: [:read_to_end], code: 7 })
    result = run_command("-l 1 convert /dev/fd/63", input: "ab")
    expect result.exit_code == 7 and result.stderr.count("retry refused") == 1
    expect result.stderr.ends_with("retry refused: /dev/fd/63 can't be replayed\n")
  })
}

test "the standard streams and the program's own name don't turn retries off" {
  with_repipe(filters: _ => 7, () => {
    result = run_command(each("convert /dev/stdin /dev/fd/1 --log=/dev/fd/2", "/dev/fd/63"))
    expect result.stderr.ends_with("giving up after 3 attempts\n")
  })
}

test "a repipe that already has a child hands the run to a fresh copy" {
  run_as_written()  // The copy has to get these very arguments.
  with_repipe(() => {
    Exec.orphans = [exec.Orphan { pid: 50, is_running: each(true, false) }]
    Exec.register("/proc/self/exe", Script { code: 9 })
    expect run_command("-n 2 convert -d") == CommandResult { exit_code: 9 }
    expect Exec.calls == [["/proc/self/exe", "-n", "2", "convert", "-d"]]
    expect Exec.signals.is_empty() and Exec.signal_adopted never called
  })
}

test "a filter isn't run if its processes could get away" {
  with_repipe(() => {
    Exec.adopt_orphans.answer_next(:failed(:unsupported))
    result = run_command("convert")
    expect result.exit_code == 125 and result.stderr.contains("can't keep track")
    expect Exec.calls.is_empty()
  })
}

fn is_folder(path: Str) -> Bool { main_host().edit_disk(disk => disk.is_folder(path)) }

test "--keep leaves a failed run's streams, and they outlast a power cut" {
  keep_attempts_undamaged()
  with_repipe(() => {
    Exec.register("convert", Script { steps: [:read_to_end, :stdout("AB")], code: 7 })
    expect run_command("--keep job -n 1 convert", input: "abc") == CommandResult {
      exit_code: 7,
      stdout: "AB",
      stderr: lines([
        "attempt 1: read 3 bytes, wrote 2 (2 new): exited with 7",
        "giving up after 1 attempt",
        "kept job: input 3 bytes (whole), output 2 bytes: resumable",
      ]),
    }

    scenarios.power_loss()
    expect read_file("job/input") == "abc" and read_file("job/output") == "AB"
  })
}

test "--keep leaves nothing after a success, even one that passed the limit" {
  with_repipe(() => {
    Exec.register("convert", Script { steps: [:read_to_end, :stdout("AB")] })
    result = run_command("--keep job -l {each(4, 5)} convert", input: "abc")
    expect result.exit_code == 0 and result.stdout == "AB"
    expect result.stderr.ends_with("succeeded\n") and not is_folder("job")
  })
}

test "--keep runs nothing unless it can make its folder" {
  with_repipe(() => {
    scenarios.write_file("job/input", "earlier")
    for arguments in ["job", "job/input", "no/job", "new -d job"] {
      result = run_command("--keep {arguments} convert", input: "abc")
      expect result.exit_code == 125 and not result.stderr.contains("kept")
    }

    expect Exec.calls.is_empty() and read_file("job/input") == "earlier"
    expect not is_folder("no") and not is_folder("new")
  })
}

test "what was kept stays when the limit is passed" {
  with_repipe(() => {
    steps: List<exec.ScriptStep> = [:read_to_end, :stdout("AB"), :sleep(1s), :stdout("CD")]
    Exec.register("convert", Script { steps, code: 7 })
    result = run_command("--keep job -l 6 convert", input: "abc")
    expect result.exit_code == 7 and result.stdout == "ABCD"
    expect result.stderr.ends_with(
      "kept job: input 3 bytes (whole), output 2 bytes: not resumable\n"
    )
    expect read_file("job/input") == "abc" and read_file("job/output") == "AB"
  })
}

test "a signal leaves the folder, however slow its sync" {
  with_repipe(() => {
    (signal, exit_code) = each(signal_exit_codes)
    Exec.register("convert", Script { steps: [:read_to_end, :stdout("A"), :sleep(1h)] })
    process = start_command("--keep job convert", piped_input: "abc")
    expect process.wait_for_exit(1s) is none
    scenarios.set_disk_fault(:slow(10s))
    process.signal(signal)
    expect process.wait_for_exit(5m) == exit_code
    expect process.stderr()
      .ends_with("kept job: input 3 bytes (whole), output 1 bytes: resumable\n")
  })
}

test "however a run fails, --keep saves the rest of the input" {
  keep_attempts_undamaged()
  with_repipe(() => {
    Exec.only_scripts = true
    Exec.register("crash", Script { steps: [:stdout("A")], code: 7 })
    Exec.register_once("waver", Script { steps: [:stdout("A")], code: 7 })
    Exec.register("waver", Script { steps: [:stdout("X"), :sleep(1h)] })
    Exec.register("unread", Script { steps: [:sleep(1s), :stdout("A"), :sleep(1h)] })
    (program, exit_code, output) = each(
      ("crash", 7, "1 bytes: resumable"),
      ("waver", 123, "1 bytes: resumable"),
      ("missing", 127, "0 bytes: resumable"),
      ("unread", 141, "0 bytes: not resumable"),
    )

    process = start_command("--keep job -n 2 {program}")
    if program == "unread" { process.close_output() }
    process.type_text("abc")
    expect process.wait_for_exit(1m) is none
    process.type_text("def")
    process.close_input()
    expect process.wait_for_exit(1m) == exit_code and read_file("job/input") == "abcdef"
    expect process.stderr().ends_with(lines([
      "saving the rest of the input",
      "kept job: input 6 bytes (whole), output {output}",
    ]))
  })
}

test "the limit, a full disk or a signal ends the saving" {
  keep_attempts_undamaged()
  with_repipe(() => {
    Exec.register("convert", Script { steps: [:stdout("A")], code: 7 })
    process = start_command("--keep job -n 1 -l 6 convert")
    process.type_text("abc")
    expect process.wait_for_exit(1m) is none
    (exit_code, message) = match each(0..3) {
      0 => {
        process.type_text("def")
        (7, "the spool limit of 6 bytes was passed: no more can be saved")
      }
      1 => {
        main_host().edit_disk(disk => disk.free_bytes = 0)
        process.type_text("d")
        (7, "can't write the spool (the disk is full): no more can be saved")
      }
      else => {
        process.signal(:term)
        (143, "saving the rest of the input")
      }
    }

    expect process.wait_for_exit(1m) == exit_code and read_file("job/input") == "abc"
    expect process.stderr().ends_with(lines([
      message,
      "kept job: input 3 bytes (partial), output 1 bytes: not resumable",
    ]))
  })
}

test "the saving doesn't begin after a signal, or once the limit is passed" {
  with_repipe(() => {
    (limit, exit_code) = each((1, 7), (9, 143))
    Exec.register("convert", Script { steps: [:stdout("AB"), :sleep(1m)], code: 7 })
    process = start_command("--keep job -l {limit} convert")
    expect process.wait_for_exit(1s) is none
    if exit_code == 143 { process.signal(:term) }
    expect process.wait_for_exit(5m) == exit_code and not process.stderr().contains("saving")
    expect process.stderr().contains("(partial)")
  })
}

// Two filters that turn their input to capitals: "fixed", and "crash", which writes only the first.
fn capitals(program: Str) -> u8 {
  text = io.read_stdin().upper_ascii() catch _ { return 1 }
  io.write_stdout(if program == "fixed" { text } else { text.first_items(1) }) catch _ { return 1 }
  if program == "fixed" { 0 } else { 7 }
}

// Leaves the folder job with the input "abc" and the output "A".
fn keep_a_crash() {
  expect run_command("--keep job -n 1 crash", input: "abc").exit_code == 7
}

test "a resume forwards only the continuation, and counts its own attempts" {
  with_repipe(filters: capitals, () => {
    keep_a_crash()
    Exec.register_once("fixed", Script { steps: [:read_to_end, :stdout("AB")], code: 3 })
    expect run_command("--resume job -l 6 fixed", input: "unread") == CommandResult {
      stdout: "BC",
      stderr: lines([
        "attempt 1: read 3 bytes, wrote 2 (1 new): exited with 3",
        "attempt 2: read 3 bytes, wrote 3 (1 new): succeeded",
        "kept job: input 3 bytes (whole), output 3 bytes: resumable",
      ]),
    }

    expect Exec.stdin_of(1) == "abc" and Exec.stdin_of(2) == "abc"
    again = run_command("--resume job fixed")
    expect again.exit_code == 0 and again.stdout == "" and read_file("job/output") == "ABC"
  })
}

fn expect_refusal(arguments: Str, reason: Str) {
  files = main_host().edit_disk(disk => copy disk.files)
  expect run_command("--resume job {arguments}")
    == CommandResult { exit_code: 125, stderr: lines(["resume of job refused: {reason}"]) }
  expect main_host().edit_disk(disk => copy disk.files) == files
}

test "a folder that repipe didn't keep is refused" {
  with_repipe(filters: capitals, () => {
    expect_refusal("cat", "job: no such file or folder")
    scenarios.write_file("job/input", "abc")
    scenarios.write_file("job/output", "")
    expect_refusal("cat", "repipe didn't keep it")
    scenarios.write_file("job/state", each("", "x".repeat(300)))
    expect_refusal("cat", "repipe didn't keep it")
  })
}

test "a resume is refused past the limit, or if a file's size has changed" {
  with_repipe(filters: capitals, () => {
    keep_a_crash()
    expect_refusal("-l 3 fixed", "its 4 bytes pass the spool limit of 3 bytes")
    (name, was) = each(("input", "abc"), ("output", "A"))
    edited = each("", "abcd")
    scenarios.write_file("job/{name}", edited)
    expect_refusal(
      "fixed",
      "the size of its {name} has changed from {was.size} to {edited.size} bytes",
    )
    scenarios.write_file("job/{name}", was)

    // This one starts at the limit, and streams on past it.
    result = run_command("--resume job -l 4 fixed")
    expect result.exit_code == 0 and result.stdout == "BC"
    expect result.stderr.ends_with("output 1 bytes: not resumable\n")
    expect_refusal("fixed", "its output may not be exactly what was forwarded")
  })
}

test "a partial input is refused" {
  with_repipe(filters: capitals, () => {
    expect run_command("--keep job -l 2 crash", input: "abc").stderr.contains("(partial)")
    expect_refusal("crash", "its input is partial")
  })
}

test "a folder is refused while a run uses it, and after that run is killed" {
  with_repipe(filters: capitals, () => {
    first = each("--keep", "--resume")
    if first == "--resume" { keep_a_crash() }
    Exec.register("slow", Script { steps: [:read_to_end, :stdout("AB"), :sleep(1h)] })
    process = start_command("{first} job slow", piped_input: "abc")
    expect process.wait_for_exit(1m) is none
    expect_refusal("slow", "another run is using it")
    process.signal(:kill)
    expect process.wait_for_exit(1m) == 137
    expect_refusal(
      "slow",
      "its last run didn't finish saving it, so what was forwarded isn't known",
    )
  })
}

test "--resume can't be given with --keep or --spool-dir" {
  with_repipe(filters: capitals, () => {
    keep_a_crash()
    expect run_command("--resume job {each("--keep new", "-d job")} fixed").exit_code == 125
    expect Exec.calls.size == 1 and not is_folder("new")
  })
}

test "any kept run and its resumes match the model" (series: plans.Series) {
  run_as_written()  // The model is of these arguments.
  expected = series.expected()
  with_repipe(() => {
    for index, run in series.runs {
      script = Script { steps: [:read_to_end, :stdout(run.output())], code: Int(run.crashes) }
      Exec.register("convert{index}", script)
      (option, input) = if index == 0 { ("--keep", series.input) } else { ("--resume", [0]) }
      limit = run.limit.map(bytes => "-l {bytes}") else ""
      by_lines = plans.lines_option(run.by_lines)
      result = run_command("{option} job -n 1 {limit} {by_lines}convert{index}", input: input)
      kept = result.stderr.cut_text("repipe: kept job: ").1.map(rest => copy rest.trim_end())
      expect plans.Seen { exit_code: result.exit_code, stdout: result.stdout, kept }
        == expected[index]
    }

    // The fake gives a child's input as text, so the bytes are compared in the file.
    for attempt in 0..Exec.calls.size { expect Exec.stdin_of(attempt) == series.input.utf8_lossy() }
    if expected[0].kept is some(line) and line.contains("whole") {
      expect scenarios.read_file_bytes("job/input") == series.input
    }
  })
}

// A kept run and a resume crash after these many bytes, and two more resumes have a fixed filter.
// One of the first three meets faults.
fn expect_outputs_to_join(by_lines: Bool, crashes: (Int, Int), input: Str, expected: Str) {
  with_repipe(filters: doublers, () => {
    commands = [
      "--keep job -n 1 crash{crashes.0}",
      "--resume job -n 1 crash{crashes.1}",
      "--resume job fixed",
      "--resume job fixed",
    ]

    unlucky = each(0..3)
    var joined = ""
    for index, command in commands {
      arguments = "{plans.lines_option(by_lines)}{command}"
      result = if index == unlucky {
        simulate(() => run_command(arguments, input: input))
      } else {
        run_command(arguments, input: input)
      }

      joined.add(result.stdout)
      expect expected.starts_with(joined) and result.exit_code != 123
      if result.exit_code == 0 { expect joined == expected }

      // Only a success of the filter lets out its last line, though repipe may be killed after it.
      is_cut_short = result.stderr.contains("can't write standard output")
      may_end_in_a_line = not by_lines or joined == expected or is_cut_short
      expect may_end_in_a_line or result.stdout == "" or result.stdout.ends_with("\n")

      if index < unlucky or result.stderr.ends_with(": resumable\n") {
        expect read_file("job/input") == input and read_file("job/output") == joined
      }
    }
  })
}

test "whatever fails in a run or a resume, no byte is forwarded twice or skipped" {
  expect_outputs_to_join(by_lines: false, crashes: (1, 2), "abcd", "aabbccdd")
}

test "with --lines, the outputs of a run and its resumes also join up at newlines" {
  expect_outputs_to_join(by_lines: true, crashes: (3, 5), "a\nb\nc", "aa\n\nbb\n\ncc")
}

// Copies its input as it comes, and "crash" then fails.
fn copier(program: Str) -> u8 {
  while (io.read_stdin_chunk() catch _ { return 1 }) is some(piece) {
    io.write_stdout(piece) catch _ { return 1 }
  }

  if program == "crash" { 7 } else { 0 }
}

test "however a kept file is cut, the stream goes on and nothing is replayed" {
  run_as_written()  // What's expected depends on the count of attempts.
  with_repipe(filters: copier, () => {
    stream = "abc"
    name = each("input", "output")
    cut_after = each(1..=stream.size)
    left = stream[..each(0..cut_after)]
    (arguments, exit_code) = each(("copy", 0), ("crash", 7), ("-n 1 crash", 7))

    process = start_command("--keep job {arguments}")
    for at in 0..stream.size {
      process.type_text(stream[at..at + 1])
      expect process.wait_for_exit(1s) is none
      if at + 1 == cut_after { scenarios.write_file("job/{name}", left) }
    }

    process.close_input()
    expect process.wait_for_exit(1m) == exit_code and process.stdout() == stream
    expect Exec.calls.size == 1 and is_folder("job") == (exit_code != 0)
    if exit_code == 0 { return }

    expect read_file("job/{name}") == left
    expect read_file(if name == "input" { "job/output" } else { "job/input" }) == stream
    expect process.stderr().contains("(partial)") == (name == "input")
    expect process.stderr().ends_with("not resumable\n")
    expect run_command("--resume job copy").exit_code == 125
  })
}

test "a folder that can't be synced isn't resumable" {
  with_repipe(filters: capitals, () => {
    scenarios.set_disk_fault(:error_after(each(0..4)))
    result = run_command("--keep job -n 1 crash", input: "abc")
    expect result.exit_code == 7 and result.stderr.contains("can't sync job")
    expect result.stderr.ends_with("not resumable\n")
    scenarios.set_disk_fault(:ok)
    expect run_command("--resume job fixed").exit_code == 125
  })
}

test "a disk that fills up after the stream was saved doesn't prevent a resume" {
  with_repipe(filters: capitals, () => {
    Exec.register("slow", Script { steps: [:read_to_end, :stdout("A"), :sleep(1m)], code: 7 })
    process = start_command("--keep job -n 1 slow", piped_input: "abc")
    expect process.wait_for_exit(1s) is none
    main_host().edit_disk(disk => disk.free_bytes = 0)
    expect process.wait_for_exit(5m) == 7 and process.stderr().ends_with(": resumable\n")
    expect run_command("--resume job fixed").stdout == "BC"
  })
}

test "a signal around a success either leaves the folder whole, or is too late" {
  with_repipe(() => {
    Exec.register("convert", Script { steps: [:read_to_end, :stdout("A"), :sleep(1s)] })
    scenarios.set_disk_fault(:slow(1s))
    process = start_command("--keep job convert", piped_input: "abc")
    (delay, exit_code) = each((900ms, 143), (1500ms, 0))
    expect process.wait_for_exit(delay) is none
    process.signal(:term)
    expect process.wait_for_exit(1m) == exit_code and is_folder("job") == (exit_code != 0)
  })
}

test "--lines forwards each line once it's complete, and the last one after a success" {
  with_repipe(() => {
    pieces = ["a", "b\nc\nd", "e", "\n", "f"]
    steps = pieces.flat_map(piece => [exec.ScriptStep.stdout(piece), :sleep(1m)])
    Exec.register("convert", Script { steps })
    process = start_command("--lines convert")
    _ = tasks.sleep(30s)
    for so_far in ["", "ab\nc\n", "ab\nc\n", "ab\nc\nde\n", "ab\nc\nde\n"] {
      expect process.stdout() == so_far
      _ = tasks.sleep(1m)
    }

    expect process.exit_code() == 0 and process.stdout() == "ab\nc\nde\nf"
  })
}

test "--lines drops a crashed attempt's half line, which the next needn't repeat" {
  with_repipe(() => {
    Exec.register_once("convert", Script { steps: [:stdout("a\nXX")], code: 3 })
    Exec.register_once("convert", Script { steps: [:stdout("a\nb\nc")] })
    expect run_command("--lines convert") == CommandResult {
      stdout: "a\nb\nc",
      stderr: lines([
        "attempt 1: read 0 bytes, wrote 4 (2 new): exited with 3",
        "attempt 2: read 0 bytes, wrote 5 (3 new): succeeded",
      ]),
    }
  })
}

test "--lines drops half a line when a signal stops the run" {
  with_repipe(() => {
    (signal, exit_code) = each(signal_exit_codes)
    Exec.register("convert", Script { steps: [:stdout("a\nb"), :sleep(1h)] })
    process = start_command("--lines convert")
    expect process.wait_for_exit(1s) is none
    process.signal(signal)
    expect process.wait_for_exit(1m) == exit_code and process.stdout() == "a\n"
    expect process.stderr() == lines(["attempt 1: read 0 bytes, wrote 3 (2 new): interrupted"])
  })
}

test "a resume with --lines has to repeat half a line that was forwarded" {
  with_repipe(filters: capitals, () => {
    keep_a_crash()
    (text, code, exit_code, stdout) = each(
      ("X", 7, 123, ""),
      ("", 0, 123, ""),
      ("AB", 7, 7, ""),
      ("AB\nC", 7, 7, "B\n"),
      ("AB", 0, 0, "B"),
    )

    Exec.register("convert", Script { steps: [:stdout(text)], code })
    result = run_command("--resume job --lines -n 1 convert")
    expect result.exit_code == exit_code and result.stdout == stdout
    expect read_file("job/output") == "A{stdout}"
  })
}

test "--lines is in the help, and takes no value" {
  with_repipe(() => {
    expect run_command("--help").stdout.contains("--lines ")
    expect run_command("--lines=2 convert").exit_code == 125 and Exec.calls.is_empty()
  })
}

test "with --lines, a signal doesn't fail a run whose unfinished last line has gone out" {
  with_repipe(filters: capitals, () => {
    keep_a_crash()
    Exec.register("convert", Script { steps: [:read_to_end, :stdout("AB")] })
    scenarios.set_disk_fault(:slow(10s))
    process = start_command("--resume job --lines convert")
    while process.stdout() == "" { expect process.wait_for_exit(1s) is none }
    process.signal(:term)
    expect process.wait_for_exit(5m) == 0 and process.stdout() == "B"
    expect process.stderr().ends_with("output 2 bytes: resumable\n")
  })
}
