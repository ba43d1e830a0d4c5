// Arguments that name a descriptor, and so turn retries off.
import exec { Script }
import server/scenarios { CommandResult, run_command }
import /src/main { lines, with_repipe }
import /src/plans

with scenarios

// An argument is made of these three parts, and names a descriptor if each of them `fits`.
table Lead   | text: Str | fits: Bool {
  bare       | ""        | true
  option     | "--list=" | true
  equals     | "="       | true
  two_equals | "a=b="    | false
  folder     | "old"     | false
}

table Folder | text: Str        | fits: Bool {
  dev        | "/dev/fd/"       | true
  proc       | "/proc/self/fd/" | true
  another    | "/proc/1/fd/"    | false
}

table Number | text: Str                | fits: Bool {
  three      | "3"                      | true
  ten        | "10"                     | true
  padded     | "003"                    | true
  huge       | "1000000000000000000000" | true
  zero       | "0"                      | false
  two        | "2"                      | false
  padded_two | "002"                    | false
  missing    | ""                       | false
  signed     | "+3"                     | false
  file       | "63.txt"                 | false
  assigned   | "63=a"                   | false
}

data Argument { lead: Lead, folder: Folder, number: Number }

fn Argument.word(self) -> Text { "{@lead.text}{@folder.text}{@number.text}" }

// Runs a filter that always crashes.
fn expect_retries(arguments: [Argument], attempts: plans.AttemptCount) {
  run_as_written()  // What's expected depends on each byte of the arguments.
  with_repipe(filters: _ => 7, () => {
    words = arguments.map(argument => " {argument.word()}").join("")
    result = run_command("-n {attempts} convert{words}")
    expect result.exit_code == 7
    named = arguments.first_where(part => part.lead.fits and part.folder.fits and part.number.fits)
    if named is some(first) and attempts > 1 {
      expect result.stderr == lines([
        "retries are off: {first.word()} can't be replayed",
        "attempt 1: read 0 bytes, wrote 0 (0 new): exited with 7",
        "retry refused: {first.word()} can't be replayed",
      ])
    } else {
      expect result.stderr.count("exited with 7") == attempts
      expect result.stderr.contains("giving up") and not result.stderr.contains("replayed")
    }
  })
}

test "a filter is retried unless its argument names a descriptor" {
  argument = Argument { lead: each(Lead.all), folder: each(Folder.all), number: each(Number.all) }
  expect_retries([argument], 2)
}

test "whatever its other arguments, a filter that's given a descriptor runs once" (
  arguments: List<Argument>,
  attempts: plans.AttemptCount,
) {
  expect_retries(arguments, attempts)
}

test "a filter that's given a descriptor may still succeed" {
  with_repipe(() => {
    Exec.register("convert", Script { steps: [:read_to_end, :stdout("AB")] })
    expect run_command("convert --list=/proc/self/fd/3", input: "ab") == CommandResult {
      stdout: "AB",
      stderr: lines([
        "retries are off: --list=/proc/self/fd/3 can't be replayed",
        "attempt 1: read 2 bytes, wrote 2 (2 new): succeeded",
      ]),
    }
  })
}

test "a descriptor is the only reason given, even if the spool has a gap too" {
  with_repipe(() => {
    Exec.register("convert", Script { steps: [:read_to_end], code: 7 })
    result = run_command("-l 1 convert /dev/fd/63", input: "ab")
    expect result.exit_code == 7 and result.stderr.count("retry refused") == 1
    expect result.stderr.ends_with("retry refused: /dev/fd/63 can't be replayed\n")
  })
}

test "the standard streams and the program's own name don't turn retries off" {
  with_repipe(filters: _ => 7, () => {
    result = run_command(each("convert /dev/stdin /dev/fd/1 --log=/dev/fd/2", "/dev/fd/63"))
    expect result.stderr.ends_with("giving up after 3 attempts\n")
  })
}
