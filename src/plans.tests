// Whole runs that can be generated: a filter that acts them out, and a model of what the spec asks
// for. The model shares no code with repipe.
import codec
import io
import sockets { Signals }
import tasks
import server/scenarios { CommandResult }

// With no `max_attempts` or `limit`, that option is left out.
pub data Plan { max_attempts: AttemptCount?, limit: Limit?, by_lines: Bool, attempts: [Attempt; 4] }

// One attempt. First more input arrives, and may end. The filter then reads as much as it `wants`,
// or all that there is, and writes pieces of these sizes. Its output is a few fixed lines, with
// another byte at each offset in `flaws`, so that attempts often agree for long enough to matter.
pub data Attempt {
  arrives: Input = [],
  ends_input: Bool = false,
  wants: Count? = none,
  pieces: Counts = [],
  flaws: Flaws = [],
  ending: Ending,
}

pub type AttemptCount = Int where 1 <= it <= 4
pub type Limit = Int where 0 <= it <= 40
pub type Count = Int where 0 <= it <= 6
pub type Counts = List<Count> where it.size <= 4
pub type Flaws = List<Limit> where it.size <= 2
pub type Input = List<u8> where it.size <= 6

pub table Ending | exit_code: u8 | words: Str {
  exits_1        | 1             | "exited with 1"
  exits_255      | 255           | "exited with 255"
  terminated     | 143           | "killed by SIGTERM"
  interrupted    | 130           | "killed by SIGINT"
  success        | 0             | "succeeded"
}

// Each attempt takes this long, and its input has to arrive in the first half.
pub const attempt_time = 1m

pub fn Plan.arguments(self) -> Text {
  attempts = @max_attempts.map(count => "-n {count} ") else ""
  limit = @limit.map(bytes => "-l {bytes} ") else ""
  "{attempts}{limit}{lines_option(@by_lines)}convert"
}

pub fn lines_option(by_lines: Bool) -> Str {
  if by_lines { "--lines " } else { "" }
}

fn Attempt.output(self) -> Text {
  var text = ""
  for offset in 0..@pieces.sum() {
    letters = if @flaws.any(flaw => flaw == offset) {
      "ABC\nEFGHIJKLMNOPQRSTUVWX"
    } else {
      "a\ncd\n\ng\rij\nlmnopqrs\nuvwx"
    }

    text.add(letters[offset..offset + 1])
  }

  text
}

// The filter says on standard error what it was given.
fn input_line(bytes: [u8], saw_end: Bool) -> Text {
  "filter: read {codec.hex(bytes)}, saw the end: {saw_end}"
}

// Runs as the filter in this attempt, counted from 1, and returns its exit code.
pub fn Plan.act(self, number: Int) -> u8 { @attempts[number - 1].act() }

fn Attempt.act(self) -> u8 {
  started = Clock.monotonic()
  _ = tasks.sleep(attempt_time / 2)

  var seen = List<u8>(), saw_end = false
  while @wants != seen.size {
    answer = tasks.limit_waits(1s, () => Stdin.read(1))
    saw_end = answer is :closed
    :ok(byte) = answer else break
    seen.extend(byte)
  }

  io.print_error(input_line(seen, saw_end))

  var at = 0
  for size in @pieces {
    io.write_stdout(@output()[at..at + size]) catch _ { return 99 }
    at += size
    _ = tasks.sleep(1s)
  }

  _ = tasks.sleep(started + attempt_time - Clock.monotonic())
  if @ending is :terminated { Signals.exit_with_signal(:term) }
  if @ending is :interrupted { Signals.exit_with_signal(:int) }
  @ending.exit_code
}

fn say(edit run: CommandResult, message: Str) { run.stderr.add("repipe: {message}\n") }

// All that a user should see of the run.
pub fn Plan.expected(self) -> CommandResult {
  limit = @limit.map(bytes => Int(bytes)) else (1 << 30)
  var run = CommandResult {}, input = List<u8>(), has_ended = false
  warning = "the spool limit of {limit} bytes was passed: streaming on without retries"
  for index, attempt in @attempts {
    if not has_ended { input.extend(attempt.arrives) }
    has_ended = has_ended or attempt.ends_input
    input_fits = input.size + run.stdout.size <= limit
    if not input_fits { say(edit run, warning) }

    wants = attempt.wants.map(count => Int(count)) else Int.max_value()
    run.stderr.add(input_line(input.first_items(wants), has_ended and wants > input.size) + "\n")

    output = attempt.output()
    mismatch = find_mismatch(run.stdout, output, attempt.ending)
    passed = if @by_lines and attempt.ending is not :success {
      whole_lines(output)
    } else {
      output[..]
    }

    fresh = if mismatch is none { passed[min(run.stdout.size, passed.size)..] } else { "" }
    run.stdout.add(fresh)
    all_fits = input.size + run.stdout.size <= limit
    if input_fits and not all_fits { say(edit run, warning) }

    // A fake child takes its input as soon as it's written, so all of that counts as read.
    start = "attempt {index + 1}: read {input.size} bytes"
    if mismatch is some((offset, reason)) {
      say(edit run, "{start}, wrote {offset} (0 new): mismatch at output offset {offset}: {reason}")
      run.exit_code = 123
      break
    }

    say(edit run, "{start}, wrote {output.size} ({fresh.size} new): {attempt.ending.words}")
    run.exit_code = attempt.ending.exit_code
    if attempt.ending is :success { break }
    if index + 1 == (@max_attempts else 3) {
      say(
        edit run,
        if index == 0 {
          "giving up after 1 attempt"
        } else {
          "giving up after {index + 1} attempts"
        },
      )
      break
    }

    if not all_fits {
      say(edit run, "retry refused: the spool doesn't hold the whole stream")
      break
    }
  }

  run
}

fn whole_lines(output: Str) -> Str {
  var end = output.size
  while end > 0 and output[end - 1] != 10 { end -= 1 }
  output[..end]
}

fn find_mismatch(sent: Str, output: Str, ending: Ending) -> (Int, Text)? {
  for offset in 0..min(sent.size, output.size) {
    if sent[offset] != output[offset] {
      return (offset, "it differs from the byte that was forwarded")
    }
  }

  if ending is :success and output.size < sent.size {
    return (output.size, "it ended there, but more was forwarded")
  }

  none
}

// A run with --keep and three with --resume, each of one attempt. Its filter reads all the input.
pub data Series { input: Input, runs: [Run; 4] }
pub data Run { limit: Limit?, size: Count, flaws: Flaws, crashes: Bool, by_lines: Bool }

pub fn Run.output(self) -> Text {
  Attempt { pieces: [@size], flaws: @flaws, ending: :success }.output()
}

// What a user should see of one of them. `kept` is its last line, if it leaves the folder.
pub data Seen { exit_code: Int, stdout: Text = "", kept: Text? = none }

pub fn Series.expected(self) -> List<Seen> {
  var all = List<Seen>(), sent = "", saved = 0, is_resumable = false
  for index, run in @runs {
    limit = run.limit.map(bytes => Int(bytes)) else (1 << 30)
    if index > 0 and (not is_resumable or @input.size + sent.size > limit) {
      all.push(Seen { exit_code: 125 })
      continue
    }

    output = run.output()
    mismatch = find_mismatch(sent, output, if run.crashes { :exits_1 } else { :success })
    passed = if run.by_lines and run.crashes { whole_lines(output) } else { output[..] }
    fresh = if mismatch is none { passed[min(sent.size, passed.size)..] } else { "" }
    sent.add(fresh)
    exit_code = if mismatch is not none { 123 } else if run.crashes { 1 } else { 0 }
    if index == 0 and exit_code == 0 {
      all.push(Seen { exit_code, stdout: fresh })
      continue
    }

    is_resumable = @input.size + sent.size <= limit
    if is_resumable { saved = sent.size }

    // An unfinished last line is a piece of its own, so the lines before it may fit without it.
    lines_size = whole_lines(output).size
    if run.by_lines and mismatch is none and @input.size + lines_size <= limit {
      saved = max(saved, lines_size)
    }

    input = if @input.size <= limit { "{@input.size} bytes (whole)" } else { "0 bytes (partial)" }
    verdict = if is_resumable { "resumable" } else { "not resumable" }
    kept = "input {input}, output {saved} bytes: {verdict}"
    all.push(Seen { exit_code, stdout: fresh, kept })
  }

  all
}
