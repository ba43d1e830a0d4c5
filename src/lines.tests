import clock { FakeRandom }
import io
import system { FakeDisk, FakeStdout }
import unix { FakeStderr }
import ./budget { Allowance, Budget }

with Fs, Disk, FileInfo, FileControl = FakeDisk.new(),
  Random = FakeRandom.new(),
  Stderr = FakeStderr.new(),
  Budget = Allowance.new(100),
  Stdout, Console = FakeStdout.new()

fn line_gate(max_in_memory: Size) -> Gate {
  Gate.new(:by_lines("."), :long_lines_only, max_in_memory)
}

table Letter | byte: u8 {
  a          | 'a'
  b          | 'b'
  newline    | '\n'
}

type Few = Int where 0 <= it <= 5

test "wherever a line is held, it goes out as soon as it's complete" (
  pieces: List<List<Letter>>,
  max_in_memory: Few,
) with Budget = Allowance.new(1 << 30) {
  var sent = Spool.create("."), gate = line_gate(max_in_memory)
  var complete = List<u8>(), all = List<u8>()
  for piece in pieces {
    gate.pass(edit sent, piece.map(letter => letter.byte))
    for letter in piece {
      all.push(letter.byte)
      if letter is :newline { complete = all }
    }

    expect Stdout.out == complete and gate.is_holding() == (complete != all)
    expect gate.in_memory.size <= max_in_memory
  }

  gate.release(edit sent, [])
  expect Stdout.out == all and gate.bytes_taken == all.size
}

type Step = arrives(Few) | writes(List<Letter>)
type Limit = Int where 0 <= it <= 20

test "the spool and a held line never need more of the disk than the limit, and lose nothing" (
  steps: List<Step>,
  max_in_memory: Few,
  limit: Limit,
) {
  var received = Spool.create("."), sent = Spool.create(".")
  var gate = line_gate(max_in_memory), all = List<u8>()
  Disk.free_bytes = limit
  with Budget = Allowance.new(limit) {
    for step in steps {
      match step {
        :arrives(count) => received.extend("i".repeat(count))
        :writes(piece) => {
          bytes = piece.map(letter => letter.byte)
          gate.pass(edit sent, bytes)
          all.extend(bytes)
        }
      }

      expect gate.in_memory.size <= max_in_memory
    }

    gate.release(edit sent, [])
  }

  expect Stdout.out == all and Disk.write_at.calls.all(call => call.result is :done)
}

test "a line on the disk has no name, and counts toward the limit until it's dropped" {
  var sent = Spool.create("."), gate = line_gate(2)
  gate.pass(edit sent, "a".repeat(100))
  expect Stdout.out.is_empty() and io.list_names(".").is_empty() and not Budget.reserve(1)
  gate.drop_line()
  expect Budget.reserve(100)
}

test "a line that the disk refuses goes out unfinished, and later ones are held as usual" {
  var sent = Spool.create("."), gate = line_gate(2)
  gate.pass(edit sent, "abc")
  Disk.write_at.answer_next(:failed(:full))
  gate.pass(edit sent, "def")
  expect Stdout.out == "abcdef".bytes
  gate.pass(edit sent, "g\nhijk")
  expect Stdout.out == "abcdefg\n".bytes
}

test "a line that can't be read back isn't skipped" {
  var sent = Spool.create("."), gate = line_gate(2)
  gate.pass(edit sent, "abc")
  Disk.read_at.answer_next(:failed(:other))
  expect gate.pass(edit sent, "d\n") fails OutputError.unreadable_line(_)
  expect Stdout.out.is_empty()
}
