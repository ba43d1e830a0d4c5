import clock { FakeRandom }
import system { FakeDisk }
import ./budget { Allowance }

with Fs, Disk, FileInfo, FileControl = FakeDisk.new(),
  Random = FakeRandom.new(),
  Budget = Allowance.new(100)

test "each attempt replays the stream from its first byte" {
  var spool = Spool.create(".")
  spool.extend("abc")
  spool.extend("de")

  spool.rewind()
  expect spool.replay(2) == "ab".bytes and spool.backlog() == 3
  expect spool.replay(3) == "cde".bytes
  spool.extend("f")

  spool.rewind()
  expect spool.replay(6) == "abcdef".bytes
}

test "the spool has no name that could be left behind" {
  var spool = Spool.create(".")
  spool.extend("abc")
  expect io.list_names(".").is_empty()
}

test "a spool that passes the limit goes on counting, and frees its file" {
  var spool = Spool.create(".")
  spool.extend("a".repeat(100))
  expect spool.is_whole
  spool.extend("b")
  expect not spool.is_whole and spool.size == 101 and spool.file.on_disk.size() == 0
}

test "a spool of each size up to a few thousand bytes replays exactly"
    with Budget = Allowance.new(5000) {
  stream = List.filled_by(5000, at => u8(at % 251))
  var spool = Spool.create(".")
  for size in 1..=stream.size {
    spool.extend(stream[size - 1..size])
    spool.rewind()
    expect spool.replay(size) == stream[..size]
  }
}

test "a spool that missed one write is never whole again" {
  var spool = Spool.create(".")
  spool.extend("abc")
  Disk.write_at.answer_next(:failed(:full))
  spool.extend("de")
  spool.extend("f")
  expect not spool.is_whole and spool.size == 6 and spool.file.on_disk.size() == 0
  expect not Budget.is_spooling()
}

test "a cut that comes between the check of a kept file and a write to it is noticed" {
  folder = io.Folder.open_to_edit(".")
  var spool = Spool.keep(folder, "input", folder.create_new("input", none))
  spool.extend("abc")
  spool.file.on_disk.resize(each(0..3))
  Disk.size.answer_next(:ok(3))
  spool.extend("de")
  spool.check_size()
  expect not spool.is_whole and not io.read("input").has(0)
}

test "a file that someone else has cut short isn't replayed" {
  var spool = Spool.create(".")
  spool.extend("abc")
  spool.file.on_disk.resize(2)
  spool.rewind()
  expect spool.replay(3) fails io.Error { reason: :changed, .. }
}
