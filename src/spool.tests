import clock { FakeRandom }
import system { FakeDisk }
import ./budget { Allowance }

with Fs, Disk, FileInfo, FileControl = FakeDisk.new(),
  Random = FakeRandom.new(),
  Budget = Allowance.new(100)

test "each attempt replays the stream from its first byte" {
  var spool = Spool.create(".")
  spool.extend("abc")
  spool.extend("de")

  spool.rewind()
  expect spool.replay(2) == "ab".bytes and spool.backlog() == 3
  expect spool.replay(3) == "cde".bytes
  spool.extend("f")

  spool.rewind()
  expect spool.replay(6) == "abcdef".bytes
}

test "the spool has no name that could be left behind" {
  var spool = Spool.create(".")
  spool.extend("abc")
  expect io.list_names(".").is_empty()
}

test "a spool that passes the limit goes on counting, and frees its file" {
  var spool = Spool.create(".")
  spool.extend("a".repeat(100))
  expect spool.is_whole
  spool.extend("b")
  expect not spool.is_whole and spool.size == 101 and spool.file.size() == 0
}
