import clock { FakeRandom }
import system { FakeDisk }

with Fs, Disk, FileInfo, FileControl = FakeDisk.new(), Random = FakeRandom.new()

test "each attempt replays the stream from its first byte" {
  var spool = Spool.create(".")
  spool.extend("abc")
  spool.extend("de")

  spool.rewind()
  expect spool.replay(2) == "ab".bytes and spool.backlog() == 3
  expect spool.replay(3) == "cde".bytes
  spool.extend("f")

  spool.rewind()
  expect spool.replay(6) == "abcdef".bytes
}

test "the spool has no name that could be left behind" {
  var spool = Spool.create(".")
  spool.extend("abc")
  expect io.list_names(".").is_empty()
}
