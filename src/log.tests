import exec { FakeExec, FakeStreams }
import unix { FakeStderr }

with Stderr = FakeStderr.new(), Exec = FakeExec.new(), Net = FakeStreams.new()

test "a message is escaped, and written at once if standard error can't be opened" {
  Exec.standard_stream.answer_next(:failed(:denied))
  deliver_during(() => {
    say("a\rb")
    expect Stderr.bytes == "repipe: a\\x0db\n".bytes
  })
}
