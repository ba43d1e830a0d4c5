import exec { FakeStreams, Script, Scripts }
import system { FakeDisk }
import unix { FakeMachine, FakeProcess, ProcessInfo, SignalKind }
import ./fakes

with Exec, Scripts = fakes.adopting_exec(),
  Net = FakeStreams.new(),
  Fs, Disk, FileInfo, FileControl = FakeDisk.new(),
  Process, ProcessControl = FakeProcess.new(),
  Machine = FakeMachine.new()

fn start_filter() -> exec.Child {
  Exec.register("convert", Script { steps: [:sleep(1h)] })
  :started(filter) = exec.start(exec.any_program("convert"), exec.Start { group: :new_session })
    else panic("it's registered")
  filter
}

// Adds a process for each choice, as a child of init, of ours or of an earlier one. Returns those
// that are below us.
fn grow_processes(choices: [u8]) -> Set<Int> {
  var pids: List<Int> = [1, Process.pid()], ours = Set<Int>()
  for index, choice in choices {
    // Pids wrap around, so a child's may be lower than its parent's.
    pid = if index % 2 == 0 { 100_000 + index } else { 100_000 - index }
    parent = pids[Int(choice) % pids.size]
    if parent == Process.pid() or ours.has(parent) { ours.add(pid) }
    pids.push(pid)

    io.make_folders("/proc/{pid}")
    Machine.processes[pid] = ProcessInfo { name: "sh", parent, memory: none, start_time: index }
    Process.live_pids.push(pid)
    Process.start_times[pid] = index
  }

  ours
}

test "all our descendants are paused before any is ended, and nobody else is signaled" (
  choices: List<u8>,
  is_kill: Bool,
) {
  ours = grow_processes(choices)
  filter = start_filter()
  for _ in ours { ProcessControl.wait_for_exit.answer_next(:exited) }
  if is_kill { kill(filter) } else { terminate(filter) }

  sent = Process.sent_signals
  expected: List<SignalKind> = if is_kill { [:stop, :kill] } else { [:stop, :term, :cont] }
  expect sent.all(signal => ours.has(signal.pid))
  expect sent.first_items(ours.size).all(signal => signal.what is :stop)
  for pid in ours {
    expect sent.filter(signal => signal.pid == pid).map(signal => signal.what) == expected
    if is_kill { expect ProcessControl.wait_for_exit(pid) called }
  }
}

test "a process that we may not kill isn't waited for" {
  _ = grow_processes([1])
  Exec.orphans = [exec.Orphan { pid: 100_000, is_running: true }]
  ProcessControl.signal_exact.answer_next(:failed(:denied))
  Exec.signal_adopted.answer_next(:failed(:denied))
  kill(start_filter())
  expect Exec.orphans[0].is_running and ProcessControl.wait_for_exit never called
}
