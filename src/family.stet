// All the processes that an attempt has started, whatever their group or session. We adopt their
// orphans and have no other children, so they're exactly our descendants.
import exec
import io
import tasks
import unix
import ./orphans

// A pid may be used again, but not with the same start time.
data Member { pid: Pid, start_time: Int }
type Pid = Int where it > 1

// Two searches usually find them all, but a process that we may not pause can keep starting more.
const max_searches = 20

// Sends SIGTERM to the filter and all that it started.
pub fn terminate(filter: exec.Child) {
  members = pause()
  _ = Exec.signal(filter, :term, true)
  send(members, :term)
  send(members, :cont)
}

// Kills the filter and all that it started, and waits until they're dead. It passes over any that
// we aren't permitted to kill, and fails if it can't tell what's left.
pub fn kill(filter: exec.Child) {
  _ = Exec.signal(filter, :stop, true)  // The search takes a while, and its group needn't wait.
  are_all_gone = Exec.has_ended(filter) and not (orphans.exist() catch _ { true })
  members: List<Member> = if are_all_gone { [] } else { pause() }
  send(members, :kill)
  _ = Exec.signal(filter, :kill, true)

  for member in members {
    _ = ProcessControl.wait_for_exit(member.pid, member.start_time)
  }

  _ = tasks.limit_waits(1s, () => exec.wait_for_end(filter))

  // Any that the search missed have lost their parents by now.
  orphans.kill()
}

// Pauses our descendants, and returns those that we may signal, parents first. If they were ended
// one at a time, one that's reading from another would see its input end, and might commit it.
fn pause() -> List<Member> {
  var seen = Set<Member>(), paused = List<Member>()
  for _ in 0..max_searches {
    fresh = search().filter(member => not seen.has(member))
    if fresh.is_empty() { break }
    seen.extend(fresh)
    for member in fresh {
      if member.signal(:stop) { paused.push(member) }
    }
  }

  paused
}

// Children come first, since the system wakes a paused group when it loses its parent.
fn send(members: [Member], kind: unix.SignalKind) {
  for member in reverse members { _ = member.signal(kind) }
}

fn Member.signal(self, kind: unix.SignalKind) -> Bool {
  ProcessControl.signal_exact(@pid, @start_time, kind) is :done
}

// Returns our descendants, parents first. It may miss some, as when a parent exits meanwhile or
// /proc can't be read.
fn search() -> List<Member> {
  names = io.list_names("/proc") catch _ { return [] }
  var children = Map<Int, List<Member>>()
  for name in names {
    pid = Pid.of(name.to_int() else continue) else continue
    if Machine.process(pid) is :ok(info) and info.start_time is some(start_time) {
      children.get_or_insert(info.parent, []).push(Member { pid, start_time })
    }
  }

  var members = children.swap_remove(Process.pid()) else [], next = 0
  while next < members.size {
    if children.swap_remove(members[next].pid) is some(below) { members.extend(below) }
    next += 1
  }

  members
}
