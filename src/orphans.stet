// Processes below this one whose parents have gone. We adopt them, so that none can get away.
import exec
import sockets
import tasks
import ./idle

pub fn adopt() {
  if Exec.adopt_orphans() is :failed(reason) { fail reason }
}

// Whether we have any child that we didn't start. One that has exited counts, as it may have left
// another just after we looked.
pub fn exist() -> Bool { not running().is_empty() or not exited().is_empty() }

// Kills them, and those that they leave in turn, until none is left that we're permitted to kill.
pub fn kill() {
  loop {
    var has_killed = false
    for pid in running() {
      if Exec.signal_adopted(pid, :kill) is :done { has_killed = true }
    }

    if not has_killed and exited().is_empty() { return }
    _ = tasks.sleep(1ms)
    reap()
  }
}

// Reaps them as they exit while `work` runs, as init would. Otherwise each would keep its pid.
pub fn reap_during<R: Owned>(work: fn() -> R) -> R {
  sockets.receive_signals([:chld], exits => tasks.cancel_when(work, () => {
    // The next exit brings another try.
    while exits.next() is not none {
      reap() catch _ {}
    }

    idle.until_canceled()
  }))
}

fn reap() {
  for pid in exited() {
    // If the wait were canceled, dropping the orphan would kill its group.
    if Exec.take_adopted(pid) is :ok(orphan) {
      _ = tasks.uncanceled(forever, () => exec.wait_for_end(orphan))
    }
  }
}

fn running() -> List<Int> {
  match Exec.adopted() {
    :ok(pids) => pids
    :failed(reason) => fail reason
  }
}

fn exited() -> List<Int> {
  match Exec.unreaped() {
    :ok(pids) => pids
    :failed(reason) => fail reason
  }
}
