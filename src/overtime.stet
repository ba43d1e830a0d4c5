// Lets a write to standard output go on for a while after a stopping signal.
import tasks

pub const allowed = 5s

const signaled = tasks.Notify.new()

// Runs `write`. If it `is_granted`, a cancel only reaches it once the allowed time has passed.
// `as_cleanup` would do the same, but when its time runs out the runtime prints a message.
pub fn run<E>(is_granted: Bool, write: fn() fails E) fails E {
  if not is_granted { return write() }

  tasks.cancel_when(
    () => {
      is_late = tasks.is_canceled()
      tasks.uncanceled(forever, () => tasks.cancel_when(write, () => {
        if is_late or signaled.wait() is :woke { _ = tasks.sleep(allowed) }
      }))
    },
    () => {
      _ = tasks.sleep(forever)
      signaled.wake_all()
    },
  )
}
