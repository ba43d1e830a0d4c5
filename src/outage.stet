// Tells the relay that the input has failed, so that it won't wait forever for a filter that is
// itself waiting for input.
import tasks

// How long a filter may be silent, once the input has failed, before it's taken to be waiting.
const patience = 2s

const changed = tasks.Notify.new()

pub shared port Outage = OutageState { begin, has_begun }

pub type OutageState { is_on: Bool }

pub fn OutageState.new() -> OutageState { OutageState { is_on: false } }

pub fn OutageState.begin(edit self) {
  @is_on = true
  changed.wake_all()
}

pub fn OutageState.has_begun(self) -> Bool { @is_on }

// Runs a wait for the filter, and cancels it if it goes on too long during an outage.
pub fn limit_wait<R, E>(wait: fn() -> R fails E) -> R fails E {
  tasks.cancel_when(wait, () => {
    if changed.wait_until(forever, () => Outage.has_begun()) { _ = tasks.sleep(patience) }
  })
}
