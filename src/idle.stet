// A wait for a task that has nothing more to do.
import tasks

// Under `tasks.cancel_when` and `tasks.race`, the first side to return cancels the other. So a side
// that's done, but mustn't end the other's work, waits here until it's canceled itself.
pub fn until_canceled() { _ = tasks.sleep(forever) }
