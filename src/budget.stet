// The disk space that the input's spool, the output's spool and a held line share.
import tasks
import ./log

const closed = tasks.Notify.new()

pub shared port Budget = Allowance {
  reserve,
  release,
  size,
  is_for_lines,
  close,
  is_open,
  end_streaming,
}

pub type Allowance {
  limit: Size,
  used: Size = 0,
  may_hold_lines: Bool,
  is_closed: Bool = false,
  is_streaming: Bool = true,
}
  claim @used <= @limit

pub fn Allowance.new(limit: Size, used: Size = 0, may_hold_lines: Bool = false) -> Allowance {
  proved require used <= limit

  Allowance { limit, used, may_hold_lines }
}

// Takes room for `count` more bytes, or returns false if they don't fit.
pub fn Allowance.reserve(edit self, count: Size) -> Bool {
  claim result == (old @used + count <= @limit)
  claim @used == old @used + if result { count } else { 0 }
  claim @limit == old @limit

  if count > @limit - @used { return false }
  @used += count
  true
}

// Gives back room that was reserved, once its bytes have left the disk.
pub fn Allowance.release(edit self, count: Size) {
  claim @used == old @used - count and @limit == old @limit

  @used -= count
}

pub fn Allowance.size(self) -> Size { @limit }

pub fn Allowance.is_for_lines(self) -> Bool { @may_hold_lines }

// Ends all spooling, and warns the user the first time. A line can still be held.
pub fn Allowance.close(edit self, reason: Str) {
  consequence = if @is_streaming { "streaming on without retries" } else { "no more can be saved" }
  if not @is_closed { log.say("{reason}: {consequence}") }
  @is_closed = true
  closed.wake_all()
}

pub fn Allowance.is_open(self) -> Bool { not @is_closed }

// From now on bytes are only being saved, so the warning mustn't say that they stream on.
pub fn Allowance.end_streaming(edit self) { @is_streaming = false }

// Returns once spooling has ended, or the task is canceled.
pub fn wait_until_closed() { _ = closed.wait_until(forever, () => not Budget.is_open()) }
