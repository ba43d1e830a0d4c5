// The disk space that the input's spool, the output's spool and a held line share.
//
// Spooling ends for good once a spool has been refused a byte. The budget itself goes on, since a
// line can still be held in whatever room there is.
import tasks
import ./log

const spooling_ended = tasks.Notify.new()

pub shared port Budget = Allowance {
  reserve,
  release,
  limit,
  may_hold_lines,
  end_spooling,
  is_spooling,
  end_streaming,
}

pub type Allowance {
  limit: Size,
  used: Size = 0,
  may_hold_lines: Bool,
  is_spooling: Bool = true,
  is_streaming: Bool = true,
}
  claim @used <= @limit

pub fn Allowance.new(limit: Size, used: Size = 0, may_hold_lines: Bool = false) -> Allowance {
  proved require used <= limit

  Allowance { limit, used, may_hold_lines }
}

// Takes room for `count` more bytes, or returns false if they don't fit.
pub fn Allowance.reserve(edit self, count: Size) -> Bool {
  claim result == (old @used + count <= @limit)
  claim @used == old @used + if result { count } else { 0 }
  claim @limit == old @limit

  if count > @limit - @used { return false }
  @used += count
  true
}

// Gives back room that was reserved, once its bytes have left the disk.
pub fn Allowance.release(edit self, count: Size) {
  claim @used == old @used - count and @limit == old @limit

  @used -= count
}

pub fn Allowance.limit(self) -> Size { @limit }

pub fn Allowance.may_hold_lines(self) -> Bool { @may_hold_lines }

// Tells both spools to save no more, and warns the user the first time.
pub fn Allowance.end_spooling(edit self, reason: Str) {
  consequence = if @is_streaming { "streaming on without retries" } else { "no more can be saved" }
  if @is_spooling { log.say("{reason}: {consequence}") }
  @is_spooling = false
  spooling_ended.wake_all()
}

pub fn Allowance.is_spooling(self) -> Bool { @is_spooling }

// From now on bytes are only being saved, so the warning mustn't say that they stream on.
pub fn Allowance.end_streaming(edit self) { @is_streaming = false }

// Returns once spooling has ended, or the task is canceled.
pub fn wait_until_spooling_ends() {
  _ = spooling_ended.wait_until(forever, () => not Budget.is_spooling())
}
