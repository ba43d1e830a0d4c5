// The disk space that the input's spool and the output's spool share.
import ./log

pub shared port Budget = Allowance { reserve, close, is_open, end_streaming }

pub type Allowance {
  limit: Size,
  used: Size = 0,
  is_closed: Bool = false,
  is_streaming: Bool = true,
}
  claim @used <= @limit

pub fn Allowance.new(limit: Size, used: Size = 0) -> Allowance {
  proved require used <= limit

  Allowance { limit, used }
}

// Returns whether `count` more bytes may be spooled. After one refusal nothing more may, since a
// spool with a gap is no use.
pub fn Allowance.reserve(edit self, count: Size) -> Bool {
  claim result == (not old @is_closed and old @used + count <= @limit)
  claim @used == old @used + if result { count } else { 0 }
  claim @is_closed == not result and @limit == old @limit

  if count > @limit - @used { @close("the spool limit of {@limit} bytes was passed") }
  if not @is_closed { @used += count }
  not @is_closed
}

// Ends all spooling, and warns the user the first time.
pub fn Allowance.close(edit self, reason: Str) {
  consequence = if @is_streaming { "streaming on without retries" } else { "no more can be saved" }
  if not @is_closed { log.say("{reason}: {consequence}") }
  @is_closed = true
}

pub fn Allowance.is_open(self) -> Bool { not @is_closed }

// From now on bytes are only being saved, so the warning mustn't say that they stream on.
pub fn Allowance.end_streaming(edit self) { @is_streaming = false }
