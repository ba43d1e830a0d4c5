// The disk space that the input's spool and the output's spool share.
import ./log

pub shared port Budget = Allowance { reserve, close }

pub type Allowance { limit: Size, used: Size = 0, is_closed: Bool = false }
  claim @used <= @limit

pub fn Allowance.new(limit: Size) -> Allowance { Allowance { limit } }

// Returns whether `count` more bytes may be spooled. After one refusal nothing more may, since a
// spool with a gap is no use.
pub fn Allowance.reserve(edit self, count: Size) -> Bool {
  claim result == (not old @is_closed and old @used + count <= @limit)
  claim @used == old @used + if result { count } else { 0 }
  claim @is_closed == not result and @limit == old @limit

  if count > @limit - @used { @close("the spool limit of {@limit} bytes was passed") }
  if not @is_closed { @used += count }
  not @is_closed
}

// Ends all spooling, and warns the user the first time.
pub fn Allowance.close(edit self, reason: Str) {
  if not @is_closed { log.say("{reason}: streaming on without retries") }
  @is_closed = true
}
