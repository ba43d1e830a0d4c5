// What the user has asked for.
import exec
import ./budget { Allowance }
import ./lines { Mode }

pub type Attempts = Int where it >= 1, "has to be at least 1"

// The spool is in unnamed files, in a new DIR, or in a DIR that an earlier run kept.
pub type Kind = unnamed | keep | resume

pub data Job {
  command: exec.Command,
  program: Text,
  attempts: Attempts,
  limit: Size,
  mode: Mode,
  kind: Kind,
  folder: Path,  // DIR, or where the unnamed files go.
}

pub fn Job.has_dir(self) -> Bool { @kind is :keep | :resume }

pub fn Job.is_by_lines(self) -> Bool { @mode is :by_lines(_) }

pub fn Job.allowance(self, used: Size = 0) -> Allowance {
  proved require used <= @limit

  Allowance.new(@limit, used, may_hold_lines: @is_by_lines())
}
