// The choices that the spec leaves to the operator.

pub type JumpSize = Int where it >= 1
pub type Grace = Duration where it >= 0s

pub data Policy {
  min_jump: JumpSize = 100,    // How many numbers a register has to skip for that to be a jump.
  overdue_after: Grace = 24h,  // How long a gap may last before it's overdue.
}

pub const defaults = Policy {}
