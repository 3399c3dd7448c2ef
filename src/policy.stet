// The choices that the spec leaves to the operator.

pub type JumpSize = Int where it >= 1

pub data Policy {
  min_jump: JumpSize = 100,  // How many numbers a register has to skip for that to be a jump.
}

pub const defaults = Policy {}
