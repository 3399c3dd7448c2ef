// The choices that the spec leaves open.

pub type JumpSize = Int where it >= 1
pub type Grace = Duration where it >= 0s
pub type ConnectionLimit = Int where it >= 1

pub data Policy {
  min_jump: JumpSize = 100,    // How many numbers a register has to skip for that to be a jump.
  overdue_after: Grace = 24h,  // How long a gap may last before it's overdue.

  // Ranges and registers are kept in memory, so these stop one company from taking it all. A
  // register counts once for each series that it uses, and a range once for each register holding
  // it.
  max_ranges_per_company: Size = 1_000_000,
  max_registers_per_company: Size = 2_000,

  // This stops one company from taking all of the server's connections.
  max_connections_per_company: ConnectionLimit = 2_000,

  // Other registers wait while an event is recorded, so this limits the ranges that one may
  // rewrite.
  max_ranges_per_event: Size = 10_000,
}

pub const defaults = Policy {}
