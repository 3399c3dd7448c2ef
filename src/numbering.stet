// Follows each register's way through a series, to recognize when it jumps ahead or starts over.
import ./facts { Facts }
import ./ids { Number, RegisterName, SeriesKey }
import ./spans { Range }
import ./tracker { Tracker }

// Where a register has got to. These are its latest numbers, which needn't be its highest.
pub data Position {
  claimed: Number,  // The last that it reserved, or issued without a reservation.
  issued: Number?,
  is_retired: Bool = false,  // Support staff have said that it no longer uses the series.
}

// A register reserves some numbers, or issues one.
pub data Move {
  register: RegisterName,
  range: Range,
  is_issue: Bool,
  is_taken: Bool,  // The first number already has some other invoice.
}

pub type SlipKind = jump | restart

// A register went from one number to another that it shouldn't have. If it had no earlier number,
// `from` is the one before those that it skipped, which may be 0.
pub data Slip { kind: SlipKind, from: Int, to: Number }

// Returns the register's new position, and its slip if it made one. `ranges` is as it was before
// the move. A jump skips at least `min_jump` numbers.
pub fn follow(
  ranges: Tracker,
  series: SeriesKey,
  position: Position?,
  move: Move,
  min_jump: Int,
) -> (Position, Slip?) {
  to = move.range.first
  issued = if move.is_issue { some(to) } else { position?.issued }
  if position is some(was) and move.is_issue and holds(ranges, series, move.register, to) {
    run_start = start_of_held_run(ranges, series, move.register, to)
    return (Position { claimed: was.claimed, issued }, jump(run_start, was.issued, to, min_jump))
  }

  moved = Position { claimed: move.range.last, issued }
  seen = ranges.summaries.get(series)?.seen else return (moved, none)
  slip = restart(seen, position, move)
    else jump(start_of_unexplained_run(ranges, series, seen, to), position?.claimed, to, min_jump)
  (moved, slip)
}

// Going back to fill in a gap is only a late invoice. It's a restart if the register goes back to a
// number that's taken, or to below all that has been seen.
fn restart(seen: Range, position: Position?, move: Move) -> Slip? {
  to = move.range.first

  // A register that has been reinstalled may come back under a new name.
  from = if position is none and to == 1 { seen.last } else { try position?.claimed }
  is_far_below = move.range.last < seen.first - 1
  if to < from and (move.is_taken or is_far_below) {
    Slip { kind: :restart, from, to }
  } else {
    none
  }
}

// The numbers from `run_start` up to `to` are unused. The register has skipped those of them that
// come after its `previous` one, or all of them if this is its first.
fn jump(run_start: Number, previous: Number?, to: Number, min_jump: Int) -> Slip? {
  from = previous else (run_start - 1)
  skipped = to - max(run_start, from + 1)
  if skipped >= min_jump { Slip { kind: :jump, from, to } } else { none }
}

fn holds(ranges: Tracker, series: SeriesKey, register: RegisterName, number: Number) -> Bool {
  ranges.span_at(series, number) is some(span) and span.facts.holders.has(register)
}

// Returns where the register's own pending numbers just below `to` begin, or `to` if there are
// none.
fn start_of_held_run(
  ranges: Tracker,
  series: SeriesKey,
  register: RegisterName,
  to: Number,
) -> Number {
  below = ranges.span_at(series, to - 1) else return to
  if is_pending_for(below.facts, register) { below.range.first } else { to }
}

// The same, for the numbers that nobody has accounted for.
fn start_of_unexplained_run(ranges: Tracker, series: SeriesKey, seen: Range, to: Number) -> Number {
  if to > seen.last { return seen.last + 1 }
  below = ranges.span_at(series, to - 1) else return to
  if below.facts.status() is :unexplained { below.range.first } else { to }
}

fn is_pending_for(known: Facts, register: RegisterName) -> Bool {
  known.status() is :pending and known.holders.has(register)
}

// What looked like a jump may be explained later, as when an offline register reports the numbers
// in between. This goes by the last number that was skipped.
pub fn is_explained(
  ranges: Tracker,
  series: SeriesKey,
  register: RegisterName,
  slip: Slip,
) -> Bool {
  if slip.kind is :restart { return false }
  skipped = ranges.span_at(series, slip.to - 1)?.facts else panic("a jump skips a number")
  skipped.status() is not :unexplained and not is_pending_for(skipped, register)
}
