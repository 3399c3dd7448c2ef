// Follows each register's way through a series, to recognize when it jumps ahead or starts over.
import ./facts { Facts }
import ./ids { Number, RegisterName, SeriesKey }
import ./spans { Range }
import ./tracker { Tracker }

// How far back a register's first invoice is traced through its reservations, in numbers.
const max_first_lookback = 10_000

// Where a register has got to. These are its latest numbers, which needn't be its highest.
pub data Position {
  claimed: Number,  // The last that it reserved, or issued without a reservation.
  issued: Number?,
  is_retired: Bool = false,  // Support staff have said that it no longer uses the series.
}

// A register reserves some numbers, or issues one.
pub data Move {
  register: RegisterName,
  range: Range,
  is_issue: Bool,
  is_taken: Bool,  // The first number already has some other invoice.
}

pub type SlipKind = jump | restart

// A register went from one number to another that it shouldn't have. If it had no earlier number,
// `from` is the one before those that it skipped, which may be 0.
pub data Slip { kind: SlipKind, from: Int, to: Number }

// Returns the register's new position, and its slip if it made one. `ranges` is as it was before
// the move. A jump skips at least `min_jump` numbers.
pub fn follow(
  ranges: Tracker,
  series: SeriesKey,
  position: Position?,
  move: Move,
  min_jump: Int,
) -> (Position, Slip?) {
  to = move.range.first
  issued = if move.is_issue { some(to) } else { position?.issued }
  if position is some(was) and move.is_issue and holds(ranges, series, move.register, to) {
    slip = jump_over_held(ranges, series, was, move, to, min_jump)
    return (Position { claimed: was.claimed, issued }, slip)
  }

  moved = Position { claimed: move.range.last, issued }
  seen = ranges.summaries.get(series)?.seen else return (moved, none)
  if restart(seen, position, move) is some(slip) { return (moved, slip) }

  gap_start = start_of_unexplained_run(ranges, series, seen, to)
  if jump(gap_start, to, position?.claimed, to, min_jump) is some(slip) { return (moved, slip) }

  // An invoice that's beyond the register's reservation may have skipped the rest of that.
  if position is some(was) and move.is_issue {
    return (moved, jump_over_held(ranges, series, was, move, gap_start, min_jump))
  }

  (moved, none)
}

// Going back to fill in a gap is only a late invoice. It's a restart if the register goes back to a
// number that's taken, or to below all that has been seen.
fn restart(seen: Range, position: Position?, move: Move) -> Slip? {
  to = move.range.first

  // A register that has been reinstalled may come back under a new name.
  from = if position is none and to == 1 { seen.last } else { try position?.claimed }
  is_far_below = move.range.last < seen.first - 1
  if to < from and (move.is_taken or is_far_below) {
    Slip { kind: :restart, from, to }
  } else {
    none
  }
}

// The numbers from `start` up to `end` are unused. The register has skipped those of them that come
// after its `previous` one, or all of them if this is its first.
fn jump(start: Number, end: Number, previous: Number?, to: Number, min_jump: Int) -> Slip? {
  from = previous else (start - 1)
  skipped = end - max(start, from + 1)
  if skipped >= min_jump { Slip { kind: :jump, from, to } } else { none }
}

// Looks for a jump over the register's own pending numbers just below `end`.
fn jump_over_held(
  ranges: Tracker,
  series: SeriesKey,
  was: Position,
  move: Move,
  end: Number,
  min_jump: Int,
) -> Slip? {
  // Other registers wait, so this goes back no further than it takes to decide, or for a first
  // invoice, to say where the jump began.
  floor = match was.issued {
    some(previous) => max(previous + 1, end - min_jump)
    none => end - max(min_jump, max_first_lookback)
  }

  start = start_of_held_run(ranges, series, move.register, end, floor)
  jump(start, end, was.issued, move.range.first, min_jump)
}

fn holds(ranges: Tracker, series: SeriesKey, register: RegisterName, number: Number) -> Bool {
  ranges.span_at(series, number) is some(span) and span.facts.holders.has(register)
}

// Returns where the register's own pending numbers just below `end` begin, or `end` if there are
// none. Those that it reserved at different times are in different spans. It stops at the first
// span that reaches `floor`.
fn start_of_held_run(
  ranges: Tracker,
  series: SeriesKey,
  register: RegisterName,
  end: Number,
  floor: Int,
) -> Number {
  var start = end
  while start > floor {
    below = ranges.span_at(series, start - 1) else break
    if not is_pending_for(below.facts, register) { break }
    start = below.range.first
  }

  start
}

// Returns where the numbers just below `to` that nobody has accounted for begin, or `to` if there
// are none. They're always in one span.
fn start_of_unexplained_run(ranges: Tracker, series: SeriesKey, seen: Range, to: Number) -> Number {
  if to > seen.last { return seen.last + 1 }
  below = ranges.span_at(series, to - 1) else return to
  if below.facts.status() is :unexplained { below.range.first } else { to }
}

fn is_pending_for(known: Facts, register: RegisterName) -> Bool {
  known.status() is :pending and known.holders.has(register)
}

// What looked like a jump may be explained later, as when an offline register reports the numbers
// in between. This goes by the last number that was skipped.
pub fn is_explained(
  ranges: Tracker,
  series: SeriesKey,
  register: RegisterName,
  slip: Slip,
) -> Bool {
  if slip.kind is :restart { return false }
  skipped = ranges.span_at(series, slip.to - 1)?.facts else panic("a jump skips a number")
  skipped.status() is not :unexplained and not is_pending_for(skipped, register)
}
