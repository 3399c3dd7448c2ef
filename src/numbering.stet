// Follows each register's way through a series, to recognize when it jumps ahead or starts over.
import ./facts { Facts }
import ./ids { Number, RegisterName, SeriesKey }
import ./spans { Range }
import ./tracker { Tracker }

// How far back a register's first invoice is traced through its reservations, in numbers.
const max_first_lookback = 10_000

// Where a register has got to. `claimed` and `issued` are its latest numbers, which needn't be its
// highest.
pub data Position {
  claimed: Number,  // The last that it reserved, or issued without a reservation.
  // Its last invoice, unless it has since gone back to reserve from there or below.
  issued: Number?,
  is_retired: Bool = false,   // Support staff have said that it no longer uses the series.
  highest: Int = 0,           // The highest that it has issued since its last restart, or 0.
  block_end: Number? = none,  // The end of its latest reservation, whatever it has issued since.
}

// A register reserves some numbers, or issues one.
pub data Move {
  register: RegisterName,
  range: Range,
  is_issue: Bool,
  is_taken: Bool,            // The first number already has some other invoice.
  is_reissue: Bool = false,  // It's an invoice, and the register has issued another for the number.
}

pub type SlipKind = jump | restart

// A register went from one number to another that it shouldn't have. If it had no earlier number,
// `from` is the one before those that it skipped, which may be 0.
pub data Slip { kind: SlipKind, from: Int, to: Number }

// Returns the register's new position, and its slip if it made one. `ranges` is as it was before
// the move. A jump skips at least `min_jump` numbers.
pub fn follow(
  ranges: Tracker,
  series: SeriesKey,
  position: Position?,
  move: Move,
  min_jump: Int,
) -> (Position, Slip?) {
  proved require min_jump >= 1
  spec target = move.range.first
  spec is_held = position is not none
    and move.is_issue
    and ranges.facts_of(series, target) is some(known)
    and known.holders.has(move.register)

  // The register is in use, and its position is its latest numbers.
  claim not result.0.is_retired
  claim if move.is_issue { result.0.issued == target }
  claim if not move.is_issue and (position?.issued else 0) < target {
    result.0.issued == position?.issued
  }

  claim some(result.0.claimed) == if is_held { position?.claimed } else { some(move.range.last) }
  claim result.0.block_end
    == if move.is_issue { position?.block_end } else { some(move.range.last) }

  // No invoice from before a reservation makes it seem that the register has got past that block.
  claim if not move.is_issue and result.0.issued is some(number) { number < target }

  claim result.0.highest == {
    earlier = if result.1?.kind == :restart { 0 } else { position?.highest else 0 }
    if move.is_issue { max(earlier, target) } else { earlier }
  }

  claim (result.1?.kind == :restart)
    == ((not is_held and starts_over(ranges, series, position, move))
      or (move.is_reissue and target < (position?.highest else 0) and position?.issued != target))

  // A jump is never a false alarm. It has just passed enough numbers that nobody has used, or
  // reserved for another register alone.
  claim if ranges.is_tiled(series) and result.1 is some(slip) and slip.kind is :jump {
    slip.to == target
      and slip.from < target - min_jump
      and every number in target - min_jump..target {
        is_skipped(ranges, series, move.register, number)
      }
  }

  // Nor is one missed that goes far beyond all that's been seen, or through its own reservations.
  claim if ranges.is_tiled(series) and ranges.summaries.row(series) is some(summary) {
    if target - min_jump > max(summary.seen.last, position?.claimed else 0)
        and not move.is_reissue {
      result.1?.kind == :jump
    }
  }

  claim if ranges.is_tiled(series) and position is some(was) and move.is_issue {
    if target - min_jump > (was.issued else 0)
        and is_held_run(ranges, series, move.register, target - min_jump, target) {
      result.1 is not none
    }
  }

  // Nor is one that goes through the last of its reservations, and on beyond all that's been seen.
  claim if ranges.is_tiled(series) and position is some(was) and move.is_issue {
    if ranges.summaries.row(series)?.seen is some(seen)
        and was.claimed <= seen.last < target
        and (was.issued else 0) < target - min_jump <= seen.last
        and is_held_run(ranges, series, move.register, target - min_jump, seen.last + 1) {
      result.1 is not none
    }
  }

  // A register that just goes on to its next number is never accused, unless it has used that
  // before.
  claim if position is some(was) and was.issued == was.claimed and target == was.claimed + 1 {
    result.1 is none or move.is_reissue
  }

  // Whatever it has reserved, an invoice that isn't below its last is never a restart, unless it
  // has moved on to a number that it has used before.
  claim if move.is_issue and position?.issued is some(last) and target >= last {
    result.1?.kind != :restart or (move.is_reissue and target > last)
  }

  to = move.range.first
  (claimed, found) = if position is some(was)
      and move.is_issue
      and holds(ranges, series, move.register, to) {
    (was.claimed, jump_over_held(ranges, series, was, move, to, 0, min_jump))
  } else {
    (move.range.last, slip_to_unheld(ranges, series, position, move, min_jump))
  }

  slip = if found?.kind == :restart { found } else { reuse(position, move) else found }

  // A restart is reported once, and not for each number that the register then reuses.
  highest = if slip?.kind == :restart { 0 } else { position?.highest else 0 }
  if move.is_issue {
    block_end = position?.block_end
    return (Position { claimed, issued: to, highest: max(highest, to), block_end }, slip)
  }

  issued = if position?.issued is some(number) and number < to { some(number) } else { none }
  (Position { claimed, issued, highest, block_end: move.range.last }, slip)
}

// Judges a reservation, or an invoice for a number that the register doesn't hold.
fn slip_to_unheld(
  ranges: Tracker,
  series: SeriesKey,
  position: Position?,
  move: Move,
  min_jump: Int,
) -> Slip? {
  to = move.range.first
  seen = try ranges.summaries.get(series)?.seen
  if restart(seen, position, move) is some(slip) { return slip }

  gap_start = start_of_unexplained_run(ranges, series, seen, to)
  if jump(gap_start, to, position?.claimed, to, min_jump) is some(slip) { return slip }

  // An invoice that's beyond the register's reservation may have skipped the rest of that.
  if not move.is_issue { return none }
  unexplained = count_skipped(gap_start, to, position?.claimed)
  jump_over_held(ranges, series, try position, move, gap_start, unexplained, min_jump)
}

// Going back to fill in a gap is only a late invoice. It's a restart if the register goes back to a
// number that's taken, or to below all that has been seen.
fn restart(seen: Range, position: Position?, move: Move) -> Slip? {
  to = move.range.first

  // Its last claimed number may be the end of a block that it's still working through.
  if move.is_issue and position?.issued is some(last) and to >= last { return none }

  // A register that has been reinstalled may come back under a new name.
  from = if position is none and to == 1 { seen.last } else { try position?.claimed }
  is_far_below = move.range.last < seen.first - 1
  if to < from and (move.is_taken or is_far_below) {
    Slip { kind: :restart, from, to }
  } else {
    none
  }
}

// A register that starts over at a number with no invoice only gives itself away later, when it
// comes to one that it has issued before. Repeating its last number is only a duplicate.
fn reuse(position: Position?, move: Move) -> Slip? {
  was = try position
  to = move.range.first
  if not move.is_reissue or to >= was.highest or was.issued == to { return none }
  Slip { kind: :restart, from: was.highest, to }
}

// The numbers from `start` up to `end` are unused. The register has skipped those of them that come
// after its `previous` one, or all of them if this is its first.
fn count_skipped(start: Number, end: Number, previous: Number?) -> Int {
  max(end - max(start, (previous else 0) + 1), 0)
}

fn jump(start: Number, end: Number, previous: Number?, to: Number, min_jump: Int) -> Slip? {
  if count_skipped(start, end, previous) < min_jump { return none }
  Slip { kind: :jump, from: previous else (start - 1), to }
}

// Looks for a jump over the register's own pending numbers just below `end`. Any `unexplained` ones
// that it went on to skip count toward it.
fn jump_over_held(
  ranges: Tracker,
  series: SeriesKey,
  was: Position,
  move: Move,
  end: Number,
  unexplained: Int,
  min_jump: Int,
) -> Slip? {
  // Other registers wait, so this goes back no further than it takes to decide, or for a first
  // invoice, to say where the jump began.
  floor = match was.issued {
    some(previous) => max(previous + 1, end - min_jump)
    none => end - max(min_jump, max_first_lookback)
  }

  start = start_of_held_run(ranges, series, move.register, end, floor)
  jump(start, end, was.issued, move.range.first, min_jump - unexplained)
}

fn holds(ranges: Tracker, series: SeriesKey, register: RegisterName, number: Number) -> Bool {
  ranges.span_at(series, number) is some(span) and span.facts.holders.has(register)
}

// Returns where the register's own pending numbers just below `end` begin, or `end` if there are
// none. Those that it reserved at different times are in different spans. It stops at the first
// span that reaches `floor`.
fn start_of_held_run(
  ranges: Tracker,
  series: SeriesKey,
  register: RegisterName,
  end: Number,
  floor: Int,
) -> Number {
  claim result <= end
  claim if ranges.is_tiled(series) { is_held_run(ranges, series, register, result, end) }
  claim result <= floor or not is_held_run(ranges, series, register, result - 1, result)

  var start = end
  while start > floor {
    below = ranges.span_at(series, start - 1) else break
    if not is_pending_for(below.facts, register) { break }
    start = below.range.first
  }

  start
}

// Returns where the numbers just below `to` that nobody has accounted for begin, or `to` if there
// are none. They're always in one span.
fn start_of_unexplained_run(ranges: Tracker, series: SeriesKey, seen: Range, to: Number) -> Number {
  proved require ranges.summaries.row(series)?.seen == seen
  claim result <= to and (to <= seen.last or result == seen.last + 1)
  claim if ranges.is_tiled(series) {
    every number in result..to { is_missing(ranges, series, number) }
  }

  if to > seen.last { return seen.last + 1 }
  below = ranges.span_at(series, to - 1) else return to
  if below.facts.status() is :unexplained { below.range.first } else { to }
}

fn is_pending_for(known: Facts, register: RegisterName) -> Bool {
  known.status() is :pending and known.holders.has(register)
}

// ## The rules, as NOTES.md gives them

spec fn starts_over(ranges: Tracker, series: SeriesKey, position: Position?, move: Move) -> Bool {
  seen = ranges.summaries.row(series)?.seen else return false
  goes_back = match position {
    some(was) => move.range.first < was.claimed
      and if move.is_issue and was.issued is some(last) { move.range.first < last }
    none => move.range.first == 1 and seen.last > 1
  }

  goes_back and (move.is_taken or move.range.last + 1 < seen.first)
}

// The number is unexplained, or above all that have been seen.
spec fn is_missing(ranges: Tracker, series: SeriesKey, number: Int) -> Bool {
  known = ranges.facts_of(series, number)
    else return ranges.summaries.row(series) is some(summary) and number > summary.seen.last
  known.outcome is :open(_) and known.holders.size == 0
}

spec fn is_own(ranges: Tracker, series: SeriesKey, register: RegisterName, number: Int) -> Bool {
  ranges.facts_of(series, number) is some(known)
    and known.outcome is :open(_)
    and known.holders.has(register)
}

spec fn is_held_run(
  ranges: Tracker,
  series: SeriesKey,
  register: RegisterName,
  start: Int,
  end: Int,
) -> Bool {
  every number in start..end { is_own(ranges, series, register, number) }
}

spec fn is_skipped(
  ranges: Tracker,
  series: SeriesKey,
  register: RegisterName,
  number: Int,
) -> Bool {
  is_missing(ranges, series, number) or is_own(ranges, series, register, number)
}
