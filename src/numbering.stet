// Follows each register's way through a series, to recognize when it jumps ahead or starts over.
import server/store
import ./facts { Facts }
import ./ids { Number, RegisterName, SeriesKey }
import ./spans { Range }
import ./tracker { Tracker }

// How far back a register's first invoice is traced through its reservations, in numbers.
const max_first_lookback = 10_000

// Where a register has got to. `claimed` and `issued` are its latest numbers, which needn't be its
// highest.
pub data Position {
  claimed: Number,  // The last that it reserved, or issued without a reservation.
  // Its last invoice, unless it has since gone back to reserve from there or below.
  issued: Number?,
  is_retired: Bool = false,   // Support staff have said that it no longer uses the series.
  highest_or_zero: Int = 0,   // Read this through `highest`.
  block_end: Number? = none,  // The end of its latest reservation, whatever it has issued since.
}

// Saved rows have 0 for no highest number. If that field's type changed, no earlier release could
// open the data again.
pub Position is store.Row { highest_or_zero as "highest" }

// The highest number that the register has issued since its last restart.
pub fn Position.highest(self) -> Number? {
  claim if 0 <= @highest_or_zero <= ids.max_number { (result else 0) == @highest_or_zero }

  Number.of(@highest_or_zero)
}

// A register reserves some numbers, or issues one.
pub data Move {
  series: SeriesKey,
  register: RegisterName,
  range: Range,
  is_issue: Bool,
  is_taken: Bool,            // The first number already has some other invoice.
  is_held: Bool = false,     // It's an invoice, and the register has the number reserved.
  is_reissue: Bool = false,  // It's an invoice, and the register has issued another for the number.
}

pub type SlipKind = jump | restart

// A register went from one number to another that it shouldn't have. If it had no earlier number,
// `from` is the one before those that it skipped, which may be 0.
pub data Slip { kind: SlipKind, from: Int, to: Number }

// ## Where a register is

// `slip` is what `find_slip` made of the move.
pub fn position_after(position: Position?, move: Move, slip: Slip?) -> Position {
  spec target = move.range.first

  // The register is in use, and its position is its latest numbers.
  claim not result.is_retired
  claim if move.is_issue { result.issued == target }
  claim if not move.is_issue and (position?.issued else 0) < target {
    result.issued == position?.issued
  }

  claim result.claimed
    == if move.is_issue and move.is_held and position is some(was) {
      was.claimed
    } else {
      move.range.last
    }

  claim result.block_end == if move.is_issue { position?.block_end } else { some(move.range.last) }

  // No invoice from before a reservation makes it seem that the register has got past that block.
  claim if not move.is_issue and result.issued is some(number) { number < target }

  claim result.highest() == {
    earlier = if slip?.kind == :restart { none } else { position?.highest() }
    if move.is_issue { some(max(earlier else target, target)) } else { earlier }
  }

  Range { first, last } = move.range

  // A restart is reported once, and not for each number that the register then reuses.
  highest = if slip?.kind == :restart { none } else { position?.highest() }
  if move.is_issue {
    Position {
      claimed: if move.is_held { position?.claimed else last } else { last },
      issued: first,
      highest_or_zero: max(highest else first, first),
      block_end: position?.block_end,
    }
  } else {
    issued = if position?.issued is some(number) and number < first { some(number) } else { none }
    Position { claimed: last, issued, highest_or_zero: highest else 0, block_end: last }
  }
}

// ## Judging a move

// Returns the register's slip, if it made one. `tracker` and `position` are as they were before the
// move. A jump skips at least `min_jump` numbers.
pub fn find_slip(tracker: Tracker, position: Position?, move: Move, min_jump: Int) -> Slip? {
  spec series = move.series
  spec target = move.range.first
  proved require min_jump >= 1
  proved require move.is_held == is_issuing_own(tracker, move)

  claim (result?.kind == :restart)
    == ((not move.is_held and starts_over(tracker, series, position, move))
      or (move.is_reissue and target < (position?.highest() else 0) and position?.issued != target))

  // A jump is never a false alarm. It has just passed enough numbers that nobody has used, or
  // reserved for another register alone.
  claim if tracker.is_tiled(series) and result is some(slip) and slip.kind is :jump {
    slip.to == target
      and slip.from < target - min_jump
      and every number in target - min_jump..target {
        is_skipped(tracker, series, move.register, number)
      }
  }

  // Nor is one missed that goes far beyond all that's been seen, or through its own reservations.
  claim if tracker.is_tiled(series) and tracker.summaries.row(series) is some(summary) {
    if target - min_jump > max(summary.seen.last, position?.claimed else 0)
        and not move.is_reissue {
      result?.kind == :jump
    }
  }

  claim if tracker.is_tiled(series) and position is some(was) and move.is_issue {
    if target - min_jump > (was.issued else 0)
        and is_held_run(tracker, series, move.register, target - min_jump, target) {
      result is not none
    }
  }

  // Nor is one that goes through the last of its reservations, and on beyond all that's been seen.
  claim if tracker.is_tiled(series) and position is some(was) and move.is_issue {
    if tracker.summaries.row(series)?.seen is some(seen)
        and was.claimed <= seen.last < target
        and (was.issued else 0) < target - min_jump <= seen.last
        and is_held_run(tracker, series, move.register, target - min_jump, seen.last + 1) {
      result is not none
    }
  }

  // A register that just goes on to its next number is never accused, unless it has used that
  // before.
  claim if position is some(was) and was.issued == was.claimed and target == was.claimed + 1 {
    result is none or move.is_reissue
  }

  // Whatever it has reserved, an invoice that isn't below its last is never a restart, unless it
  // has moved on to a number that it has used before.
  claim if move.is_issue and position?.issued is some(last) and target >= last {
    result?.kind != :restart or (move.is_reissue and target > last)
  }

  restart_by_going_back(tracker, position, move)
    else restart_by_reuse(position, move)
    else jump(tracker, position, move, min_jump)
}

// Going back to fill in a gap is only a late invoice. It's a restart if the register goes back to a
// number that's taken, or to below all that has been seen.
fn restart_by_going_back(tracker: Tracker, position: Position?, move: Move) -> Slip? {
  to = move.range.first
  if move.is_held or (position is some(was) and to >= was.claimed) { return none }

  // Its last claimed number may be the end of a block that it's still working through.
  if move.is_issue and position?.issued is some(last) and to >= last { return none }

  // A register that has been reinstalled may come back under a new name.
  seen = try tracker.summaries.get(move.series)?.seen
  from = if position is none and to == 1 { seen.last } else { try position?.claimed }
  is_far_below = move.range.last < seen.first - 1
  if to < from and (move.is_taken or is_far_below) {
    Slip { kind: :restart, from, to }
  } else {
    none
  }
}

// A register that starts over at a number with no invoice only gives itself away later, when it
// comes to one that it has issued before. Repeating its last number is only a duplicate.
fn restart_by_reuse(position: Position?, move: Move) -> Slip? {
  from = try position?.highest()
  to = move.range.first
  if not move.is_reissue or to >= from or position?.issued == to { return none }
  Slip { kind: :restart, from, to }
}

// Going down from where the register has landed, it may have skipped some unexplained numbers, and
// below those, some that it had reserved.
fn jump(tracker: Tracker, position: Position?, move: Move, min_jump: Int) -> Slip? {
  to = move.range.first
  gap_start = if move.is_held { to } else { start_of_unexplained_run(tracker, move.series, to) }
  unexplained = count_skipped(gap_start, to, position?.claimed)
  if unexplained >= min_jump {
    return Slip { kind: :jump, from: position?.claimed else (gap_start - 1), to }
  }

  // Only an invoice skips the register's own reservations.
  if not move.is_issue { return none }
  last_invoice = (try position).issued
  floor = lookback_floor(gap_start, last_invoice, min_jump)
  held_start = start_of_held_run(tracker, move.series, move.register, gap_start, floor)
  if unexplained + count_skipped(held_start, gap_start, last_invoice) < min_jump { return none }
  Slip { kind: :jump, from: last_invoice else (held_start - 1), to }
}

// The numbers from `start` up to `end` are unused. The register has skipped those of them that come
// after its `previous` one, or all of them if this is its first.
fn count_skipped(start: Number, end: Number, previous: Number?) -> Int {
  max(end - max(start, (previous else 0) + 1), 0)
}

// Other registers wait while the reservations below `end` are read. So that goes back no further
// than it takes to decide, or for a first invoice, to say where the jump began.
fn lookback_floor(end: Number, last_invoice: Number?, min_jump: Int) -> Int {
  match last_invoice {
    some(previous) => max(previous + 1, end - min_jump)
    none => end - max(min_jump, max_first_lookback)
  }
}

// Returns where the register's own pending numbers just below `end` begin, or `end` if there are
// none. Those that it reserved at different times are in different spans. It stops at the first
// span that reaches `floor`.
fn start_of_held_run(
  tracker: Tracker,
  series: SeriesKey,
  register: RegisterName,
  end: Number,
  floor: Int,
) -> Number {
  claim result <= end
  claim if tracker.is_tiled(series) { is_held_run(tracker, series, register, result, end) }
  claim result <= floor or not is_held_run(tracker, series, register, result - 1, result)

  var start = end
  while start > floor {
    below = tracker.span_at(series, start - 1) else break
    if not is_pending_for(below.facts, register) { break }
    start = below.range.first
  }

  start
}

// Returns where the numbers just below `to` that nobody has accounted for begin, or `to` if there
// are none. They're always in one span.
fn start_of_unexplained_run(tracker: Tracker, series: SeriesKey, to: Number) -> Number {
  claim result <= to
  claim if tracker.summaries.row(series)?.seen is some(seen) and to > seen.last {
    result == seen.last + 1
  }

  claim if tracker.is_tiled(series) {
    every number in result..to { is_unexplained(tracker, series, number) }
  }

  seen = tracker.summaries.get(series)?.seen else return to
  if to > seen.last { return seen.last + 1 }
  below = tracker.span_at(series, to - 1) else return to
  if below.facts.status() is :unexplained { below.range.first } else { to }
}

fn is_pending_for(known: Facts, register: RegisterName) -> Bool {
  known.status() is :pending and known.holders.has(register)
}

// ## The rules, as NOTES.md gives them

pub spec fn is_issuing_own(tracker: Tracker, move: Move) -> Bool {
  move.is_issue
    and tracker.facts_of(move.series, move.range.first) is some(known)
    and known.holders.has(move.register)
}

spec fn starts_over(tracker: Tracker, series: SeriesKey, position: Position?, move: Move) -> Bool {
  seen = tracker.summaries.row(series)?.seen else return false
  goes_back = match position {
    some(was) => move.range.first < was.claimed
      and if move.is_issue and was.issued is some(last) { move.range.first < last }
    none => move.range.first == 1 and seen.last > 1
  }

  goes_back and (move.is_taken or move.range.last + 1 < seen.first)
}

// The number is unexplained, or above all that have been seen.
spec fn is_unexplained(tracker: Tracker, series: SeriesKey, number: Int) -> Bool {
  known = tracker.facts_of(series, number)
    else return tracker.summaries.row(series) is some(summary) and number > summary.seen.last
  known.outcome is :open(_) and known.holders.size == 0
}

spec fn is_own(tracker: Tracker, series: SeriesKey, register: RegisterName, number: Int) -> Bool {
  tracker.facts_of(series, number) is some(known)
    and known.outcome is :open(_)
    and known.holders.has(register)
}

spec fn is_held_run(
  tracker: Tracker,
  series: SeriesKey,
  register: RegisterName,
  start: Int,
  end: Int,
) -> Bool {
  every number in start..end { is_own(tracker, series, register, number) }
}

spec fn is_skipped(
  tracker: Tracker,
  series: SeriesKey,
  register: RegisterName,
  number: Int,
) -> Bool {
  is_unexplained(tracker, series, number) or is_own(tracker, series, register, number)
}
