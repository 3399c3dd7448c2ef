// A series as ranges of numbers that share their facts. The work that an event takes depends on how
// many ranges it touches, and not on how many numbers.
import ./facts { Change, Facts }
import ./ids { Number }

pub data Range { first: Number, last: Number } where first <= last

pub fn Range.size(self) -> Int { @last - @first + 1 }
pub fn Range.has(self, number: Int) -> Bool { @first <= number <= @last }
pub fn Range.overlaps(self, other: Range) -> Bool { @first <= other.last and other.first <= @last }

// Returns the smallest range that covers both.
pub fn Range.spanning(self, other: Range) -> Range {
  Range { first: min(@first, other.first), last: max(@last, other.last) }
}

pub data Span { range: Range, facts: Facts }

// Makes a change to every number in `range`. `spans` is a run of a series' spans. If `range` goes
// beyond either end of it, the numbers in between become unexplained.
pub fn apply(spans: [Span], range: Range, change: Change) -> List<Span> {
  var changed = List<Span>()
  for span in widened(spans, range, change.received) {
    Range { first, last } = span.range
    append(edit changed, first, min(last, range.first - 1), span.facts)
    append(edit changed, max(first, range.first), min(last, range.last), span.facts.after(change))
    append(edit changed, max(first, range.last + 1), last, span.facts)
  }

  changed
}

// Adds unexplained numbers at either end, as far as it takes to cover `range`.
fn widened(spans: [Span], range: Range, now: Moment) -> List<Span> {
  missing = facts.unexplained(now)
  if spans.is_empty() { return [Span { range, facts: missing }] }

  lowest = spans[0].range.first
  highest = spans[spans.size - 1].range.last
  var wider = copy spans
  if range.first < lowest {
    wider.insert(0, Span { range: Range { first: range.first, last: lowest - 1 }, facts: missing })
  }

  if range.last > highest {
    wider.push(Span { range: Range { first: highest + 1, last: range.last }, facts: missing })
  }

  wider
}

// Adds the numbers from `first` to `last`, if there are any. They join the last span if it has the
// same facts.
fn append(edit spans: List<Span>, first: Int, last: Int, known: Facts) {
  if first > last { return }
  if edit spans.last() is some(previous) and previous.facts == known {
    previous.range = Range { first: previous.range.first, last }
  } else {
    spans.push(Span { range: Range { first, last }, facts: known })
  }
}
