// A series as ranges of numbers that share their facts. The work that an event takes depends on how
// many ranges it touches, and not on how many numbers.
import ./facts { Change, Facts }
import ./ids { Number }

pub data Range { first: Number, last: Number } where first <= last

pub fn Range.size(self) -> Int { @last - @first + 1 }
pub fn Range.has(self, number: Int) -> Bool { @first <= number <= @last }
pub fn Range.overlaps(self, other: Range) -> Bool { @first <= other.last and other.first <= @last }

// Returns the smallest range that covers both.
pub fn Range.spanning(self, other: Range) -> Range {
  Range { first: min(@first, other.first), last: max(@last, other.last) }
}

pub data Span { range: Range, facts: Facts }

// Whether each span starts right after the one before it.
fn is_unbroken(spans: [Span]) -> Bool {
  every i in 1..spans.size { spans[i].range.first == spans[i - 1].range.last + 1 }
}

// The spans run from `first` to `last`, with no hole and no overlap.
pub spec fn covers(spans: [Span], first: Int, last: Int) -> Bool {
  if spans.is_empty() { return last == first - 1 }
  spans[0].range.first == first
    and spans[spans.size - 1].range.last == last
    and (every i in 1..spans.size { spans[i].range.first == spans[i - 1].range.last + 1 })
}

// Each span ends before any later one starts.
pub spec fn is_ascending(spans: [Span]) -> Bool {
  every j in 0..spans.size {
    every i in 0..j { spans[i].range.last < spans[j].range.first }
  }
}

pub spec fn facts_at(spans: [Span], number: Int) -> Facts? {
  span = spans.last() else return none
  if span.range.has(number) { span.facts } else { facts_at(spans[..spans.size - 1], number) }
}

// Makes a change to every number in `range`. `spans` is a run of a series' spans. If `range` goes
// beyond either end of it, the numbers in between become unexplained.
pub fn apply(spans: [Span], range: Range, change: Change) -> List<Span> {
  require is_unbroken(spans)

  spec lowest = min(range.first, spans.first()?.range.first else range.first)
  spec highest = max(range.last, spans.last()?.range.last else range.last)

  // Every number from the lowest to the highest is in exactly one span, and no other is in any.
  claim every number: Int {
    result.count(span => span.range.has(number)) == if lowest <= number <= highest { 1 } else { 0 }
  }

  claim covers(result, lowest, highest) and is_ascending(result)

  // The change is made to the numbers in `range`, and the others are left as they were.
  claim every number in lowest..=highest {
    was = facts_at(spans, number) else facts.unexplained(change.received)
    is_after(facts_at(result, number), was, number, range, change)
  }

  wider = widened(spans, range, change.received)
  var changed = List<Span>()
  for at, span in wider {
    invariant covers(changed, lowest, if at == 0 { lowest - 1 } else { wider[at - 1].range.last })
    invariant every number: Int {
      is_after(facts_at(changed, number), facts_at(wider[..at], number), number, range, change)
    }

    append_changed(edit changed, span, range, change)
  }

  prove every number: Int {
    changed.count(span => span.range.has(number)) == if lowest <= number <= highest { 1 } else { 0 }
  } by {
    counted_once(changed, lowest, highest, number)
  }

  changed
}

pub spec fn is_after(now: Facts?, was: Facts?, number: Int, range: Range, change: Change) -> Bool {
  if was is some(known) and range.first <= number <= range.last {
    now is some(changed) and changed.follows(known, change)
  } else {
    now == was
  }
}

// Adds unexplained numbers at either end, as far as it takes to cover `range`.
fn widened(spans: [Span], range: Range, now: Moment) -> List<Span> {
  proved require is_unbroken(spans)

  spec from = min(range.first, spans.first()?.range.first else range.first)
  spec to = max(range.last, spans.last()?.range.last else range.last)
  claim covers(result, from, to)
  claim every number in from..=to {
    facts_at(result, number) == some(facts_at(spans, number) else facts.unexplained(now))
  }

  missing = facts.unexplained(now)
  if spans.is_empty() { return [Span { range, facts: missing }] }

  lowest = spans[0].range.first
  highest = spans[spans.size - 1].range.last
  var wider = List<Span>()
  if range.first < lowest {
    wider.push(Span { range: Range { first: range.first, last: lowest - 1 }, facts: missing })
  }

  spec below = wider
  wider.extend(spans)
  prove every number: Int {
    facts_at(wider, number) == (facts_at(spans, number) else facts_at(below, number))
  }

  prove every number: Int {
    (facts_at(spans, number) is not none) == (lowest <= number <= highest)
  } by {
    counted_once(spans, lowest, highest, number)
  }

  if range.last > highest {
    wider.push(Span { range: Range { first: highest + 1, last: range.last }, facts: missing })
  }

  wider
}

// Adds the parts of a span that are below `range`, inside it and above it.
fn append_changed(edit spans: List<Span>, span: Span, range: Range, change: Change) {
  spec start = (old spans).first()?.range.first else span.range.first
  proved require covers(
    spans,
    spans.first()?.range.first else span.range.first,
    span.range.first - 1,
  )
  claim covers(spans, start, span.range.last)
  claim every number: Int {
    if span.range.has(number) {
      is_after(facts_at(spans, number), span.facts, number, range, change)
    } else {
      facts_at(spans, number) == facts_at(old spans, number)
    }
  }

  Range { first, last } = span.range
  append(edit spans, first, min(last, range.first - 1), span.facts)
  append(edit spans, max(first, range.first), min(last, range.last), span.facts.after(change))
  append(edit spans, max(first, range.last + 1), last, span.facts)
}

// Adds the numbers from `first` to `last`, if there are any. They join the last span if it has the
// same facts.
fn append(edit spans: List<Span>, first: Int, last: Int, known: Facts) {
  spec start = (old spans).first()?.range.first else first
  proved require first > last or covers(spans, spans.first()?.range.first else first, first - 1)
  claim if first > last { spans == old spans } else { covers(spans, start, last) }
  claim every number: Int {
    facts_at(spans, number)
      == if first <= number <= last { some(known) } else { facts_at(old spans, number) }
  }

  if first > last { return }
  if edit spans.last() is some(previous) and previous.facts == known {
    previous.range = Range { first: previous.range.first, last }
  } else {
    spans.push(Span { range: Range { first, last }, facts: known })
  }
}

// ## Lemmas

proof fn counted_once(spans: [Span], first: Int, last: Int, number: Int) {
  require covers(spans, first, last)
  claim first <= last + 1
  claim spans.count(span => span.range.has(number)) == if first <= number <= last { 1 } else { 0 }
  claim (facts_at(spans, number) is not none) == (first <= number <= last)

  if spans.last() is some(span) {
    counted_once(spans[..spans.size - 1], first, span.range.first - 1, number)
  }
}

pub proof fn in_order(spans: [Span], first: Int, last: Int) {
  require covers(spans, first, last)
  claim is_ascending(spans)
  claim every span in spans { first <= span.range.first and span.range.last <= last }

  if spans.last() is some(span) {
    in_order(spans[..spans.size - 1], first, span.range.first - 1)
  }
}

// The position of the span that has the number.
pub spec fn position_of(spans: [Span], number: Int) -> Int {
  span = spans.last() else return -1
  if span.range.has(number) { spans.size - 1 } else { position_of(spans[..spans.size - 1], number) }
}

pub proof fn is_found(spans: [Span], first: Int, last: Int, number: Int) {
  require covers(spans, first, last)

  spec at = position_of(spans, number)
  claim if first <= number <= last {
    0 <= at < spans.size
      and spans[at].range.first <= number <= spans[at].range.last
      and facts_at(spans, number) == spans[at].facts
  } else {
    facts_at(spans, number) is none
  }

  if spans.last() is some(span) {
    is_found(spans[..spans.size - 1], first, span.range.first - 1, number)
  }
}
