// Lemmas about the stored spans.
part of tracker

pub spec fn as_bound(key: SpanKey) -> store.Prefix<SpanKey> { key }

// Within a series, a walk's bound compares spans by their first numbers.
pub proof fn bounds_by_number(bound: SpanKey) {
  claim every key: SpanKey {
    if key.0 == bound.0 and key.1 == bound.1 { as_bound(bound).follows(key) == (key.2 < bound.2) }
  } by {
    bounds_one(bound, key)
  }
}

proof fn bounds_one(bound: SpanKey, key: SpanKey) {
  require key.0 == bound.0, key.1 == bound.1
  claim as_bound(bound).follows(key) == (key.2 < bound.2)
}

// `run` is some stored spans with no hole between them. It covers all of `range` that's been seen.
spec fn Tracker.is_run_around(self, series: SeriesKey, range: Range, run: [Span]) -> Bool {
  seen = @summaries.row(series)?.seen else return run.size == 0
  if run.size == 0 { return false }
  (first, last) = (run[0].range.first, run[run.size - 1].range.last)
  spans.covers(run, first, last)
    and (every span in run { @span_from(series, span.range.first) == span })
    and seen.first <= first <= max(range.first, seen.first)
    and min(range.last, seen.last) <= last <= seen.last
}

// A span starts at the lowest number, and another right after each that isn't the last.
proof fn Tracker.follow_each_other(self, series: SeriesKey) {
  claim if @is_tiled(series) and @summaries.row(series) is some(summary) {
    @span_from(series, summary.seen.first) is not none
  }

  claim every first: Number { not @is_tiled(series) or @is_followed(series, first) }
}

spec fn Tracker.is_followed(self, series: SeriesKey, first: Int) -> Bool {
  span = @span_from(series, first) else return true
  next = span.range.last + 1
  span.range.first == first
    and @has_seen(series, first)
    and @has_seen(series, span.range.last)
    and (not @has_seen(series, next) or @span_from(series, next) is not none)
}

// ## Replacing a run

spec fn has_same_spans_elsewhere(was: Tracker, now: Tracker, series: SeriesKey) -> Bool {
  every key: SpanKey {
    (key.0 == series.0 and key.1 == series.1) or now.spans.row(key) == was.spans.row(key)
  }
}

spec fn starts_at(run: [Span], first: Int) -> Bool { run.any(span => span.range.first == first) }

// The spans of `after` are stored, those of `before` that it lacks are gone, and the rest are kept.
spec fn has_replaced(
  was: Tracker,
  now: Tracker,
  series: SeriesKey,
  before: [Span],
  after: [Span],
) -> Bool {
  (every span in after { now.span_from(series, span.range.first) == span })
    and every first: Number {
      starts_at(after, first)
        or now.span_from(series, first)
          == if starts_at(before, first) { none } else { was.span_from(series, first) }
    }
}

proof fn same_rows_elsewhere(was: Tracker, now: Tracker, series: SeriesKey) {
  require has_same_spans_elsewhere(was, now, series)
  require now.summaries.differs_only_at(was.summaries, series)
  claim every other: SeriesKey { other == series or now.is_same_in(was, other) }
}

// The spans that are stored from `low` to `high` are just those of `run`. Any other is wholly
// below or above them.
spec fn Tracker.is_apart(
  self,
  series: SeriesKey,
  run: [Span],
  low: Int,
  high: Int,
  first: Int,
) -> Bool {
  span = @span_from(series, first) else return true
  span.range.first == first
    and if low <= first <= high {
      starts_at(run, first)
    } else {
      span.range.last < low or first > high
    }
}

proof fn Tracker.run_is_apart(self, series: SeriesKey, range: Range, run: [Span], first: Int) {
  require @is_tiled(series), @is_run_around(series, range, run)
  claim @is_apart(series, run, lowest(run, range), highest(run, range), first)
}

spec fn lowest(run: [Span], range: Range) -> Int {
  min(range.first, run.first()?.range.first else range.first)
}

spec fn highest(run: [Span], range: Range) -> Int {
  max(range.last, run.last()?.range.last else range.last)
}

// `after` has taken the place of all that was stored from `low` to `high`.
spec fn is_spliced(
  was: Tracker,
  now: Tracker,
  series: SeriesKey,
  after: [Span],
  low: Int,
  high: Int,
) -> Bool {
  spans.covers(after, low, high)
    and low <= high
    and (every span in after { now.span_from(series, span.range.first) == span })
    and (every first: Number {
      if low <= first <= high {
        now.span_from(series, first) is none or starts_at(after, first)
      } else {
        now.span_from(series, first) == was.span_from(series, first)
          and (first > high or (was.span_from(series, first)?.range.last else (low - 1)) < low)
      }
    })
}

proof fn splice_has_no_overlap(
  was: Tracker,
  now: Tracker,
  series: SeriesKey,
  after: [Span],
  low: Int,
  high: Int,
) {
  require was.has_no_overlap(series), is_spliced(was, now, series, after, low, high)
  claim now.has_no_overlap(series)

  spans.in_order(after, low, high)
}

// The stored run has the same facts as the list does.
proof fn Tracker.run_gives_facts(
  self,
  series: SeriesKey,
  range: Range,
  run: [Span],
  number: Number,
) {
  require @is_tiled(series), @is_run_around(series, range, run)
  require lowest(run, range) <= number <= highest(run, range)
  claim spans.facts_at(run, number) == @facts_of(series, number)

  if run.size > 0 {
    (low, high) = (run[0].range.first, run[run.size - 1].range.last)
    spans.is_found(run, low, high, number)
  }
}

proof fn replacing_is_splicing(
  was: Tracker,
  now: Tracker,
  series: SeriesKey,
  range: Range,
  before: [Span],
  after: [Span],
) {
  spec low = lowest(before, range)
  spec high = highest(before, range)

  require was.is_tiled(series), was.is_run_around(series, range, before)
  require spans.covers(after, low, high), has_replaced(was, now, series, before, after)

  claim is_spliced(was, now, series, after, low, high)
  claim every first in low..=high { (was.span_from(series, first)?.range.last else high) <= high }

  spans.in_order(after, low, high)
  if before.size > 0 {
    spans.in_order(before, before[0].range.first, before[before.size - 1].range.last)
  }

  prove every first: Number { was.is_apart(series, before, low, high, first) } by {
    was.run_is_apart(series, range, before, first)
  }
}

// Replacing the run changes the numbers from `low` to `high` as the lists say, and no others.
proof fn applied(
  was: Tracker,
  now: Tracker,
  series: SeriesKey,
  range: Range,
  before: [Span],
  after: [Span],
) {
  spec low = lowest(before, range)
  spec high = highest(before, range)

  require was.is_tiled(series), was.is_run_around(series, range, before)
  require spans.covers(after, low, high), has_replaced(was, now, series, before, after)

  claim now.has_no_overlap(series)
  claim every number: Number {
    if low <= number <= high {
      now.facts_of(series, number) == spans.facts_at(after, number)
        and was.facts_of(series, number) == spans.facts_at(before, number)
    } else {
      now.facts_of(series, number) == was.facts_of(series, number)
    }
  } by {
    if low <= number <= high { was.run_gives_facts(series, range, before, number) }
  }

  replacing_is_splicing(was, now, series, range, before, after)
  splice_has_no_overlap(was, now, series, after, low, high)
}
