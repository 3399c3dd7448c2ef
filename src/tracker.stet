// The stored spans of every series, and each series' totals. Other modules can't write them.
part proofs/tracker

import server/store
import ./facts { Change, Facts }
import ./ids { Company, Number, Series, SeriesKey }
import ./spans { Range, Span }

pub type SpanKey = (Company, Series, Number)  // The number is the span's first.

pub data SpanIndexes {
  gaps: store.Index<SpanKey>,
  conflicts: store.Index<SpanKey>,
  extra_weight: store.Index<Company>,  // Few spans weigh more than 1, so only those are in it.
}

pub SpanIndexes is store.Indexes<SpanKey, Span> {
  fn add_keys(edit self, key: SpanKey, span: Span) {
    if span.facts.outcome is :open(_) { @gaps.add(key) }
    if span.facts.has_conflict() { @conflicts.add(key) }
    if weight(span) > 1 { @extra_weight.add_amount(key.0, weight(span) - 1) }
  }
}

// What a span counts for toward a limit. It has its own copy of each holder's name.
fn weight(span: Span) -> Size { max(1, span.facts.holders.size) }

// How many numbers have each status, and how many of them all have a conflict.
pub data Totals {
  issued: Int = 0,
  canceled: Int = 0,
  voided: Int = 0,
  pending: Int = 0,
  unexplained: Int = 0,
  conflicts: Int = 0,
}

// `seen` runs from the lowest number that an event has named to the highest.
pub data Summary { seen: Range, totals: Totals }

pub type Tracker {
  pub readonly spans: store.Table<SpanKey, Span, store.InMemory, SpanIndexes> = store.Table(),
  pub readonly summaries: store.Table<SeriesKey, Summary> = store.Table(),
}

pub Tracker is store.Tables

pub fn Tracker.new() -> Tracker { Tracker {} }

// ## What claims say of the stored spans

// The span that's stored under this first number.
pub spec fn Tracker.span_from(self, series: SeriesKey, first: Int) -> Span? {
  if 1 <= first <= ids.max_number { @spans.row((series.0, series.1, first)) } else { none }
}

// Where the last span that starts at or below `number` is stored. It's below 1 if there's none.
pub spec fn Tracker.start_of(self, series: SeriesKey, number: Int) -> Int {
  claim result <= number
  claim result <= 0 or @span_from(series, result) is not none
  claim every first in result + 1..=number { @span_from(series, first) is none }
  decreases number

  if number <= 0 or @span_from(series, number) is not none { return number }
  @start_of(series, number - 1)
}

// What's stored about a number, or none if it's in no span.
pub spec fn Tracker.facts_of(self, series: SeriesKey, number: Int) -> Facts? {
  span = @span_from(series, @start_of(series, number)) else return none
  if span.range.first <= number <= span.range.last { span.facts } else { none }
}

pub spec fn Tracker.has_seen(self, series: SeriesKey, number: Int) -> Bool {
  @summaries.row(series) is some(summary) and summary.seen.first <= number <= summary.seen.last
}

// Each span is stored under its first number, and ends before the next one starts.
pub spec fn Tracker.has_no_overlap(self, series: SeriesKey) -> Bool {
  every first: Number {
    if @span_from(series, first) is some(span) {
      span.range.first == first
        and every other in first + 1..=span.range.last { @span_from(series, other) is none }
    }
  }
}

// Every number from the lowest seen to the highest is in exactly one span, and no other is in any.
pub spec fn Tracker.is_tiled(self, series: SeriesKey) -> Bool {
  @has_no_overlap(series) and every number: Number {
    (@facts_of(series, number) is not none) == @has_seen(series, number)
  }
}

// What's been seen has grown just enough to cover `range`, and the change is made to the numbers in
// it. Any other number that's new is unexplained, and the rest are as they were.
pub spec fn Tracker.has_applied(
  self,
  was: Tracker,
  series: SeriesKey,
  range: Range,
  change: Change,
) -> Bool {
  seen = was.summaries.row(series)?.seen else range
  every number: Number {
    known = was.facts_of(series, number) else facts.unexplained(change.received)
    if range.first <= number <= range.last {
      @facts_of(series, number) is some(now) and now.follows(known, change)
    } else if min(seen.first, range.first) <= number <= max(seen.last, range.last) {
      @facts_of(series, number) == known
    } else {
      @facts_of(series, number) is none
    }
  }
}

// Everything that's stored about the series is as it is in `other`.
pub spec fn Tracker.is_same_in(self, other: Tracker, series: SeriesKey) -> Bool {
  @summaries.row(series) == other.summaries.row(series)
    and every first: Number { @span_from(series, first) == other.span_from(series, first) }
}

// ## Reading

// Returns none if the number is outside those that have been seen.
pub fn Tracker.span_at(self, series: SeriesKey, number: Int) -> Span? {
  claim result?.facts == @facts_of(series, number)
  claim if result is some(span) { span.range.first <= number <= span.range.last }
  claim if result is some(span) and @has_no_overlap(series) {
    every other in span.range.first..=span.range.last { @facts_of(series, other) == span.facts }
  }

  span = try @last_span_through(series, try Number.of(number))

  if span.range.has(number) { span } else { none }
}

fn Tracker.last_span_through(self, series: SeriesKey, number: Number) -> Span? {
  claim result == @span_from(series, @start_of(series, number))

  proof bounds_by_number(key_of(series, number))
  var earlier = @spans.all().under(series).through(key_of(series, number)).reversed()
  row = try earlier.next()
  spec first = row.key().2
  prove first <= number and @span_from(series, first) == some(row.value())
  prove every other: Number {
    other <= first or other > number or @spans.row((series.0, series.1, other)) is none
  }

  prove @start_of(series, number) == first
  row.value()
}

// Returns the last pending or unexplained span that starts below `end`.
pub fn Tracker.last_gap_below(self, series: SeriesKey, end: Number) -> Span? {
  claim if result is some(gap) and @has_no_overlap(series) {
    gap.range.first < end
      and gap.facts.outcome is :open(_)
      and every number in gap.range.first..=gap.range.last {
        @facts_of(series, number) == gap.facts
      }
  }

  claim if @has_no_overlap(series) {
    every number in (result?.range.last else 0) + 1..end {
      @facts_of(series, number)?.outcome is not some(:open(_))
    }
  }

  proof bounds_by_number(key_of(series, end))
  earlier = @spans.all_by(it => it.gaps).under(series).before(key_of(series, end))
  rows = earlier.reversed().limit(1).to_list()
  spec start = rows.first()?.0.2 else 0
  prove if rows.first() is some((key, span)) {
    (key.0, key.1) == series and key.2 < end and span.facts.outcome is :open(_)
  }

  prove every first: Number {
    if start < first < end {
      @spans.row((series.0, series.1, first))?.facts.outcome is not some(:open(_))
    }
  }

  rows.first()?.1
}

// Returns the spans that overlap `range`, and the nearest one on each side, which a change may have
// to join or to reach.
pub fn Tracker.spans_around(self, series: SeriesKey, range: Range) -> List<Span> {
  claim if @is_tiled(series) { @is_run_around(series, range, result) }

  below = if range.first > 1 { @last_span_through(series, range.first - 1) } else { none }
  start = key_of(series, below?.range.first else 1)
  proof bounds_by_number(start)
  proof @follow_each_other(series)
  spec is_tiled = @is_tiled(series)
  spec lowest = below?.range.first else (@summaries.row(series)?.seen.first else 1)
  var found = List<Span>()
  for row in @spans.all().under(series).from(start) {
    spec next = if found.last() is some(last) { last.range.last + 1 } else { lowest }

    invariant if is_tiled { spans.covers(found, lowest, next - 1) and lowest <= next }

    invariant if is_tiled and @has_seen(series, next) { @span_from(series, next) is not none }
    invariant if is_tiled { next == lowest or @has_seen(series, next - 1) }
    invariant if is_tiled {
      every first: Number {
        _rest.rows_left().has((series.0, series.1, first))
          == (first >= next and @span_from(series, first) is not none)
      }
    }

    span = row.value()
    prove if is_tiled { row.key().2 == next and @span_from(series, next) == span }
    found.push(span)
    if span.range.last > range.last { break }
  }

  found
}

// The total weight of a company's spans.
pub fn Tracker.weight_of(self, company: Company) -> Int {
  @spans.count_under(company) + @extra_weight_of(company)
}

// How much more that is than the number of its spans.
pub fn Tracker.extra_weight_of(self, company: Company) -> Int {
  @spans.sum_by(it => it.extra_weight, company)
}

// Whether the spans that start inside `range` weigh more than `limit`.
pub fn Tracker.weighs_more_than(self, series: SeriesKey, range: Range, limit: Size) -> Bool {
  var total = 0
  for row in @spans.all().after(key_of(series, range.first)).through(key_of(series, range.last)) {
    total += weight(row.value())
    if total > limit { return true }
  }

  false
}

fn key_of(series: SeriesKey, first: Number) -> SpanKey { (series.0, series.1, first) }

// ## Writing

// Makes a change to every number in `range`, and returns whether one of them now has a conflict.
pub fn Tracker.apply(edit self, series: SeriesKey, range: Range, change: Change) -> Bool {
  spec was = old self
  claim every other: SeriesKey { other == series or @is_same_in(was, other) }
  claim if was.is_tiled(series) {
    @is_tiled(series) and @has_applied(was, series, range, change)
  }

  before = @spans_around(series, range)
  after = spans.apply(before, range, change)
  @replace_run(series, before, after)

  var summary = @summaries.get(series) else Summary { seen: range, totals: Totals {} }
  summary.seen = summary.seen.spanning(range)
  for span in before { summary.totals.add(span.facts, -span.range.size()) }
  for span in after { summary.totals.add(span.facts, span.range.size()) }

  @summaries.put(series, summary)
  proof same_rows_elsewhere(was, self, series)
  proof {
    if was.is_tiled(series) { applied(was, self, series, range, before, after) }
  }

  after.any(span => span.range.overlaps(range) and span.facts.has_conflict())
}

// Stores `after` in place of `before`, and writes only the spans that differ.
fn Tracker.replace_run(edit self, series: SeriesKey, before: [Span], after: [Span]) {
  proved require spans.is_ascending(after)
  spec was = old self
  claim identical(@summaries, was.summaries)
  claim has_same_spans_elsewhere(was, self, series)
  claim has_replaced(was, self, series, before, after)

  starts = Set.of(after.map(span => span.range.first))
  for at, span in before {
    invariant every first: Number {
      is_removed = before[..at].any(it => it.range.first == first) and not starts.has(first)
      @span_from(series, first) == if is_removed { none } else { was.span_from(series, first) }
    }

    if not starts.has(span.range.first) { @spans.remove(key_of(series, span.range.first)) }
  }

  for at, span in after {
    invariant every i in 0..at { @span_from(series, after[i].range.first) == after[i] }

    key = key_of(series, span.range.first)
    if @spans.get(key) != some(span) { @spans.put(key, span) }
  }
}

fn Totals.add(edit self, known: facts.Facts, count: Int) {
  if known.has_conflict() { @conflicts += count }
  match known.status() {
    :issued => @issued += count
    :canceled => @canceled += count
    :voided => @voided += count
    :pending => @pending += count
    :unexplained => @unexplained += count
  }
}

// ## Rules for a change

// Whether the spans still run from each series' lowest number to its highest, with no hole and no
// overlap. That can only have broken next to a span that was changed, or at a series' ends.
pub fn Tracker.is_still_unbroken(self, before: Tracker) -> Bool {
  spans_fit = @spans.all_changes(before.spans, ((company, series, first), _, _) => {
    @span_at((company, series), first) is some(span) and @fits((company, series), span)
  })

  spans_fit and @summaries.all_changes(before.summaries, (series, _, now) => {
    now is some(summary)
      and @span_at(series, summary.seen.first) is not none
      and @span_at(series, summary.seen.last) is not none
  })
}

// Whether a span meets its neighbor on each side, or else is at that end of its series.
fn Tracker.fits(self, series: SeriesKey, span: Span) -> Bool {
  seen = @summaries.get(series)?.seen else return false
  key = key_of(series, span.range.first)
  var earlier = @spans.all().under(series).before(key).reversed()
  var later = @spans.all().under(series).after(key)
  end_below = earlier.next()?.value().range.last else (seen.first - 1)
  start_above = later.next()?.value().range.first else (seen.last + 1)
  end_below + 1 == span.range.first and span.range.last + 1 == start_above
}

// Whether every number that had an invoice still has one.
pub fn Tracker.keeps_invoiced_numbers(self, before: Tracker) -> Bool {
  @spans.all_changes(before.spans, ((company, series, _), _, now) => {
    span = now else return true
    span.facts.has_invoice() or before.spans_around((company, series), span.range).all(was => {
      not was.facts.has_invoice() or not was.range.overlaps(span.range)
    })
  })
}
