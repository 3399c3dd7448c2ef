// The stored spans of every series, and each series' totals. Other modules can't write them.
import server/store
import ./facts { Change }
import ./ids { Company, Number, Series, SeriesKey }
import ./spans { Range, Span }

pub type SpanKey = (Company, Series, Number)  // The number is the span's first.

pub data SpanIndexes { gaps: store.Index<SpanKey>, conflicts: store.Index<SpanKey> }

pub SpanIndexes is store.Indexes<SpanKey, Span> {
  fn add_keys(edit self, key: SpanKey, span: Span) {
    if span.facts.outcome is :open(_) { @gaps.add(key) }
    if span.facts.has_conflict() { @conflicts.add(key) }
  }
}

// How many numbers have each status, and how many of them all have a conflict.
pub data Totals {
  issued: Int = 0,
  canceled: Int = 0,
  voided: Int = 0,
  pending: Int = 0,
  unexplained: Int = 0,
  conflicts: Int = 0,
}

// `seen` runs from the lowest number that an event has named to the highest.
pub data Summary { seen: Range, totals: Totals }

pub type Tracker {
  pub readonly spans: store.Table<SpanKey, Span, store.InMemory, SpanIndexes> = store.Table(),
  pub readonly summaries: store.Table<SeriesKey, Summary> = store.Table(),
}

pub Tracker is store.Tables

pub fn Tracker.new() -> Tracker { Tracker {} }

// ## Reading

// Returns none if the number is outside those that have been seen.
pub fn Tracker.span_at(self, series: SeriesKey, number: Int) -> Span? {
  span = try @last_span_through(series, try Number.of(number))
  if span.range.has(number) { span } else { none }
}

fn Tracker.last_span_through(self, series: SeriesKey, number: Number) -> Span? {
  var earlier = @spans.all().under(series).through(key_of(series, number)).reversed()
  (try earlier.next()).value()
}

// Returns the spans that overlap `range`, and the nearest one on each side, which a change may have
// to join or to reach.
pub fn Tracker.spans_around(self, series: SeriesKey, range: Range) -> List<Span> {
  below = if range.first > 1 { @last_span_through(series, range.first - 1) } else { none }
  var found = List<Span>()
  for row in @spans.all().under(series).from(key_of(series, below?.range.first else 1)) {
    span = row.value()
    found.push(span)
    if span.range.last > range.last { break }
  }

  found
}

// Whether more than `limit` spans start inside `range`. A span that several registers hold is
// larger, so it counts once for each.
pub fn Tracker.has_more_spans(self, series: SeriesKey, range: Range, limit: Size) -> Bool {
  var count = 0
  for row in @spans.all().after(key_of(series, range.first)).through(key_of(series, range.last)) {
    count += max(1, row.value().facts.holders.size)
    if count > limit { return true }
  }

  false
}

fn key_of(series: SeriesKey, first: Number) -> SpanKey { (series.0, series.1, first) }

// ## Writing

// Makes a change to every number in `range`, and returns whether any of them then has a conflict.
pub fn Tracker.apply(edit self, series: SeriesKey, range: Range, change: Change) -> Bool {
  before = @spans_around(series, range)
  after = spans.apply(before, range, change)

  starts = Set.of(after.map(span => span.range.first))
  for span in before {
    if not starts.has(span.range.first) { @spans.remove(key_of(series, span.range.first)) }
  }

  for span in after {
    key = key_of(series, span.range.first)
    if @spans.get(key) != some(span) { @spans.put(key, span) }
  }

  var summary = @summaries.get(series) else Summary { seen: range, totals: Totals {} }
  summary.seen = summary.seen.spanning(range)
  for span in before { summary.totals.add(span.facts, -span.range.size()) }
  for span in after { summary.totals.add(span.facts, span.range.size()) }

  @summaries.put(series, summary)
  after.any(span => span.range.overlaps(range) and span.facts.has_conflict())
}

fn Totals.add(edit self, known: facts.Facts, count: Int) {
  if known.has_conflict() { @conflicts += count }
  match known.status() {
    :issued => @issued += count
    :canceled => @canceled += count
    :voided => @voided += count
    :pending => @pending += count
    :unexplained => @unexplained += count
  }
}

// ## Rules for a change

// Whether the spans still run from each series' lowest number to its highest, with no hole and no
// overlap. That can only have broken next to a span that was changed, or at a series' ends.
pub fn Tracker.is_still_unbroken(self, before: Tracker) -> Bool {
  spans_fit = @spans.all_changes(before.spans, ((company, series, first), _, _) => {
    @span_at((company, series), first) is some(span) and @fits((company, series), span)
  })

  spans_fit and @summaries.all_changes(before.summaries, (series, _, now) => {
    now is some(summary)
      and @span_at(series, summary.seen.first) is not none
      and @span_at(series, summary.seen.last) is not none
  })
}

// Whether a span meets its neighbor on each side, or else is at that end of its series.
fn Tracker.fits(self, series: SeriesKey, span: Span) -> Bool {
  seen = @summaries.get(series)?.seen else return false
  key = key_of(series, span.range.first)
  var earlier = @spans.all().under(series).before(key).reversed()
  var later = @spans.all().under(series).after(key)
  end_below = earlier.next()?.value().range.last else (seen.first - 1)
  start_above = later.next()?.value().range.first else (seen.last + 1)
  end_below + 1 == span.range.first and span.range.last + 1 == start_above
}

// Whether every number that had an invoice still has one.
pub fn Tracker.keeps_invoiced_numbers(self, before: Tracker) -> Bool {
  @spans.all_changes(before.spans, ((company, series, _), _, now) => {
    span = now else return true
    span.facts.has_invoice() or before.spans_around((company, series), span.range).all(was => {
      not was.facts.has_invoice() or not was.range.overlaps(span.range)
    })
  })
}
