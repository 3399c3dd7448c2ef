// Reads ranges a page at a time. Events join and split ranges between two pages, so a cursor names
// the last number that was covered, and not a stored row.
import server/store { Page }
import ./ids { Company, Number, Scope, Series, SeriesKey }
import ./spans { Range, Span }
import ./tracker { SpanKey, Tracker }
import ./voiding

// `gaps` has only those that are overdue.
pub type Listing = ranges | conflicts | gaps(cutoff: Moment)

// Which page of a listing is wanted. `cursor` is empty for the first.
pub data Window { scope: Scope, cursor: Text, size: Int }

// The part of a stored span that no earlier page has covered, and the range of the whole of it.
pub data Piece { series: SeriesKey, span: Span, whole: Range }

// Earlier pages have covered the series before this one, and this one's numbers up to `last`.
data Covered { series: SeriesKey, last: Number }

// The store ends a page early if its pieces take a lot of memory, as with many holders.
pub fn page(tracker: Tracker, listing: Listing, window: Window) -> Page<Piece> {
  claim every piece in result.items {
    is_cut_from(tracker, piece.series, piece.span, piece.whole)
      and piece.span.range.last == piece.whole.last
      and if listing is :gaps(cutoff) { voiding.is_overdue(piece.span, cutoff) }
  }

  Window { scope, cursor, size } = window
  covered = parse_cursor(listing, cursor)
  start = start_key(tracker, scope, covered)
  rows = match listing {
    :ranges => tracker.spans.all()
      .from(start)
      .through(scope.last).page<Piece>("", size, (key, span) => piece_of(key, span, covered))
    :conflicts => tracker.spans
      .all_by(it => it.conflicts)
      .from(start)
      .through(scope.last).page<Piece>("", size, (key, span) => piece_of(key, span, covered))
    :gaps(cutoff) => tracker.spans
      .all_by(it => it.gaps)
      .from(start)
      .through(scope.last).page<Piece>("", size, (key, span) => {
        if voiding.is_overdue(span, cutoff) { piece_of(key, span, covered) } else { none }
      })
  }

  next = rows.next.map(_ => {
    last = rows.items[rows.items.size - 1]
    cursor_after(listing, last.series, last.span)
  })

  Page { items: rows.items, next }
}

// The span that has the last covered number may now go further, so a page starts with that one.
fn start_key(tracker: Tracker, scope: Scope, covered: Covered?) -> SpanKey {
  lowest: SpanKey = (scope.first.0, scope.first.1, 1)
  Covered { series, last } = covered else return lowest
  max(lowest, (series.0, series.1, tracker.span_at(series, last)?.range.first else last))
}

// Returns none if all of the span has been covered.
fn piece_of(key: SpanKey, whole: Span, covered: Covered?) -> Piece? {
  // It has just the span's numbers that come after the cursor.
  claim every number: Number {
    (result is some(piece) and piece.span.range.has(number))
      == (whole.range.has(number)
        and not (covered is some(it) and it.series == (key.0, key.1) and number <= it.last))
  }

  series = (key.0, key.1)
  done = if covered is some(it) and it.series == series { it.last } else { 0 }
  if whole.range.last <= done { return none }
  range = Range { first: max(whole.range.first, done + 1), last: whole.range.last }
  Piece { series, span: Span { range, facts: whole.facts }, whole: whole.range }
}

// A span is stored with the range `whole`, and `shown` is all or part of it.
pub spec fn is_cut_from(tracker: Tracker, series: SeriesKey, shown: Span, whole: Range) -> Bool {
  whole.first <= shown.range.first and shown.range.last <= whole.last and any first: Number {
    tracker.span_from(series, first) == Span { range: whole, facts: shown.facts }
  }
}

// ## Cursors

table label(listing: Listing) -> Str {
  :ranges    => "ranges"
  :conflicts => "conflicts"
  :gaps(_)   => "gaps"
}

pub fn cursor_after(listing: Listing, series: SeriesKey, shown: Span) -> Text {
  "{label(listing)}_{series.0}_{series.1}_{shown.range.last}"
}

// Anything but one of this listing's cursors asks for the first page, as in the other listings.
fn parse_cursor(listing: Listing, cursor: Str) -> Covered? {
  [name, company, series, last] = cursor.split('_').list() else return none
  if name != label(listing) { return none }
  Covered {
    series: (try Company.of(company), try Series.of(series)),
    last: try Number.of(try last.parse_digits(10)),
  }
}
