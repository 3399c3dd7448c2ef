// Reads ranges a page at a time. Events join and split ranges between two pages, so a cursor names
// the last number that was covered, and not a stored row.
import server/store { Page }
import ./filings { FilingNumber, Filings }
import ./ids { Company, Number, Scope, Series, SeriesKey }
import ./spans { Range, Span }
import ./tracker { SpanKey, Tracker }
import ./voiding

// Each part of a gap repeats its holders. Cutting may add about this many names to a page.
const max_added_names = 10_000

// `gaps` has only those that are overdue.
pub type Listing = ranges | conflicts | gaps(cutoff: Moment)

// Which page of a listing is wanted. `cursor` is empty for the first.
pub data Window { scope: Scope, cursor: Text, size: Int }

// The part of a stored span that no earlier page has covered, and the ends of the whole of it.
pub data Piece { series: SeriesKey, span: Span, stored_first: Number, stored_last: Number }

// A piece that's all in one open filing, or has no number that's in any.
pub data Part { piece: Piece, filing: FilingNumber? }

// Earlier pages have covered the series before this one, and this one's numbers up to `last`.
data Covered { series: SeriesKey, last: Number }

// The store ends a page early if its pieces take a lot of memory, as with many holders.
pub fn page(tracker: Tracker, listing: Listing, window: Window) -> Page<Piece> {
  claim every piece in result.items {
    piece.is_from(tracker)
      and piece.span.range.last == piece.stored_last
      and if listing is :gaps(cutoff) { voiding.is_overdue(piece.span, cutoff) }
  }

  Window { scope, cursor, size } = window
  covered = parse_cursor(listing, cursor)
  start = start_key(tracker, scope, covered)
  rows = match listing {
    :ranges => tracker.spans.all()
      .from(start)
      .through(scope.last).page<Piece>("", size, (key, span) => piece_of(key, span, covered))
    :conflicts => tracker.spans
      .all_by(it => it.conflicts)
      .from(start)
      .through(scope.last).page<Piece>("", size, (key, span) => piece_of(key, span, covered))
    :gaps(cutoff) => tracker.spans
      .all_by(it => it.gaps)
      .from(start)
      .through(scope.last).page<Piece>("", size, (key, span) => {
        if voiding.is_overdue(span, cutoff) { piece_of(key, span, covered) } else { none }
      })
  }

  next = rows.next.map(_ => cursor_after(listing, rows.items[rows.items.size - 1]))
  Page { items: rows.items, next }
}

// The span that has the last covered number may now go further, so a page starts with that one.
fn start_key(tracker: Tracker, scope: Scope, covered: Covered?) -> SpanKey {
  lowest: SpanKey = (scope.first.0, scope.first.1, 1)
  Covered { series, last } = covered else return lowest
  max(lowest, (series.0, series.1, tracker.span_at(series, last)?.range.first else last))
}

// Returns none if all of the span has been covered.
fn piece_of(key: SpanKey, whole: Span, covered: Covered?) -> Piece? {
  // It has just the span's numbers that come after the cursor.
  claim every number: Number {
    (result is some(piece) and piece.span.range.has(number))
      == (whole.range.has(number)
        and not (covered is some(it) and it.series == (key.0, key.1) and number <= it.last))
  }

  series = (key.0, key.1)
  done = if covered is some(it) and it.series == series { it.last } else { 0 }
  if whole.range.last <= done { return none }
  range = Range { first: max(whole.range.first, done + 1), last: whole.range.last }
  Piece {
    series,
    span: Span { range, facts: whole.facts },
    stored_first: key.2,
    stored_last: range.last,
  }
}

pub spec fn Piece.is_from(self, tracker: Tracker) -> Bool {
  tracker.span_from(@series, @stored_first) is some(whole)
    and whole.range.last == @stored_last
    and is_part_of(@span, whole)
}

pub spec fn is_part_of(shown: Span, whole: Span) -> Bool {
  shown.facts == whole.facts
    and shown.range.first >= whole.range.first
    and shown.range.last <= whole.range.last
}

// ## Filings

// Returns a page of the overdue gaps, cut at the edges of the open filings.
pub fn gap_page(tracker: Tracker, filed: Filings, cutoff: Moment, window: Window) -> Page<Part> {
  claim every part in result.items { part.is_cut_from(tracker, filed, cutoff) }

  uncut = page(tracker, :gaps(cutoff), window)
  var items = List<Part>(), added_names = 0
  for piece in uncut.items {
    var first: Int = piece.span.range.first
    while first <= piece.span.range.last {
      invariant every part in items { part.is_cut_from(tracker, filed, cutoff) }

      is_full = items.size >= window.size or added_names > max_added_names
      if is_full and items.last() is some(last) {
        return Page { next: cursor_after(:gaps(cutoff), last.piece), items }
      }

      if first > piece.span.range.first { added_names += piece.span.facts.holders.size }
      part = part_from(piece, first, filed)
      first = part.piece.span.range.last + 1
      items.push(part)
    }
  }

  Page { items, next: uncut.next }
}

// Returns the piece's numbers from `first` up to the next edge of an open filing.
fn part_from(take piece: Piece, first: Number, filed: Filings) -> Part {
  spec was = old piece
  proved require piece.span.range.first <= first <= piece.span.range.last
  claim result.piece == Piece { ..was, span: result.piece.span }
  claim is_part_of(result.piece.span, was.span) and result.piece.span.range.first == first
  claim if filed.are_apart() { result.has_right_filing(filed) }

  var last = piece.span.range.last, filing: FilingNumber? = none
  if filed.first_open_in(piece.series, Range { first, last }) is some((key, open)) {
    if open.range.first > first {
      last = open.range.first - 1
    } else {
      last = min(last, open.range.last)
      filing = key.2
    }
  }

  piece.span.range = Range { first, last }
  Part { piece, filing }
}

pub spec fn Part.is_cut_from(self, tracker: Tracker, filed: Filings, cutoff: Moment) -> Bool {
  @piece.is_from(tracker)
    and @piece.span.facts.outcome is :open(since)
    and since <= cutoff
    and if filed.are_apart() { @has_right_filing(filed) }
}

spec fn Part.has_right_filing(self, filed: Filings) -> Bool {
  every number in @piece.span.range.first..=@piece.span.range.last {
    filed.is_in(@piece.series, @filing, number)
  }
}

// ## Cursors

table label(listing: Listing) -> Str {
  :ranges    => "ranges"
  :conflicts => "conflicts"
  :gaps(_)   => "gaps"
}

fn cursor_after(listing: Listing, piece: Piece) -> Text {
  "{label(listing)}_{piece.series.0}_{piece.series.1}_{piece.span.range.last}"
}

// Anything but one of this listing's cursors asks for the first page, as in the other listings.
fn parse_cursor(listing: Listing, cursor: Str) -> Covered? {
  [name, company, series, last] = cursor.split('_').list() else return none
  if name != label(listing) { return none }
  Covered {
    series: (try Company.of(company), try Series.of(series)),
    last: try Number.of(try last.parse_digits(10)),
  }
}
