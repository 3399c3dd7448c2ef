// The stored filings. Each records that staff have asked the tax authority to void a range. Other
// modules can't write them.
import server/store
import ./ids { Company, Number, RegisterName, Series, SeriesKey }
import ./rejection { Rejection }
import ./spans { Range }
import ./tracker

pub type FilingNumber = Int where it >= 1  // Each series numbers its filings from 1.
pub type FilingKey = (Company, Series, FilingNumber)

// A member of the support staff, and a time by the server's clock.
pub data Stamp { staff: Text, at: Moment }

// The tax authority's receipt for a void.
pub type Protocol = Text where it.size == 15 and it.bytes.all(c => c.is_digit())

pub type Decision = confirmed(Protocol) | dropped
pub data Closing { decision: Decision, stamp: Stamp }

pub data Filing {
  range: Range,
  opened: Stamp,

  // The first register that reserved, issued or canceled one of its numbers while it was open.
  contested_by: RegisterName? = none,
  closing: Closing? = none,
}

// Open filings don't overlap, so their last numbers put them in order.
pub data FilingIndexes { open_by_last: store.Index<(Company, Series, Number)> }

pub FilingIndexes is store.Indexes<FilingKey, Filing> {
  fn add_keys(edit self, key: FilingKey, filing: Filing) {
    if filing.closing is none { @open_by_last.add((key.0, key.1, filing.range.last)) }
  }
}

pub type Filings {
  pub readonly rows: store.Table<FilingKey, Filing, store.InMemory, FilingIndexes> = store.Table(),
}

pub Filings is store.Tables

pub fn Filings.new() -> Filings { Filings {} }

// ## What claims say of the stored filings

// This is none unless the filing is open.
pub spec fn Filings.open_range(self, key: FilingKey) -> Range? {
  filing = @rows.row(key) else return none
  if filing.closing is none { filing.range } else { none }
}

// The filing is open, and has the number.
pub spec fn Filings.has(self, series: SeriesKey, filing: FilingNumber, number: Int) -> Bool {
  @open_range((series.0, series.1, filing)) is some(range) and range.first <= number <= range.last
}

pub spec fn Filings.is_filed(self, series: SeriesKey, number: Int) -> Bool {
  any filing: FilingNumber { @has(series, filing, number) }
}

// The number is in that open filing, or in none.
pub spec fn Filings.is_in(self, series: SeriesKey, filing: FilingNumber?, number: Int) -> Bool {
  if filing is some(it) { @has(series, it, number) } else { not @is_filed(series, number) }
}

// No number is in two open filings.
pub spec fn Filings.are_apart(self) -> Bool {
  every a: FilingKey {
    every b: FilingKey {
      if a != b and a.0 == b.0 and a.1 == b.1 and @open_range(a) is some(range) {
        not @touches(b, (a.0, a.1), range)
      }
    }
  }
}

// The filing is an open one of this series, and has a number that's in `range`.
pub spec fn Filings.touches(self, key: FilingKey, series: SeriesKey, range: Range) -> Bool {
  key.0 == series.0
    and key.1 == series.1
    and @open_range(key) is some(own)
    and own.first <= range.last
    and range.first <= own.last
}

// Every filing that was saved still is. It may have been contested or closed, but only once.
pub spec fn Filings.keeps(self, before: Filings) -> Bool {
  every key: FilingKey {
    if before.rows.row(key) is some(was) {
      @rows.row(key) is some(now)
        and now.range == was.range
        and now.opened == was.opened
        and (was.contested_by is none or now.contested_by == was.contested_by)
        and (was.closing is none or now == was)
    }
  }
}

// The register has contested the open filings that `range` touches, and nothing else has changed.
pub spec fn Filings.has_contested(
  self,
  was: Filings,
  series: SeriesKey,
  range: Range,
  register: RegisterName,
) -> Bool {
  every key: FilingKey {
    @rows.row(key)
      == if was.touches(key, series, range) {
        contested(was.rows.row(key), register)
      } else {
        was.rows.row(key)
      }
  }
}

spec fn contested(row: Filing?, register: RegisterName) -> Filing? {
  filing = row else return none
  Filing { ..filing, contested_by: filing.contested_by else register }
}

// ## Reading

// Returns the lowest open filing that has any of the numbers in `range`.
pub fn Filings.first_open_in(self, series: SeriesKey, range: Range) -> (FilingKey, Filing)? {
  claim if result is some((key, filing)) {
    @rows.row(key) == filing and @touches(key, series, range)
  }

  claim if @are_apart() {
    every other: FilingKey {
      if @touches(other, series, range) and @open_range(other) is some(own) {
        result is some((key, filing)) and (other == key or own.first > filing.range.last)
      }
    }
  }

  start = (series.0, series.1, range.first)
  proof tracker.bounds_by_number(start)
  rows = @rows.all_by(it => it.open_by_last).under(series).from(start).limit(1).to_list()
  prove if rows.first() is some((key, filing)) {
    (key.0, key.1) == series
      and @rows.row(key) == filing
      and filing.closing is none
      and filing.range.last >= range.first
  }

  // No other open filing that reaches `range` ends before this one.
  proof tracker.bounds_by_number((series.0, series.1, rows.first()?.1.range.last else 1))
  prove every other: FilingKey {
    if (other.0, other.1) == series
        and @open_range(other) is some(own)
        and own.last >= range.first {
      rows.first() is some((_, filing)) and filing.range.last <= own.last
    }
  }

  (key, filing) = try rows.first()
  if filing.range.overlaps(range) { (key, filing) } else { none }
}

// Returns the start of `range`, as far as the next edge of an open filing, and the open filing that
// has those numbers, if any does.
pub fn Filings.up_to_edge(self, series: SeriesKey, range: Range) -> (Range, FilingNumber?) {
  claim result.0.first == range.first and result.0.last <= range.last
  claim if @are_apart() {
    every number in result.0.first..=result.0.last { @is_in(series, result.1, number) }
  }

  (key, filing) = @first_open_in(series, range) else return (range, none)
  if filing.range.first > range.first {
    (Range { ..range, last: filing.range.first - 1 }, none)
  } else {
    (Range { ..range, last: min(range.last, filing.range.last) }, key.2)
  }
}

// ## Writing

pub fn Filings.open(edit self, series: SeriesKey, range: Range, opened: Stamp) -> FilingNumber {
  spec was = old self
  claim was.rows.row((series.0, series.1, result)) is none
    and @rows.row((series.0, series.1, result)) == Filing { range, opened }
    and @rows.differs_only_at(was.rows, (series.0, series.1, result))

  claim if was.are_apart()
      and (every n in range.first..=range.last { not was.is_filed(series, n) }) {
    @are_apart()
  }

  prove every key: FilingKey {
    if was.touches(key, series, range) and was.open_range(key) is some(own) {
      was.has(series, key.2, max(own.first, range.first))
    }
  }

  latest = @rows.all().under(series).reversed().limit(1).keys().first()
  number = if latest is some((_, _, previous)) { previous + 1 } else { 1 }
  @rows.insert((series.0, series.1, number), Filing { range, opened })
  number
}

// Contests every open filing that has any of the numbers in `range`, and returns whether one does.
pub fn Filings.contest(edit self, series: SeriesKey, range: Range, register: RegisterName) -> Bool {
  spec was = old self
  claim @keeps(was)
  claim every key: FilingKey { @open_range(key) == was.open_range(key) }
  claim every key: FilingKey {
    (key.0, key.1) == series or @rows.row(key) == was.rows.row(key)
  }

  claim if was.are_apart() {
    @has_contested(was, series, range, register)
      and result == any key: FilingKey { was.touches(key, series, range) }
  }

  var next: Int = range.first
  while next <= range.last {
    invariant every key: FilingKey { @open_range(key) == was.open_range(key) }
    invariant next == range.first or any key: FilingKey { was.touches(key, series, range) }
    invariant if was.are_apart() {
      every key: FilingKey {
        is_done = was.touches(key, series, range) and (was.open_range(key)?.last else 0) < next
        @rows.row(key)
          == if is_done { contested(was.rows.row(key), register) } else { was.rows.row(key) }
      }
    }

    (key, filing) = @first_open_in(series, Range { first: next, last: range.last }) else break
    if filing.contested_by is none { @rows.put(key, Filing { ..filing, contested_by: register }) }
    next = filing.range.last + 1
  }

  next > range.first
}

// Returns the filing that it has closed, or none if that was already closed in the same way.
pub fn Filings.close(edit self, key: FilingKey, closing: Closing) -> Filing? {
  filing = @rows.get(key) else fail Rejection.missing
  if filing.closing is some(earlier) {
    if earlier.decision != closing.decision { fail Rejection.closed }
    return none
  }

  @rows.put(key, Filing { ..filing, closing })
  filing
}
