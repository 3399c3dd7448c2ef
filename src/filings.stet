// The stored filings. Each records that staff have asked the tax authority to void a range. Other
// modules can't write them.
import server/store
import ./ids { Company, Number, RegisterName, Series, SeriesKey }
import ./rejection { Rejection }
import ./spans { Range }

pub type FilingNumber = Int where it >= 1  // Each series numbers its filings from 1.
pub type FilingKey = (Company, Series, FilingNumber)

// A member of the support staff, and a time by the server's clock.
pub data Stamp { staff: Text, at: Moment }

// The tax authority's receipt for a void.
pub type Protocol = Text where it.size == 15 and it.bytes.all(c => c.is_digit())

pub type Decision = confirmed(Protocol) | dropped
pub data Closing { decision: Decision, stamp: Stamp }

pub data Filing {
  range: Range,
  opened: Stamp,

  // The first register that reserved, issued or canceled one of its numbers while it was open.
  contested_by: RegisterName? = none,
  closing: Closing? = none,
}

// Open filings don't overlap, so their last numbers put them in order.
pub data FilingIndexes { open_by_last: store.Index<(Company, Series, Number)> }

pub FilingIndexes is store.Indexes<FilingKey, Filing> {
  fn add_keys(edit self, key: FilingKey, filing: Filing) {
    if filing.closing is none { @open_by_last.add((key.0, key.1, filing.range.last)) }
  }
}

pub type Filings {
  pub readonly rows: store.Table<FilingKey, Filing, store.InMemory, FilingIndexes> = store.Table(),
}

pub Filings is store.Tables

pub fn Filings.new() -> Filings { Filings {} }

// Returns the lowest open filing that has any of the numbers in `range`.
pub fn Filings.first_open_in(self, series: SeriesKey, range: Range) -> (FilingKey, Filing)? {
  later = @rows.all_by(it => it.open_by_last).under(series).from((series.0, series.1, range.first))
  (key, filing) = try later.limit(1).to_list().first()
  if filing.range.overlaps(range) { (key, filing) } else { none }
}

pub fn Filings.open(edit self, series: SeriesKey, range: Range, opened: Stamp) -> FilingNumber {
  latest = @rows.all().under(series).reversed().limit(1).keys().first()
  number = if latest is some((_, _, previous)) { previous + 1 } else { 1 }
  @rows.insert((series.0, series.1, number), Filing { range, opened })
  number
}

// Contests every open filing that has any of the numbers in `range`, and returns whether one does.
pub fn Filings.contest(edit self, series: SeriesKey, range: Range, register: RegisterName) -> Bool {
  var next: Int = range.first
  while next <= range.last {
    (key, filing) = @first_open_in(series, Range { first: next, last: range.last }) else break
    if filing.contested_by is none { @rows.put(key, Filing { ..filing, contested_by: register }) }
    next = filing.range.last + 1
  }

  next > range.first
}

// Returns the filing that it has closed, or none if that was already closed in the same way.
pub fn Filings.close(edit self, key: FilingKey, closing: Closing) -> Filing? {
  filing = @rows.get(key) else fail Rejection.missing
  if filing.closing is some(earlier) {
    if earlier.decision != closing.decision { fail Rejection.closed }
    return none
  }

  @rows.put(key, Filing { ..filing, closing })
  filing
}
