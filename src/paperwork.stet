// Carries out what support staff ask about filings. Nothing here waits or reads a clock.
import ./facts { Change }
import ./filings { Closing, FilingKey, FilingNumber, Stamp }
import ./gaps { Present }
import ./ids { SeriesKey }
import ./rejection { Rejection }
import ./spans { Range }
import ./state { State }

const max_filing_size = 10_000  // The tax authority voids no more numbers than this at once.

pub fn file(
  edit state: State,
  series: SeriesKey,
  range: Range,
  opened: Stamp,
  present: Present,
) -> FilingNumber {
  if not state.tracker.summaries.has(series) { fail Rejection.missing }
  if range.size() > max_filing_size { fail Rejection.wide }
  if not gaps.proposes_all(state, series, range, present) { fail Rejection.unsafe }
  state.filings.open(series, range, opened)
}

// Returns false, and changes nothing, if the filing was already closed in the same way.
pub fn close(edit state: State, key: FilingKey, closing: Closing) -> Bool {
  filing = state.filings.close(key, closing) else return false

  // The authority has already acted, so no limit on events applies here.
  if closing.decision is :confirmed(_) {
    source: facts.Source = :filing(filing.contested_by is not none)
    change = Change { effect: :void, source, received: closing.stamp.at }
    _ = state.tracker.apply((key.0, key.1), filing.range, change)
  }

  true
}
