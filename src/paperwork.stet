// Carries out what support staff ask about filings. Nothing here waits or reads a clock.
import ./facts { Change, Facts }
import ./filings { Closing, Filing, FilingKey, FilingNumber, Stamp }
import ./gaps
import ./ids { Number, RegisterName, SeriesKey }
import ./rejection { Rejection }
import ./situation { Situation }
import ./spans { Range }
import ./state { State }
import ./voiding { Proposal }

const max_filing_size = 10_000  // The tax authority voids no more numbers than this at once.

pub fn file(
  edit state: State,
  series: SeriesKey,
  range: Range,
  opened: Stamp,
  situation: Situation,
) -> FilingNumber {
  spec was = old state
  claim if was.is_valid() { state.is_valid() }

  // It opens exactly if the range is small enough, and all of its numbers are proposed.
  claim if was.tracker.summaries.row(series) is none {
    fails Rejection.missing
  } else if range.last - range.first >= 10_000 {
    fails Rejection.wide
  } else if was.is_valid() {
    is_proposed =
      (every n in range.first..=range.last { gaps.is_proposed(was, series, n, situation) })
    if is_proposed { succeeds } else { fails Rejection.unsafe }
  }

  // The authority is never asked to void a number that's in use, or that it's already deciding on.
  claim if succeeds and was.is_valid() {
    gaps.is_harmless(was, Proposal { series, range }, situation)
  }

  // It adds that one filing, and changes nothing else.
  claim if succeeds {
    key = (series.0, series.1, result)
    identical(state, State { ..was, filings: state.filings })
      and was.filings.rows.row(key) is none
      and state.filings.rows.row(key) == Filing { range, opened }
      and state.filings.rows.differs_only_at(was.filings.rows, key)
  } else {
    identical(state, was)
  }

  if not state.tracker.summaries.has(series) { fail Rejection.missing }
  if range.size() > max_filing_size { fail Rejection.wide }
  if not gaps.proposes_all(state, series, range, situation) { fail Rejection.unsafe }
  state.filings.open(series, range, opened)
}

// Returns false, and changes nothing, if the filing was already closed in the same way.
pub fn close(edit state: State, key: FilingKey, closing: Closing) -> Bool {
  spec was = old state
  spec series = (key.0, key.1)
  claim if was.is_valid() { state.is_valid() }

  // No invoice, position, refusal or other filing is changed, and nor is any other series.
  claim identical(state, State { ..was, filings: state.filings, tracker: state.tracker })
  claim state.filings.rows.differs_only_at(was.filings.rows, key)
  claim every other: SeriesKey {
    other == series or state.tracker.is_same_in(was.tracker, other)
  }

  // Nothing prevents an open filing from being closed, and that happens once.
  claim match was.filings.rows.row(key) {
    none => fails Rejection.missing and identical(state, was)
    some(found) => if found.closing is some(earlier) {
      identical(state, was)
        and if earlier.decision == closing.decision {
          succeeds and not result
        } else {
          fails Rejection.closed
        }
    } else {
      succeeds and result and state.filings.rows.row(key) == Filing { ..found, closing }
    }
  }

  claim if closing.decision is :dropped { identical(state.tracker, was.tracker) }
  claim if was.is_valid() and closing.decision is :confirmed(_) {
    if was.filings.rows.row(key) is some(found) and found.closing is none {
      every number: Number {
        known = was.tracker.facts_of(series, number)
        if known is not none or found.range.first <= number <= found.range.last {
          state.tracker.facts_of(series, number) is some(now)
            and is_confirmed(now, known else facts.unexplained(closing.stamp.at), found, number)
        }
      }
    }
  }

  filing = state.filings.close(key, closing) else return false

  // The authority has already acted, so no limit on events applies here.
  if closing.decision is :confirmed(_) {
    source: facts.Source = :filing(filing.contested_by is not none)
    change = Change { effect: :void, source, received: closing.stamp.at }
    _ = state.tracker.apply((key.0, key.1), filing.range, change)
  }

  true
}

// ## What claims say

// A number in the filing is declared unused, and keeps any invoices. Its reservations all stay if
// the filing is contested, and otherwise all end. Any other number is as it was.
spec fn is_confirmed(now: Facts, was: Facts, filing: Filing, number: Int) -> Bool {
  if not (filing.range.first <= number <= filing.range.last) { return now == was }
  has_right_outcome = if was.outcome is :invoiced(claims, _) {
    now.outcome == :invoiced(claims, true)
  } else {
    now.outcome is :voided
  }

  has_right_outcome and every name: RegisterName {
    now.holders.has(name) == (was.holders.has(name) and filing.contested_by is not none)
  }
}
