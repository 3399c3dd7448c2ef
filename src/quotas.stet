// The limits that keep one company's events from taking the server's memory, or holding it up.
import ./ids { Company, SeriesKey }
import ./policy { Policy }
import ./rejection { Rejection }
import ./spans { Range }
import ./state { State }

// The sizes of the tables that the quotas limit. An event only changes its own company's rows, so
// these rise exactly when that company's counts do, and they're much quicker to read.
pub type Sizes { ranges: Int, registers: Int }

// Call this before an event changes anything, and `check_growth` afterward.
pub fn measure(state: State, company: Company) -> Sizes {
  ranges = state.tracker.spans.size() + state.tracker.extra_weight_of(company)
  Sizes { ranges, registers: state.positions.size() }
}

// A company may be over a quota already, after a confirmation or if the quota was lowered. That
// only stops the events that raise the same count.
pub fn check_growth(state: State, company: Company, before: Sizes, policy: Policy) {
  after = measure(state, company)
  if after.ranges > before.ranges
      and state.tracker.weight_of(company) > policy.max_ranges_per_company {
    fail Rejection.quota
  }

  if after.registers > before.registers
      and state.positions.count_under(company) > policy.max_registers_per_company {
    fail Rejection.quota
  }
}

pub fn check_width(state: State, series: SeriesKey, range: Range, policy: Policy) {
  if state.tracker.weighs_more_than(series, range, policy.max_ranges_per_event) {
    fail Rejection.wide
  }
}
