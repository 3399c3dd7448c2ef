// Lemmas about counting a number's invoices.
part of state

// Saving an invoice moves only its own number's counts.
pub proof fn recount(
  was: Invoices,
  now: Invoices,
  key: InvoiceKey,
  series: SeriesKey,
  number: Int,
) {
  require now.differs_only_at(was, key), now.row(key) is not none

  spec is_here = is_for(key, series, number)
  claim total_of(now, series, number)
    == total_of(was, series, number) + if is_here and was.row(key) is none { 1 } else { 0 }
  claim live_of(now, series, number)
    == live_of(was, series, number)
      + (if is_here and is_live(now.row(key)) { 1 } else { 0 })
      - (if is_here and is_live(was.row(key)) { 1 } else { 0 })
}

proof fn counts_find_invoices(saved: Invoices, series: SeriesKey, number: Int) {
  claim (total_of(saved, series, number) > 0)
    == any key: InvoiceKey { is_for(key, series, number) and saved.row(key) is not none }
  claim (live_of(saved, series, number) > 0)
    == any key: InvoiceKey { is_for(key, series, number) and is_live(saved.row(key)) }
}

proof fn two_are_rivals(saved: Invoices, series: SeriesKey, number: Int) {
  claim (total_of(saved, series, number) > 1) == has_rivals(saved, series, number)

  rows = saved.entries()
  if rows.find_where(row => is_for(row.0, series, number)) is some(at) {
    first = rows[at].0
    prove every i, row in rows { i == at or row.0 != first }
  }
}
