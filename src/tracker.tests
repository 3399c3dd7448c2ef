// These tests break the rules for a change on purpose, which `apply` never does.
import ./facts { Claims }

const series: SeriesKey = ("11222333000181", "65-001")

fn issue(edit tracker: Tracker, number: Number) {
  effect: facts.Effect = :invoice(Claims { total: 1, live: 1 })
  change = Change { effect, source: :register("till"), received: Moment.epoch() }
  _ = tracker.apply(series, Range { first: number, last: number }, change)
}

fn put_gap(edit tracker: Tracker, first: Number, last: Number) {
  gap = Span { range: Range { first, last }, facts: facts.unexplained(Moment.epoch()) }
  tracker.spans.put(key_of(series, first), gap)
}

// Returns whether the rules allow this edit, in a series where only 2 and 9 are issued.
fn is_allowed(make_edit: fn(edit Tracker)) -> Bool {
  var before = Tracker()
  issue(edit before, 2)
  issue(edit before, 9)

  var after = copy before
  make_edit(edit after)
  after.is_still_unbroken(before) and after.keeps_invoiced_numbers(before)
}

test "an invoice may be issued anywhere" {
  number = each(1..=11)
  expect is_allowed(tracker => issue(edit tracker, number))
}

test "a number can't be left without a status" {
  first = each(2, 3, 9)
  expect not is_allowed(tracker => tracker.spans.remove(key_of(series, first)))
  expect not is_allowed(tracker => put_gap(edit tracker, 3, 7))
}

test "a number can't be given two statuses" {
  expect not is_allowed(tracker => put_gap(edit tracker, 5, 8))
  expect not is_allowed(tracker => put_gap(edit tracker, 3, 9))
}

test "an issued number can't become a gap" {
  expect not is_allowed(tracker => put_gap(edit tracker, 9, 9))
}
