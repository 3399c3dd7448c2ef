// These tests break the rules that are checked at run time, which no real change does.
import ./events { Event, Register }
import ./invoices { Mention }
import ./policy { Policy }

const company: Company = "11222333000181"
const series: Series = "65-001"

fn issue(edit state: State, number: Number, id: InvoiceId) {
  event = Event { at: Moment.epoch(), series, subject: :invoice(:issue, number, id) }
  _ = events.record(edit state, Register { company, name: "till" }, event, event.at, Policy {})
}

// Saves an invoice that this register issued, and leaves the ranges alone.
fn put_invoice(edit state: State, number: Number, id: InvoiceId, register: RegisterName) {
  mention = Mention { action: :issue, register, at: Moment.epoch() }
  state.invoices.put((company, series, number, id), Invoice { mentions: [mention] })
}

// Returns whether the rules allow this edit, in a series where "till" has issued only 2 and 9.
fn is_allowed(make_edit: fn(edit State)) -> Bool {
  var before = State {}
  issue(edit before, 2, "a")
  issue(edit before, 9, "b")

  var after = copy before, tx = saved_state.fake_tx("", Moment.epoch())
  make_edit(edit after)
  saved_state.run_rules(before, after, edit tx)
  tx.broken_rule is none
}

test "another invoice may be recorded for any number" {
  number = each(1..=10)
  expect is_allowed(state => issue(edit state, number, "c"))
}

test "an invoice can't be removed or rewritten" {
  expect not is_allowed(state => state.invoices.remove((company, series, 2, "a")))
  expect not is_allowed(state => put_invoice(edit state, 2, "a", "kiosk"))
}

test "an invoice can't be saved without showing in the ranges" {
  // These are outside the series, a number that needs a flag, and a gap.
  number = each(1, 2, 5)
  expect not is_allowed(state => put_invoice(edit state, number, "c", "till"))
}
