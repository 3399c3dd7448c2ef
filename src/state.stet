// The stored data, and the rules that every change to it has to follow.
import server/saved_state
import server/store
import ./ids { Company, InvoiceId, Number, RegisterName, Series }
import ./invoices { Invoice }
import ./numbering { Position, Slip }
import ./rejection { Rejection }
import ./tracker { Tracker }

// The invoice's own id is part of the key, so a second invoice for a number can't replace the
// first.
pub type InvoiceKey = (Company, Series, Number, InvoiceId)

// The whole of a RESERVE or a VOID: its first and last numbers, which of the two it is, its
// register and its time. The time tells an event that's sent again from a register that has started
// over.
pub type DeclarationKey = (Company, Series, Number, Number, Text, RegisterName, Moment)

pub type PositionKey = (Company, Series, RegisterName)

pub type AlertKey = (Company, Series, Int)  // A series' alerts are numbered from 1.
pub data Alert { register: RegisterName, slip: Slip, at: Moment }

// The tables that grow with every event are on disk.
pub type State {
  pub tracker: Tracker = Tracker(),
  pub positions: store.Table<PositionKey, Position> = store.Table(),
  pub alerts: store.Table<AlertKey, Alert, store.OnDisk> = store.Table(),
  pub invoices: store.Table<InvoiceKey, Invoice, store.OnDisk> = store.Table(),

  // Each row says when the server received the event.
  pub declarations: store.Table<DeclarationKey, Moment, store.OnDisk> = store.Table(),
}

pub State is store.Tables

pub const database = saved_state.Database<State>.new()

pub State is saved_state.Stored {
  // This runs after every change, and nothing is saved if a rule is broken.
  fn rules(before: State, after: State, edit tx: saved_state.Tx) {
    keeps_invoices = after.invoices.all_changes(before.invoices, (_, was, now) => is_kept(was, now))
    tx.guard_rule("nothing that's known of an invoice is changed or removed", keeps_invoices)

    is_unbroken = after.tracker.is_still_unbroken(before.tracker)
    tx.guard_rule("every number from the lowest to the highest is in one span", is_unbroken)

    stay_invoiced = after.tracker.keeps_invoiced_numbers(before.tracker)
    tx.guard_rule("a number that has an invoice never becomes a gap or voided", stay_invoiced)

    all_shown = after.invoices.all_changes(before.invoices, (key, _, _) => after.shows_invoice(key))
    tx.guard_rule("an invoice's number is used, and is flagged if it has another", all_shown)
  }
}

// The register is back in use as soon as it reserves or issues another number.
pub fn State.retire(edit self, key: PositionKey) {
  if not @positions.update(key, position => { position.is_retired = true }) {
    fail Rejection.missing
  }
}

fn is_kept(was: Invoice?, now: Invoice?) -> Bool {
  earlier = was else return true
  later = now else return false
  later.mentions.first_items(earlier.mentions.size) == earlier.mentions
}

fn State.shows_invoice(self, key: InvoiceKey) -> Bool {
  (company, series, number, _) = key
  known = @tracker.span_at((company, series), number)?.facts else return false
  has_rival = @invoices.all().under((company, series, number)).limit(2).keys().size > 1
  known.has_invoice() and known.conflicts().has(:duplicate) == has_rival
}
