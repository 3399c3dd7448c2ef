// The stored data, and the rules that every change to it has to follow.
import server/saved_state
import server/store
import ./ids { Company, InvoiceId, Number, Series }
import ./invoices { Invoice }

// The invoice's own id is part of the key, so a second invoice for a number can't replace the
// first.
pub type InvoiceKey = (Company, Series, Number, InvoiceId)

pub type State { pub invoices: store.Table<InvoiceKey, Invoice, store.OnDisk> = store.Table() }

pub State is store.Tables

pub const database = saved_state.Database<State>.new()

pub State is saved_state.Stored {
  // This runs after every change, and nothing is saved if a rule is broken.
  fn rules(before: State, after: State, edit tx: saved_state.Tx) {
    keeps_invoices = after.invoices.all_changes(before.invoices, (_, was, now) => is_kept(was, now))
    tx.guard_rule("nothing that's known of an invoice is changed or removed", keeps_invoices)
  }
}

fn is_kept(was: Invoice?, now: Invoice?) -> Bool {
  earlier = was else return true
  later = now else return false
  later.mentions.first_items(earlier.mentions.size) == earlier.mentions
}
