// The stored data, and the rules that every change to it has to follow.
part proofs/state

import server/saved_state
import server/store
import ./filings { FilingKey, Filings }
import ./ids { Company, InvoiceId, Number, RegisterName, Series, SeriesKey }
import ./invoices { Invoice }
import ./numbering { Position, Slip }
import ./rejection { Rejection }
import ./tracker { Tracker }

// The invoice's own id is part of the key, so a second invoice for a number can't replace the
// first.
pub type InvoiceKey = (Company, Series, Number, InvoiceId)

// The whole of a RESERVE or a VOID: its first and last numbers, which of the two it is, its
// register and its time. The time tells an event that's sent again from a register that has started
// over.
pub type DeclarationKey = (Company, Series, Number, Number, Text, RegisterName, Moment)

pub type PositionKey = (Company, Series, RegisterName)

pub type AlertKey = (Company, Series, Int)  // A series' alerts are numbered from 1.
pub data Alert { register: RegisterName, slip: Slip, at: Moment }

// The tables that grow with every event are on disk.
pub type State {
  pub tracker: Tracker = Tracker(),
  pub positions: store.Table<PositionKey, Position> = store.Table(),
  pub alerts: store.Table<AlertKey, Alert, store.OnDisk> = store.Table(),
  pub invoices: store.Table<InvoiceKey, Invoice, store.OnDisk> = store.Table(),

  // Each row says when the server received the event.
  pub declarations: store.Table<DeclarationKey, Moment, store.OnDisk> = store.Table(),

  // When each register last had a line rejected that names the series, whether that was an event, a
  // SYNC, a BYE or no command at all. The row stays until the register's next new event there, or
  // until it's retired. No quota limits these, so they're on disk too.
  pub refusals: store.Table<PositionKey, Moment, store.OnDisk> = store.Table(),

  // Only support staff add these, and every event and gap is checked against them.
  pub filings: Filings = Filings(),
}

pub State is store.Tables

pub const database = saved_state.Database<State>.new()

pub State is saved_state.Stored {
  // This runs after every change, and nothing is saved if a rule is broken.
  fn rules(before: State, after: State, edit tx: saved_state.Tx) {
    keeps_invoices = after.invoices.all_changes(before.invoices, (_, was, now) => is_kept(was, now))
    tx.guard_rule("nothing that's known of an invoice is changed or removed", keeps_invoices)

    is_unbroken = after.tracker.is_still_unbroken(before.tracker)
    tx.guard_rule("every number from the lowest to the highest is in one span", is_unbroken)

    stay_invoiced = after.tracker.keeps_invoiced_numbers(before.tracker)
    tx.guard_rule("a number that has an invoice never becomes a gap or voided", stay_invoiced)

    all_shown = after.invoices.all_changes(before.invoices, (key, _, _) => after.shows_invoice(key))
    tx.guard_rule("an invoice's number is used, and is flagged if it has another", all_shown)

    // These are proved of every change, and never run.
    if not tx.skips_proof {
      proved require if before.is_valid() { after.is_valid() }
      proved require after.keeps_events(before)
      proved require after.filings.keeps(before.filings)
    }
  }
}

// The register is back in use as soon as it reserves or issues another number.
pub fn State.retire(edit self, key: PositionKey) {
  claim identical(self, State { ..old self, positions: @positions, refusals: @refusals })
  claim every other: PositionKey {
    other == key or @positions.row(other) == (old self).positions.row(other)
  }

  claim @refusals.row(key) is none and @refusals.differs_only_at((old self).refusals, key)

  claim if (old self).positions.row(key) is some(was) {
    succeeds and @positions.row(key) == Position { ..was, is_retired: true }
  } else {
    fails == ((old self).refusals.row(key) is none)
  }

  if not @positions.has(key) and not @refusals.has(key) { fail Rejection.missing }
  @refusals.remove(key)
  _ = @positions.update(key, position => { position.is_retired = true })
}

fn is_kept(was: Invoice?, now: Invoice?) -> Bool {
  earlier = was else return true
  later = now else return false
  later.mentions.first_items(earlier.mentions.size) == earlier.mentions
}

fn State.shows_invoice(self, key: InvoiceKey) -> Bool {
  (company, series, number, _) = key
  known = @tracker.span_at((company, series), number)?.facts else return false
  has_rival = @invoices.all().under((company, series, number)).limit(2).keys().size > 1
  known.has_invoice() and known.conflicts().has(:duplicate) == has_rival
}

// ## What's true of every saved state

type Invoices = store.Table<InvoiceKey, Invoice, store.OnDisk>

pub spec fn State.is_valid(self) -> Bool {
  @filings.are_apart() and every series: SeriesKey {
    @tracker.is_tiled(series) and every number: Number { @counts_invoices(series, number) }
  }
}

// Every event that was saved still is, just as it was.
pub spec fn State.keeps_events(self, before: State) -> Bool {
  (every key: InvoiceKey {
    if before.invoices.row(key) is some(was) {
      @invoices.row(key) is some(now) and was.mentions.is_prefix_of(now.mentions)
    }
  })
    and (every key: DeclarationKey {
      before.declarations.row(key) is none or @declarations.row(key) == before.declarations.row(key)
    })
}

// Every table has the same rows for the series as it does in `other`.
pub spec fn State.is_same_in(self, other: State, series: SeriesKey) -> Bool {
  @tracker.is_same_in(other.tracker, series)
    and (every key: PositionKey {
      (key.0, key.1) != series or @positions.row(key) == other.positions.row(key)
    })
    and (every key: PositionKey {
      (key.0, key.1) != series or @refusals.row(key) == other.refusals.row(key)
    })
    and (every key: AlertKey {
      (key.0, key.1) != series or @alerts.row(key) == other.alerts.row(key)
    })
    and (every key: InvoiceKey {
      (key.0, key.1) != series or @invoices.row(key) == other.invoices.row(key)
    })
    and (every key: DeclarationKey {
      (key.0, key.1) != series or @declarations.row(key) == other.declarations.row(key)
    })
    and (every key: FilingKey {
      (key.0, key.1) != series or @filings.rows.row(key) == other.filings.rows.row(key)
    })
}

// A number is shown as used exactly if an invoice is saved for it, and its counts are right.
pub spec fn State.counts_invoices(self, series: SeriesKey, number: Int) -> Bool {
  total = total_of(@invoices, series, number)
  live = live_of(@invoices, series, number)
  if @tracker.facts_of(series, number)?.outcome is some(:invoiced(claims, _)) {
    total > 0 and claims.total == total and claims.live == live
  } else {
    total == 0 and live == 0
  }
}

pub spec fn total_of(saved: Invoices, series: SeriesKey, number: Int) -> Int {
  saved.entries().count(row => is_for(row.0, series, number))
}

pub spec fn live_of(saved: Invoices, series: SeriesKey, number: Int) -> Int {
  saved.entries().count(row => is_for(row.0, series, number) and is_live(row.1))
}

pub spec fn is_for(key: InvoiceKey, series: SeriesKey, number: Int) -> Bool {
  key.0 == series.0 and key.1 == series.1 and key.2 == number
}

pub spec fn is_live(invoice: Invoice?) -> Bool {
  invoice is some(it) and every mention in it.mentions { mention.action is :issue }
}

pub proof fn new_state_is_valid() { claim State {}.is_valid() }

// What that means for an accountant.
pub proof fn invoices_are_shown(state: State, series: SeriesKey, number: Number) {
  require state.is_valid()

  spec known = state.tracker.facts_of(series, number)

  // A number is flagged as a duplicate exactly if different invoices claim it.
  claim (known is some(it) and it.conflicts().has(:duplicate))
    == has_rivals(state.invoices, series, number)

  // It's issued or canceled exactly if it has an invoice, and issued if one isn't canceled.
  claim (known?.status() is some(:issued | :canceled)) == any key: InvoiceKey {
    is_for(key, series, number) and state.invoices.row(key) is not none
  }

  claim (known?.status() is some(:issued)) == any key: InvoiceKey {
    is_for(key, series, number) and is_live(state.invoices.row(key))
  }

  counts_find_invoices(state.invoices, series, number)
  two_are_rivals(state.invoices, series, number)
}

spec fn has_rivals(saved: Invoices, series: SeriesKey, number: Int) -> Bool {
  any a: InvoiceKey {
    is_for(a, series, number) and saved.row(a) is not none and any b: InvoiceKey {
      is_for(b, series, number) and saved.row(b) is not none and a != b
    }
  }
}
