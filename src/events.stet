// Records the events that registers send. Nothing here waits or reads a clock.
part proofs/events

import ./facts { Change, Claims, Effect }
import ./filings { FilingKey }
import ./ids { Company, InvoiceId, Number, RegisterName, Series, SeriesKey }
import ./invoices { Action, Invoice, Mention }
import ./numbering { Move, SlipKind }
import ./policy { Policy }
import ./quotas
import ./spans { Range }
import ./state { Alert, AlertKey, InvoiceKey, PositionKey, State, is_live, recount }

// A register that's stuck on one number may give it thousands of invoices, and other registers wait
// while they're read.
const max_rivals_read = 100

pub data Register { company: Company, name: RegisterName }

pub data Event { at: Moment, series: Series, subject: Subject }

pub type Subject =
  | invoice(action: Action, number: Number, id: InvoiceId)
  | range(declaration: Declaration, range: Range)

pub type Declaration = reserve | void

// What the register is told about an event, besides that it's saved.
pub type Remark =
  | repeat    // It had been received before, so nothing changed.
  | conflict  // One of its numbers has a conflict.
  | jump      // The register has skipped ahead.
  | restart   // The register has started over.
  | filing    // The tax authority has been asked to void one of its numbers.

pub fn Event.range(self) -> Range {
  match @subject {
    :invoice(_, number, _) => Range { first: number, last: number }
    :range(_, range) => range
  }
}

// Records the events in order, and returns the remarks on each. If this fails, discard the state.
pub fn record_all(
  edit state: State,
  register: Register,
  batch: [Event],
  now: Moment,
  policy: Policy,
) -> List<List<Remark>> {
  spec was = old state
  claim if succeeds and was.is_valid() { state.is_valid() }
  claim if succeeds { result.size == batch.size and state.keeps_events(was) }
  claim state.filings.keeps(was.filings)
  claim every series: SeriesKey {
    series.0 == register.company or state.is_same_in(was, series)
  }

  claim if succeeds {
    every event in batch { is_saved(state, register, event) }
  }

  var remarks = List<List<Remark>>()
  for event in batch {
    remarks.push(record(edit state, register, event, now, policy))
  }

  remarks
}

// If this fails, discard the state, since some of it may have been changed.
pub fn record(
  edit state: State,
  register: Register,
  event: Event,
  now: Moment,
  policy: Policy,
) -> List<Remark> {
  spec was = old state
  claim if succeeds and was.is_valid() { state.is_valid() }

  // It writes only to the event's series, of the register's own company.
  claim every series: SeriesKey {
    series == (register.company, event.series) or state.is_same_in(was, series)
  }

  // The event is saved, and no earlier one is lost. Sending it again changes nothing.
  claim if succeeds { is_saved(state, register, event) and state.keeps_events(was) }
  claim if is_saved(was, register, event) {
    succeeds and result == [:repeat] and identical(state, was)
  }

  // Any other event isn't called a repeat, and shows on each of its numbers.
  claim if succeeds and not is_saved(was, register, event) {
    not result.has(:repeat) and (not was.is_valid() or is_shown(state, register, event))
  }

  // It ends no reservation but the register's own, of the numbers that it names.
  claim if succeeds and was.is_valid() { keeps_other_reservations(was, state, register, event) }

  // Reserving or issuing makes the register one that's in use in the series. No other is changed.
  claim if succeeds and not is_saved(was, register, event) {
    if event.subject is :invoice(:issue, _, _) | :range(:reserve, _) {
      state.positions.row((register.company, event.series, register.name))?.is_retired == false
    }
  }

  claim every key: PositionKey {
    key == (register.company, event.series, register.name)
      or (state.positions.row(key) == was.positions.row(key)
        and state.refusals.row(key) == was.refusals.row(key))
  }

  // Unless it's a repeat or a VOID, it contests every open filing that it touches, and says so.
  claim state.filings.keeps(was.filings)
  claim if succeeds and was.is_valid() {
    its_series = (register.company, event.series)
    if is_saved(was, register, event) or event.subject is :range(:void, _) {
      identical(state.filings, was.filings) and not result.has(:filing)
    } else {
      state.filings.has_contested(was.filings, its_series, event.range(), register.name)
        and result.has(:filing)
          == any touched: FilingKey { was.filings.touches(touched, its_series, event.range()) }
    }
  }

  effect = remember(edit state, register, event, now) else return [:repeat]
  series = (register.company, event.series)
  quotas.check_width(state, series, event.range(), policy)
  sizes = quotas.measure(state, register.company)
  end_refusal(edit state, register, event.series)

  // A move is judged on the ranges as they were before it.
  move = move_for(state, register, event, effect)
  slip = if move is some(made) { follow(edit state, made, event.at, policy) } else { none }

  change = Change { effect, source: :register(register.name), received: now }
  has_conflict = state.tracker.apply(series, event.range(), change)

  // A VOID agrees with a filing, and any other event goes against it.
  has_contested =
    effect is not :void and state.filings.contest(series, event.range(), register.name)

  proof {
    if (old state).is_valid() { stays_valid(old state, state, register, event, change) }
  }

  quotas.check_growth(state, register.company, sizes, policy)
  remarks_for(has_conflict, slip, has_contested)
}

// The remarks are in the order that a reply gives them.
fn remarks_for(has_conflict: Bool, slip: SlipKind?, has_contested: Bool) -> List<Remark> {
  claim not result.has(:repeat) and result.has(:filing) == has_contested

  var remarks = List<Remark>()
  if has_conflict { remarks.push(:conflict) }
  if slip == :jump { remarks.push(:jump) }
  if slip == :restart { remarks.push(:restart) }
  if has_contested { remarks.push(:filing) }
  remarks
}

// ## Refusals

// Notes that the server has rejected a line that names this series, whatever its command. That may
// have been meant as an event, whose numbers could otherwise be proposed.
pub fn record_refusal(edit state: State, register: Register, series: Series, now: Moment) {
  state.refusals.put((register.company, series, register.name), now)
}

// The rejected line isn't kept, so any new event ends the refusal, even if it's a different one.
fn end_refusal(edit state: State, register: Register, series: Series) {
  key = (register.company, series, register.name)
  if state.refusals.has(key) { state.refusals.remove(key) }
}

// ## Saving the event

// Saves the event itself, and returns its effect on its numbers, or none if it was already saved.
fn remember(edit state: State, register: Register, event: Event, now: Moment) -> Effect? {
  claim identical(state, State {
    ..old state,
    invoices: state.invoices,
    declarations: state.declarations,
  })

  claim is_saved(state, register, event) and state.keeps_events(old state)
  claim (result is none) == is_saved(old state, register, event)
  claim if result is some(effect) {
    is_counted(old state, state, register, event, effect)
  } else {
    identical(state, old state)
  }

  Register { company, name } = register
  match event.subject {
    :invoice(action, number, id) => {
      key = (company, event.series, number, id)
      was = state.invoices.get(key)
      var invoice = was else Invoice {}
      if not invoice.add(Mention { action, register: name, at: event.at }) { return none }
      state.invoices.put(key, invoice)
      span = state.tracker.span_at((company, event.series), number)
      :invoice(recounted(span?.facts.claims() else Claims {}, was, invoice))
    }
    :range(declaration, Range { first, last }) => {
      key = (company, event.series, first, last, declaration.name, name, event.at)
      if state.declarations.has(key) { return none }
      state.declarations.insert(key, now)
      match declaration {
        :reserve => :reserve
        :void => :void
      }
    }
  }
}

// Counts a changed invoice without reading the number's others, of which a register that's stuck on
// one number may have made thousands.
fn recounted(take claims: Claims, was: Invoice?, now: Invoice) -> Claims {
  if was is none { claims.total += 1 }
  if was is some(earlier) and not earlier.is_canceled() { claims.live -= 1 }
  if not now.is_canceled() { claims.live += 1 }
  claims
}

// ## Following the register

// Returns none for a cancellation or a void. They're about old numbers, so they don't show where
// the register has got to.
fn move_for(state: State, register: Register, event: Event, effect: Effect) -> Move? {
  claim (result is not none) == (event.subject is :invoice(:issue, _, _) | :range(:reserve, _))
  claim if result is some(move) {
    (move.series, move.register) == ((register.company, event.series), register.name)
      and move.is_held == numbering.is_issuing_own(state.tracker, move)
  }

  if event.subject is :invoice(:cancel, _, _) | :range(:void, _) { return none }
  series = (register.company, event.series)
  range = event.range()
  known = state.tracker.span_at(series, range.first)?.facts
  if event.subject is :invoice(_, number, id) {
    is_taken = effect is :invoice(claims) and claims.total > 1
    Move {
      series,
      register: register.name,
      range,
      is_issue: true,
      is_taken,
      is_held: known?.holders.has(register.name) == true,
      is_reissue: is_taken
        and has_issued_rival(state, (register.company, event.series, number, id), register.name),
    }
  } else {
    is_taken = known?.has_invoice() == true
    Move { series, register: register.name, range, is_issue: false, is_taken }
  }
}

// Whether the register has issued a different invoice for this one's number.
fn has_issued_rival(state: State, key: InvoiceKey, register: RegisterName) -> Bool {
  (company, series, number, _) = key
  for row in state.invoices.all().under((company, series, number)).limit(max_rivals_read) {
    if row.key() != key and row.value().has(:issue, register) { return true }
  }

  false
}

// Saves the register's new position, and an alert if it slipped.
fn follow(edit state: State, move: Move, at: Moment, policy: Policy) -> SlipKind? {
  spec own = (move.series.0, move.series.1, move.register)
  proved require move.is_held == numbering.is_issuing_own(state.tracker, move)
  claim identical(state, State { ..old state, positions: state.positions, alerts: state.alerts })
  claim state.positions.differs_only_at((old state).positions, own)
  claim state.positions.row(own)?.is_retired == false
  claim every other: AlertKey {
    (other.0, other.1) == move.series or state.alerts.row(other) == (old state).alerts.row(other)
  }

  // The new position follows from the slip that was found for this same move.
  claim before numbering.position_after(from, made, found) {
    numbering.find_slip(_, from, made, _) returned found
  }

  key = (move.series.0, move.series.1, move.register)
  position = state.positions.get(key)
  slip = numbering.find_slip(state.tracker, position, move, policy.min_jump)
  state.positions.put(key, numbering.position_after(position, move, slip))
  if slip is some(found) {
    add_alert(edit state, move.series, Alert { register: move.register, slip: found, at })
  }

  slip?.kind
}

fn add_alert(edit state: State, series: SeriesKey, take alert: Alert) {
  latest = state.alerts.all().under(series).reversed().limit(1).keys().first()
  number = if latest is some((_, _, previous)) { previous + 1 } else { 1 }
  state.alerts.insert((series.0, series.1, number), alert)
}

// ## What claims say of an event

pub spec fn is_saved(state: State, register: Register, event: Event) -> Bool {
  Register { company, name } = register
  match event.subject {
    :invoice(action, number, id) => state.invoices.row((company, event.series, number, id))
        is some(invoice)
      and any mention in invoice.mentions { mention.action == action and mention.register == name }
    :range(declaration, Range { first, last }) => state.declarations.row(
      (company, event.series, first, last, declaration.name, name, event.at)
    ) is not none
  }
}

// Every change keeps the earlier events, so one that's saved is a repeat from then on.
pub proof fn stays_saved(before: State, after: State, register: Register, event: Event) {
  require after.keeps_events(before), is_saved(before, register, event)
  claim is_saved(after, register, event)
}

spec fn is_shown(state: State, register: Register, event: Event) -> Bool {
  every number: Number {
    if event.range().first <= number <= event.range().last {
      state.tracker.facts_of((register.company, event.series), number) is some(known)
        and match event.subject {
          :invoice(_, _, _) => known.outcome is :invoiced(_, _)
          :range(:void, _) => known.outcome is :voided | :invoiced(_, true)
          :range(:reserve, _) => known.holders.has(register.name)
        }
    }
  }
}

spec fn keeps_other_reservations(was: State, now: State, register: Register, event: Event) -> Bool {
  every number: Number {
    if was.tracker.facts_of((register.company, event.series), number) is some(known) {
      now.tracker.facts_of((register.company, event.series), number) is some(later)
        and every name in known.holders {
          later.holders.has(name)
            or (name == register.name and event.range().first <= number <= event.range().last)
        }
    }
  }
}
