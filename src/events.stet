// Records the events that registers send. Nothing here waits or reads a clock.
import ./facts { Change, Claims, Effect }
import ./ids { Company, InvoiceId, Number, RegisterName, Series, SeriesKey }
import ./invoices { Action, Invoice, Mention }
import ./spans { Range }
import ./state { State }

pub data Register { company: Company, name: RegisterName }

pub data Event { at: Moment, series: Series, subject: Subject }

pub type Subject =
  | invoice(action: Action, number: Number, id: InvoiceId)
  | range(declaration: Declaration, range: Range)

pub type Declaration = reserve | void

// What the register is told about an event, besides that it's saved.
pub type Remark =
  | repeat    // It had been received before, so nothing changed.
  | conflict  // One of its numbers has a conflict.

pub fn Event.range(self) -> Range {
  match @subject {
    :invoice(_, number, _) => Range { first: number, last: number }
    :range(_, range) => range
  }
}

pub fn record(edit state: State, register: Register, event: Event, now: Moment) -> List<Remark> {
  effect = remember(edit state, register, event, now) else return [:repeat]
  series = (register.company, event.series)
  change = Change { effect, register: register.name, received: now }
  if state.tracker.apply(series, event.range(), change) { [:conflict] } else { [] }
}

// Saves the event itself, and returns its effect on its numbers, or none if it was already saved.
fn remember(edit state: State, register: Register, event: Event, now: Moment) -> Effect? {
  Register { company, name } = register
  match event.subject {
    :invoice(action, number, id) => {
      key = (company, event.series, number, id)
      var invoice = state.invoices.get(key) else Invoice {}
      if not invoice.add(Mention { action, register: name, at: event.at }) { return none }
      state.invoices.put(key, invoice)
      :invoice(claims_on(state, (company, event.series), number))
    }
    :range(declaration, Range { first, last }) => {
      key = (company, event.series, first, last, declaration.name, name, event.at)
      if state.declarations.has(key) { return none }
      state.declarations.insert(key, now)
      match declaration {
        :reserve => :reserve
        :void => :void
      }
    }
  }
}

fn claims_on(state: State, series: SeriesKey, number: Number) -> Claims {
  var count = 0, is_live = false
  for row in state.invoices.all().under((series.0, series.1, number)) {
    count += 1
    is_live = is_live or not row.value().is_canceled()
    if is_live and count > 1 { break }
  }

  Claims { is_live, has_rivals: count > 1 }
}
