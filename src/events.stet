// Records the events that registers send. Nothing here waits or reads a clock.
import ./ids { Company, InvoiceId, Number, RegisterName, Series }
import ./invoices { Action, Invoice, Mention }
import ./state { State }

pub data Register { company: Company, name: RegisterName }

pub data Event { at: Moment, series: Series, subject: Subject }

pub type Subject = invoice(action: Action, number: Number, id: InvoiceId)

// What the register is told about an event, besides that it's saved.
pub type Remark = repeat

pub fn record(edit state: State, register: Register, event: Event) -> List<Remark> {
  :invoice(action, number, id) = event.subject
  key = (register.company, event.series, number, id)
  var invoice = state.invoices.get(key) else Invoice {}
  if not invoice.add(Mention { action, register: register.name, at: event.at }) { return [:repeat] }
  state.invoices.put(key, invoice)
  []
}
