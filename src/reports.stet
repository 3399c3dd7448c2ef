// Answers the queries of support staff. Nothing here waits or reads a clock.
import server/store { Page }
import ./ids { Company, InvoiceId, Number, Series }
import ./invoices { Invoice }
import ./state { State }

const page_size = 1_000

// `cursor` says where the listing goes on, and is empty for its first page.
pub data Query { topic: Topic, cursor: Text = "" }

pub type Topic = invoices(company: Company, series: Series, number: Number)

pub fn answer(state: State, query: Query) -> Page<Text> {
  match query.topic {
    :invoices(company, series, number) => {
      claims = state.invoices.all().under((company, series, number))
      claims.page(query.cursor, page_size, (key, invoice) => invoice_line(key.3, invoice))
    }
  }
}

fn invoice_line(id: InvoiceId, invoice: Invoice) -> Text {
  mentions = invoice.mentions.map(said => "{said.action.name}={said.register}@{said.at}")
  "{id} {if invoice.is_canceled() { "canceled" } else { "issued" }} {mentions.join(" ")}"
}
