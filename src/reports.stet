// Answers the queries of support staff. Nothing here waits or reads a clock.
import server/store { Page }
import ./events { Register }
import ./explaining
import ./filings { Filing, FilingKey, Stamp }
import ./gaps
import ./ids { Company, InvoiceId, Number, Scope, Series, SeriesKey }
import ./invoices { Invoice }
import ./numbering { Position }
import ./paging { Listing, Window }
import ./rejection { Rejection }
import ./situation { Situation }
import ./spans { Span }
import ./state { Alert, PositionKey, State }
import ./tracker { Summary }
import ./voiding { Gap, Proposal, Verdict }

// `cursor` says where the listing goes on, and is empty for its first page.
pub data Query { topic: Topic, cursor: Text = "", page_size: Int = 1_000 }

pub type Topic =
  | series(Scope)
  | ranges(Scope)
  | gaps(Scope)
  | candidates(Scope)
  | conflicts(Scope)
  | alerts(Scope)
  | filings(Scope)
  | registers(Scope)
  | invoices(company: Company, series: Series, number: Number)

pub fn answer(state: State, query: Query, situation: Situation) -> Page<Text> {
  // Each line of CANDIDATES is a range that it's harmless to void.
  claim if succeeds and query.topic is :candidates(_) and state.is_valid() {
    every line in result.items {
      any proposal: Proposal {
        line == proposal_line(proposal) and gaps.is_harmless(state, proposal, situation)
      }
    }
  }

  Query { topic, cursor, page_size } = query
  Scope { first, last } = topic.scope()
  summaries = state.tracker.summaries.all().from(first).through(last)

  // Without this, a mistyped company would seem to have nothing wrong with it.
  if topic.scope() != ids.everything and summaries.count() == 0 { fail Rejection.missing }

  window = Window { scope: topic.scope(), cursor, size: page_size }
  match topic {
    :series(_) => state.tracker.summaries.all()
      .from(first)
      .through(last)
      .page(cursor, page_size, (series, summary) => series_line(series, summary))
    :ranges(_) => range_lines(state, :ranges, window)
    :gaps(_) => {
      page = gaps.list(state, window, situation)
      Page { items: page.items.map(((gap, verdict)) => gap_line(gap, verdict)), next: page.next }
    }
    :candidates(_) => {
      page = gaps.propose(state, window, situation)
      Page { items: page.items.map(proposal => proposal_line(proposal)), next: page.next }
    }
    :conflicts(_) => range_lines(state, :conflicts, window)
    :alerts(_) => {
      rows = state.alerts.all().from(first).through(last)
      page =
        rows.page<(SeriesKey, Alert)>(cursor, page_size, (key, alert) => ((key.0, key.1), alert))
      Page { items: alert_lines(state, page.items), next: page.next }
    }
    :filings(_) => state.filings.rows.all()
      .from(first)
      .through(last)
      .page(cursor, page_size, (key, filing) => filing_line(key, filing))
    :registers(_) => state.positions.all()
      .from(first)
      .through(last)
      .page(cursor, page_size, (key, position) => register_line(key, position, situation))
    :invoices(company, series, number) => {
      claims = state.invoices.all().under((company, series, number))
      claims.page(cursor, page_size, (key, invoice) => invoice_line(key.3, invoice))
    }
  }
}

fn Topic.scope(self) -> Scope {
  match self {
    :series(scope)
      | :ranges(scope)
      | :gaps(scope)
      | :candidates(scope)
      | :conflicts(scope)
      | :alerts(scope)
      | :filings(scope)
      | :registers(scope) => scope
    :invoices(company, series, _) => ids.series_scope((company, series))
  }
}

// ## Lines

fn series_line(series: SeriesKey, summary: Summary) -> Text {
  Summary { seen, totals } = summary
  "{series.0} {series.1} {seen.first} {seen.last} issued={totals.issued} canceled={totals.canceled}"
    + " voided={totals.voided} pending={totals.pending} unexplained={totals.unexplained}"
    + " conflicts={totals.conflicts}"
}

fn range_lines(state: State, listing: Listing, window: Window) -> Page<Text> {
  page = paging.page(state.tracker, listing, window)
  items = page.items.map(piece => "{piece.series.0} {piece.series.1} {span_text(piece.span)}")
  Page { items, next: page.next }
}

fn gap_line(gap: Gap, verdict: Verdict) -> Text {
  Gap { series, span, .. } = gap
  :open(since) = span.facts.outcome else panic("an overdue span is a gap")
  "{series.0} {series.1} {span_text(span)} since={since} {verdict_text(verdict)}"
}

fn verdict_text(verdict: Verdict) -> Text {
  match verdict {
    :filing(number) => "filing={number}"
    :refused(name) => "refused={name}"
    :offline(name) => "offline={name}"
    :upcoming(name) => "upcoming={name}"
    :voidable => "voidable"
  }
}

fn proposal_line(proposal: Proposal) -> Text {
  Proposal { series, range } = proposal
  "{series.0} {series.1} {range.first} {range.last}"
}

fn span_text(span: Span) -> Text {
  Span { range, facts } = span
  "{range.first} {range.last} {facts.status().name}"
    + field("reserved", facts.holders)
    + field("conflict", facts.conflicts().map(conflict => "{conflict.name}"))
}

// A field with no values is left out of its line.
fn field(name: Str, values: [Text]) -> Text {
  if values.is_empty() { "" } else { " {name}={values.join(",")}" }
}

fn alert_lines(state: State, alerts: [(SeriesKey, Alert)]) -> List<Text> {
  alerts.chunks_by(item => item.0).flat_map(run => {
    series = run[0].0
    explained = explaining.explained(state.tracker, series, run.map(item => item.1))
    run.map(((_, alert)) => alert_line(series, alert, explained.has(alert)))
  })
}

fn alert_line(series: SeriesKey, alert: Alert, is_explained: Bool) -> Text {
  Alert { register, slip, at } = alert
  "{series.0} {series.1} {slip.kind.name} {register} {slip.from} {slip.to} {at}"
    + if is_explained { " explained" } else { "" }
}

fn filing_line(key: FilingKey, filing: Filing) -> Text {
  (company, series, number) = key
  Filing { range, opened, contested_by, closing } = filing
  status = match closing?.decision {
    none => "open"
    some(:confirmed(_)) => "confirmed"
    some(:dropped) => "dropped"
  }

  "{company} {series} {number} {range.first} {range.last} {status} opened={stamp_text(opened)}"
    + (if contested_by is some(name) { " contested={name}" } else { "" })
    + (if closing is some(it) { " closed={stamp_text(it.stamp)}" } else { "" })
    + (if closing?.decision is some(:confirmed(digits)) { " protocol={digits}" } else { "" })
}

fn stamp_text(stamp: Stamp) -> Text { "{stamp.staff}@{stamp.at}" }

fn register_line(key: PositionKey, position: Position, situation: Situation) -> Text {
  (company, series, name) = key
  register = Register { company, name }
  presence = if situation.online.has(register) { "online" } else { "offline" }
  "{company} {series} {name} {presence} claimed={position.claimed}"
    + (if position.issued is some(number) { " issued={number}" } else { "" })
    + (if position.is_retired { " retired" } else { "" })
    + (if situation.signed_off.has(register) { " signed-off" } else { "" })
}

fn invoice_line(id: InvoiceId, invoice: Invoice) -> Text {
  mentions = invoice.mentions.map(said => "{said.action.name}={said.register}@{said.at}")
  "{id} {if invoice.is_canceled() { "canceled" } else { "issued" }} {mentions.join(" ")}"
}
