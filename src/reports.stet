// Answers the queries of support staff. Nothing here waits or reads a clock.
import server/store { Page }
import ./events { Register }
import ./ids { Company, InvoiceId, Number, Scope, Series, SeriesKey }
import ./invoices { Invoice }
import ./numbering { Position }
import ./rejection { Rejection }
import ./spans { Span }
import ./state { Alert, PositionKey, State }
import ./tracker { SpanKey, Summary }
import ./voiding { Member }

const page_size = 1_000

// `cursor` says where the listing goes on, and is empty for its first page.
pub data Query { topic: Topic, cursor: Text = "" }

pub type Topic =
  | series(Scope)
  | ranges(Scope)
  | gaps(Scope)
  | candidates(Scope)
  | conflicts(Scope)
  | alerts(Scope)
  | registers(Scope)
  | invoices(company: Company, series: Series, number: Number)

// What a report needs to know about the present. A gap that dates from `cutoff` is just overdue.
pub data Present { online: Set<Register>, cutoff: Moment }

pub fn answer(state: State, query: Query, present: Present) -> Page<Text> {
  Query { topic, cursor } = query
  Scope { first, last } = topic.scope()
  summaries = state.tracker.summaries.all().from(first).through(last)

  // Without this, a mistyped company would seem to have nothing wrong with it.
  if topic.scope() != ids.everything and summaries.count() == 0 { fail Rejection.missing }

  match topic {
    :series(_) => state.tracker.summaries.all()
      .from(first)
      .through(last)
      .page(cursor, page_size, (series, summary) => series_line(series, summary))
    :ranges(_) => state.tracker.spans.all()
      .from(first)
      .through(last)
      .page(cursor, page_size, (key, span) => range_line(key, span))
    :gaps(scope) => list_gaps(state, scope, cursor, present, gap_lines)
    :candidates(scope) => list_gaps(state, scope, cursor, present, (gaps, members) => {
      voiding.candidates(gaps, members, present.cutoff).map(range => "{range.first} {range.last}")
    })
    :conflicts(_) => state.tracker.spans
      .all_by(it => it.conflicts)
      .from(first)
      .through(last)
      .page(cursor, page_size, (key, span) => range_line(key, span))
    :alerts(_) => state.alerts.all()
      .from(first)
      .through(last)
      .page(cursor, page_size, (key, alert) => alert_line(state, (key.0, key.1), alert))
    :registers(_) => state.positions.all()
      .from(first)
      .through(last)
      .page(cursor, page_size, (key, position) => register_line(key, position, present.online))
    :invoices(company, series, number) => {
      claims = state.invoices.all().under((company, series, number))
      claims.page(cursor, page_size, (key, invoice) => invoice_line(key.3, invoice))
    }
  }
}

fn Topic.scope(self) -> Scope {
  match self {
    :series(scope)
      | :ranges(scope)
      | :gaps(scope)
      | :candidates(scope)
      | :conflicts(scope)
      | :alerts(scope)
      | :registers(scope) => scope
    :invoices(company, series, _) => ids.series_scope((company, series))
  }
}

// Reads a page of overdue gaps, and has `describe` write the lines for each series on it.
fn list_gaps(
  state: State,
  scope: Scope,
  cursor: Str,
  present: Present,
  describe: fn([Span], [Member]) -> List<Text>,
) -> Page<Text> {
  gaps = state.tracker.spans.all_by(it => it.gaps).from(scope.first).through(scope.last)
  page = gaps.page<(SeriesKey, Span)>(cursor, page_size, (key, span) => {
    if voiding.is_overdue(span, present.cutoff) { ((key.0, key.1), span) } else { none }
  })

  var lines = List<Text>()
  for group in page.items.chunks_by(item => item.0) {
    series = group[0].0
    for line in describe(group.map(item => item.1), members_of(state, series, present.online)) {
      lines.push("{series.0} {series.1} {line}")
    }
  }

  Page { items: lines, next: page.next }
}

fn members_of(state: State, series: SeriesKey, online: Set<Register>) -> List<Member> {
  state.positions.all().under(series).to_list().map((((company, _, name), position)) => {
    Member { name, position, is_online: online.has(Register { company, name }) }
  })
}

// ## Lines

fn series_line(series: SeriesKey, summary: Summary) -> Text {
  Summary { seen, totals } = summary
  "{series.0} {series.1} {seen.first} {seen.last} issued={totals.issued} canceled={totals.canceled}"
    + " voided={totals.voided} pending={totals.pending} unexplained={totals.unexplained}"
    + " conflicts={totals.conflicts}"
}

fn range_line(key: SpanKey, span: Span) -> Text { "{key.0} {key.1} {span_text(span)}" }

fn gap_lines(gaps: [Span], members: [Member]) -> List<Text> {
  gaps.map(gap => {
    :open(since) = gap.facts.outcome else panic("an overdue span is a gap")
    verdict = match voiding.obstacle(gap, members) {
      none => "voidable"
      some(:offline(name)) => "offline={name}"
      some(:upcoming(name)) => "upcoming={name}"
    }

    "{span_text(gap)} since={since} {verdict}"
  })
}

fn span_text(span: Span) -> Text {
  Span { range, facts } = span
  "{range.first} {range.last} {facts.status().name}"
    + field("reserved", facts.holders)
    + field("conflict", facts.conflicts().map(conflict => "{conflict.name}"))
}

// A field with no values is left out of its line.
fn field(name: Str, values: [Text]) -> Text {
  if values.is_empty() { "" } else { " {name}={values.join(",")}" }
}

fn alert_line(state: State, series: SeriesKey, alert: Alert) -> Text {
  Alert { register, slip, at } = alert
  is_explained = numbering.is_explained(state.tracker, series, register, slip)
  "{series.0} {series.1} {slip.kind.name} {register} {slip.from} {slip.to} {at}"
    + if is_explained { " explained" } else { "" }
}

fn register_line(key: PositionKey, position: Position, online: Set<Register>) -> Text {
  (company, series, name) = key
  presence = if online.has(Register { company, name }) { "online" } else { "offline" }
  "{company} {series} {name} {presence} claimed={position.claimed}"
    + (if position.issued is some(number) { " issued={number}" } else { "" })
    + (if position.is_retired { " retired" } else { "" })
}

fn invoice_line(id: InvoiceId, invoice: Invoice) -> Text {
  mentions = invoice.mentions.map(said => "{said.action.name}={said.register}@{said.at}")
  "{id} {if invoice.is_canceled() { "canceled" } else { "issued" }} {mentions.join(" ")}"
}
