import ./facts { Claims, Effect }

const issue: Effect = :invoice(Claims { total: 1, live: 1 })

// Applies each change in turn, and describes the spans that result.
fn described(changes: [(Effect, Number, Number)]) -> Text {
  var spans = List<Span>()
  for (effect, first, last) in changes {
    change = Change { effect, source: :register("till"), received: Moment.epoch() }
    spans = apply(spans, Range { first, last }, change)
  }

  spans.map(span => "{span.range.first}-{span.range.last} {span.facts.status().name}").join(", ")
}

expect described([(issue, 5, 5), (issue, 9, 9), (issue, 1, 1)])
  == "1-1 issued, 2-4 unexplained, 5-5 issued, 6-8 unexplained, 9-9 issued"

expect described([(issue, 1, 1), (issue, 3, 3), (issue, 2, 2)]) == "1-3 issued"

expect described([(:reserve, 1, 9), (issue, 4, 4), (:void, 6, 7)])
  == "1-3 pending, 4-4 issued, 5-5 pending, 6-7 voided, 8-9 pending"

// An invoice outranks a declaration that its number is unused, whichever comes first.
expect described([(issue, 2, 2), (:void, 1, 3)]) == "1-1 voided, 2-2 issued, 3-3 voided"
expect described([(:void, 1, 3), (issue, 2, 2)]) == "1-1 voided, 2-2 issued, 3-3 voided"

expect described([(issue, 1, 1), (issue, ids.max_number, ids.max_number)])
  == "1-1 issued, 2-999999998 unexplained, 999999999-999999999 issued"
