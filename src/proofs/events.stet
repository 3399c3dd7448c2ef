// Lemmas about recording an event.
part of events

// The event is saved, and `effect` has its number's old counts, moved by as much as the invoices.
spec fn is_counted(
  was: State,
  now: State,
  register: Register,
  event: Event,
  effect: Effect,
) -> Bool {
  match event.subject {
    :invoice(_, number, id) => {
      key = (register.company, event.series, number, id)
      (earlier, later) = (was.invoices.row(key), now.invoices.row(key))
      counted = was.tracker.facts_of((register.company, event.series), number)?.claims()
        else Claims {}
      now.invoices.differs_only_at(was.invoices, key)
        and later is not none
        and effect is :invoice(claims)
        and claims.total == counted.total + Int(earlier is none)
        and claims.live == counted.live + Int(is_live(later)) - Int(is_live(earlier))
    }
    :range(declaration, _) => identical(now.invoices, was.invoices)
      and effect == if declaration is :reserve { Effect.reserve } else { Effect.void }
  }
}

spec fn is_recorded(
  was: State,
  now: State,
  register: Register,
  event: Event,
  change: Change,
) -> Bool {
  series = (register.company, event.series)
  is_counted(was, now, register, event, change.effect)
    and now.tracker.is_tiled(series)
    and now.tracker.has_applied(was.tracker, series, event.range(), change)
    and every other: SeriesKey {
      other == series or now.tracker.is_same_in(was.tracker, other)
    }
}

proof fn stays_valid(was: State, now: State, register: Register, event: Event, change: Change) {
  require was.is_valid(), is_recorded(was, now, register, event, change), now.filings.are_apart()
  claim now.is_valid()

  prove every series: SeriesKey {
    every number: Number { now.counts_invoices(series, number) }
  } by {
    stays_counted(was, now, register, event, change, series, number)
  }
}

proof fn stays_counted(
  was: State,
  now: State,
  register: Register,
  event: Event,
  change: Change,
  series: SeriesKey,
  number: Number,
) {
  require was.counts_invoices(series, number), was.tracker.is_tiled(series)
  require is_recorded(was, now, register, event, change)
  claim now.counts_invoices(series, number)

  if event.subject is :invoice(_, its_number, id) {
    recount(
      was.invoices,
      now.invoices,
      (register.company, event.series, its_number, id),
      series,
      number,
    )
  }
}
