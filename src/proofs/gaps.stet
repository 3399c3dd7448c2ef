// Terms that carry what voiding.stet proves over to the stored rows.
part of gaps

spec fn is_roster(state: State, series: SeriesKey, situation: Situation, roster: Roster) -> Bool {
  (roster.refused is none) == has_no_refusal(state, series) and every name: RegisterName {
    roster.members.get(name) == member_named(state, series, situation, name)
  }
}

spec fn is_found(state: State, gap: Gap, cutoff: Moment) -> Bool {
  is_overdue_gap(state, gap, cutoff)
    and if state.is_valid() {
      every number in gap.span.range.first..=gap.span.range.last { stands_for(state, gap, number) }
    }
}

// The gap has all that's needed to decide about the number.
spec fn stands_for(state: State, gap: Gap, number: Int) -> Bool {
  whole_at(state, gap.series, number) is some(stored)
    and gap.span.facts == stored.span.facts
    and gap.spent_from == stored.spent_from
    and gap.whole == stored.whole
    and state.filings.is_in(gap.series, gap.filing, number)
}
