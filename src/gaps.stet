// Finds the stored gaps and the registers that voiding.stet decides about, a page at a time.
part proofs/gaps

import server/store { Page }
import ./events { Register }
import ./ids { Number, RegisterName, Scope, SeriesKey }
import ./spans { Range, Span }
import ./state { InvoiceKey, State, is_for }
import ./voiding { Member, Obstacle }

// What a report needs to know about the present. A gap that dates from `cutoff` is just overdue.
pub data Present { online: Set<Register>, cutoff: Moment }

// Which page of a listing is wanted. `cursor` is empty for the first.
pub data Window { scope: Scope, cursor: Text, size: Int }

pub data Gap { series: SeriesKey, span: Span, obstacle: Obstacle? }
pub data Proposal { series: SeriesKey, range: Range }

// Some of a series' overdue gaps, all of its registers, and one that has been refused, if any has.
data Group { series: SeriesKey, spans: List<Span>, members: List<Member>, refused: RegisterName? }

// Lists overdue gaps, each with what holds it back.
pub fn list(state: State, window: Window, present: Present) -> Page<Gap> {
  claim every gap in result.items {
    is_overdue_gap(state, gap.series, gap.span, present)
      and (gap.obstacle is none) == is_free(state, gap.series, gap.span, present)
  }

  claim any groups(searched, asked, at) returned found {
    identical((searched, asked, at), (state, window, present))
      and found.next == result.next
      and judged(found.items) == result.items
  }

  page = groups(state, window, present)
  Page { items: judged(page.items), next: page.next }
}

// Lists the ranges that are proposed for voiding.
pub fn propose(state: State, window: Window, present: Present) -> Page<Proposal> {
  claim if state.is_valid() {
    every proposal in result.items { is_harmless(state, proposal, present) }
  }

  // These are just the numbers that `list` shows as voidable, on the same page.
  claim any groups(searched, asked, at) returned found {
    identical((searched, asked, at), (state, window, present))
      and found.next == result.next
      and if judged(found.items) returns listed { agree(listed, result.items) }
  }

  page = groups(state, window, present)
  items = proposed(page.items, present.cutoff)
  proof {
    if state.is_valid() { all_harmless(state, page.items, items, present) }
  }

  Page { items, next: page.next }
}

fn judged(found: [Group]) -> List<Gap> {
  claim every gap in result {
    any group in found {
      gap.series == group.series
        and group.spans.has(gap.span)
        and (gap.obstacle is none) == group.is_free(gap.span)
    }
  }

  claim every group in found {
    every span in group.spans {
      any gap in result {
        gap.series == group.series
          and gap.span == span
          and (gap.obstacle is none) == group.is_free(span)
      }
    }
  }

  found.flat_map(group => group.spans.map(span => {
    Gap { series: group.series, span, obstacle: group.obstacle(span) }
  }))
}

fn Group.obstacle(self, span: Span) -> Obstacle? {
  if @refused is some(name) { :refused(name) } else { voiding.obstacle(span, @members) }
}

fn proposed(found: [Group], cutoff: Moment) -> List<Proposal> {
  claim is_from(result, found, cutoff)
  claim has_all(result, found, cutoff)

  found.flat_map(group => {
    if group.refused is not none { return [] }
    voiding.candidates(group.spans, group.members, cutoff)
      .map(range => Proposal { series: group.series, range })
  })
}

fn groups(state: State, window: Window, present: Present) -> Page<Group> {
  claim every group in result.items { is_stored(state, group, present) }

  Window { scope, cursor, size } = window
  gaps = state.tracker.spans.all_by(it => it.gaps).from(scope.first).through(scope.last)
  page = gaps.page<(SeriesKey, Span)>(cursor, size, (key, span) => {
    if voiding.is_overdue(span, present.cutoff) { ((key.0, key.1), span) } else { none }
  })

  prove every (series, span) in page.items { is_overdue_gap(state, series, span, present) }
  items = page.items.chunks_by(item => item.0).map(run => {
    series = run[0].0
    Group {
      series,
      spans: run.map(item => item.1),
      members: members_of(state, series, present.online),
      refused: first_refused(state, series),
    }
  })

  Page { items, next: page.next }
}

fn members_of(state: State, series: SeriesKey, online: Set<Register>) -> List<Member> {
  claim are_members(state, series, online, result)

  state.positions.all().under(series).to_list().map((((company, _, name), position)) => {
    Member { name, position, is_online: online.has(Register { company, name }) }
  })
}

fn first_refused(state: State, series: SeriesKey) -> RegisterName? {
  claim (result is none) == has_no_refusal(state, series)

  state.refusals.all().under(series).limit(1).keys().first()?.2
}

// ## What claims say

// What voiding must never do. None of the numbers has an invoice, is already voided or is too
// recent. Everyone who has reserved one is online, and so is every register that's still in use.
// No register has a refused event still to send.
pub spec fn is_harmless(state: State, proposal: Proposal, present: Present) -> Bool {
  every number: Number {
    if proposal.range.first <= number <= proposal.range.last {
      may_void(state, proposal.series, number, present)
    }
  }
}

spec fn may_void(state: State, series: SeriesKey, number: Number, present: Present) -> Bool {
  (every key: InvoiceKey {
    not is_for(key, series, number) or state.invoices.row(key) is none
  })
    and state.tracker.facts_of(series, number) is some(known)
    and known.outcome is :open(since)
    and since <= present.cutoff
    and has_no_refusal(state, series)
    and (every name in known.holders { present.online.has(Register { company: series.0, name }) })
    and (every name: RegisterName {
      if state.positions.row((series.0, series.1, name)) is some(position) {
        position.is_retired or present.online.has(Register { company: series.0, name })
      }
    })
}

spec fn has_no_refusal(state: State, series: SeriesKey) -> Bool {
  every name: RegisterName { state.refusals.row((series.0, series.1, name)) is none }
}

spec fn is_overdue_gap(state: State, series: SeriesKey, span: Span, present: Present) -> Bool {
  (any first: Number { state.tracker.span_from(series, first) == span })
    and span.facts.outcome is :open(since)
    and since <= present.cutoff
}

// The register as it's stored, or none if it hasn't used the series.
spec fn member_named(
  state: State,
  series: SeriesKey,
  online: Set<Register>,
  name: RegisterName,
) -> Member? {
  position = state.positions.row((series.0, series.1, name)) else return none
  Member { name, position, is_online: online.has(Register { company: series.0, name }) }
}

// No stored register holds the gap back.
spec fn is_free(state: State, series: SeriesKey, gap: Span, present: Present) -> Bool {
  has_no_refusal(state, series)
    and (every name in gap.facts.holders {
      member_named(state, series, present.online, name)?.is_online == true
    })
    and every name: RegisterName {
      if member_named(state, series, present.online, name) is some(member) {
        (member.is_online or member.position.is_retired) and not voiding.is_upcoming(gap, member)
      }
    }
}

spec fn agree(gaps: [Gap], proposals: [Proposal]) -> Bool {
  (every proposal in proposals {
    every number in proposal.range.first..=proposal.range.last {
      any gap in gaps {
        gap.series == proposal.series and gap.span.range.has(number) and gap.obstacle is none
      }
    }
  })
    and every gap in gaps {
      gap.obstacle is not none
        or any proposal in proposals { includes(proposal, gap.series, gap.span) }
    }
}

spec fn includes(proposal: Proposal, series: SeriesKey, span: Span) -> Bool {
  proposal.series == series
    and proposal.range.first <= span.range.first
    and span.range.last <= proposal.range.last
}
