// Finds the stored gaps and the registers that voiding.stet decides about, a page at a time.
part proofs/gaps

import server/store { Page }
import ./events { Register }
import ./ids { Number, RegisterName, SeriesKey }
import ./paging { Part, Window, is_part_of }
import ./spans { Range, Span }
import ./state { InvoiceKey, State, is_for }
import ./voiding { Member, Prospect, Roster, Verdict }

// What a report needs to know about the present. A gap that dates from `cutoff` is just overdue.
pub data Present { online: Set<Register>, signed_off: Set<Register> = Set(), cutoff: Moment }

pub data Gap { series: SeriesKey, span: Span, verdict: Verdict }
pub data Proposal { series: SeriesKey, range: Range }

// Some of a series' overdue gaps, and its registers.
data Group { series: SeriesKey, gaps: List<Prospect>, roster: Roster }

// Lists overdue gaps, each with what holds it back.
pub fn list(state: State, window: Window, present: Present) -> Page<Gap> {
  claim every gap in result.items {
    is_overdue_gap(state, gap.series, gap.span, present)
      and if state.is_valid() { has_right_verdict(state, gap, present) }
  }

  claim any groups(searched, asked, at) returned found {
    identical((searched, asked, at), (state, window, present))
      and found.next == result.next
      and judged(found.items) == result.items
  }

  page = groups(state, window, present)
  items = judged(page.items)
  proof {
    if state.is_valid() { all_judged_rightly(state, page.items, items, present) }
  }

  Page { items, next: page.next }
}

// Lists the ranges that are proposed for voiding.
pub fn propose(state: State, window: Window, present: Present) -> Page<Proposal> {
  claim if state.is_valid() {
    every proposal in result.items { is_harmless(state, proposal, present) }
  }

  // These are just the numbers that `list` shows as voidable, on the same page.
  claim any groups(searched, asked, at) returned found {
    identical((searched, asked, at), (state, window, present))
      and found.next == result.next
      and if judged(found.items) returns listed { agree(listed, result.items) }
  }

  page = groups(state, window, present)
  items = proposed(page.items, present.cutoff)
  proof {
    if state.is_valid() { all_harmless(state, page.items, items, present) }
  }

  Page { items, next: page.next }
}

// Whether every number in `range` is proposed for voiding, on one page or another.
pub fn proposes_all(state: State, series: SeriesKey, range: Range, present: Present) -> Bool {
  claim if state.is_valid() {
    result
      == every number in range.first..=range.last { is_proposed(state, series, number, present) }
  }

  filing = state.filings.first_open_in(series, range)?.0.2
  roster = roster_of(state, series, present)
  var next: Int = range.first
  while next <= range.last {
    invariant next >= range.first
    invariant if state.is_valid() {
      every number in range.first..min(next, range.last + 1) {
        is_proposed(state, series, number, present)
      }
    }

    span = state.tracker.span_at(series, next) else return false
    if not voiding.is_overdue(span, present.cutoff) { return false }
    start = start_of_spent_run(state, series, span.range.first)
    gap = Prospect { span, spent_from: start, last: span.range.last, filing }
    if voiding.judge(gap, roster) is not :voidable { return false }
    next = span.range.last + 1
  }

  true
}

fn judged(found: [Group]) -> List<Gap> {
  claim every gap in result {
    any group in found {
      any prospect in group.gaps { group.is_judged_as(prospect, gap) }
    }
  }

  claim every group in found {
    every prospect in group.gaps {
      any gap in result { group.is_judged_as(prospect, gap) }
    }
  }

  found.flat_map(group => group.gaps.map(gap => {
    Gap { series: group.series, span: gap.span, verdict: voiding.judge(gap, group.roster) }
  }))
}

fn proposed(found: [Group], cutoff: Moment) -> List<Proposal> {
  claim is_from(result, found, cutoff)
  claim has_all(result, found, cutoff)

  found.flat_map(group => {
    voiding.candidates(group.gaps, group.roster, cutoff)
      .map(range => Proposal { series: group.series, range })
  })
}

fn groups(state: State, window: Window, present: Present) -> Page<Group> {
  claim every group in result.items { is_stored(state, group, present) }

  page = paging.gap_page(state.tracker, state.filings, present.cutoff, window)
  items = page.items.chunks_by(part => part.piece.series).map(run => group_of(state, run, present))
  Page { items, next: page.next }
}

fn group_of(state: State, run: [Part], present: Present) -> Group {
  proved require every part in run {
    part.piece.series == run[0].piece.series
      and part.is_cut_from(state.tracker, state.filings, present.cutoff)
  }

  claim is_stored(state, result, present)

  series = run[0].piece.series
  found = run.chunks_by(part => part.piece.stored_first).flat_map(it => prospects_for(state, it))
  prove every gap in found {
    any part in run { is_made_from(state, gap, part) }
  }

  Group { series, gaps: found, roster: roster_of(state, series, present) }
}

// The parts are all of one stored gap, so what's below it is only read once.
fn prospects_for(state: State, parts: [Part]) -> List<Prospect> {
  proved require every part in parts {
    part.piece.series == parts[0].piece.series
      and part.piece.stored_first == parts[0].piece.stored_first
  }

  claim every gap in result {
    any part in parts { is_made_from(state, gap, part) }
  }

  start = start_of_spent_run(state, parts[0].piece.series, parts[0].piece.stored_first)
  parts.map(part => {
    Part { piece, filing } = part
    Prospect { span: piece.span, spent_from: start, last: piece.stored_last, filing }
  })
}

// Returns where the voided and canceled numbers just below `end` begin, or `end` if there are none.
// Going down from each gap reads a span once, where going up from each register might not.
fn start_of_spent_run(state: State, series: SeriesKey, end: Number) -> Number {
  claim if state.is_valid() { result == spent_from(state, series, end) }

  var start = end
  while state.tracker.span_at(series, start - 1) is some(below)
      and below.facts.status() is :voided | :canceled {
    invariant start <= end
    invariant if state.is_valid() {
      every number in start..end { is_spent(state, series, number) }
    }

    start = below.range.first
  }

  start
}

fn roster_of(state: State, series: SeriesKey, present: Present) -> Roster {
  claim is_roster(state, series, present, result)

  Roster { members: members_of(state, series, present), refused: first_refused(state, series) }
}

fn members_of(state: State, series: SeriesKey, present: Present) -> Map<RegisterName, Member> {
  claim every name: RegisterName {
    result.get(name) == member_named(state, series, present, name)
  }

  Map.of(state.positions.all().under(series).to_list(), (((company, _, name), position)) => {
    register = Register { company, name }
    is_online = present.online.has(register)
    (name, Member { position, is_online, is_signed_off: present.signed_off.has(register) })
  })
}

fn first_refused(state: State, series: SeriesKey) -> RegisterName? {
  claim (result is none) == has_no_refusal(state, series)

  state.refusals.all().under(series).limit(1).keys().first()?.2
}

// ## What claims say

// What voiding must never do. None of the numbers has an invoice, is already voided or is too
// recent. Everyone who has reserved one is online, and every register that's still in use is online
// or signed off. No register has a refused event still to send, and none of the numbers is in an
// open filing.
pub spec fn is_harmless(state: State, proposal: Proposal, present: Present) -> Bool {
  every number: Number {
    if proposal.range.first <= number <= proposal.range.last {
      may_void(state, proposal.series, number, present)
    }
  }
}

spec fn may_void(state: State, series: SeriesKey, number: Number, present: Present) -> Bool {
  (every key: InvoiceKey {
    not is_for(key, series, number) or state.invoices.row(key) is none
  })
    and state.tracker.facts_of(series, number) is some(known)
    and known.outcome is :open(since)
    and since <= present.cutoff
    and has_no_refusal(state, series)
    and not state.filings.is_filed(series, number)
    and (every name in known.holders { present.online.has(Register { company: series.0, name }) })
    and (every name: RegisterName {
      if state.positions.row((series.0, series.1, name)) is some(position) {
        register = Register { company: series.0, name }
        position.is_retired or present.online.has(register) or present.signed_off.has(register)
      }
    })
}

spec fn has_no_refusal(state: State, series: SeriesKey) -> Bool {
  every name: RegisterName { state.refusals.row((series.0, series.1, name)) is none }
}

spec fn is_overdue_gap(state: State, series: SeriesKey, span: Span, present: Present) -> Bool {
  (any first: Number {
    state.tracker.span_from(series, first) is some(whole) and is_part_of(span, whole)
  })
    and span.facts.outcome is :open(since)
    and since <= present.cutoff
}

spec fn is_spent(state: State, series: SeriesKey, number: Int) -> Bool {
  outcome = state.tracker.facts_of(series, number)?.outcome else return false
  outcome is :voided or (outcome is :invoiced(claims, _) and claims.live <= 0)
}

spec fn spent_from(state: State, series: SeriesKey, end: Number) -> Number {
  claim result <= end and not is_spent(state, series, result - 1)
  claim every number in result..end { is_spent(state, series, number) }
  decreases end

  if is_spent(state, series, end - 1) { spent_from(state, series, end - 1) } else { end }
}

// The whole of the stored span that has the number, wherever a page or a filing has cut it.
spec fn whole_at(state: State, series: SeriesKey, number: Int) -> Prospect? {
  span = state.tracker.span_from(series, state.tracker.start_of(series, number)) else return none
  if not (span.range.first <= number <= span.range.last) { return none }
  Prospect { span, spent_from: spent_from(state, series, span.range.first), last: span.range.last }
}

// The register as it's stored, or none if it hasn't used the series.
spec fn member_named(
  state: State,
  series: SeriesKey,
  present: Present,
  name: RegisterName,
) -> Member? {
  position = state.positions.row((series.0, series.1, name)) else return none
  register = Register { company: series.0, name }
  Member {
    position,
    is_online: present.online.has(register),
    is_signed_off: present.signed_off.has(register),
  }
}

// The number is in an overdue gap that no register holds back, and is in no open filing.
pub spec fn is_proposed(state: State, series: SeriesKey, number: Int, present: Present) -> Bool {
  whole_at(state, series, number) is some(gap)
    and gap.span.facts.outcome is :open(since)
    and since <= present.cutoff
    and is_free(state, series, gap, present)
    and not state.filings.is_filed(series, number)
}

// A line is voidable exactly if its numbers are proposed, and names a filing exactly if they're in
// it.
spec fn has_right_verdict(state: State, gap: Gap, present: Present) -> Bool {
  every number in gap.span.range.first..=gap.span.range.last {
    (gap.verdict is :voidable) == is_proposed(state, gap.series, number, present)
      and state.filings.is_in(gap.series, voiding.filing_in(gap.verdict), number)
  }
}

// No stored register holds the gap back.
spec fn is_free(state: State, series: SeriesKey, gap: Prospect, present: Present) -> Bool {
  has_no_refusal(state, series)
    and (every name in gap.span.facts.holders {
      member_named(state, series, present, name)?.is_online == true
    })
    and every name: RegisterName {
      if member_named(state, series, present, name) is some(member) {
        not voiding.is_missing(member) and not voiding.is_upcoming(gap, name, member.position)
      }
    }
}

spec fn agree(gaps: [Gap], proposals: [Proposal]) -> Bool {
  (every proposal in proposals {
    every number in proposal.range.first..=proposal.range.last {
      any gap in gaps {
        gap.series == proposal.series and gap.span.range.has(number) and gap.verdict is :voidable
      }
    }
  })
    and every gap in gaps {
      gap.verdict is not :voidable
        or any proposal in proposals { includes(proposal, gap.series, gap.span) }
    }
}

spec fn includes(proposal: Proposal, series: SeriesKey, span: Span) -> Bool {
  proposal.series == series
    and proposal.range.first <= span.range.first
    and span.range.last <= proposal.range.last
}
