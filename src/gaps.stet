// Finds the stored gaps and the registers that voiding.stet decides about, a page at a time.
part proofs/gaps

import server/store { Page }
import ./events { Register }
import ./ids { Number, RegisterName, SeriesKey }
import ./paging { Window }
import ./situation { Situation }
import ./spans { Range, Span }
import ./state { InvoiceKey, State, is_for }
import ./voiding { Gap, Member, Proposal, Roster, Verdict }

// Each part of a gap repeats its holders. Cutting may add about this many names to a page.
const max_added_names = 10_000

// Lists overdue gaps, each with its verdict.
pub fn list(state: State, window: Window, situation: Situation) -> Page<(Gap, Verdict)> {
  claim every (gap, verdict) in result.items { is_listed_rightly(state, gap, verdict, situation) }

  // Every gap that's found is listed.
  claim any find_overdue(searched, asked, cutoff) returned found {
    identical((searched, asked, cutoff), (state, window, situation.cutoff))
      and found.next == result.next
      and found.items == result.items.map(it => it.0)
  }

  Page { items, next } = find_overdue(state, window, situation.cutoff)
  Page { items: judge_all(state, items, situation), next }
}

// Lists the ranges that are proposed for voiding.
pub fn propose(state: State, window: Window, situation: Situation) -> Page<Proposal> {
  claim if state.is_valid() {
    every proposal in result.items { is_harmless(state, proposal, situation) }
  }

  // These are just the numbers that `list` shows as voidable, on the same page.
  claim any list(searched, asked, at) returned listed {
    identical((searched, asked, at), (state, window, situation))
      and listed.next == result.next
      and voiding.agree(listed.items, result.items)
  }

  Page { items, next } = list(state, window, situation)
  Page { items: voiding.proposals(items), next }
}

// Whether every number in `range` is proposed for voiding, on one page or another.
pub fn proposes_all(state: State, series: SeriesKey, range: Range, situation: Situation) -> Bool {
  claim if state.is_valid() {
    result
      == every number in range.first..=range.last { is_proposed(state, series, number, situation) }
  }

  // One lookup does for all of the gaps, since a filing of any of them decides the answer.
  filing = state.filings.first_open_in(series, range)?.0.2
  roster = roster_of(state, series, situation)
  var next: Int = range.first
  while next <= range.last {
    invariant next >= range.first
    invariant if state.is_valid() {
      every number in range.first..min(next, range.last + 1) {
        is_proposed(state, series, number, situation)
      }
    }

    span = state.tracker.span_at(series, next) else return false
    if not voiding.is_overdue(span, situation.cutoff) { return false }
    start = start_of_spent_run(state, series, span.range.first)
    gap = Gap { series, filing, whole: span.range, spent_from: start, span }
    if voiding.judge(gap, roster) is not :voidable { return false }
    next = gap.whole.last + 1
  }

  true
}

// A series' gaps come together, so its registers are only read once.
fn judge_all(state: State, take found: List<Gap>, situation: Situation) -> List<(Gap, Verdict)> {
  proved require every gap in found { is_found(state, gap, situation.cutoff) }
  claim result.map(it => it.0) == old found
  claim every (gap, verdict) in result { is_listed_rightly(state, gap, verdict, situation) }

  var judged = List<(Gap, Verdict)>(), roster = Roster { members: Map(), refused: none }
  judged.reserve(found.size)
  for at, gap in take found {
    invariant judged.map(it => it.0) == (old found)[..at]
    invariant every it in judged { is_listed_rightly(state, it.0, it.1, situation) }
    invariant if judged.last() is some((last, _)) {
      is_roster(state, last.series, situation, roster)
    }

    is_same_series = judged.last() is some((last, _)) and last.series == gap.series
    if not is_same_series { roster = roster_of(state, gap.series, situation) }
    verdict = voiding.judge(gap, roster)
    judged.push((gap, verdict))
  }

  judged
}

// ## Finding the gaps

// Returns a page of the overdue gaps, cut at the edges of the open filings.
fn find_overdue(state: State, window: Window, cutoff: Moment) -> Page<Gap> {
  claim every gap in result.items { is_found(state, gap, cutoff) }

  uncut = paging.page(state.tracker, :gaps(cutoff), window)
  var items = List<Gap>(), added_names = 0
  items.reserve(uncut.items.size)
  for piece in uncut.items {
    start = start_of_spent_run(state, piece.series, piece.whole.first)
    var first: Int = piece.span.range.first
    while first <= piece.span.range.last {
      invariant every gap in items { is_found(state, gap, cutoff) }

      is_full = items.size >= window.size or added_names > max_added_names
      if is_full and items.last() is some(last) {
        return Page { next: paging.cursor_after(:gaps(cutoff), last.series, last.span), items }
      }

      if first > piece.span.range.first { added_names += piece.span.facts.holders.size }
      rest = Range { first, last: piece.span.range.last }
      (range, filing) = state.filings.up_to_edge(piece.series, rest)
      span = Span { range, facts: piece.span.facts }
      items.push(Gap { series: piece.series, span, filing, whole: piece.whole, spent_from: start })
      first = range.last + 1
    }
  }

  Page { items, next: uncut.next }
}

// Returns where the voided and canceled numbers just below `end` begin, or `end` if there are none.
// Going down from each gap reads a span once, where going up from each register might not.
fn start_of_spent_run(state: State, series: SeriesKey, end: Number) -> Number {
  claim if state.is_valid() { result == spent_from(state, series, end) }

  var start = end
  while state.tracker.span_at(series, start - 1) is some(below)
      and below.facts.status() is :voided | :canceled {
    invariant start <= end
    invariant if state.is_valid() {
      every number in start..end { is_spent(state, series, number) }
    }

    start = below.range.first
  }

  start
}

// ## Finding the registers

fn roster_of(state: State, series: SeriesKey, situation: Situation) -> Roster {
  claim is_roster(state, series, situation, result)

  Roster { members: members_of(state, series, situation), refused: first_refused(state, series) }
}

fn members_of(state: State, series: SeriesKey, situation: Situation) -> Map<RegisterName, Member> {
  claim every name: RegisterName {
    result.get(name) == member_named(state, series, situation, name)
  }

  Map.of(state.positions.all().under(series).to_list(), (((company, _, name), position)) => {
    register = Register { company, name }
    is_online = situation.online.has(register)
    (name, Member { position, is_online, is_signed_off: situation.signed_off.has(register) })
  })
}

fn first_refused(state: State, series: SeriesKey) -> RegisterName? {
  claim (result is none) == has_no_refusal(state, series)

  state.refusals.all().under(series).limit(1).keys().first()?.2
}

// ## What claims say

// What voiding must never do. None of the numbers has an invoice, is already voided or is too
// recent. Everyone who has reserved one is online, and every register that's still in use is online
// or signed off. No register has a refusal outstanding, and none of the numbers is in an
// open filing.
pub spec fn is_harmless(state: State, proposal: Proposal, situation: Situation) -> Bool {
  every number: Number {
    if proposal.range.first <= number <= proposal.range.last {
      may_void(state, proposal.series, number, situation)
    }
  }
}

spec fn may_void(state: State, series: SeriesKey, number: Number, situation: Situation) -> Bool {
  (every key: InvoiceKey {
    not is_for(key, series, number) or state.invoices.row(key) is none
  })
    and state.tracker.facts_of(series, number) is some(known)
    and known.outcome is :open(since)
    and since <= situation.cutoff
    and has_no_refusal(state, series)
    and not state.filings.is_filed(series, number)
    and (every name in known.holders { situation.online.has(Register { company: series.0, name }) })
    and (every name: RegisterName {
      if state.positions.row((series.0, series.1, name)) is some(position) {
        register = Register { company: series.0, name }
        position.is_retired or situation.online.has(register) or situation.signed_off.has(register)
      }
    })
}

spec fn has_no_refusal(state: State, series: SeriesKey) -> Bool {
  every name: RegisterName { state.refusals.row((series.0, series.1, name)) is none }
}

spec fn is_overdue_gap(state: State, gap: Gap, cutoff: Moment) -> Bool {
  paging.is_cut_from(state.tracker, gap.series, gap.span, gap.whole)
    and gap.span.facts.outcome is :open(since)
    and since <= cutoff
}

spec fn is_spent(state: State, series: SeriesKey, number: Int) -> Bool {
  outcome = state.tracker.facts_of(series, number)?.outcome else return false
  outcome is :voided or (outcome is :invoiced(claims, _) and claims.live <= 0)
}

spec fn spent_from(state: State, series: SeriesKey, end: Number) -> Number {
  claim result <= end and not is_spent(state, series, result - 1)
  claim every number in result..end { is_spent(state, series, number) }
  decreases end

  if is_spent(state, series, end - 1) { spent_from(state, series, end - 1) } else { end }
}

// The whole of the stored span that has the number, wherever a page or a filing has cut it.
spec fn whole_at(state: State, series: SeriesKey, number: Int) -> Gap? {
  span = state.tracker.span_from(series, state.tracker.start_of(series, number)) else return none
  if not (span.range.first <= number <= span.range.last) { return none }
  start = spent_from(state, series, span.range.first)
  Gap { series, span, filing: none, whole: span.range, spent_from: start }
}

// The register as it's stored, or none if it hasn't used the series.
spec fn member_named(
  state: State,
  series: SeriesKey,
  situation: Situation,
  name: RegisterName,
) -> Member? {
  position = state.positions.row((series.0, series.1, name)) else return none
  register = Register { company: series.0, name }
  Member {
    position,
    is_online: situation.online.has(register),
    is_signed_off: situation.signed_off.has(register),
  }
}

// The number is in an overdue gap that no register holds back, and is in no open filing.
pub spec fn is_proposed(
  state: State,
  series: SeriesKey,
  number: Int,
  situation: Situation,
) -> Bool {
  whole_at(state, series, number) is some(gap)
    and gap.span.facts.outcome is :open(since)
    and since <= situation.cutoff
    and is_free(state, series, gap, situation)
    and not state.filings.is_filed(series, number)
}

// A line is an overdue gap. It's voidable exactly if its numbers are proposed, and names a filing
// exactly if they're in it.
spec fn is_listed_rightly(state: State, gap: Gap, verdict: Verdict, situation: Situation) -> Bool {
  is_overdue_gap(state, gap, situation.cutoff)
    and if state.is_valid() {
      every number in gap.span.range.first..=gap.span.range.last {
        (verdict is :voidable) == is_proposed(state, gap.series, number, situation)
          and state.filings.is_in(gap.series, voiding.filing_in(verdict), number)
      }
    }
}

// No stored register holds the gap back.
spec fn is_free(state: State, series: SeriesKey, gap: Gap, situation: Situation) -> Bool {
  has_no_refusal(state, series)
    and (every name in gap.span.facts.holders {
      member_named(state, series, situation, name)?.is_online == true
    })
    and every name: RegisterName {
      if member_named(state, series, situation, name) is some(member) {
        not voiding.may_have_unsent_events(member)
          and not voiding.is_upcoming(gap, name, member.position)
      }
    }
}
