// Decides which gaps are overdue, and which of those are safe to propose for voiding. Voiding can't
// be undone, so a gap is held back whenever a register might have used it, or might be about to.
import ./filings { FilingNumber }
import ./ids { Number, RegisterName, SeriesKey }
import ./numbering { Position }
import ./spans { Range, Span }

// Some pending or unexplained numbers, which make one line of GAPS.
pub data Gap {
  series: SeriesKey,
  span: Span,
  filing: FilingNumber?,  // The open filing that has these numbers.

  // A page or a filing may cut a stored gap, and each part is held back as the whole would be.
  whole: Range,

  // A number is spent if it's voided or canceled. This is where those directly below `whole` begin,
  // or where `whole` does if there are none.
  spent_from: Number,
}

// A register that has reserved or issued a number in the series.
pub data Member { position: Position, is_online: Bool, is_signed_off: Bool }

// The registers that may hold back a series' gaps.
pub data Roster {
  members: Map<RegisterName, Member>,  // These are in the order of their names.
  refused: RegisterName?,  // The first that has a refusal outstanding. It needn't be a member.
}

pub type Verdict =
  | filing(FilingNumber)    // The tax authority has already been asked to void these numbers.
  | refused(RegisterName)   // It may have used them in a line that the server rejected.
  | offline(RegisterName)   // It may have used them without saying so yet.
  | upcoming(RegisterName)  // It's likely to use them next.
  | voidable

pub data Proposal { series: SeriesKey, range: Range }

// A gap is overdue if it dates from `cutoff` or earlier.
pub fn is_overdue(span: Span, cutoff: Moment) -> Bool {
  span.facts.outcome is :open(since) and since <= cutoff
}

// Says whether an overdue gap may be voided. If several things hold it back, this gives the first.
pub fn judge(gap: Gap, roster: Roster) -> Verdict {
  claim (result is :voidable) == is_free(gap, roster)

  // The register that's named is one that really holds the gap back, and for that reason.
  claim if result is :refused(name) { roster.refused == name }
  claim if result is :offline(name) {
    (gap.span.facts.holders.has(name) and not is_online(name, roster))
      or (roster.members.get(name) is some(member) and may_have_unsent_events(member))
  }

  claim if result is :upcoming(name) {
    roster.members.get(name) is some(member) and is_upcoming(gap, name, member.position)
  }

  // An open filing takes the place of any other reason.
  claim filing_in(result) == gap.filing

  if gap.filing is some(number) { return :filing(number) }
  if roster.refused is some(name) { return :refused(name) }

  // Retiring a register doesn't release its reservations.
  holders = gap.span.facts.holders
  for name in holders {
    if roster.members.get(name)?.has_sent_everything() != true { return :offline(name) }
  }

  for name, member in roster.members {
    if not member.has_sent_everything() and not member.position.is_retired { return :offline(name) }
  }

  for name, member in roster.members {
    if is_heading_for(gap, name, member.position) { return :upcoming(name) }
  }

  // A signed-off register is still offline, so what it has reserved is never proposed. This comes
  // last, so that every other verdict is what it would be if the register were online.
  for name in holders {
    if roster.members.get(name)?.is_online != true { return :offline(name) }
  }

  :voidable
}

fn Member.has_sent_everything(self) -> Bool { @is_online or @is_signed_off }

fn is_heading_for(gap: Gap, name: RegisterName, position: Position) -> Bool {
  holders = gap.span.facts.holders
  if holders.is_empty() {
    not position.is_retired and would_count_into(gap, position)
  } else {
    holders.has(name) and not has_gone_past(gap, position)
  }
}

// This is the rule for an unexplained gap. A register goes on from its last number, and passes over
// any that are spent. If an invoice was out of order, it may go on from its highest instead, or
// from the end of its latest block.
fn would_count_into(gap: Gap, position: Position) -> Bool {
  Position { claimed, issued, block_end, .. } = position
  gap.follows(claimed)
    or (position.highest() is some(number) and gap.follows(number))
    or (block_end is some(end) and (issued else 0) <= end and gap.follows(end))
}

// This is the rule for a reserved gap. A register works upward through what it has reserved. A high
// invoice alone isn't enough, since it may have a lower block still to come.
fn has_gone_past(gap: Gap, position: Position) -> Bool {
  reach = max(Int(position.claimed), position.block_end else 0)
  position.issued is some(number) and min(number, reach) > gap.whole.last
}

fn Gap.follows(self, number: Number) -> Bool { @spent_from - 1 <= number < @whole.last }

// Returns the ranges of the voidable gaps, with neighbors joined. `judged` is in order.
pub fn proposals(take judged: List<(Gap, Verdict)>) -> List<Proposal> {
  claim agree(old judged, result)
  claim every i in 1..result.size {
    result[i - 1].series != result[i].series
      or result[i - 1].range.last + 1 != result[i].range.first
  }

  var found = List<Proposal>()
  for (gap, verdict) in take judged {
    if verdict is not :voidable { continue }
    if edit found.last() is some(previous)
        and previous.range.last + 1 == gap.span.range.first
        and previous.series == gap.series {
      previous.range = previous.range.spanning(gap.span.range)
    } else {
      found.push(Proposal { series: gap.series, range: gap.span.range })
    }
  }

  found
}

// ## The rules, as README.md gives them
// These share nothing with the code above, so that one slip can't change both.

// Every number that's proposed is in a voidable gap, and no such gap is left out.
pub spec fn agree(judged: [(Gap, Verdict)], proposed: [Proposal]) -> Bool {
  (every proposal in proposed {
    every number in proposal.range.first..=proposal.range.last {
      any (gap, verdict) in judged {
        gap.series == proposal.series and gap.span.range.has(number) and verdict is :voidable
      }
    }
  })
    and every (gap, verdict) in judged {
      verdict is not :voidable or any proposal in proposed { includes(proposal, gap) }
    }
}

spec fn includes(proposal: Proposal, gap: Gap) -> Bool {
  proposal.series == gap.series
    and proposal.range.first <= gap.span.range.first
    and gap.span.range.last <= proposal.range.last
}

pub spec fn filing_in(verdict: Verdict) -> FilingNumber? {
  if verdict is :filing(number) { number } else { none }
}

pub spec fn is_free(gap: Gap, roster: Roster) -> Bool {
  gap.filing is none
    and roster.refused is none
    and (every holder in gap.span.facts.holders { is_online(holder, roster) })
    and every name, member in roster.members {
      not may_have_unsent_events(member) and not is_upcoming(gap, name, member.position)
    }
}

pub spec fn may_have_unsent_events(member: Member) -> Bool {
  not (member.is_online or member.is_signed_off or member.position.is_retired)
}

spec fn is_online(name: RegisterName, roster: Roster) -> Bool {
  roster.members.get(name) is some(member) and member.is_online
}

pub spec fn is_upcoming(gap: Gap, name: RegisterName, position: Position) -> Bool {
  Position { claimed, issued, is_retired, highest_or_zero: highest, block_end } = position
  last = gap.whole.last
  if gap.span.facts.holders.size == 0 {
    not is_retired
      and (gap.spent_from <= claimed + 1 <= last
        or (highest > 0 and gap.spent_from <= highest + 1 <= last)
        or (block_end is some(end)
          and gap.spent_from <= end + 1 <= last
          and not (issued is some(number) and number > end)))
  } else {
    gap.span.facts.holders.has(name)
      and ((issued else 0) <= last or (claimed <= last and (block_end else 0) <= last))
  }
}
