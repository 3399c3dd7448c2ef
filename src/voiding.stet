// Decides which gaps are overdue, and which of those are safe to propose for voiding. Voiding can't
// be undone, so a gap is held back whenever a register might have used it, or might be about to.
import ./filings { FilingNumber }
import ./ids { Number, RegisterName }
import ./numbering { Position }
import ./spans { Range, Span }

// A register that has reserved or issued a number in the series.
pub data Member { name: RegisterName, position: Position, is_online: Bool, is_signed_off: Bool }

// A gap to decide about. A number is spent if it's voided or canceled, and `spent_from` is where
// those directly below the gap begin, or where the gap does if there are none. The gap goes up to
// `last`. `span` may be just a part of it, if a page or a filing has cut it.
pub data Prospect {
  span: Span,
  spent_from: Number,
  last: Number,
  filing: FilingNumber? = none,  // The open filing that has these numbers.
}

pub type Obstacle =
  | offline(RegisterName)   // It may have used these numbers without saying so yet.
  | upcoming(RegisterName)  // It's likely to use them next.
  | refused(RegisterName)   // It may have used them in an event that the server turned away.
  | filing(FilingNumber)    // The tax authority has already been asked to void them.

// A gap is overdue if it dates from `cutoff` or earlier.
pub fn is_overdue(span: Span, cutoff: Moment) -> Bool {
  span.facts.outcome is :open(since) and since <= cutoff
}

// Says why a gap mustn't be voided, or returns none if it may be.
pub fn obstacle(gap: Prospect, members: [Member]) -> Obstacle? {
  claim (result is none) == is_free(gap, members)

  // The register that's named is one that really holds the gap back, and for that reason.
  claim if result is some(:offline(name)) {
    (gap.span.facts.holders.has(name) and not is_online(name, members))
      or any member in members { member.name == name and is_missing(member) }
  }

  claim if result is some(:upcoming(name)) {
    members.any(member => member.name == name and is_upcoming(gap, member))
  }

  // An open filing takes the place of any other reason.
  claim filing_in(result) == gap.filing

  if gap.filing is some(number) { return :filing(number) }

  // Retiring a register doesn't release its reservations.
  var signed_off_holder: RegisterName? = none
  for holder in gap.span.facts.holders {
    if members.any(member => member.is_online and member.name == holder) { continue }
    if not members.any(member => member.is_signed_off and member.name == holder) {
      return :offline(holder)
    }

    if signed_off_holder is none { signed_off_holder = holder }
  }

  if members.first_where(member => member.may_have_unsent_events()) is some(member) {
    return :offline(member.name)
  }

  if members.first_where(member => member.is_heading_for(gap)) is some(member) {
    return :upcoming(member.name)
  }

  // A signed-off register is still offline, so what it has reserved is never proposed. This comes
  // last, so that every other verdict is what it would be if the register were online.
  :offline(try signed_off_holder)
}

fn Member.may_have_unsent_events(self) -> Bool {
  not @is_online and not @is_signed_off and not @position.is_retired
}

// A register works upward through what it has reserved, and then goes on from its last number. If
// an invoice was out of order, it may go on from its highest instead, or from the end of its latest
// block. It passes over any that are spent.
fn Member.is_heading_for(self, gap: Prospect) -> Bool {
  facts = gap.span.facts
  if facts.holders.is_empty() {
    follows_block =
      @position.block_end is some(end) and (@position.issued else 0) <= end and gap.follows(end)
    return not @position.is_retired
      and (gap.follows(@position.claimed) or gap.follows(@position.highest) or follows_block)
  }

  // A high invoice alone isn't enough, since the register may have a lower block still to come.
  reach = max(Int(@position.claimed), @position.block_end else 0)
  has_passed = @position.issued is some(number) and min(number, reach) > gap.last
  facts.holders.has(@name) and not has_passed
}

// Nothing follows 0, which is the highest number of a register that has issued none.
fn Prospect.follows(self, number: Int) -> Bool { number > 0 and @spent_from - 1 <= number < @last }

// Returns the ranges to propose, with neighbors joined. `gaps` are from one series, in order, and
// needn't be all of its gaps.
pub fn candidates(gaps: [Prospect], members: [Member], cutoff: Moment) -> List<Range> {
  // Each proposed number is an overdue gap, so it has no invoice and hasn't been voided. Nobody who
  // has reserved it is offline, and every other register that's in use is online or signed off. It
  // isn't upcoming, and isn't in an open filing.
  claim every range in result {
    every number in range.first..=range.last {
      any gap in gaps {
        gap.span.range.has(number) and is_voidable(gap, members, cutoff)
      }
    }
  }

  // No such gap is left out.
  claim every gap in gaps {
    if is_voidable(gap, members, cutoff) {
      any range in result {
        range.first <= gap.span.range.first and gap.span.range.last <= range.last
      }
    }
  }

  claim every i in 1..result.size { result[i - 1].last + 1 != result[i].first }

  var found = List<Range>()
  for gap in gaps {
    if not is_overdue(gap.span, cutoff) or obstacle(gap, members) is not none { continue }
    if edit found.last() is some(previous) and previous.last + 1 == gap.span.range.first {
      previous = previous.spanning(gap.span.range)
    } else {
      found.push(gap.span.range)
    }
  }

  found
}

// ## The rules, as NOTES.md gives them
// These share nothing with the code above, so that one slip can't change both.

pub spec fn is_voidable(gap: Prospect, members: [Member], cutoff: Moment) -> Bool {
  gap.span.facts.outcome is :open(since) and since <= cutoff and is_free(gap, members)
}

pub spec fn filing_in(verdict: Obstacle?) -> FilingNumber? {
  if verdict is some(:filing(number)) { number } else { none }
}

pub spec fn is_free(gap: Prospect, members: [Member]) -> Bool {
  gap.filing is none
    and (every holder in gap.span.facts.holders { is_online(holder, members) })
    and (every member in members { not is_missing(member) })
    and (every member in members { not is_upcoming(gap, member) })
}

pub spec fn is_missing(member: Member) -> Bool {
  not (member.is_online or member.is_signed_off or member.position.is_retired)
}

spec fn is_online(name: RegisterName, members: [Member]) -> Bool {
  any member in members { member.name == name and member.is_online }
}

pub spec fn is_upcoming(gap: Prospect, member: Member) -> Bool {
  Position { claimed, issued, is_retired, highest, block_end } = member.position
  last = gap.last
  if gap.span.facts.holders.size == 0 {
    not is_retired
      and (gap.spent_from <= claimed + 1 <= last
        or (highest > 0 and gap.spent_from <= highest + 1 <= last)
        or (block_end is some(end)
          and gap.spent_from <= end + 1 <= last
          and not (issued is some(number) and number > end)))
  } else {
    gap.span.facts.holders.has(member.name)
      and ((issued else 0) <= last or (claimed <= last and (block_end else 0) <= last))
  }
}
