// Decides which gaps are overdue, and which of those are safe to propose for voiding. Voiding can't
// be undone, so a gap is held back whenever a register might have used it, or might be about to.
import ./ids { RegisterName }
import ./numbering { Position }
import ./spans { Range, Span }

// A register that has reserved or issued a number in the series.
pub data Member { name: RegisterName, position: Position, is_online: Bool }

pub type Obstacle =
  | offline(RegisterName)   // It may have used these numbers without saying so yet.
  | upcoming(RegisterName)  // It's likely to use them next.

// A gap is overdue if it dates from `cutoff` or earlier.
pub fn is_overdue(span: Span, cutoff: Moment) -> Bool {
  span.facts.outcome is :open(since) and since <= cutoff
}

// Says why a gap mustn't be voided, or returns none if it may be.
pub fn obstacle(gap: Span, members: [Member]) -> Obstacle? {
  // Retiring a register doesn't release its reservations.
  for holder in gap.facts.holders {
    if not members.any(member => member.name == holder and member.is_online) {
      return :offline(holder)
    }
  }

  if members.first_where(member => member.may_have_unsent_events()) is some(member) {
    return :offline(member.name)
  }

  :upcoming((try members.first_where(member => member.is_heading_for(gap))).name)
}

fn Member.may_have_unsent_events(self) -> Bool { not @is_online and not @position.is_retired }

// A register works upward through what it has reserved, and then goes on from its last number.
fn Member.is_heading_for(self, gap: Span) -> Bool {
  if gap.facts.holders.is_empty() {
    return not @position.is_retired and gap.range.has(@position.claimed + 1)
  }

  // A high invoice alone isn't enough, since the register may have come back from a jump.
  has_passed = @position.issued is some(number) and min(number, @position.claimed) > gap.range.last
  gap.facts.holders.has(@name) and not has_passed
}

spec fn is_harmless(span: Span, members: [Member], cutoff: Moment) -> Bool {
  span.facts.outcome is :open(since)
    and since <= cutoff
    and (every holder in span.facts.holders {
      any member in members { member.name == holder and member.is_online }
    })
    and (every member in members { member.is_online or member.position.is_retired })
}

// Returns the ranges to propose, with neighbors joined. `spans` are from one series, in order, and
// needn't be all of its spans.
pub fn candidates(spans: [Span], members: [Member], cutoff: Moment) -> List<Range> {
  // Each proposed number is an overdue gap, so it has no invoice and hasn't been voided. Nobody who
  // has reserved it is offline, and nor is any other register that's in use.
  claim every range in result {
    every number in range.first..=range.last {
      any span in spans {
        span.range.has(number) and is_harmless(span, members, cutoff)
      }
    }
  }

  // No overdue gap is left out unless there's an obstacle.
  claim every span in spans {
    if is_overdue(span, cutoff) and obstacle(span, members) is none {
      any range in result {
        range.first <= span.range.first and span.range.last <= range.last
      }
    }
  }

  claim every i in 1..result.size { result[i - 1].last + 1 != result[i].first }

  var found = List<Range>()
  for span in spans {
    if not is_overdue(span, cutoff) or obstacle(span, members) is not none { continue }
    if edit found.last() is some(previous) and previous.last + 1 == span.range.first {
      previous = previous.spanning(span.range)
    } else {
      found.push(span.range)
    }
  }

  found
}
