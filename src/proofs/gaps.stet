// Lemmas that carry what voiding.stet proves over to the stored rows.
part of gaps

spec fn is_roster(state: State, series: SeriesKey, present: Present, roster: Roster) -> Bool {
  (roster.refused is none) == has_no_refusal(state, series) and every name: RegisterName {
    roster.members.get(name) == member_named(state, series, present, name)
  }
}

spec fn Group.is_judged_as(self, prospect: Prospect, gap: Gap) -> Bool {
  gap.series == @series
    and gap.span == prospect.span
    and (gap.verdict is :voidable) == voiding.is_free(prospect, @roster)
    and voiding.filing_in(gap.verdict) == prospect.filing
}

spec fn is_stored(state: State, group: Group, present: Present) -> Bool {
  is_roster(state, group.series, present, group.roster)
    and every gap in group.gaps { is_prospect(state, group.series, gap, present) }
}

spec fn is_prospect(state: State, series: SeriesKey, gap: Prospect, present: Present) -> Bool {
  is_overdue_gap(state, series, gap.span, present)
    and if state.is_valid() {
      every number in gap.span.range.first..=gap.span.range.last {
        stands_for(state, series, gap, number)
      }
    }
}

// The prospect has all that's needed to decide about the number.
spec fn stands_for(state: State, series: SeriesKey, gap: Prospect, number: Int) -> Bool {
  whole_at(state, series, number) is some(whole)
    and gap.span.facts == whole.span.facts
    and gap.spent_from == whole.spent_from
    and gap.last == whole.last
    and state.filings.is_in(series, gap.filing, number)
}

spec fn is_made_from(state: State, gap: Prospect, part: Part) -> Bool {
  gap.span == part.piece.span
    and gap.filing == part.filing
    and gap.last == part.piece.stored_last
    and if state.is_valid() {
      gap.spent_from == spent_from(state, part.piece.series, part.piece.stored_first)
    }
}

proof fn judged_rightly(state: State, group: Group, gap: Prospect, number: Int, present: Present) {
  require is_roster(state, group.series, present, group.roster)
  require stands_for(state, group.series, gap, number)
  claim voiding.is_voidable(gap, group.roster, present.cutoff)
    == is_proposed(state, group.series, number, present)
}

proof fn all_judged_rightly(state: State, found: [Group], gaps: [Gap], present: Present) {
  require state.is_valid()
  require every group in found { is_stored(state, group, present) }
  require every gap in gaps {
    any group in found {
      any prospect in group.gaps { group.is_judged_as(prospect, gap) }
    }
  }

  claim every gap in gaps { has_right_verdict(state, gap, present) }

  prove every group in found {
    every gap in group.gaps {
      every number in gap.span.range.first..=gap.span.range.last {
        voiding.is_free(gap, group.roster) == is_proposed(state, group.series, number, present)
      }
    }
  } by {
    judged_rightly(state, group, gap, number, present)
  }
}

spec fn is_voidable_in(found: [Group], series: SeriesKey, number: Int, cutoff: Moment) -> Bool {
  any group in found {
    group.series == series and any gap in group.gaps {
      gap.span.range.has(number) and voiding.is_voidable(gap, group.roster, cutoff)
    }
  }
}

spec fn is_from(proposals: [Proposal], found: [Group], cutoff: Moment) -> Bool {
  every proposal in proposals {
    every number in proposal.range.first..=proposal.range.last {
      is_voidable_in(found, proposal.series, number, cutoff)
    }
  }
}

spec fn has_all(proposals: [Proposal], found: [Group], cutoff: Moment) -> Bool {
  every group in found {
    every gap in group.gaps {
      if voiding.is_voidable(gap, group.roster, cutoff) {
        any proposal in proposals { includes(proposal, group.series, gap.span) }
      }
    }
  }
}

proof fn all_harmless(state: State, found: [Group], proposals: [Proposal], present: Present) {
  require state.is_valid(), is_from(proposals, found, present.cutoff)
  require every group in found { is_stored(state, group, present) }
  claim every proposal in proposals { is_harmless(state, proposal, present) }

  prove every group in found {
    every gap in group.gaps {
      every number: Number {
        if gap.span.range.has(number) and voiding.is_voidable(gap, group.roster, present.cutoff) {
          may_void(state, group.series, number, present)
        }
      }
    }
  }
}
