// Lemmas that carry what voiding.stet proves over to the stored rows.
part of gaps

spec fn are_members(
  state: State,
  series: SeriesKey,
  online: Set<Register>,
  members: [Member],
) -> Bool {
  (every member in members { member_named(state, series, online, member.name) == member })
    and every name: RegisterName {
      if member_named(state, series, online, name) is some(member) { members.has(member) }
    }
}

spec fn Group.is_free(self, gap: Prospect) -> Bool {
  @refused is none and voiding.is_free(gap, @members)
}

spec fn Group.is_voidable(self, gap: Prospect, cutoff: Moment) -> Bool {
  @refused is none and voiding.is_voidable(gap, @members, cutoff)
}

spec fn Group.is_judged_as(self, prospect: Prospect, gap: Gap) -> Bool {
  gap.series == @series
    and gap.span == prospect.span
    and (gap.obstacle is none) == @is_free(prospect)
}

spec fn is_stored(state: State, group: Group, present: Present) -> Bool {
  are_members(state, group.series, present.online, group.members)
    and (group.refused is none) == has_no_refusal(state, group.series)
    and every gap in group.gaps { is_prospect(state, group.series, gap, present) }
}

spec fn is_prospect(state: State, series: SeriesKey, gap: Prospect, present: Present) -> Bool {
  is_overdue_gap(state, series, gap.span, present)
    and if state.is_valid() { gap == prospect_of(state, series, gap.span) }
}

spec fn is_voidable_in(found: [Group], series: SeriesKey, number: Int, cutoff: Moment) -> Bool {
  any group in found {
    group.series == series and any gap in group.gaps {
      gap.span.range.has(number) and group.is_voidable(gap, cutoff)
    }
  }
}

spec fn is_from(proposals: [Proposal], found: [Group], cutoff: Moment) -> Bool {
  every proposal in proposals {
    every number in proposal.range.first..=proposal.range.last {
      is_voidable_in(found, proposal.series, number, cutoff)
    }
  }
}

spec fn has_all(proposals: [Proposal], found: [Group], cutoff: Moment) -> Bool {
  every group in found {
    every gap in group.gaps {
      if group.is_voidable(gap, cutoff) {
        any proposal in proposals { includes(proposal, group.series, gap.span) }
      }
    }
  }
}

proof fn all_harmless(state: State, found: [Group], proposals: [Proposal], present: Present) {
  require state.is_valid(), is_from(proposals, found, present.cutoff)
  require every group in found { is_stored(state, group, present) }
  claim every proposal in proposals { is_harmless(state, proposal, present) }

  prove every group in found {
    every gap in group.gaps {
      every number: Number {
        if gap.span.range.has(number) and group.is_voidable(gap, present.cutoff) {
          may_void(state, group.series, number, present)
        }
      }
    }
  }
}
