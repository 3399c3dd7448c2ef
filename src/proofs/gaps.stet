// Lemmas that carry what voiding.stet proves over to the stored rows.
part of gaps

spec fn are_members(
  state: State,
  series: SeriesKey,
  online: Set<Register>,
  members: [Member],
) -> Bool {
  (every member in members { member_named(state, series, online, member.name) == member })
    and every name: RegisterName {
      if member_named(state, series, online, name) is some(member) { members.has(member) }
    }
}

spec fn Group.is_free(self, span: Span) -> Bool {
  @refused is none and voiding.is_free(span, @members)
}

spec fn Group.is_voidable(self, span: Span, cutoff: Moment) -> Bool {
  @refused is none and voiding.is_voidable(span, @members, cutoff)
}

spec fn is_stored(state: State, group: Group, present: Present) -> Bool {
  are_members(state, group.series, present.online, group.members)
    and (group.refused is none) == has_no_refusal(state, group.series)
    and every span in group.spans { is_overdue_gap(state, group.series, span, present) }
}

spec fn is_voidable_in(found: [Group], series: SeriesKey, number: Int, cutoff: Moment) -> Bool {
  any group in found {
    group.series == series
      and any span in group.spans { span.range.has(number) and group.is_voidable(span, cutoff) }
  }
}

spec fn is_from(proposals: [Proposal], found: [Group], cutoff: Moment) -> Bool {
  every proposal in proposals {
    every number in proposal.range.first..=proposal.range.last {
      is_voidable_in(found, proposal.series, number, cutoff)
    }
  }
}

spec fn has_all(proposals: [Proposal], found: [Group], cutoff: Moment) -> Bool {
  every group in found {
    every span in group.spans {
      if group.is_voidable(span, cutoff) {
        any proposal in proposals { includes(proposal, group.series, span) }
      }
    }
  }
}

proof fn all_harmless(state: State, found: [Group], proposals: [Proposal], present: Present) {
  require state.is_valid(), is_from(proposals, found, present.cutoff)
  require every group in found { is_stored(state, group, present) }
  claim every proposal in proposals { is_harmless(state, proposal, present) }

  prove every group in found {
    every span in group.spans {
      every number: Number {
        if span.range.has(number) and group.is_voidable(span, present.cutoff) {
          may_void(state, group.series, number, present)
        }
      }
    }
  }
}
