// Decides which jumps have been explained, as when an offline register reports the numbers in
// between. Many jumps may pass over the same gaps, so they're judged together, in one pass.
import ./ids { Number, RegisterName, SeriesKey }
import ./state { Alert }
import ./tracker { Tracker }

// What's owed among the numbers above `floor`, up to `last`. That's the highest that's unexplained,
// or else `floor`, and any higher one that's pending for each register.
type Survey { floor: Int, last: Int, unexplained: Int, pending: Map<RegisterName, Int> = Map() }

// Returns those of a series' alerts that are explained.
pub fn explained(tracker: Tracker, series: SeriesKey, alerts: [Alert]) -> List<Alert> {
  claim if tracker.is_tiled(series) {
    every alert in alerts { result.has(alert) == is_explained(tracker, series, alert) }
  }

  jumps = alerts.filter(alert => alert.slip.kind is :jump).sorted_by(jump => jump.slip.to)
  floor = jumps.map(jump => jump.slip.from).min() else return []
  var survey = Survey { floor, last: floor, unexplained: floor }, found = List<Alert>()
  for at, jump in jumps {
    invariant every i in at..jumps.size { survey.last <= max(floor, jumps[i].slip.to - 1) }
    invariant if tracker.is_tiled(series) {
      survey.is_right(tracker, series)
        and (every alert in found { is_explained(tracker, series, alert) })
        and every i in 0..at {
          found.has(jumps[i]) or not is_explained(tracker, series, jumps[i])
        }
    }

    survey.extend_below(tracker, series, jump.slip.to)
    if survey.highest_owed(jump.register) <= jump.slip.from { found.push(jump) }
  }

  found
}

fn Survey.highest_owed(self, register: RegisterName) -> Int {
  max(@unexplained, @pending.get(register) else @floor)
}

// This goes downward, since nothing below an unexplained number matters.
fn Survey.extend_below(edit self, tracker: Tracker, series: SeriesKey, end: Number) {
  claim @floor == old @floor and @last == max(old @last, end - 1)
  claim if tracker.is_tiled(series) and (old self).is_right(tracker, series) {
    @is_right(tracker, series)
  }

  spec was_right = tracker.is_tiled(series) and @is_right(tracker, series)
  done = @last
  @last = max(done, end - 1)
  var start = end
  while tracker.last_gap_below(series, start) is some(gap) {
    invariant if was_right {
      start <= end
        and @is_sound(tracker, series)
        and @has_read(tracker, series, @floor + 1, done)
        and @has_read(tracker, series, max(start, done + 1), @last)
    }

    highest = min(gap.range.last, start - 1)
    if highest <= done { break }
    if gap.facts.holders.is_empty() {
      @unexplained = max(@unexplained, highest)
      break
    }

    @add_pending(gap.facts.holders, highest)
    start = gap.range.first
  }
}

fn Survey.add_pending(edit self, holders: [RegisterName], number: Int) {
  claim identical(self, Survey { ..old self, pending: @pending })
  claim every name: RegisterName {
    was = (old self).highest_owed(name)
    @highest_owed(name) == if holders.has(name) { max(was, number) } else { was }
  }

  for at, holder in holders {
    invariant every name: RegisterName {
      was = (old self).highest_owed(name)
      @highest_owed(name) == if holders[..at].has(name) { max(was, number) } else { was }
    }

    if @highest_owed(holder) < number { @pending.put(holder, number) }
  }
}

// ## What claims say

// The rule, as README.md gives it.
spec fn is_explained(tracker: Tracker, series: SeriesKey, alert: Alert) -> Bool {
  alert.slip.kind is :jump and every number in alert.slip.from + 1..alert.slip.to {
    not is_owed(tracker, series, alert.register, number)
  }
}

// The number is unexplained, or pending for the register.
spec fn is_owed(tracker: Tracker, series: SeriesKey, register: RegisterName, number: Int) -> Bool {
  tracker.facts_of(series, number) is some(known)
    and known.outcome is :open(_)
    and (known.holders.size == 0 or known.holders.has(register))
}

spec fn Survey.is_right(self, tracker: Tracker, series: SeriesKey) -> Bool {
  @floor <= @last and @is_sound(tracker, series) and @has_read(tracker, series, @floor + 1, @last)
}

// Each number that it has found is really owed.
spec fn Survey.is_sound(self, tracker: Tracker, series: SeriesKey) -> Bool {
  every name: RegisterName {
    highest = @highest_owed(name)
    highest == @floor or (@floor < highest <= @last and is_owed(tracker, series, name, highest))
  }
}

// It has missed none from `first` to `last`.
spec fn Survey.has_read(self, tracker: Tracker, series: SeriesKey, first: Int, last: Int) -> Bool {
  every name: RegisterName {
    every number in first..=last {
      number <= @highest_owed(name) or not is_owed(tracker, series, name, number)
    }
  }
}
