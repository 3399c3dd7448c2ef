// Compares the stored ranges with a slow model, which works out each number from the whole history.
import server/saved_state
import ./facts { Conflict, Status }

const company: Company = "11222333000181"
const series: Series = "65-001"

// With so few numbers, registers and invoices, generated steps often collide.
type Small = Int where 1 <= it <= 12
type Who = ann | bob | cyd
type Paper = x | y
type Deed = reserve(Small, Small) | void(Small, Small) | issue(Small, Paper) | cancel(Small, Paper)
data Step { who: Who, deed: Deed }

fn Step.range(self) -> Range {
  match @deed {
    :reserve(a, b) | :void(a, b) => Range { first: min(a, b), last: max(a, b) }
    :issue(number, _) | :cancel(number, _) => Range { first: number, last: number }
  }
}

fn Step.event(self) -> Event {
  subject: Subject = match @deed {
    :reserve(_, _) => :range(:reserve, @range())
    :void(_, _) => :range(:void, @range())
    :issue(number, paper) => :invoice(:issue, number, paper.name)
    :cancel(number, paper) => :invoice(:cancel, number, paper.name)
  }

  Event { at: Moment.epoch(), series, subject }
}

fn run(edit state: State, step: Step, policy: Policy = Policy { min_jump: 3 }) -> List<Remark> {
  register = Register { company, name: step.who.name }
  record(edit state, register, step.event(), Moment.epoch(), policy)
}

fn state_after(steps: [Step]) -> State {
  var state = State {}
  for step in steps { _ = run(edit state, step) }

  state
}

// ## The model

data Expected { status: Status, conflicts: List<Conflict>, holders: List<Text> }

fn Step.is_same_as(self, other: Step) -> Bool {
  match (@deed, other.deed) {
    (:reserve(_, _), :reserve(_, _)) | (:void(_, _), :void(_, _)) =>
      @who == other.who and @range() == other.range()
    else => self == other
  }
}

// `history` has no repeats.
fn expected(history: [Step], number: Small) -> Expected {
  about = history.filter(step => step.range().first <= number <= step.range().last)
  canceled = Paper.all.filter(paper => about.any(step => step.deed == :cancel(number, paper)))
  issued = Paper.all.filter(paper => about.any(step => step.deed == :issue(number, paper)))
  invoice_count = Set.of(canceled + issued).size
  is_voided = about.any(step => step.deed is :void(_, _))

  // A register holds a number if the last thing that it did with it was to reserve it.
  holders =
    Who.all.filter(who => about.last_where(step => step.who == who)?.deed is some(:reserve(_, _)))

  status: Status = if issued.any(paper => not canceled.has(paper)) {
    :issued
  } else if invoice_count > 0 {
    :canceled
  } else if is_voided {
    :voided
  } else if holders.size > 0 {
    :pending
  } else {
    :unexplained
  }

  var conflicts = List<Conflict>()
  if invoice_count > 1 { conflicts.push(:duplicate) }
  if invoice_count > 0 and is_voided { conflicts.push(:void) }
  if holders.size > 1 or (holders.size == 1 and status != :pending) { conflicts.push(:reservation) }
  Expected { status, conflicts, holders: holders.map(who => "{who.name}") }
}

fn expect_agreement(state: State, history: [Step]) {
  lowest = history.map(step => step.range().first).min() else panic("there's a step")
  highest = history.map(step => step.range().last).max() else panic("there's a step")
  model = List.filled_by(highest - lowest + 1, i => expected(history, lowest + i))

  stored = state.tracker.spans.all().values()
  for number in 1..=12 {
    found = stored.filter(span => span.range.has(number)).map(span => Expected {
      status: span.facts.status(),
      conflicts: span.facts.conflicts(),
      holders: span.facts.holders,
    })

    expect found == if lowest <= number <= highest { [model[number - lowest]] } else { [] }
  }

  // The ranges are as few as they can be.
  for i in 1..stored.size { expect stored[i - 1].facts != stored[i].facts }

  summary = state.tracker.summaries.get((company, series)) else panic("the series has a summary")
  totals = summary.totals
  expect summary.seen == Range { first: lowest, last: highest }
  expect [totals.issued, totals.canceled, totals.voided, totals.pending, totals.unexplained]
    == Status.all.map(status => Int(model.count(it => it.status == status)))
  expect totals.conflicts == model.count(it => it.conflicts.size > 0)
}

// ## Tests

test "after each event, every number is as the model says" (steps: List<Step>) {
  var state = State {}, history = List<Step>()
  for step in steps {
    before = copy state
    remarks = run(edit state, step)

    var tx = saved_state.fake_tx("", Moment.epoch())
    saved_state.run_rules(before, state, edit tx)
    expect tx.broken_rule is none

    is_repeat = history.any(earlier => earlier.is_same_as(step))
    if not is_repeat { history.push(step) }
    expect_agreement(state, history)

    Range { first, last } = step.range()
    has_conflict = (any n in first..=last { expected(history, n).conflicts.size > 0 })
    expect remarks.has(:repeat) == is_repeat
    expect remarks.has(:conflict) == (has_conflict and not is_repeat)
  }
}

test "it doesn't matter which register's events arrive first" (steps: List<Step>) {
  one_register_at_a_time = steps.sorted_by(step => Int(step.who))
  expect state_after(steps).tracker.spans.all().to_list()
    == state_after(one_register_at_a_time).tracker.spans.all().to_list()
}

test "a company at its quota of ranges can still fill its gaps" {
  policy = Policy { max_ranges_per_company: 3 }
  var state =
    state_after([Step { who: :ann, deed: :issue(1, :x) }, Step { who: :ann, deed: :issue(9, :x) }])
  expect run(edit state, Step { who: :ann, deed: :issue(2, :x) }, policy) == []
  expect run(edit state, Step { who: :ann, deed: :issue(5, :x) }, policy) fails Rejection.quota
}

test "a company at its quota of registers can still use those that it has" {
  policy = Policy { max_registers_per_company: 1 }
  var state = state_after([Step { who: :ann, deed: :issue(1, :x) }])
  expect run(edit state, Step { who: :ann, deed: :issue(2, :x) }, policy) == []
  expect run(edit state, Step { who: :bob, deed: :issue(3, :x) }, policy) fails Rejection.quota
}

test "an event may cover only so many ranges, and one that's shared counts for each holder" {
  policy = Policy { max_ranges_per_event: 2 }
  var state =
    state_after([Step { who: :ann, deed: :issue(1, :x) }, Step { who: :ann, deed: :reserve(3, 4) }])
  void = Step { who: :cyd, deed: :void(1, 4) }
  var unshared = copy state
  expect run(edit unshared, void, policy) succeeds

  _ = run(edit state, Step { who: :bob, deed: :reserve(3, 4) })
  expect run(edit state, void, policy) fails Rejection.wide
}

// ## Keeping companies apart

// The first one's CPF is how our company's CNPJ begins, and the second sorts just after it.
const neighbors: List<Company> = ["11222333000", "11222333000182"]

type Turn = ours(Step) | theirs(is_below: Bool, step: Step)

// Returns all that our company's registers are told. A leak through a limit only shows near it, so
// these limits are tiny.
fn our_replies(turns: [Turn]) -> List<Text> {
  policy = Policy {
    min_jump: 3,
    max_ranges_per_company: 6,
    max_registers_per_company: 2,
    max_ranges_per_event: 3,
  }

  var state = State {}, replies = List<Text>()
  for turn in turns {
    (owner, step) = match turn {
      :ours(step) => (company, step)
      :theirs(is_below, step) => (neighbors[if is_below { 0 } else { 1 }], step)
    }

    var draft = copy state
    register = Register { company: owner, name: step.who.name }
    reply = {
      remarks = record(edit draft, register, step.event(), Moment.epoch(), policy)
      state = draft
      "OK {remarks}"
    } catch reason {
      "ERR {reason}"
    }

    if turn is :ours(_) { replies.push(reply) }
  }

  replies
}

test "no reply or refusal depends on what another company has sent" (turns: List<Turn>) {
  expect our_replies(turns) == our_replies(turns.filter(turn => turn is :ours(_)))
}
