// Compares the stored ranges with a slow model, which works out each number from the whole history.
import server/saved_state
import ./facts { Conflict, Status }
import ./filings { Closing, Decision, Stamp }
import ./gaps
import ./numbering { Position, Slip }
import ./paperwork
import ./rejection { Rejection }
import ./reports { Query }
import ./situation { Situation }

const company: Company = "11222333000181"
const series: Series = "65-001"

// With so few numbers, registers and invoices, generated steps often collide.
type Small = Int where 1 <= it <= 12
type Who = ann | bob | cyd
type Paper = x | y
type Deed = reserve(Small, Small) | void(Small, Small) | issue(Small, Paper) | cancel(Small, Paper)
data Step { who: Who, deed: Deed }

fn Who.register(self) -> Register { Register { company, name: @name } }

fn Step.range(self) -> Range {
  match @deed {
    :reserve(a, b) | :void(a, b) => Range { first: min(a, b), last: max(a, b) }
    :issue(number, _) | :cancel(number, _) => Range { first: number, last: number }
  }
}

fn Step.event(self) -> Event {
  subject: Subject = match @deed {
    :reserve(_, _) => :range(:reserve, @range())
    :void(_, _) => :range(:void, @range())
    :issue(number, paper) => :invoice(:issue, number, paper.name)
    :cancel(number, paper) => :invoice(:cancel, number, paper.name)
  }

  Event { at: Moment.epoch(), series, subject }
}

fn run(edit state: State, step: Step, policy: Policy = Policy { min_jump: 3 }) -> List<Remark> {
  record(edit state, step.who.register(), step.event(), Moment.epoch(), policy)
}

fn state_after(steps: [Step]) -> State {
  var state = State {}
  for step in steps { _ = run(edit state, step) }

  state
}

// Every register is online, and every gap that `run` leaves is overdue.
fn all_online() -> Situation {
  Situation { online: Set.of(Who.all.map(who => who.register())), cutoff: Moment.epoch() }
}

fn expect_no_broken_rule(before: State, after: State) {
  var tx = saved_state.fake_tx("", Moment.epoch())
  saved_state.run_rules(before, after, edit tx)
  expect tx.broken_rule is none
}

// ## The model

data Expected { status: Status, conflicts: List<Conflict>, holders: List<Text> }

fn Step.is_same_as(self, other: Step) -> Bool {
  match (@deed, other.deed) {
    (:reserve(_, _), :reserve(_, _)) | (:void(_, _), :void(_, _)) =>
      @who == other.who and @range() == other.range()
    else => self == other
  }
}

// `history` has no repeats.
fn expected(history: [Step], number: Small) -> Expected {
  about = history.filter(step => step.range().first <= number <= step.range().last)
  canceled = Paper.all.filter(paper => about.any(step => step.deed == :cancel(number, paper)))
  issued = Paper.all.filter(paper => about.any(step => step.deed == :issue(number, paper)))
  invoice_count = Set.of(canceled + issued).size
  is_voided = about.any(step => step.deed is :void(_, _))

  // A register holds a number if the last thing that it did with it was to reserve it.
  holders =
    Who.all.filter(who => about.last_where(step => step.who == who)?.deed is some(:reserve(_, _)))

  status: Status = if issued.any(paper => not canceled.has(paper)) {
    :issued
  } else if invoice_count > 0 {
    :canceled
  } else if is_voided {
    :voided
  } else if holders.size > 0 {
    :pending
  } else {
    :unexplained
  }

  var conflicts = List<Conflict>()
  if invoice_count > 1 { conflicts.push(:duplicate) }
  if invoice_count > 0 and is_voided { conflicts.push(:void) }
  if holders.size > 1 or (holders.size == 1 and status != :pending) { conflicts.push(:reservation) }
  Expected { status, conflicts, holders: holders.map(who => "{who.name}") }
}

fn expect_agreement(state: State, history: [Step]) {
  lowest = history.map(step => step.range().first).min() else panic("there's a step")
  highest = history.map(step => step.range().last).max() else panic("there's a step")
  model = List.filled_by(highest - lowest + 1, i => expected(history, lowest + i))

  stored = state.tracker.spans.all().values()
  for number in 1..=12 {
    found = stored.filter(span => span.range.has(number)).map(span => Expected {
      status: span.facts.status(),
      conflicts: span.facts.conflicts(),
      holders: span.facts.holders,
    })

    expect found == if lowest <= number <= highest { [model[number - lowest]] } else { [] }
  }

  // The ranges are as few as they can be.
  for i in 1..stored.size { expect stored[i - 1].facts != stored[i].facts }

  summary = state.tracker.summaries.get((company, series)) else panic("the series has a summary")
  totals = summary.totals
  expect summary.seen == Range { first: lowest, last: highest }
  expect [totals.issued, totals.canceled, totals.voided, totals.pending, totals.unexplained]
    == Status.all.map(status => Int(model.count(it => it.status == status)))
  expect totals.conflicts == model.count(it => it.conflicts.size > 0)
}

// ## Statuses and conflicts

test "after each event, every number is as the model says" (steps: List<Step>) {
  var state = State {}, history = List<Step>()
  for step in steps {
    before = copy state
    remarks = run(edit state, step)
    expect_no_broken_rule(before, state)

    is_repeat = history.any(earlier => earlier.is_same_as(step))
    if not is_repeat { history.push(step) }
    expect_agreement(state, history)

    Range { first, last } = step.range()
    has_conflict = (any n in first..=last { expected(history, n).conflicts.size > 0 })
    expect remarks.has(:repeat) == is_repeat
    expect remarks.has(:conflict) == (has_conflict and not is_repeat)
  }
}

test "it doesn't matter which register's events arrive first" (steps: List<Step>) {
  one_register_at_a_time = steps.sorted_by(step => Int(step.who))
  expect state_after(steps).tracker.spans.all().to_list()
    == state_after(one_register_at_a_time).tracker.spans.all().to_list()
}

// ## Quotas

test "a company at its quota of ranges can still fill its gaps" {
  policy = Policy { max_ranges_per_company: 3 }
  var state =
    state_after([Step { who: :ann, deed: :issue(1, :x) }, Step { who: :ann, deed: :issue(9, :x) }])
  expect run(edit state, Step { who: :ann, deed: :issue(2, :x) }, policy) == []
  expect run(edit state, Step { who: :ann, deed: :issue(5, :x) }, policy) fails Rejection.quota
}

type RangeQuota = Int where 1 <= it <= 12
type RegisterQuota = Int where 0 <= it <= 3

// What a company keeps in memory is a row for each range, and a name for each of its holders.
fn kept_ranges(state: State) -> Int {
  state.tracker.spans.all().values().sum(span => max(1, span.facts.holders.size))
}

// Each step comes with its limits on ranges and on registers.
fn expect_quotas(steps: [(Step, RangeQuota, RegisterQuota)]) {
  var state = State {}
  for (step, ranges, registers) in steps {
    var unlimited = copy state, limited = copy state
    _ = run(edit unlimited, step)
    policy = Policy { max_ranges_per_company: ranges, max_registers_per_company: registers }
    if kept_ranges(unlimited) > max(kept_ranges(state), ranges)
        or unlimited.positions.all().count() > max(state.positions.all().count(), registers) {
      expect run(edit limited, step, policy) fails Rejection.quota
    } else {
      expect run(edit limited, step, policy) succeeds
      state = unlimited
    }
  }
}

test "an event is refused exactly if it raises a count, and leaves that over its quota" (
  steps: List<(Step, RangeQuota, RegisterQuota)>,
  quota: RangeQuota,
) {
  expect_quotas(steps.map(it => (it.0, quota, RegisterQuota(3))))

  // With limits that change, a company is often over one of them already.
  expect_quotas(steps)
}

test "a company at its quota of registers can still use those that it has" {
  policy = Policy { max_registers_per_company: 1 }
  var state = state_after([Step { who: :ann, deed: :issue(1, :x) }])
  expect run(edit state, Step { who: :ann, deed: :issue(2, :x) }, policy) == []
  expect run(edit state, Step { who: :bob, deed: :issue(3, :x) }, policy) fails Rejection.quota
}

test "an event may cover only so many ranges, and one that's shared counts for each holder" {
  policy = Policy { max_ranges_per_event: 2 }
  var state =
    state_after([Step { who: :ann, deed: :issue(1, :x) }, Step { who: :ann, deed: :reserve(3, 4) }])
  void = Step { who: :cyd, deed: :void(1, 4) }
  var unshared = copy state
  expect run(edit unshared, void, policy) succeeds

  _ = run(edit state, Step { who: :bob, deed: :reserve(3, 4) })
  expect run(edit state, void, policy) fails Rejection.wide
}

// ## Filings

const stamp = Stamp { staff: "ana", at: Moment.epoch() }

type Extra = Int where 0 <= it <= 3  // How many numbers a filing has after its first.
type CaseIndex = Int where 0 <= it <= 3
type Answer = accepts | accepts_under_another_protocol | refuses
type Act = event(Step) | file(Small, Extra) | close(CaseIndex, Answer)

table decision_of(answer: Answer) -> Decision {
  :accepts                        => :confirmed("035270000000001")
  :accepts_under_another_protocol => :confirmed("035270000000002")
  :refuses                        => :dropped
}

data Case { range: Range, contested_by: Who? = none, answer: Answer? = none }

// Follows the filings by the rules in README.md. `history` has steps that stand for each
// confirmation.
type Clerk { sent: List<Step> = [], history: List<Step> = [], cases: List<Case> = [] }

// Returns whether the register is told of a filing.
fn Clerk.hear(edit self, step: Step) -> Bool {
  if @sent.any(earlier => earlier.is_same_as(step)) { return false }
  @sent.push(step)
  @history.push(step)

  var is_told = false
  for edit case in @cases {
    is_touched = (any n in case.range.first..=case.range.last { step.range().has(n) })
    if case.answer is none and is_touched and step.deed is not :void(_, _) {
      case.contested_by = case.contested_by else step.who
      is_told = true
    }
  }

  is_told
}

// It's as if every register had voided the numbers, and then reserved its own again if contested.
fn Clerk.confirm(edit self, case: Case) {
  for number in case.range.first..=case.range.last {
    holders = expected(@history, number).holders
    for who in Who.all {
      @history.push(Step { who, deed: :void(number, number) })
      if case.contested_by is not none and holders.has(who.name) {
        @history.push(Step { who, deed: :reserve(number, number) })
      }
    }
  }
}

fn expect_closing(edit state: State, edit clerk: Clerk, at: Size, answer: Answer) {
  key: filings.FilingKey = (company, series, at + 1)
  closing = Closing { decision: decision_of(answer), stamp }
  case = clerk.cases.get(at) else {
    expect paperwork.close(edit state, key, closing) fails Rejection.missing
    return
  }

  match case.answer {
    none => {
      expect paperwork.close(edit state, key, closing)
      if answer is not :refuses { clerk.confirm(copy case) }
      clerk.cases[at].answer = answer
    }
    some(earlier) if earlier == answer => expect not paperwork.close(edit state, key, closing)
    else => expect paperwork.close(edit state, key, closing) fails Rejection.closed
  }
}

test "with filings, every number and every filing is as the model says" (acts: List<Act>) {
  // These leave 2 to 11 to be filed, of which some are reserved.
  opening = [Deed.issue(1, :x), :reserve(2, 6), :issue(12, :x)].map(deed => Act.event(Step {
    who: :ann,
    deed,
  }))

  var state = State {}, clerk = Clerk {}
  for act in opening[..] + acts {
    before = copy state
    match act {
      :event(step) => expect run(edit state, step).has(:filing) == clerk.hear(step)
      :file(first, extra) => {
        range = Range { first, last: first + extra }
        key = (company, series)
        number = paperwork.file(edit state, key, range, stamp, all_online()) catch :unsafe {
          continue
        }

        clerk.cases.push(Case { range })
        expect number == clerk.cases.size
      }
      :close(at, answer) => expect_closing(edit state, edit clerk, at, answer)
    }

    expect_no_broken_rule(before, state)
    expect_agreement(state, clerk.history)
    stored = state.filings.rows.all().values()
    expect stored.size == clerk.cases.size
    for at, case in clerk.cases {
      expect stored[at].range == case.range
      expect (stored[at].contested_by else "") == (case.contested_by?.name else "")
      expect stored[at].closing?.decision == case.answer.map(it => decision_of(it))
    }

    if act is not :event(_) {
      expect state.positions.all().to_list() == before.positions.all().to_list()
    }
  }
}

// ## Jumps, restarts and the age of gaps

// Follows the registers a number at a time, by the rules in NOTES.md.
type Follower {
  history: List<Step> = [],
  positions: Map<Who, Position> = Map(),
  slips: List<(Who, Slip)> = [],
  issued_since_restart: Map<Who, List<Int>> = Map(),
  since: Map<Int, Moment> = Map(),
}

fn Follower.seen(self) -> Range? {
  first = try @history.map(step => step.range().first).min()
  Range { first, last: try @history.map(step => step.range().last).max() }
}

fn Follower.is_unexplained(self, number: Int) -> Bool {
  @seen() is some(seen)
    and number >= seen.first
    and expected(@history, number).status is :unexplained
}

fn Follower.is_own(self, who: Who, number: Int) -> Bool {
  number >= 1
    and expected(@history, number) is Expected { status: :pending, holders, .. }
    and holders.has(who.name)
}

fn Follower.holds(self, step: Step) -> Bool {
  step.deed is :issue(number, _) and expected(@history, number).holders.has(step.who.name)
}

fn Follower.restart(self, step: Step) -> Slip? {
  seen = try @seen()
  Range { first: to, last } = step.range()
  from = @positions.get(step.who)?.claimed else (if to == 1 { seen.last } else { 0 })
  is_taken = @history.any(earlier => match earlier.deed {
    :issue(number, paper) | :cancel(number, paper) =>
      number == to and step.deed != :issue(to, paper)
    else => false
  })

  goes_on = step.deed is :issue(_, _) and @positions.get(step.who)?.issued is some(it) and it <= to
  if to < from and not goes_on and (is_taken or last + 1 < seen.first) {
    Slip { kind: :restart, from, to }
  } else {
    none
  }
}

// The highest number that the register has issued since its last restart, or 0.
fn Follower.highest(self, who: Who) -> Int { @issued_since_restart.get(who)?.max() else 0 }

fn Follower.latest_reservation(self, who: Who) -> Range? {
  @history.last_where(step => step.who == who and step.deed is :reserve(_, _))?.range()
}

fn Follower.reuse(self, step: Step) -> Slip? {
  :issue(to, paper) = step.deed else return none
  is_own = @history.any(earlier => {
    earlier.who == step.who
      and earlier.deed is :issue(number, other)
      and number == to
      and other != paper
  })

  from = @highest(step.who)
  is_stuck = @positions.get(step.who)?.issued == to
  if is_own and to < from and not is_stuck { Slip { kind: :restart, from, to } } else { none }
}

fn Follower.slip(self, step: Step, min_jump: Int) -> Slip? {
  to = step.range().first
  was = @positions.get(step.who)
  var end: Int = to, unexplained = 0
  if not @holds(step) and @restart(step) is some(slip) { return slip }
  if @reuse(step) is some(slip) { return slip }
  if not @holds(step) {
    while @is_unexplained(end - 1) { end -= 1 }

    from = was?.claimed else (end - 1)
    for number in end..to {
      if number > from { unexplained += 1 }
    }

    if unexplained >= min_jump { return Slip { kind: :jump, from, to } }
  }

  if step.deed is not :issue(_, _) { return none }
  var start = end
  while @is_own(step.who, start - 1) { start -= 1 }

  from = was?.issued else (start - 1)
  var own = 0
  for number in start..end {
    if number > from { own += 1 }
  }

  if own + unexplained >= min_jump { Slip { kind: :jump, from, to } } else { none }
}

// Returns the step's slip, if it's one.
fn Follower.follow(edit self, step: Step, now: Moment, min_jump: Int) -> Slip? {
  if @history.any(earlier => earlier.is_same_as(step)) { return none }
  Range { first, last } = step.range()
  var found: Slip? = none
  if step.deed is :issue(_, _) | :reserve(_, _) {
    found = @slip(step, min_jump)
    if found is some(slip) { @slips.push((step.who, slip)) }
    if found?.kind == :restart { @issued_since_restart.put(step.who, []) }
    if step.deed is :issue(_, _) {
      @issued_since_restart.get_or_insert(step.who, []).push(first)
    }

    was = @positions.get(step.who)
    claimed = if @holds(step) and was is some(position) { position.claimed } else { last }
    has_gone_back = first <= (was?.issued else 0)
    issued = if step.deed is :issue(_, _) {
      some(first)
    } else if has_gone_back {
      none
    } else {
      was?.issued
    }

    block = if step.deed is :reserve(_, _) {
      some(step.range())
    } else {
      @latest_reservation(step.who)
    }

    highest_or_zero = @highest(step.who)
    @positions.put(step.who, Position { claimed, issued, highest_or_zero, block_end: block?.last })
  }

  @history.push(step)
  seen = @seen() else panic("there's a step")
  for number in seen.first..=seen.last {
    is_reserved = step.deed is :reserve(_, _) and first <= number <= last
    if is_reserved or not @since.has(number) { @since.put(number, now) }
  }

  found
}

type SmallJump = Int where 1 <= it <= 4

fn expect_as_followed(steps: [Step], min_jump: SmallJump) {
  var state = State {}, model = Follower {}
  for i, step in steps {
    now = Moment.from_seconds(i)
    remarks = record(edit state, step.who.register(), step.event(), now, Policy { min_jump })
    kind = model.follow(step, now, min_jump)?.kind
    expect remarks.has(:jump) == (kind == :jump) and remarks.has(:restart) == (kind == :restart)

    for who in Who.all {
      expect state.positions.get((company, series, who.name)) == model.positions.get(who)
    }

    alerts = state.alerts.all().values()
    expect alerts.map(it => ("{it.register}", it.slip))
      == model.slips.map(it => ("{it.0.name}", it.1))
    situation = Situation { online: Set(), cutoff: now }
    lines = reports.answer(state, Query { topic: :alerts(ids.everything) }, situation).items
    for at, (who, slip) in model.slips {
      is_unused =
        (any n in slip.from + 1..slip.to { model.is_unexplained(n) or model.is_own(who, n) })
      expect lines[at].ends_with(" explained") == (slip.kind is :jump and not is_unused)
    }

    for number, missed in model.since {
      outcome = state.tracker.span_at((company, series), number)?.facts.outcome
      if outcome is some(:open(since)) { expect since == missed }
    }
  }
}

test "alerts, positions and ages are as the model says" (steps: List<Step>, min_jump: SmallJump) {
  expect_as_followed(steps, min_jump)

  // One register that only reserves and issues has longer runs of its own to jump over.
  moves = steps.filter(step => step.deed is :issue(_, _) | :reserve(_, _))
  expect_as_followed(moves.map(step => Step { ..step, who: :ann }), min_jump)
}

// The numbers that a register comes to if it counts on, past any that are voided or canceled.
fn Follower.next_numbers(self, who: Who) -> List<Int> {
  position = @positions.get(who) else return []
  var starts: List<Int> = [position.claimed, @highest(who)]
  if @latest_reservation(who) is some(block) and (position.issued else 0) <= block.last {
    starts.push(block.last)
  }

  starts.filter(number => number > 0).map(number => {
    var next = number + 1
    while next <= 12 and expected(@history, next).status is :voided | :canceled { next += 1 }

    next
  })
}

test "an unexplained gap is upcoming exactly if a register in use would count on into it" (
  steps: List<Step>,
  retired: Who?,
) {
  var state = State {}, model = Follower {}
  for step in steps {
    _ = run(edit state, step)
    _ = model.follow(step, Moment.epoch(), 3)
    if retired is some(who) and model.positions.has(who) {
      state.retire((company, series, who.name))
    }

    query = Query { topic: :gaps(ids.everything) }
    for line in reports.answer(state, query, all_online()).items {
      [_, _, first, _, "unexplained", _, verdict] = line.words().list() else continue
      nearest = Who.all.first_where(who => {
        retired != who and model.next_numbers(who).any(next => first.to_int() == next)
      })

      expect verdict == if nearest is some(who) { "upcoming={who.name}" } else { "voidable" }
    }
  }
}

type Block = Int where 0 <= it <= 5

// In each turn a register issues the next number that it holds. If it has none, it first reserves a
// block of the shop's next numbers, or if the block is empty, takes one without reserving it.
test "registers that share out the numbers properly raise no alert" (turns: List<(Who, Block)>) {
  var state = State {}, held = Map<Who, Deque<Number>>(), next = 1
  for i, (who, block) in turns {
    edit own = held.get_or_insert(who, Deque())
    var subjects = List<Subject>()
    if own.is_empty() {
      last = next + max(block, 1) - 1
      if block > 0 { subjects.push(:range(:reserve, Range { first: next, last })) }
      for number in next..=last { own.push_back(number) }
      next = last + 1
    }

    subjects.push(:invoice(:issue, own.pop_front() else panic("it has a number"), "{i}"))
    for subject in subjects {
      event = Event { at: Moment.from_seconds(i), series, subject }
      expect record(edit state, who.register(), event, event.at, Policy { min_jump: 1 }) == []
    }
  }
}

// The register has one block from 1, and has issued the numbers up to `done`, if any.
test "a lone register's invoice is a jump exactly if it skips enough numbers, of whatever kind" (
  block: Small,
  done: Block,
  skipped: Block,
  min_jump: SmallJump,
) {
  var state = state_after([Step { who: :ann, deed: :reserve(1, block) }])
  for number in 1..=done {
    _ = run(edit state, Step { who: :ann, deed: :issue(number, :x) })
  }

  to = done + skipped + 1
  _ = run(edit state, Step { who: :ann, deed: :issue(to, :x) }, Policy { min_jump })

  // It goes from the last claimed number if the unexplained ones are enough by themselves.
  claimed = max(Int(block), done)
  from = if to - claimed > min_jump { claimed } else { done }
  expect state.alerts.all().values().map(alert => alert.slip)
    == if skipped >= min_jump { [Slip { kind: :jump, from, to }] } else { [] }
}

type Stride = Int where 0 <= it <= 3

// Ann works upward through her block, by strides that may be 0, while Bob may take any number.
test "a register that never goes back gets no restart, and all that it skips is proposed" (
  turns: List<(Stride, Bool, Small?)>,
) {
  var state =
    state_after([Deed.reserve(1, 12), :issue(1, :x)].map(deed => Step { who: :ann, deed }))
  var number = 1
  for (stride, is_canceled_first, taken) in turns {
    if number + stride > 12 { break }
    number += stride
    if taken is some(other) {
      _ = run(edit state, Step { who: :bob, deed: :issue(other, :y) })
    }

    paper: Paper = if stride == 0 { :y } else { :x }
    if is_canceled_first {
      _ = run(edit state, Step { who: :ann, deed: :cancel(number, paper) })
    }

    expect not run(edit state, Step { who: :ann, deed: :issue(number, paper) }).has(:restart)
  }

  for span in state.tracker.spans.all().values().filter(it => it.facts.status() is :pending) {
    is_skipped = span.range.last < number
    expect gaps.proposes_all(state, (company, series), span.range, all_online()) == is_skipped
  }
}

type Fate = issued | canceled | voided | lost

// A register counts up from `start`, with a number for each fate. Unless `block` is 0, it reserves
// that many at a time.
data Life { start: Small, block: Block, fates: List<Fate> }

fn Life.subjects(self, id: InvoiceId) -> List<Subject> {
  var subjects = List<Subject>()
  for i, fate in @fates {
    number: Number = @start + i
    if @block > 0 and i % @block == 0 {
      subjects.push(:range(:reserve, Range { first: number, last: number + @block - 1 }))
    }

    if fate is :issued | :canceled { subjects.push(:invoice(:issue, number, id)) }
    if fate is :canceled { subjects.push(:invoice(:cancel, number, id)) }
    if fate is :voided {
      subjects.push(:range(:void, Range { first: number, last: number }))
    }
  }

  subjects
}

fn Life.issued(self) -> List<Int> {
  @subjects("a")
    .filter_map(it => if it is :invoice(:issue, number, _) { Int(number) } else { none })
}

test "a register that starts over and reuses its numbers gets one alert" (was: Life, now: Life) {
  var state = State {}, restarts = 0
  for i, subject in was.subjects("old") + now.subjects("new") {
    event = Event { at: Moment.from_seconds(i), series, subject }
    remarks = record(edit state, Register { company, name: "till" }, event, event.at, Policy {})
    if remarks.has(:restart) { restarts += 1 }
  }

  // Repeating just its last number is only a duplicate.
  highest = was.issued().max() else 0
  has_reused = now.issued().any(number => number < highest and was.issued().has(number))
  expect restarts <= 1 and (restarts == 1 or not has_reused)
}

// ## Keeping companies apart

// The first one's CPF is how our company's CNPJ begins, and the second sorts just after it.
const neighbors: List<Company> = ["11222333000", "11222333000182"]

type Turn = ours(Step) | theirs(is_below: Bool, step: Step)

// Returns all that our company's registers are told. A leak through a limit only shows near it, so
// these limits are tiny.
fn our_replies(turns: [Turn]) -> List<Text> {
  policy = Policy {
    min_jump: 3,
    max_ranges_per_company: 6,
    max_registers_per_company: 2,
    max_ranges_per_event: 3,
  }

  var state = State {}, replies = List<Text>()
  for turn in turns {
    (owner, step) = match turn {
      :ours(step) => (company, step)
      :theirs(is_below, step) => (neighbors[if is_below { 0 } else { 1 }], step)
    }

    var draft = copy state
    register = Register { company: owner, name: step.who.name }
    reply = {
      remarks = record(edit draft, register, step.event(), Moment.epoch(), policy)
      state = draft
      "OK {remarks}"
    } catch reason {
      "ERR {reason}"
    }

    if turn is :ours(_) { replies.push(reply) }
  }

  replies
}

test "no reply or refusal depends on what another company has sent" (turns: List<Turn>) {
  expect our_replies(turns) == our_replies(turns.filter(turn => turn is :ours(_)))
}
