// Plays shops whose registers go on working while they're offline, and compares what's proposed for
// voiding with what they have really done, including what the server hasn't heard yet.
import ./events { Event, Subject }
import ./filings { Closing, Decision, FilingKey, Stamp }
import ./paperwork
import ./policy { Policy }
import ./spans { Range }

// A company has two series, and another, whose CPF is how the first one's CNPJ begins, has one.
type Site = receipts | invoices | next_door

table series_of(site: Site) -> SeriesKey {
  :receipts  => ("11222333000181", "65-001")
  :invoices  => ("11222333000181", "55-001")
  :next_door => ("11222333000", "65-001")
}

type Who = ann | bob
type Small = Int where 1 <= it <= 16
type Extra = Int where 0 <= it <= 3

type Deed =
  | reserve(Small, Small)
  | issue(Small)
  | cancel(Small)
  | void(Small)
  | disconnect
  | send_one
  | catch_up
  | sign_off
  | retire
  | file(Small, Extra)  // Support staff do this and the next, and no register takes part.
  | close(Extra, Decision)

data Step { site: Site, who: Who, deed: Deed }

type Till {
  outbox: Deque<Event> = Deque(),
  reserved: Set<(Series, Int)> = Set(),
  // It has issued nothing in the series since reserving these.
  waiting: Set<(Series, Int)> = Set(),
  retired_from: Set<Series> = Set(),
  is_online: Bool = false,
  is_signed_off: Bool = false,
}

type Shops {
  saved: State = State {},
  tills: Map<Register, Till> = Map(),
  issued: Set<(SeriesKey, Int)> = Set(),
  seconds: Int = 0,
}

fn Shops.play(edit self, step: Step) {
  @seconds += 1
  time = Moment.from_seconds(@seconds)
  (company, series) = series_of(step.site)
  if step.deed is :file(first, extra) {
    return @file((company, series), Range { first, last: first + extra })
  }

  if step.deed is :close(nth, decision) { return @close((company, series), nth, decision) }

  register = Register { company, name: step.who.name }
  edit till = @tills.get_or_insert(register, Till {})
  till.is_online = step.deed is :catch_up
  till.is_signed_off = step.deed is :sign_off
  var sends = if step.deed is :catch_up | :sign_off { till.outbox.size } else { 0 }
  match step.deed {
    :reserve(a, b) => {
      range = Range { first: min(a, b), last: max(a, b) }
      for number in range.first..=range.last {
        till.reserved.add((series, number))
        till.waiting.add((series, number))
      }

      till.outbox.push_back(Event { at: time, series, subject: :range(:reserve, range) })
    }
    :issue(number) => {
      @issued.add(((company, series), number))
      till.waiting.retain(it => it.0 != series)
      subject: Subject = :invoice(:issue, number, "{time.seconds()}")
      till.outbox.push_back(Event { at: time, series, subject })
    }
    :cancel(number) => {
      subject: Subject = :invoice(:cancel, number, "{time.seconds()}")
      till.outbox.push_back(Event { at: time, series, subject })
    }
    :void(number) => {
      subject: Subject = :range(:void, Range { first: number, last: number })
      till.outbox.push_back(Event { at: time, series, subject })
    }
    // Staff only retire a register that has nothing left to send.
    :retire => if till.outbox.is_empty() {
      @saved.retire((company, series, register.name))
      till.retired_from.add(series)
    }
    :send_one => sends = 1
    :disconnect | :catch_up | :sign_off | :file(_, _) | :close(_, _) => {}
  }

  // A retired register says at once that it's back in use. README.md says what happens otherwise.
  if step.deed is :reserve(_, _) | :issue(_) and till.retired_from.has(series) {
    till.retired_from.swap_remove(series)
    sends = till.outbox.size
  }

  for _ in 0..sends {
    event = till.outbox.pop_front() else break
    _ = events.record(edit @saved, register, event, time, Policy { min_jump: 3 })
  }
}

// A filing has to open exactly if all of its numbers are proposed.
fn Shops.file(edit self, series: SeriesKey, range: Range) {
  proposed = numbers_in(@list(:candidates(ids.everything)))
  situation = @situation()
  stamp = Stamp { staff: "ana", at: situation.cutoff }
  if every number in range.first..=range.last { proposed.has((series, number)) } {
    expect paperwork.file(edit @saved, series, range, stamp, situation) succeeds
  } else {
    expect paperwork.file(edit @saved, series, range, stamp, situation) fails Rejection.unsafe
  }
}

// Closes one of the series' open filings, if it has any.
fn Shops.close(edit self, series: SeriesKey, nth: Extra, decision: Decision) {
  open = @open_filings().filter(((key, _)) => (key.0, key.1) == series)
  if open.is_empty() { return }
  stamp = Stamp { staff: "ana", at: Moment.from_seconds(@seconds) }
  expect paperwork.close(edit @saved, open[nth % open.size].0, Closing { decision, stamp })
}

fn Shops.open_filings(self) -> List<(FilingKey, Filing)> {
  @saved.filings.rows.all().to_list().filter(((_, filing)) => filing.closing is none)
}

// In every series, the server has heard from both registers, and 2 to 14 are waiting to be voided.
fn open_shops() -> Shops {
  var shops = Shops {}
  for site in Site.all {
    for (who, number) in [(Who.ann, 1), (Who.ann, 15), (Who.bob, 16)] {
      shops.play(Step { site, who, deed: :issue(number) })
      shops.play(Step { site, who, deed: :catch_up })
    }
  }

  shops
}

fn shops_after(steps: [Step]) -> Shops {
  var shops = open_shops()
  for step in steps { shops.play(step) }

  shops
}

// A gap is overdue after `grace` steps.
fn Shops.situation(self, grace: Int = 0) -> Situation {
  Situation {
    online: @registers_where(till => till.is_online),
    signed_off: @registers_where(till => till.is_signed_off),
    cutoff: Moment.from_seconds(@seconds - grace),
  }
}

fn Shops.registers_where(self, matches: fn(Till) -> Bool) -> Set<Register> {
  Set.of(@tills.filter_map((register, till) => if matches(till) { register } else { none }))
}

// Returns the lines of every page.
fn Shops.list(self, topic: Topic, page_size: Int = 1_000, grace: Int = 0) -> List<Text> {
  situation = @situation(grace)
  var lines = List<Text>(), cursor = ""
  loop {
    page = answer(@saved, Query { topic, cursor, page_size }, situation)
    expect page.items.size <= page_size
    lines.append(page.items)
    cursor = page.next else return lines
  }
}

// Returns each number of the ranges that these lines begin with.
fn numbers_in(lines: [Text]) -> List<(SeriesKey, Int)> {
  var numbers = List<(SeriesKey, Int)>()
  for line in lines {
    words = line.words().list()
    [first, last] = words[2..4].filter_map(word => word.to_int()) else panic("not a range")
    for number in first..=last {
      numbers.push(((Company(words[0]), Series(words[1])), number))
    }
  }

  numbers
}

// ## Proposals

expect open_shops().list(:candidates(ids.everything))
  == ["11222333000 65-001 2 14", "11222333000181 55-001 2 14", "11222333000181 65-001 2 14"]

fn expect_harmless_proposals(steps: [Step]) {
  var shops = open_shops()
  for step in steps {
    shops.play(step)
    for (series, number) in numbers_in(shops.list(:candidates(ids.everything))) {
      expect not shops.issued.has((series, number))
      for register, till in shops.tills {
        has_reserved = register.company == series.0 and till.reserved.has((series.1, number))
        expect till.is_online or not has_reserved
      }
    }
  }
}

test "no proposed number has been issued, or reserved by an offline register" (steps: List<Step>) {
  expect_harmless_proposals(steps)

  // Steps collide more often if they're all in one series.
  expect_harmless_proposals(steps.map(step => Step { ..step, site: :receipts }))
}

test "no number is proposed if its register has issued nothing since reserving it" (
  deeds: List<(Who, Deed)>,
) {
  var shops = open_shops()
  for (who, deed) in deeds {
    for next in [deed, :catch_up] { shops.play(Step { site: :receipts, who, deed: next }) }

    for (series, number) in numbers_in(shops.list(:candidates(ids.everything))) {
      for register, till in shops.tills {
        expect register.company != series.0 or not till.waiting.has((series.1, number))
      }
    }
  }
}

// What a register does with its next number, or else it sends an invoice that it had kept back.
type Turn = issues | cancels | voids | keeps_back | sends_late

test "the number that a register will use next is never proposed" (turns: List<Turn>) {
  var shops = Shops {}, next = 2, highest = 1, kept = List<Small>()
  for (who, deed) in [(Who.ann, Deed.issue(1)), (:bob, :issue(16)), (:bob, :catch_up)] {
    shops.play(Step { site: :receipts, who, deed })
  }

  for turn in turns {
    deed: Deed = match turn {
      :issues => :issue(next)
      :cancels => :cancel(next)
      :voids => :void(next)
      :keeps_back => {
        kept.push(next)
        :catch_up
      }
      :sends_late => :issue(kept.pop() else continue)
    }

    for step in [deed, :catch_up] { shops.play(Step { site: :receipts, who: :ann, deed: step }) }
    if turn is not :sends_late { next += 1 }
    if next == 16 { break }
    if deed is :issue(number) { highest = max(highest, number) }

    // Only an invoice shows that it has passed a number without reporting it (README.md, Limits).
    if kept.any(number => number > highest) { continue }
    expect not numbers_in(shops.list(:candidates(ids.everything))).has((series_of(:receipts), next))
  }
}

// What a register that works through blocks does next. Most of these put an invoice out of order.
type Habit = issues | voids | keeps_back | sends_late | cancels_first | issues_twice | jumps

// Whenever its block is used up, the register reserves its next number and the extra ones after it.
test "the number after a register's block isn't proposed, in whatever order it reports" (
  habits: List<(Habit, Extra)>,
) {
  var shops = Shops {}, next = 4, block_end = 3, kept: List<Small> = [2], is_away = false
  for (who, number) in [(Who.ann, 1), (:ann, 3), (:bob, 16)] {
    for deed in [Deed.issue(number), :catch_up] { shops.play(Step { site: :receipts, who, deed }) }
  }

  for (habit, extra) in habits {
    var deeds = List<Deed>()
    if next > block_end {
      block_end = next + extra
      if block_end >= 14 { break }
      deeds.push(:reserve(next, block_end))
    }

    match habit {
      :issues => deeds.push(:issue(next))
      :voids => deeds.push(:void(next))
      :keeps_back => kept.push(next)
      :sends_late => if kept.pop() is some(number) { deeds.push(:issue(number)) }
      :cancels_first => deeds.append([:cancel(next), :issue(next)])
      :issues_twice => deeds.append([:issue(next), :issue(next)])
      :jumps => deeds.push(:issue(15))
    }

    if habit is not :sends_late | :jumps { next += 1 }
    for deed in deeds + [Deed.catch_up] {
      shops.play(Step { site: :receipts, who: :ann, deed })
      if deed is :issue(number) { is_away = number == 15 }
    }

    // Until it's back from a jump, it seems to have left its block for good.
    proposed = numbers_in(shops.list(:candidates(ids.everything)))
    expect is_away or not proposed.has((series_of(:receipts), block_end + 1))
  }
}

type Grace = Int where 0 <= it <= 20

test "every overdue gap is listed, and the voidable ones are proposed" (
  steps: List<Step>,
  grace: Grace,
) {
  shops = shops_after(steps)
  var overdue = List<(SeriesKey, Int)>()
  for (key, span) in shops.saved.tracker.spans.all().to_list() {
    if span.facts.outcome is :open(since) and since.seconds() + grace <= shops.seconds {
      for number in span.range.first..=span.range.last { overdue.push(((key.0, key.1), number)) }
    }
  }

  listed = shops.list(:gaps(ids.everything), grace: grace)
  expect numbers_in(listed) == overdue
  expect numbers_in(shops.list(:candidates(ids.everything), grace: grace))
    == numbers_in(listed.filter(line => line.ends_with(" voidable")))
}

// ## Filings

// Returns each number that these lines of GAPS have, and what's said of it.
fn verdicts(lines: [Text]) -> List<(SeriesKey, Int, Text)> {
  lines.flat_map(line => {
    said = line.words().list()[4..].join(" ")
    numbers_in([line]).map(((series, number)) => (series, number, said))
  })
}

// Every register catches up after each step, so that there's more to file.
fn in_one_series(deeds: [(Who, Deed)]) -> List<Step> {
  deeds.flat_map(((who, deed)) => {
    [deed, :catch_up].map(next => Step { site: :next_door, who, deed: next })
  })
}

test "filings change nothing in GAPS but the verdicts on the numbers of those that are open" (
  deeds: List<(Who, Deed)>,
  grace: Grace,
) {
  shops = shops_after(in_one_series(deeds))
  var unfiled = copy shops
  unfiled.saved.filings = filings.Filings()

  rows = shops.open_filings()
  expected = verdicts(unfiled.list(:gaps(ids.everything), grace: grace)).map(usual => {
    (series, number, said) = usual
    open = rows.filter(((key, filing)) => (key.0, key.1) == series and filing.range.has(number))
    expect open.size <= 1
    (key, _) = open.first() else return usual
    (series, number, "{said.cut_last(' ').0} filing={key.2}")
  })

  expect verdicts(shops.list(:gaps(ids.everything), grace: grace)) == expected
}

test "a page that's cut by filings ends early if the gap has many holders" {
  var shops = Shops {}
  series = series_of(:receipts)
  for i in 0..200 {
    event = Event {
      at: Moment.epoch(),
      series: series.1,
      subject: :range(:reserve, Range { first: 1, last: 300 }),
    }

    register = Register { company: series.0, name: "t{i}" }
    _ = events.record(edit shops.saved, register, event, event.at, Policy {})
  }

  for number in 1..=300 {
    range = Range { first: number, last: number }
    _ = shops.saved.filings.open(series, range, Stamp { staff: "ana", at: Moment.epoch() })
  }

  expect answer(shops.saved, Query { topic: :gaps(ids.everything) }, shops.situation()).items.size
    < 60
  expect numbers_in(shops.list(:gaps(ids.everything))) == List.filled_by(300, i => (series, i + 1))
}

// ## Signing off

test "signing off changes no verdict, except that the register's reservations aren't voidable" (
  deeds: List<(Who, Deed)>,
) {
  open = shops_after(in_one_series(deeds))
  for bobs_deed in [Deed.catch_up, :sign_off, :disconnect] {
    var closed = copy open, syncing = copy open, leavers = List<Text>()
    for (who, deed) in [(Who.ann, Deed.sign_off), (Who.bob, bobs_deed)] {
      step = Step { site: :next_door, who, deed }
      closed.play(step)
      syncing.play(if deed is :sign_off { Step { ..step, deed: :catch_up } } else { step })
      if deed is :sign_off { leavers.push(who.name) }
    }

    expected = syncing.list(:gaps(ids.everything)).map(line => {
      start = line.strip_suffix(" voidable") else return line
      holder = leavers.first_where(name => start.contains(name)) else return line
      "{start} offline={holder}"
    })

    expect closed.list(:gaps(ids.everything)) == expected
  }
}

// ## Pages and scopes

fn topics(scope: Scope) -> List<Topic> {
  [
    :series(scope),
    :ranges(scope),
    :gaps(scope),
    :conflicts(scope),
    :alerts(scope),
    :filings(scope),
    :registers(scope),
  ]
}

type PageSize = Int where 1 <= it <= 3

test "the pages of a listing add up to all of it" (
  steps: List<Step>,
  size: PageSize,
  grace: Grace,
) {
  shops = shops_after(steps)
  (company, series) = series_of(:receipts)
  for topic in topics(ids.everything) + [Topic.invoices(company, series, 1)] {
    expect shops.list(topic, size, grace) == shops.list(topic, grace: grace)
  }

  // A candidate may be cut in two where a page ends.
  candidates: Topic = :candidates(ids.everything)
  expect numbers_in(shops.list(candidates, size, grace))
    == numbers_in(shops.list(candidates, grace: grace))
}

// Leaves out the numbers up to `covered`, and changes nothing else in any line.
fn lines_after(lines: [Text], covered: (SeriesKey, Int)?) -> List<Text> {
  lines.filter_map(line => {
    numbers = numbers_in([line])
    (series, first) = try numbers.first_where(it => not (covered is some(last) and it <= last))
    "{series.0} {series.1} {first} {line.words().list()[3..].join(" ")}"
  })
}

// Reads a listing a page at a time, and plays one of the steps after each page.
fn expect_pages_to_go_on(take shops: Shops, topic: Topic, size: PageSize, between: [Step]) {
  at_first = numbers_in(shops.list(topic))
  var shown = List<(SeriesKey, Int)>(), cursor = "", played = 0
  loop {
    query = Query { topic, cursor, page_size: size }
    page = answer(shops.saved, query, shops.situation())
    rest = lines_after(shops.list(topic), shown.last())
    expect page.items == rest.first_items(size) and (page.next is none) == (rest.size <= size)
    if topic is :gaps(scope) {
      proposed =
        answer(shops.saved, Query { ..query, topic: :candidates(scope) }, shops.situation())
      voidable = page.items.filter(line => line.ends_with(" voidable"))
      expect numbers_in(proposed.items) == numbers_in(voidable) and proposed.next == page.next
    }

    shown.append(numbers_in(page.items))
    cursor = page.next else break
    step = between.get(played) else continue
    for deed in [step.deed, :catch_up] { shops.play(Step { ..step, deed }) }
    played += 1
  }

  expect Set.of(shown).size == shown.size
  if topic is :ranges(_) { expect at_first.all(number => shown.has(number)) }
}

test "whatever happens between pages, each goes on from the number after the last" (
  steps: List<Step>,
  between: List<Step>,
  size: PageSize,
) {
  scope = ids.everything
  for topic in [Topic.ranges(scope), :gaps(scope), :conflicts(scope)] {
    expect_pages_to_go_on(shops_after(steps), topic, size, between)

    // Steps fall at a page's end more often if they're all in the series that's listed first.
    crowded = steps.flat_map(step => {
      [step.deed, :catch_up].map(deed => Step { site: :next_door, who: step.who, deed })
    })

    nearby = between.map(step => Step { ..step, site: :next_door })
    expect_pages_to_go_on(shops_after(crowded), topic, size, nearby)
  }
}

test "a company's or a series' listing is its part of the whole" (steps: List<Step>, site: Site) {
  shops = shops_after(steps)
  (company, series) = series_of(site)
  wholes = topics(ids.everything) + [Topic.candidates(ids.everything)]
  for (scope, start) in [
    (ids.company_scope(company), "{company} "),
    (ids.series_scope((company, series)), "{company} {series} "),
  ] {
    for i, topic in topics(scope) + [Topic.candidates(scope)] {
      expect shops.list(topic) == shops.list(wholes[i]).filter(line => line.starts_with(start))
    }
  }
}

test "a later page doesn't propose what has been issued since the first" {
  var shops = open_shops()
  situation = Situation { online: Set.of(shops.tills.keys()), cutoff: Moment.from_seconds(1_000) }
  first = answer(shops.saved, Query { topic: :candidates(ids.everything), page_size: 2 }, situation)
  for deed in [Deed.issue(14), :catch_up] { shops.play(Step { site: :receipts, who: :ann, deed }) }

  query = Query { topic: :candidates(ids.everything), cursor: first.next else "" }
  expect answer(shops.saved, query, situation).items == ["11222333000181 65-001 2 13"]
}

test "a gap that's cut is held back just as the whole of it is" {
  var shops = open_shops()
  (deed, verdict) = each(
    (Deed.issue(2), " upcoming=ann"),
    (Deed.reserve(2, 14), " upcoming=ann"),
    (Deed.void(2), " voidable"),
  )
  for next in [deed, :catch_up] { shops.play(Step { site: :receipts, who: :ann, deed: next }) }

  query = Query { topic: :gaps(ids.everything), cursor: "gaps_11222333000181_65-001_7" }
  [line] = answer(shops.saved, query, shops.situation()).items else panic("not one line")
  expect line.starts_with("11222333000181 65-001 8 14 ") and line.ends_with(verdict)
}

test "a cursor that's malformed, or from another listing, gets the first page" {
  shops = open_shops()
  cursor = each("nonsense", "ranges_11222333000_65-001_0", "gaps_11222333000_65-001_7")
  topic: Topic = :ranges(ids.everything)
  expect answer(shops.saved, Query { topic, cursor }, shops.situation()).items == shops.list(topic)
}

test "a cursor doesn't take a listing outside its scope" {
  shops = open_shops()
  topic: Topic = :ranges(ids.series_scope(series_of(:invoices)))
  below = Query { topic, cursor: "ranges_11222333000_65-001_7" }
  above = Query { topic, cursor: "ranges_11222333000181_65-001_7" }
  expect answer(shops.saved, below, shops.situation()).items == shops.list(topic)
  expect answer(shops.saved, above, shops.situation()).items == []
}
