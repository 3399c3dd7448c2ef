// Parses a line into a request. README.md describes the protocol.
import time
import ./events { Declaration, Event }
import ./filings { Decision, FilingKey, FilingNumber, Protocol }
import ./ids { Company, InvoiceId, Number, RegisterName, Scope, Series, SeriesKey }
import ./invoices { Action }
import ./rejection { Rejection }
import ./reports { Query, Topic }
import ./spans { Range }
import ./state { PositionKey }

pub type SignIn = register(token: Text, name: RegisterName) | support(token: Text)
pub type RegisterRequest = event(Event) | sync | bye

pub type SupportRequest =
  | query(Query)
  | retire(PositionKey)
  | file(SeriesKey, Range)
  | close(FilingKey, Decision)

pub fn parse_sign_in(line: [u8]) -> SignIn {
  match words(line) {
    ["REGISTER", token, name] => :register(token, parse_register(name))
    ["SUPPORT", token] => :support(token)
    ["REGISTER" | "SUPPORT", ..] => fail Rejection.bad
    else => fail Rejection.denied
  }
}

pub fn parse_register_request(line: [u8]) -> RegisterRequest {
  all = words(line)
  match all {
    ["ISSUE", ..] => :event(parse_invoice_event(:issue, all[1..]))
    ["CANCEL", ..] => :event(parse_invoice_event(:cancel, all[1..]))
    ["RESERVE", ..] => :event(parse_range_event(:reserve, all[1..]))
    ["VOID", ..] => :event(parse_range_event(:void, all[1..]))
    ["SYNC"] => :sync
    ["BYE"] => :bye
    ["SYNC" | "BYE", ..] => fail Rejection.bad
    else => fail Rejection.unknown
  }
}

// Returns the series that a line names, whatever is wrong with the rest of it. An event's series is
// its third word, so that one is preferred.
pub fn series_named_in(line: [u8]) -> Series? {
  // No series is overlooked, wherever it stands and whatever is around it.
  claim every word in line.words().list() {
    if word.utf8() is some(text) and ids.parse_series(text) is not none { result is not none }
  }

  named = line.words().list().map(word => ids.parse_series(try word.utf8()))
  if named is [_, _, some(third), ..] { return third }
  named.filter_map(series => series).first()
}

fn parse_invoice_event(action: Action, arguments: [Str]) -> Event {
  [at, series, number, id] = arguments else fail Rejection.bad
  Event {
    at: parse_time(at),
    series: parse_series(series),
    subject: :invoice(action, parse_number(number), InvoiceId.of(id) else fail Rejection.bad),
  }
}

fn parse_range_event(declaration: Declaration, arguments: [Str]) -> Event {
  [at, series, first, last] = arguments else fail Rejection.bad
  Event {
    at: parse_time(at),
    series: parse_series(series),
    subject: :range(declaration, parse_range(first, last)),
  }
}

pub fn parse_support_request(line: [u8]) -> SupportRequest {
  all = words(line)
  match all {
    ["RETIRE", company, series, name] =>
      :retire((parse_company(company), parse_series(series), parse_register(name)))
    ["FILE", company, series, first, last] =>
      :file((parse_company(company), parse_series(series)), parse_range(first, last))
    ["CONFIRM", company, series, number, digits] =>
      :close(parse_filing(company, series, number), :confirmed(parse_protocol(digits)))
    ["DROP", company, series, number] => :close(parse_filing(company, series, number), :dropped)
    ["RETIRE" | "FILE" | "CONFIRM" | "DROP", ..] => fail Rejection.bad
    else => :query(parse_query(all))
  }
}

fn parse_filing(company: Str, series: Str, digits: Str) -> FilingKey {
  number = FilingNumber.of(digits.parse_digits(10) else fail Rejection.bad) else fail Rejection.bad
  (parse_company(company), parse_series(series), number)
}

fn parse_query(all: [Str]) -> Query {
  if all.last_items(2) is ["FROM", cursor] {
    return Query { topic: parse_topic(all[..all.size - 2]), cursor }
  }

  Query { topic: parse_topic(all) }
}

fn parse_topic(all: [Str]) -> Topic {
  match all {
    ["SERIES", ..] => :series(parse_scope(all[1..]))
    ["RANGES", ..] => :ranges(parse_scope(all[1..]))
    ["GAPS", ..] => :gaps(parse_scope(all[1..]))
    ["CANDIDATES", ..] => :candidates(parse_scope(all[1..]))
    ["CONFLICTS", ..] => :conflicts(parse_scope(all[1..]))
    ["ALERTS", ..] => :alerts(parse_scope(all[1..]))
    ["FILINGS", ..] => :filings(parse_scope(all[1..]))
    ["REGISTERS", ..] => :registers(parse_scope(all[1..]))
    ["INVOICES", company, series, number] =>
      :invoices(parse_company(company), parse_series(series), parse_number(number))
    ["INVOICES", ..] => fail Rejection.bad
    else => fail Rejection.unknown
  }
}

fn parse_scope(arguments: [Str]) -> Scope {
  match arguments {
    [] => ids.everything
    [company] => ids.company_scope(parse_company(company))
    [company, series] => ids.series_scope((parse_company(company), parse_series(series)))
    else => fail Rejection.bad
  }
}

fn words(line: [u8]) -> List<Str> { (line.utf8() else fail Rejection.unknown).words().list() }

fn parse_time(word: Str) -> Moment { time.parse(word) else fail Rejection.bad }
fn parse_company(word: Str) -> Company { Company.of(word) else fail Rejection.bad }
fn parse_series(word: Str) -> Series { ids.parse_series(word) else fail Rejection.bad }
fn parse_protocol(word: Str) -> Protocol { Protocol.of(word) else fail Rejection.bad }
fn parse_register(word: Str) -> RegisterName { RegisterName.of(word) else fail Rejection.bad }

fn parse_number(word: Str) -> Number {
  Number.of(word.parse_digits(10) else fail Rejection.bad) else fail Rejection.bad
}

fn parse_range(first_word: Str, last_word: Str) -> Range {
  first = parse_number(first_word)
  last = parse_number(last_word)
  if first > last { fail Rejection.bad }
  Range { first, last }
}
