// What a listing covers, and how a long one is sent in pages.
import server/scenarios
import ./helpers {
  ask, bakery, issue, list, noon, pharmacy, receipt, report, send, with_server, with_tills,
}

with scenarios

test "every number between the lowest and the highest is accounted for" {
  with_tills(["till"], () => {
    _ = report("till", ["RESERVE 11 20", "ISSUE 11 a", "ISSUE 12 b", "ISSUE 13 c", "CANCEL 13 c"])
    _ = report("till", ["VOID 14 15", "ISSUE 25 d"])
    expect list("RANGES") == [
      "11 12 issued",
      "13 13 canceled",
      "14 15 voided",
      "16 20 pending reserved=till",
      "21 24 unexplained",
      "25 25 issued",
    ]
    expect list("SERIES")
      == ["11 25 issued=3 canceled=1 voided=2 pending=5 unexplained=4 conflicts=0"]
  })
}

test "a report covers one series, one company or everything" {
  with_tills(["till"], () => {
    _ = send("till", "ISSUE {noon} 65-1 1 a\nISSUE {noon} 55-1 9 b")
    _ = send("other", "REGISTER the-pharmacy-secret-token till\nISSUE {noon} 65-1 5 c")

    invoices = "{bakery} 55-001 9 9 issued"
    receipts = "{bakery} 65-001 1 1 issued"
    expect ask("RANGES {bakery} 65-001") == "OK 1\n{receipts}"
    expect ask("RANGES {bakery}") == "OK 2\n{invoices}\n{receipts}"
    expect ask("RANGES") == "OK 3\n{invoices}\n{receipts}\n{pharmacy} 65-001 5 5 issued"
    expect ask("RANGES {bakery} 65-2\nSERIES 99888777000166") == "ERR missing\nERR missing"
  })
}

test "every listing is empty on a new server" {
  with_server(() => {
    command =
      each("SERIES", "RANGES", "GAPS", "CANDIDATES", "CONFLICTS", "ALERTS", "FILINGS", "REGISTERS")
    expect ask(command) == "OK 0" and ask("{command} FROM nonsense") == "OK 0"
  })
}

test "a mistyped query leaves the connection open" {
  with_server(() => {
    expect ask("HELP\nINVOICES {bakery}\nINVOICES bakery 65-1 1") == "ERR unknown\nERR bad\nERR bad"
  })
}

test "a long listing is sent in pages" {
  with_tills(["till"], () => {
    odd_numbers = List.filled_by(501, i => "ISSUE {2 * i + 1} a")
    _ = report("till", odd_numbers)
    first = ask("RANGES {bakery}").lines().map(line => "{line}")
    ["MORE", "1000", cursor] = first[0].words().list() else panic("no cursor in {first[0]}")
    expect first.size == 1_001 and first[1_000] == "{bakery} 65-001 1000 1000 unexplained"
    expect ask("RANGES {bakery} FROM {cursor}") == "OK 1\n{bakery} 65-001 1001 1001 issued"
  })
}

// Returns the last line of the first page of RANGES, and the second page as it is after an event.
fn ranges_around(event_between: fn()) -> (Text, List<Text>) {
  reply = ask("RANGES {bakery} 65-1")
  first = reply.lines()
  ["MORE", "1000", cursor] = first[0].words().list() else panic("no cursor in {first[0]}")
  event_between()
  (first[1_000].trim_prefix("{bakery} 65-001 "), list("RANGES", "FROM {cursor}"))
}

test "a range that's joined to the end of one page goes on in the next" {
  with_tills(["t1"], () => {
    _ = issue("t1", List.filled_by(500, i => 2 * i + 1) + List.filled_by(100, i => 1001 + i))
    _ = issue("t1", [1102])
    (last, next) = ranges_around(() => { _ = issue("t1", [1000]) })
    expect last == "1000 1000 unexplained"
    expect next == ["1001 1100 issued", "1101 1101 unexplained", "1102 1102 issued"]
  })
}

test "a range that's split after one page isn't shown again in the next" {
  with_tills(["t1"], () => {
    _ = issue("t1", List.filled_by(500, i => 2 * i + 1) + [1010])
    (last, next) = ranges_around(() => { _ = issue("t1", [1005]) })
    expect last == "1000 1009 unexplained" and next == ["1010 1010 issued"]
  })
}
