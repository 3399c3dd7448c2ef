// These tests run the real main on a simulated network, disk and clock.
import tasks
import server/scenarios { power_loss, set_disk_fault, wait, write_bytes }
import ./scenes/helpers {
  Till, arguments, ask, bakery, connect, connect_as, connect_staff, eager, event, expect_last_reply,
  gaps_once_synced, issue, list, noon, pharmacy, receipt, report, restart, send, submit, sync,
  tokens, with_server, with_tills,
}

with scenarios

// ## Signing in

test "nothing is recorded until a register has signed in" {
  with_server(() => {
    first = each(event("ISSUE 1 a"), "REGISTER a-wrong-secret-token till", "HELLO")
    expect_last_reply("stranger", "{first}\n{event("ISSUE 1 a")}", "ERR denied")

    connect("till")
    expect report("till", ["ISSUE 1 a"]) == "OK"
  })
}

test "each company has its own series, even if its registers have the same names" {
  with_tills(["till"], () => {
    expect report("till", ["ISSUE 1 a"]) == "OK"
    connect_as("other", "till", :pharmacy)
    expect report("other", ["ISSUE 1 a", "ISSUE 1 a"]) == "OK\nOK repeat"
  })
}

test "the server doesn't start if a name in its tokens has no clear role" {
  lines = each(
    "bakery 1 the-bakery-secret-token",
    "ana 3 the-support-secret-token",
    "{bakery} 1 the-bakery-secret-token\n{bakery} 2 the-support-secret-token",
  )
  scenarios.run(main, autostart: false, files: [("tokens", lines.bytes)], () => {
    expect scenarios.run_command(arguments.join(" ")).exit_code == 2
  })
}

test "a register can't read reports, and support staff can't send events" {
  with_server(() => {
    expect_last_reply("a", "SUPPORT the-bakery-secret-token", "ERR denied")
    expect_last_reply("b", "REGISTER the-support-secret-token till", "ERR denied")
    expect ask(event("ISSUE 1 a")) == "ERR unknown"

    connect("till")
    request = each(
      "INVOICES {bakery} 65-1 1",
      "RANGES",
      "RETIRE {bakery} 65-1 till",
      "FILE {bakery} 65-1 2 2",
      "CONFIRM {bakery} 65-1 1 {receipt}",
      "DROP {bakery} 65-1 1",
      "FILINGS",
      "SUPPORT the-bakery-secret-token",
    )
    expect_last_reply("till", request, "ERR unknown")
  })
}

test "a company may have only so many connections, which locks nobody else out" {
  with_server(["--max-connections", "2"], () => {
    for (register, number) in [("t1", 1), ("t2", 2)] {
      connect(register)
      _ = issue(register, [number])
      sync(register)
    }

    expect_last_reply("twin", "REGISTER the-bakery-secret-token t1", "ERR later")
    expect list("REGISTERS") == ["t1 online claimed=1 issued=1", "t2 online claimed=2 issued=2"]
    connect_as("other", "t1", :pharmacy)
    for staff in ["a", "b", "c"] { connect_staff(staff) }

    scenarios.close("t2")
    connect("t3")
  })
}

type Caller = bakery | pharmacy | support
type Ending = hangs_up | sends_a_bad_event | sends_too_much
type Visit = sign_in(Caller, Till) | end_oldest(Caller, Ending)
type Visits = List<Visit> where it.size <= 16
type ConnectionQuota = Int where 1 <= it <= 3

test "a sign-in is turned away exactly if its company has all of its connections open" (
  visits: Visits,
  quota: ConnectionQuota,
) {
  with_server(["--max-connections", "{quota}"], () => {
    var open = Map<Caller, Deque<Text>>()
    for i, visit in visits {
      match visit {
        :sign_in(caller, till) => {
          token = "the-{caller.name}-secret-token"
          line = if caller is :support { "SUPPORT {token}" } else { "REGISTER {token} {till.name}" }
          edit own = open.get_or_insert(caller, Deque())
          if caller is :support or own.size < quota {
            expect send("{i}", line) == "OK"
            own.push_back("{i}")
          } else {
            expect_last_reply("{i}", line, "ERR later")
          }
        }
        :end_oldest(caller, ending) => {
          connection = open.get_or_insert(caller, Deque()).pop_front() else continue
          match ending {
            :hangs_up => {}
            :sends_a_bad_event => _ = report(connection, ["ISSUE"])
            :sends_too_much => _ = send(connection, "x".repeat(1_025))
          }

          scenarios.close(connection)
        }
      }
    }
  })
}

test "of registers that sign in at once, just as many get in as there are places" {
  with_server(["--max-connections", "2"], () => {
    registers: List<Text> = ["a", "b", "c"]
    replies = simulate(only: [], () => {
      tasks.map(registers, it => send(it, "REGISTER the-bakery-secret-token {it}"))
    })

    expect replies.sorted() == ["ERR later", "OK", "OK"]
  })
}

test "a connection that goes silent frees its place when it times out" {
  with_tills(["till"], ["--max-connections", "1"], () => {
    expect_last_reply("kiosk", "REGISTER the-bakery-secret-token kiosk", "ERR later")
    wait(5m + 10s)
    connect("kiosk")
  })
}

test "the server doesn't start if companies may have no connections" {
  scenarios.run(main, autostart: false, files: [("tokens", tokens.bytes)], () => {
    expect scenarios.run_command("{arguments.join(" ")} --max-connections 0").exit_code == 2
  })
}

// A simulated machine has room for any number of connections, so this sets a small one.
fn main_with_eight_places() -> u8 {
  run(listener.Options { ..talk.options, max_connections: 8 }) catch _ { return 1 }
  0
}

fn with_eight_places(scene: fn()) {
  files = [("tokens", tokens.bytes)]
  scenarios.run(main_with_eight_places, settings: arguments, files: files, scene)
}

// Returns which of the connections from "0" to "7" the server has closed, and what it told each.
fn turned_away() -> List<(Int, Text)> {
  List.filled_by(8, i => i).filter_map(i => {
    received = write_bytes("{i}", "", 10ms)
    if received.is_closed() { (i, received.bytes().utf8_lossy()) } else { none }
  })
}

test "on a full server, a connection that hasn't signed in gives way to a newcomer" {
  with_eight_places(() => {
    signed_in = each(0, 5, 7)
    for i in 0..signed_in { connect("{i}") }
    sent = each("", "SUPP")
    for i in signed_in..8 { expect not write_bytes("{i}", sent, 10ms).is_closed() }
    wait(each(0s, 1s, 10s))
    connect_staff("one more")

    [(closed, goodbye)] = turned_away() else panic("not just one was closed")
    expect closed >= signed_in and goodbye == "ERR later\n"
  })
}

test "a server that's full of signed-in connections answers ERR later, until some have ended" {
  with_eight_places(() => {
    for i in 0..4 { connect("{i}") }
    for i in 4..8 { connect_staff("{i}") }

    sent = each("", "SY")
    for i in 0..8 { expect not write_bytes("{i}", sent, 10ms).is_closed() }
    wait(each(0s, 1s, 10s))
    expect_last_reply("one more", "SUPPORT the-support-secret-token", "ERR later")
    expect turned_away() == []

    for i in 0..2 { scenarios.close("{i}") }
    expect ask("SERIES") == "OK 0"
  })
}

// ## Events

test "different invoices for one number are both kept and flagged" {
  with_tills(["till", "kiosk"], () => {
    expect report("till", ["ISSUE 7 a"]) == "OK"
    expect report("kiosk", ["ISSUE 7 b", "CANCEL 7 b"]) == "OK conflict\nOK conflict"
    expect list("CONFLICTS") == ["7 7 issued conflict=duplicate"]
    expect list("INVOICES", "7")
      == ["a issued issue=till@{noon}", "b canceled issue=kiosk@{noon} cancel=kiosk@{noon}"]
  })
}

test "when registers claim one number at once, every invoice is kept and only the first is clean" {
  registers: List<Text> = ["a", "b", "c"]
  with_tills(registers, () => {
    replies = simulate(only: [], () => tasks.map(registers, it => report(it, ["ISSUE 7 {it}"])))
    expect replies.sorted() == ["OK", "OK conflict", "OK conflict"]
    expect list("INVOICES", "7") == registers.map(it => "{it} issued issue={it}@{noon}")
    expect list("CONFLICTS") == ["7 7 issued conflict=duplicate"]
  })
}

test "one invoice is no conflict, from two registers, with another time or under two numbers" {
  with_tills(["t1", "t2"], eager, () => {
    expect send("t1", "ISSUE 2027-01-07T09:00:00-03:00 65-1 7 a") == "OK"
    expect send("t2", "ISSUE 2027-01-07T09:05:00-03:00 65-1 7 a") == "OK"
    expect send("t1", "ISSUE 2027-01-08T09:00:00-03:00 65-1 7 a") == "OK repeat"
    expect report("t1", ["ISSUE 8 a"]) == "OK"
    expect list("RANGES") == ["7 8 issued"] and list("CONFLICTS") == []
    expect list("INVOICES", "7")
      == ["a issued issue=t1@2027-01-07T12:00:00.000Z issue=t2@2027-01-07T12:05:00.000Z"]
    expect list("INVOICES", "9") == []
  })
}

test "reservations and voids that collide with other claims are flagged" {
  with_tills(["till", "kiosk"], () => {
    expect report("till", ["RESERVE 1 10", "ISSUE 1 a"]) == "OK\nOK"
    expect report("kiosk", ["VOID 1 1", "ISSUE 3 b", "RESERVE 9 12"])
      == "OK conflict\nOK conflict\nOK conflict"
    expect list("CONFLICTS") == [
      "1 1 issued conflict=void",
      "3 3 issued reserved=till conflict=reservation",
      "9 10 pending reserved=kiosk,till conflict=reservation",
    ]
  })
}

test "an invoice stays canceled if its cancellation arrives first" {
  with_tills(["till", "office"], () => {
    expect report("office", ["CANCEL 7 a"]) == "OK"
    expect report("till", ["ISSUE 7 a"]) == "OK"
    expect list("INVOICES", "7") == ["a canceled cancel=office@{noon} issue=till@{noon}"]
  })
}

test "a bad event closes the connection, and only the events before it are recorded" {
  with_tills(["till"], () => {
    bad = event(each("ISSUE 0 b", "ISSUE 1000000000 b", "ISSUE 2", "ISSUE 2 b,c", "VOID 3 2"))
    lines = [event("ISSUE 1 a"), bad, event("ISSUE 3 c")]
    expect_last_reply("till", lines.join("\n"), "OK\nERR bad")

    connect("till")
    expect report("till", ["ISSUE 1 a", "ISSUE 3 c"]) == "OK repeat\nOK"
  })
}

test "a line that's too long closes the connection, even behind an event that's recorded" {
  with_tills(["till"], () => {
    padded = event("ISSUE 2 b").pad_end(1_025)
    expect_last_reply("till", "{event("ISSUE 1 a")}\n{padded}", "OK\nERR bad")
    expect list("RANGES") == ["1 1 issued"]
  })
}

test "an event over the quota is refused, and is accepted once the operator raises it" {
  with_tills(["till"], ["--max-ranges", "2"], () => {
    lines = [event("ISSUE 1 a"), event("ISSUE 3 b"), event("ISSUE 2 c")]
    expect_last_reply("till", lines.join("\n"), "OK\nERR quota")
    expect list("RANGES") == ["1 1 issued"] and list("INVOICES", "3") == []

    restart([], ["--max-ranges", "3"])
    connect("till")
    expect send("till", lines.join("\n")) == "OK repeat\nOK\nOK"
  })
}

test "an acknowledged event survives a power failure" {
  with_tills(["till"], () => {
    expect report("till", ["ISSUE 1 a"]) == "OK"

    power_loss()
    restart(["till"])
    expect report("till", ["ISSUE 1 a"]) == "OK repeat"
  })
}

test "every kind of event is still a repeat after a restart, whatever its time" {
  with_tills(["till"], () => {
    at = each("2027-01-07T09:00:00.123456789-03:00", "0001-01-01T00:00:00Z", "9999-12-31T23:59:59Z")
    lines = "RESERVE {at} 65-1 1 5\nISSUE {at} 65-1 1 a\nCANCEL {at} 65-1 1 a\nVOID {at} 65-1 2 3"
    expect send("till", lines) == "OK\nOK\nOK\nOK"

    power_loss()
    restart(["till"])
    expect send("till", lines) == "OK repeat\nOK repeat\nOK repeat\nOK repeat"
    expect list("RANGES") == ["1 1 canceled", "2 3 voided", "4 5 pending reserved=till"]
  })
}

test "an event that can't be saved isn't acknowledged" {
  with_tills(["till"], () => {
    set_disk_fault(:full)
    expect_last_reply("till", event("ISSUE 1 a"), "ERR down")

    set_disk_fault(:ok)
    connect("till")
    expect report("till", ["ISSUE 1 a"]) == "OK"
  })
}

// This runs many times, each with a different fault inside `simulate`: a crash, a power loss, a
// full disk or a failed sync, at each write and sync in turn.
test "whatever fails, acknowledged events are kept, and sending the backlog again completes it" {
  with_tills(["till"], () => {
    backlog = ["RESERVE 1 300", "ISSUE 1 a", "ISSUE 1 b", "ISSUE 3 c", "CANCEL 3 c"]
    replies = simulate(() => report("till", backlog))
    acknowledged = replies.lines().count(reply => reply.starts_with("OK"))

    connect_as("again", "till")
    repeats = report("again", backlog).lines().map(reply => reply == "OK repeat")
    expect repeats.size == backlog.size and repeats[..acknowledged].all(is_repeat => is_repeat)
    expect list("RANGES") == [
      "1 1 issued conflict=duplicate",
      "2 2 pending reserved=till",
      "3 3 canceled",
      "4 300 pending reserved=till",
    ]
  })
}

// ## Jumps and restarts

test "a jump is reported, and is explained if an offline register had the numbers in between" {
  with_tills(["till"], () => {
    expect report("till", ["ISSUE 1 a", "ISSUE 500 b"]) == "OK\nOK jump"
    expect list("ALERTS") == ["jump till 1 500 {noon}"]

    connect("kiosk")
    expect report("kiosk", ["RESERVE 2 499"]) == "OK"
    expect list("ALERTS") == ["jump till 1 500 {noon} explained"]
  })
}

test "voiding the last number that a jump skipped doesn't explain the rest" {
  with_tills(["till"], () => {
    expect report("till", ["ISSUE 1 a", "ISSUE 5000 b", "VOID 4999 4999"]) == "OK\nOK jump\nOK"
    expect list("ALERTS") == ["jump till 1 5000 {noon}"]
  })
}

test "a jump may be over some reserved numbers and some unexplained ones" {
  with_tills(["t1"], () => {
    expect report("t1", ["RESERVE 1 90", "ISSUE 1 a", "ISSUE 180 b"]) == "OK\nOK\nOK jump"
    expect list("ALERTS") == ["jump t1 1 180 {noon}"]
    for void in ["VOID 179 179", "VOID 91 178"] {
      expect report("t1", [void]) == "OK" and list("ALERTS") == ["jump t1 1 180 {noon}"]
    }

    expect report("t1", ["VOID 2 90"]) == "OK"
    expect list("ALERTS") == ["jump t1 1 180 {noon} explained"]
  })
}

test "reserved and unexplained numbers have to add up to a hundred" {
  with_tills(["t1"], () => {
    _ = report("t1", ["RESERVE 1 90", "ISSUE 1 a"])
    (number, reply) = each((102, "OK jump"), (101, "OK"))
    expect issue("t1", [number]) == reply
  })
}

test "the operator can choose how many skipped numbers make a jump" {
  with_tills(["t1"], eager + ["--min-jump", "5"], () => {
    expect issue("t1", [1, 6, 12]) == "OK\nOK\nOK jump"
    expect list("ALERTS") == ["jump t1 6 12 {noon}"]
  })
}

test "a register that starts over is told from one that sends its events again" {
  with_tills(["till"], () => {
    backlog = ["RESERVE 1 5", "ISSUE 1 a", "ISSUE 2 b"]
    expect report("till", backlog) == "OK\nOK\nOK"
    expect report("till", backlog) == "OK repeat\nOK repeat\nOK repeat"
    expect list("ALERTS") == [] and list("CONFLICTS") == []

    later = "2027-01-08T09:00:00.000Z"
    expect send("till", "RESERVE {later} 65-1 1 5") == "OK conflict restart"
    expect list("ALERTS") == ["restart till 5 1 {later}"]
  })
}

test "a duplicate inside a block isn't a restart, and what's skipped after it can be filed" {
  with_tills(["t1", "t2"], eager, () => {
    _ = report("t1", ["RESERVE 1 100", "ISSUE 1 k1", "ISSUE 2 k2"])
    expect report("t1", ["ISSUE 2 again"]) == "OK conflict"
    _ = issue("t1", [3, 6])
    expect list("ALERTS") == []
    expect gaps_once_synced()
      == ["4 5 pending reserved=t1 voidable", "7 100 pending reserved=t1 upcoming=t1"]
    expect submit("FILE 4 5") == "OK filing=1"
  })
}

test "going back to the start of a block is a restart, from the block's end" {
  with_tills(["t1", "t2"], eager, () => {
    _ = report("t1", ["RESERVE 1 100", "ISSUE 1 k1", "ISSUE 2 k2", "ISSUE 3 k3"])
    expect report("t1", ["ISSUE 1 a", "ISSUE 2 b"]) == "OK conflict restart\nOK conflict"
    expect list("ALERTS") == ["restart t1 100 1 {noon}"]
  })
}

test "reusing a number above the last invoice is a restart, from the highest invoice" {
  with_tills(["t1", "t2"], eager, () => {
    _ = report("t1", ["RESERVE 1 100"])
    _ = issue("t1", [1, 3, 4, 2])
    expect report("t1", ["ISSUE 3 again"]) == "OK conflict restart"
    expect list("ALERTS") == ["restart t1 4 3 {noon}"]
    expect gaps_once_synced() == ["5 100 pending reserved=t1 upcoming=t1"]
    expect list("REGISTERS") == ["t1 online claimed=3 issued=3"]
  })
}

test "counting on into another register's number, between two blocks, isn't a restart" {
  with_tills(["t1", "t2"], eager, () => {
    _ = report("t1", ["RESERVE 1 2", "RESERVE 5 6"])
    _ = report("t2", ["ISSUE 3 theirs"])
    expect issue("t1", [1, 2, 3]) == "OK\nOK\nOK conflict" and list("ALERTS") == []
  })
}

// ## Reports

test "every number between the lowest and the highest is accounted for" {
  with_tills(["till"], () => {
    _ = report("till", ["RESERVE 11 20", "ISSUE 11 a", "ISSUE 12 b", "ISSUE 13 c", "CANCEL 13 c"])
    _ = report("till", ["VOID 14 15", "ISSUE 25 d"])
    expect list("RANGES") == [
      "11 12 issued",
      "13 13 canceled",
      "14 15 voided",
      "16 20 pending reserved=till",
      "21 24 unexplained",
      "25 25 issued",
    ]
    expect list("SERIES")
      == ["11 25 issued=3 canceled=1 voided=2 pending=5 unexplained=4 conflicts=0"]
  })
}

test "a report covers one series, one company or everything" {
  with_tills(["till"], () => {
    _ = send("till", "ISSUE {noon} 65-1 1 a\nISSUE {noon} 55-1 9 b")
    _ = send("other", "REGISTER the-pharmacy-secret-token till\nISSUE {noon} 65-1 5 c")

    invoices = "{bakery} 55-001 9 9 issued"
    receipts = "{bakery} 65-001 1 1 issued"
    expect ask("RANGES {bakery} 65-001") == "OK 1\n{receipts}"
    expect ask("RANGES {bakery}") == "OK 2\n{invoices}\n{receipts}"
    expect ask("RANGES") == "OK 3\n{invoices}\n{receipts}\n{pharmacy} 65-001 5 5 issued"
    expect ask("RANGES {bakery} 65-2\nSERIES 99888777000166") == "ERR missing\nERR missing"
  })
}

test "every listing is empty on a new server" {
  with_server(() => {
    command =
      each("SERIES", "RANGES", "GAPS", "CANDIDATES", "CONFLICTS", "ALERTS", "FILINGS", "REGISTERS")
    expect ask(command) == "OK 0" and ask("{command} FROM nonsense") == "OK 0"
  })
}

test "a mistyped query leaves the connection open" {
  with_server(() => {
    expect ask("HELP\nINVOICES {bakery}\nINVOICES bakery 65-1 1") == "ERR unknown\nERR bad\nERR bad"
  })
}

test "a long listing is sent in pages" {
  with_tills(["till"], () => {
    odd_numbers = List.filled_by(501, i => "ISSUE {2 * i + 1} a")
    _ = report("till", odd_numbers)
    first = ask("RANGES {bakery}").lines().map(line => "{line}")
    ["MORE", "1000", cursor] = first[0].words().list() else panic("no cursor in {first[0]}")
    expect first.size == 1_001 and first[1_000] == "{bakery} 65-001 1000 1000 unexplained"
    expect ask("RANGES {bakery} FROM {cursor}") == "OK 1\n{bakery} 65-001 1001 1001 issued"
  })
}

// Returns the last line of the first page of RANGES, and the second page as it is after an event.
fn ranges_around(event_between: fn()) -> (Text, List<Text>) {
  reply = ask("RANGES {bakery} 65-1")
  first = reply.lines()
  ["MORE", "1000", cursor] = first[0].words().list() else panic("no cursor in {first[0]}")
  event_between()
  (first[1_000].trim_prefix("{bakery} 65-001 "), list("RANGES", "FROM {cursor}"))
}

test "a range that's joined to the end of one page goes on in the next" {
  with_tills(["t1"], () => {
    _ = issue("t1", List.filled_by(500, i => 2 * i + 1) + List.filled_by(100, i => 1001 + i))
    _ = issue("t1", [1102])
    (last, next) = ranges_around(() => { _ = issue("t1", [1000]) })
    expect last == "1000 1000 unexplained"
    expect next == ["1001 1100 issued", "1101 1101 unexplained", "1102 1102 issued"]
  })
}

test "a range that's split after one page isn't shown again in the next" {
  with_tills(["t1"], () => {
    _ = issue("t1", List.filled_by(500, i => 2 * i + 1) + [1010])
    (last, next) = ranges_around(() => { _ = issue("t1", [1005]) })
    expect last == "1000 1009 unexplained" and next == ["1010 1010 issued"]
  })
}
