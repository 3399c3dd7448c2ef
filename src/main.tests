// Starting the server, and signing in. The scenes for everything else are in scenes/.
import tasks
import server/scenarios { wait, write_bytes }
import ./scenes/helpers {
  Till, arguments, ask, bakery, connect, connect_as, connect_staff, event, expect_last_reply, issue,
  list, receipt, report, send, sync, tokens, with_server, with_tills,
}

with scenarios

test "nothing is recorded until a register has signed in" {
  with_server(() => {
    first = each(event("ISSUE 1 a"), "REGISTER a-wrong-secret-token till", "HELLO")
    expect_last_reply("stranger", "{first}\n{event("ISSUE 1 a")}", "ERR denied")

    connect("till")
    expect report("till", ["ISSUE 1 a"]) == "OK"
  })
}

test "each company has its own series, even if its registers have the same names" {
  with_tills(["till"], () => {
    expect report("till", ["ISSUE 1 a"]) == "OK"
    connect_as("other", "till", :pharmacy)
    expect report("other", ["ISSUE 1 a", "ISSUE 1 a"]) == "OK\nOK repeat"
  })
}

test "the server doesn't start if a name in its tokens has no clear role" {
  lines = each(
    "bakery 1 the-bakery-secret-token",
    "ana 3 the-support-secret-token",
    "{bakery} 1 the-bakery-secret-token\n{bakery} 2 the-support-secret-token",
  )
  scenarios.run(main, autostart: false, files: [("tokens", lines.bytes)], () => {
    expect scenarios.run_command(arguments.join(" ")).exit_code == 2
  })
}

test "a register can't read reports, and support staff can't send events" {
  with_server(() => {
    expect_last_reply("a", "SUPPORT the-bakery-secret-token", "ERR denied")
    expect_last_reply("b", "REGISTER the-support-secret-token till", "ERR denied")
    expect ask(event("ISSUE 1 a")) == "ERR unknown"

    connect("till")
    request = each(
      "INVOICES {bakery} 65-1 1",
      "RANGES",
      "RETIRE {bakery} 65-1 till",
      "FILE {bakery} 65-1 2 2",
      "CONFIRM {bakery} 65-1 1 {receipt}",
      "DROP {bakery} 65-1 1",
      "FILINGS",
      "SUPPORT the-bakery-secret-token",
    )
    expect_last_reply("till", request, "ERR unknown")
  })
}

test "a company may have only so many connections, which locks nobody else out" {
  with_server(["--max-connections", "2"], () => {
    for (register, number) in [("t1", 1), ("t2", 2)] {
      connect(register)
      _ = issue(register, [number])
      sync(register)
    }

    expect_last_reply("twin", "REGISTER the-bakery-secret-token t1", "ERR later")
    expect list("REGISTERS") == ["t1 online claimed=1 issued=1", "t2 online claimed=2 issued=2"]
    connect_as("other", "t1", :pharmacy)
    for staff in ["a", "b", "c"] { connect_staff(staff) }

    scenarios.close("t2")
    connect("t3")
  })
}

type Caller = bakery | pharmacy | support
type Ending = hangs_up | sends_a_bad_event | sends_too_much
type Visit = sign_in(Caller, Till) | end_oldest(Caller, Ending)
type Visits = List<Visit> where it.size <= 16
type ConnectionQuota = Int where 1 <= it <= 3

test "a sign-in is turned away exactly if its company has all of its connections open" (
  visits: Visits,
  quota: ConnectionQuota,
) {
  with_server(["--max-connections", "{quota}"], () => {
    var open = Map<Caller, Deque<Text>>()
    for i, visit in visits {
      match visit {
        :sign_in(caller, till) => {
          token = "the-{caller.name}-secret-token"
          line = if caller is :support { "SUPPORT {token}" } else { "REGISTER {token} {till.name}" }
          edit own = open.get_or_insert(caller, Deque())
          if caller is :support or own.size < quota {
            expect send("{i}", line) == "OK"
            own.push_back("{i}")
          } else {
            expect_last_reply("{i}", line, "ERR later")
          }
        }
        :end_oldest(caller, ending) => {
          connection = open.get_or_insert(caller, Deque()).pop_front() else continue
          match ending {
            :hangs_up => {}
            :sends_a_bad_event => _ = report(connection, ["ISSUE"])
            :sends_too_much => _ = send(connection, "x".repeat(1_025))
          }

          scenarios.close(connection)
        }
      }
    }
  })
}

test "of registers that sign in at once, just as many get in as there are places" {
  with_server(["--max-connections", "2"], () => {
    registers: List<Text> = ["a", "b", "c"]
    replies = simulate(only: [], () => {
      tasks.map(registers, it => send(it, "REGISTER the-bakery-secret-token {it}"))
    })

    expect replies.sorted() == ["ERR later", "OK", "OK"]
  })
}

test "a connection that goes silent frees its place when it times out" {
  with_tills(["till"], ["--max-connections", "1"], () => {
    expect_last_reply("kiosk", "REGISTER the-bakery-secret-token kiosk", "ERR later")
    wait(5m + 10s)
    connect("kiosk")
  })
}

test "the server doesn't start if companies may have no connections" {
  scenarios.run(main, autostart: false, files: [("tokens", tokens.bytes)], () => {
    expect scenarios.run_command("{arguments.join(" ")} --max-connections 0").exit_code == 2
  })
}

// A simulated machine has room for any number of connections, so this sets a small one.
fn main_with_eight_places() -> u8 {
  run(listener.Options { ..talk.options, max_connections: 8 }) catch _ { return 1 }
  0
}

fn with_eight_places(scene: fn()) {
  files = [("tokens", tokens.bytes)]
  scenarios.run(main_with_eight_places, settings: arguments, files: files, scene)
}

// Returns which of the connections from "0" to "7" the server has closed, and what it told each.
fn turned_away() -> List<(Int, Text)> {
  List.filled_by(8, i => i).filter_map(i => {
    received = write_bytes("{i}", "", 10ms)
    if received.is_closed() { (i, received.bytes().utf8_lossy()) } else { none }
  })
}

test "on a full server, a connection that hasn't signed in gives way to a newcomer" {
  with_eight_places(() => {
    signed_in = each(0, 5, 7)
    for i in 0..signed_in { connect("{i}") }
    sent = each("", "SUPP")
    for i in signed_in..8 { expect not write_bytes("{i}", sent, 10ms).is_closed() }
    wait(each(0s, 1s, 10s))
    connect_staff("one more")

    [(closed, goodbye)] = turned_away() else panic("not just one was closed")
    expect closed >= signed_in and goodbye == "ERR later\n"
  })
}

test "a server that's full of signed-in connections answers ERR later, until some have ended" {
  with_eight_places(() => {
    for i in 0..4 { connect("{i}") }
    for i in 4..8 { connect_staff("{i}") }

    sent = each("", "SY")
    for i in 0..8 { expect not write_bytes("{i}", sent, 10ms).is_closed() }
    wait(each(0s, 1s, 10s))
    expect_last_reply("one more", "SUPPORT the-support-secret-token", "ERR later")
    expect turned_away() == []

    for i in 0..2 { scenarios.close("{i}") }
    expect ask("SERIES") == "OK 0"
  })
}
