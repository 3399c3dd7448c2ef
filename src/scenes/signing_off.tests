// A register signs off with BYE.
import tasks
import server/scenarios { move_clock, power_loss, set_disk_fault, wait, write_bytes }
import ./helpers {
  ask, bakery, connect, connect_as, eager, event, expect_last_reply, gaps, gaps_once_synced,
  is_proposed, issue, list, noon, report, restart, send, sign_off, submit, sync, with_issued,
  with_server, with_tills,
}

with scenarios

// Expects t1, which has issued 1 and 5, to be offline like any other register.
fn expect_plainly_offline() {
  expect gaps() == ["2 4 unexplained offline=t1"] and list("CANDIDATES") == []
  expect list("REGISTERS") == ["t1 offline claimed=5 issued=5"]
  expect submit("FILE 2 4") == "ERR unsafe"
}

test "a signed-off register's gaps are proposed, and can be filed" {
  with_tills(["t1"], eager, () => {
    _ = issue("t1", [1, 5, 9])
    sign_off("t1")
    expect gaps() == ["2 4 unexplained voidable", "6 8 unexplained voidable"]
    expect list("CANDIDATES") == ["2 4", "6 8"]
    expect list("REGISTERS") == ["t1 offline claimed=9 issued=9 signed-off"]
    expect submit("FILE 2 4") == "OK filing=1"

    expect submit("RETIRE t1") == "OK"
    expect list("REGISTERS") == ["t1 offline claimed=9 issued=9 retired signed-off"]
  })
}

test "a register that syncs and hangs up hasn't signed off" {
  with_issued([1, 5, 9], () => {
    scenarios.close("t1")
    expect gaps() == ["2 4 unexplained offline=t1", "6 8 unexplained offline=t1"]
    expect submit("FILE 2 4") == "ERR unsafe"
  })
}

test "a BYE is answered in its turn and covers every series, and later lines are ignored" {
  with_tills(["t1"], eager, () => {
    before = ["65-1 1 a", "65-1 4 b", "65-2 1 c", "65-2 3 d"].map(it => "ISSUE {noon} {it}\n")
    expect_last_reply("t1", "{before.join("")}BYE\n{event("ISSUE 2 e")}", "OK\nOK\nOK\nOK\nOK")
    expect ask("CANDIDATES") == "OK 2\n{bakery} 65-001 2 3\n{bakery} 65-002 2 2"
  })
}

test "a BYE only speaks for its own register, whose next numbers are still upcoming" {
  with_tills(["t1"], eager, () => {
    _ = issue("t1", [1, 5])
    connect("t2")
    _ = issue("t2", [9])
    sign_off("t1")
    scenarios.close("t2")
    _ = send("other", "REGISTER the-pharmacy-secret-token t2\n{event("ISSUE 1 a")}")
    sign_off("other")
    expect gaps() == ["2 4 unexplained offline=t2", "6 8 unexplained offline=t2"]

    connect("t2")
    sign_off("t2")
    expect gaps() == ["2 4 unexplained voidable", "6 8 unexplained upcoming=t1"]
  })
}

test "a signed-off register is offline, so what it has reserved is never proposed" {
  with_tills(["t1"], eager, () => {
    _ = report("t1", ["RESERVE 1 5", "ISSUE 1 a", "ISSUE 5 b", "ISSUE 8 c", "RESERVE 9 12"])
    sync("t1")
    expect list("CANDIDATES") == ["2 4", "6 7"]

    sign_off("t1")
    if each(false, true) { expect submit("RETIRE t1") == "OK" }
    expect gaps() == [
      "2 4 pending reserved=t1 offline=t1",
      "6 7 unexplained voidable",
      "9 12 pending reserved=t1 upcoming=t1",
    ]
    expect list("CANDIDATES") == ["6 7"] and submit("FILE 2 4") == "ERR unsafe"
  })
}

test "a gap names a holder that has hung up before one that has signed off" {
  with_tills(["t1", "t2"], eager, () => {
    expect report("t1", ["RESERVE 1 5"]) == "OK" and report("t2", ["RESERVE 2 4"]) == "OK conflict"
    _ = issue("t1", [1, 5])
    _ = issue("t2", [6])
    gap = "2 4 pending reserved=t1,t2 conflict=reservation"
    expect gaps_once_synced() == ["{gap} voidable"]

    sign_off("t1")
    expect gaps() == ["{gap} offline=t1"]
    scenarios.close("t2")
    expect gaps() == ["{gap} offline=t2"]
    connect("t2")
    sign_off("t2")
    expect gaps() == ["{gap} offline=t1"]
  })
}

test "a sign-off ends when that register signs in again" {
  with_tills(["t1"], eager, () => {
    _ = issue("t1", [1, 5])
    sign_off("t1")
    expect_last_reply("t1", "REGISTER a-wrong-secret-token t1", "ERR denied")
    connect_as("other", "t1", :pharmacy)
    expect list("CANDIDATES") == ["2 4"]

    connect("t1")
    expect_plainly_offline()
    scenarios.close("t1")
    expect_plainly_offline()
  })
}

test "a BYE frees its place, and a sign-in that finds none doesn't end the sign-off" {
  with_tills(["t1"], eager + ["--max-connections", "1"], () => {
    _ = issue("t1", [1, 5])
    sign_off("t1")
    connect("t2")
    expect_last_reply("t1", "REGISTER the-bakery-secret-token t1", "ERR later")
    expect list("CANDIDATES") == ["2 4"]
  })
}

test "a register can't sign off while it has another connection" {
  with_issued([1, 5], () => {
    expect send("twin", "REGISTER the-bakery-secret-token t1\nSYNC") == "OK\nOK"
    expect_last_reply("twin", "BYE", "ERR later")
    expect_plainly_offline()
    sign_off("t1")
    expect gaps() == ["2 4 unexplained voidable"]
  })
}

test "a register that's in no series gets the same replies to BYE, and isn't listed" {
  with_tills(["t1"], eager, () => {
    _ = issue("t1", [1, 5])
    connect("new")
    expect_last_reply("twin", "REGISTER the-bakery-secret-token new\nBYE", "OK\nERR later")
    sign_off("new")
    expect_plainly_offline()
  })
}

test "a BYE doesn't end a refusal" {
  with_tills(["t1"], eager, () => {
    _ = issue("t1", [1, 5])
    expect_last_reply("t1", "ISSUE 2027-01-07T09:00:00 65-1 3 k3", "ERR bad")
    connect("t1")
    sign_off("t1")
    expect gaps() == ["2 4 unexplained refused=t1"] and list("CANDIDATES") == []
  })
}

test "a BYE changes no status, age or filing" {
  with_issued([1, 5, 9], () => {
    expect submit("FILE 2 3") == "OK filing=1"
    listings = "SERIES\nRANGES\nGAPS\nFILINGS"
    before = ask(listings)
    sign_off("t1")
    expect ask(listings) == before
  })
}

test "a sign-off ends after 24 hours, whatever the server's date says" {
  with_tills(["t1"], eager, () => {
    _ = issue("t1", [1, 5])
    sign_off("t1")
    move_clock(each(0s, 48h))
    wait(24h - 1m, jumps: 10)
    expect list("CANDIDATES") == ["2 4"]
    wait(1m)
    expect_plainly_offline()

    connect("t1")
    sign_off("t1")
    expect list("CANDIDATES") == ["2 4"]
  })
}

test "a sign-off ends when the server restarts" {
  with_tills(["t1"], eager, () => {
    _ = issue("t1", [1, 5])
    sign_off("t1")
    if each(false, true) { power_loss() } else { _ = scenarios.send_sigterm() }
    restart([], eager)
    expect_plainly_offline()

    connect("t1")
    sign_off("t1")
    expect list("CANDIDATES") == ["2 4"]
  })
}

test "a BYE with arguments, or from anyone but a register, signs nothing off" {
  with_tills(["t1"], eager, () => {
    _ = issue("t1", [1, 5])
    expect_last_reply("t1", each("BYE now", "BYE {noon} 65-2"), "ERR bad")
    expect_last_reply("stranger", "BYE", "ERR denied")
    expect send("bia", "SUPPORT the-colleague-secret-token\nBYE") == "OK\nERR unknown"
    expect send("bia", "GAPS").ends_with(" offline=t1")
    expect_plainly_offline()
  })
}

test "a BYE that names a series signs nothing off, and is a refusal there" {
  with_tills(["t1"], eager, () => {
    _ = issue("t1", [1, 5])
    expect_last_reply("t1", "BYE {noon} 65-1", "ERR bad")
    expect gaps() == ["2 4 unexplained refused=t1"] and submit("FILE 2 4") == "ERR unsafe"
    expect list("REGISTERS") == ["t1 offline claimed=5 issued=5"]
  })
}

test "a register isn't signed off while an earlier event is still on its way to the disk" {
  with_issued([1, 5], () => {
    set_disk_fault(:slow(2s))
    expect write_bytes("t1", "{event("ISSUE 4 k4")}\nBYE\n", 10ms).bytes().is_empty()
    expect list("REGISTERS") == ["t1 offline claimed=5 issued=5"]
    wait(30s)
    expect list("CANDIDATES") == ["2 3"]
  })
}

// This runs many times, each with a different fault inside `simulate`.
test "whatever fails, a number that was sent before a BYE isn't proposed" {
  with_tills(["t1"], () => {
    _ = issue("t1", [1, 5])
    _ = simulate(() => send("t1", "{event("ISSUE 4 k4")}\nBYE"))
    move_clock(24h)
    expect not is_proposed(4)
  })
}

test "a BYE behind an event that's turned away signs nothing off" {
  with_issued([1, 5], () => {
    expect_last_reply("t1", "ISSUE noon 65-2 3 k3\nBYE", "ERR bad")
    expect_plainly_offline()
  })
}

test "a register whose BYE races with its next sign-in isn't left signed off" {
  with_issued([1, 5], () => {
    _ = write_bytes("twin", "REGISTER ", 10ms)
    replies = simulate(only: [], () => {
      tasks.all(() => send("t1", "BYE"), () => send("twin", "the-bakery-secret-token t1"))
    })

    expect replies == ("OK", "OK") or replies == ("ERR later", "OK")
    expect_plainly_offline()
  })
}

type Call = signs_in | syncs | says_bye | hangs_up
type Calls = List<(Bool, Call)> where it.size <= 12

test "a register is signed off exactly if its only connection said BYE, and none has come since" (
  calls: Calls,
) {
  with_server(() => {
    var open = Map<Text, Deque<Text>>(), signed_off = Set<Text>()
    for (register, number) in [("t1", 1), ("t2", 2)] {
      connect(register)
      _ = issue(register, [number])
      open.get_or_insert(register, Deque()).push_back(register)
    }

    for i, (is_first, call) in calls {
      register = if is_first { "t1" } else { "t2" }
      edit own = open.get_or_insert(register, Deque())
      match call {
        :signs_in => {
          connect_as("{i}", register)
          own.push_back("{i}")
          signed_off.swap_remove(register)
        }
        :syncs => sync(own.first() else continue)
        :says_bye => {
          connection = own.pop_front() else continue
          expect_last_reply(connection, "BYE", if own.is_empty() { "OK" } else { "ERR later" })
          if own.is_empty() { signed_off.add(register) }
        }
        :hangs_up => scenarios.close(own.pop_front() else continue)
      }

      expect list("REGISTERS").map(line => line.ends_with(" signed-off"))
        == [signed_off.has("t1"), signed_off.has("t2")]
    }
  })
}
