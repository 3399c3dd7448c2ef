// Events are saved, flagged if they conflict, and kept whatever fails.
import tasks
import server/scenarios { power_loss, set_disk_fault }
import ./helpers {
  connect, connect_as, eager, event, expect_last_reply, list, noon, report, restart, send,
  with_tills,
}

with scenarios

test "different invoices for one number are both kept and flagged" {
  with_tills(["till", "kiosk"], () => {
    expect report("till", ["ISSUE 7 a"]) == "OK"
    expect report("kiosk", ["ISSUE 7 b", "CANCEL 7 b"]) == "OK conflict\nOK conflict"
    expect list("CONFLICTS") == ["7 7 issued conflict=duplicate"]
    expect list("INVOICES", "7")
      == ["a issued issue=till@{noon}", "b canceled issue=kiosk@{noon} cancel=kiosk@{noon}"]
  })
}

test "when registers claim one number at once, every invoice is kept and only the first is clean" {
  registers: List<Text> = ["a", "b", "c"]
  with_tills(registers, () => {
    replies = simulate(only: [], () => tasks.map(registers, it => report(it, ["ISSUE 7 {it}"])))
    expect replies.sorted() == ["OK", "OK conflict", "OK conflict"]
    expect list("INVOICES", "7") == registers.map(it => "{it} issued issue={it}@{noon}")
    expect list("CONFLICTS") == ["7 7 issued conflict=duplicate"]
  })
}

test "one invoice is no conflict, from two registers, with another time or under two numbers" {
  with_tills(["t1", "t2"], eager, () => {
    expect send("t1", "ISSUE 2027-01-07T09:00:00-03:00 65-1 7 a") == "OK"
    expect send("t2", "ISSUE 2027-01-07T09:05:00-03:00 65-1 7 a") == "OK"
    expect send("t1", "ISSUE 2027-01-08T09:00:00-03:00 65-1 7 a") == "OK repeat"
    expect report("t1", ["ISSUE 8 a"]) == "OK"
    expect list("RANGES") == ["7 8 issued"] and list("CONFLICTS") == []
    expect list("INVOICES", "7")
      == ["a issued issue=t1@2027-01-07T12:00:00.000Z issue=t2@2027-01-07T12:05:00.000Z"]
    expect list("INVOICES", "9") == []
  })
}

test "reservations and voids that collide with other claims are flagged" {
  with_tills(["till", "kiosk"], () => {
    expect report("till", ["RESERVE 1 10", "ISSUE 1 a"]) == "OK\nOK"
    expect report("kiosk", ["VOID 1 1", "ISSUE 3 b", "RESERVE 9 12"])
      == "OK conflict\nOK conflict\nOK conflict"
    expect list("CONFLICTS") == [
      "1 1 issued conflict=void",
      "3 3 issued reserved=till conflict=reservation",
      "9 10 pending reserved=kiosk,till conflict=reservation",
    ]
  })
}

test "an invoice stays canceled if its cancellation arrives first" {
  with_tills(["till", "office"], () => {
    expect report("office", ["CANCEL 7 a"]) == "OK"
    expect report("till", ["ISSUE 7 a"]) == "OK"
    expect list("INVOICES", "7") == ["a canceled cancel=office@{noon} issue=till@{noon}"]
  })
}

test "a bad event closes the connection, and only the events before it are recorded" {
  with_tills(["till"], () => {
    bad = event(each("ISSUE 0 b", "ISSUE 1000000000 b", "ISSUE 2", "ISSUE 2 b,c", "VOID 3 2"))
    lines = [event("ISSUE 1 a"), bad, event("ISSUE 3 c")]
    expect_last_reply("till", lines.join("\n"), "OK\nERR bad")

    connect("till")
    expect report("till", ["ISSUE 1 a", "ISSUE 3 c"]) == "OK repeat\nOK"
  })
}

test "a line that's too long closes the connection, even behind an event that's recorded" {
  with_tills(["till"], () => {
    padded = event("ISSUE 2 b").pad_end(1_025)
    expect_last_reply("till", "{event("ISSUE 1 a")}\n{padded}", "OK\nERR bad")
    expect list("RANGES") == ["1 1 issued"]
  })
}

test "an event over the quota is refused, and is accepted once the operator raises it" {
  with_tills(["till"], ["--max-ranges", "2"], () => {
    lines = [event("ISSUE 1 a"), event("ISSUE 3 b"), event("ISSUE 2 c")]
    expect_last_reply("till", lines.join("\n"), "OK\nERR quota")
    expect list("RANGES") == ["1 1 issued"] and list("INVOICES", "3") == []

    restart([], ["--max-ranges", "3"])
    connect("till")
    expect send("till", lines.join("\n")) == "OK repeat\nOK\nOK"
  })
}

test "an acknowledged event survives a power failure" {
  with_tills(["till"], () => {
    expect report("till", ["ISSUE 1 a"]) == "OK"

    power_loss()
    restart(["till"])
    expect report("till", ["ISSUE 1 a"]) == "OK repeat"
  })
}

test "every kind of event is still a repeat after a restart, whatever its time" {
  with_tills(["till"], () => {
    at = each("2027-01-07T09:00:00.123456789-03:00", "0001-01-01T00:00:00Z", "9999-12-31T23:59:59Z")
    lines = "RESERVE {at} 65-1 1 5\nISSUE {at} 65-1 1 a\nCANCEL {at} 65-1 1 a\nVOID {at} 65-1 2 3"
    expect send("till", lines) == "OK\nOK\nOK\nOK"

    power_loss()
    restart(["till"])
    expect send("till", lines) == "OK repeat\nOK repeat\nOK repeat\nOK repeat"
    expect list("RANGES") == ["1 1 canceled", "2 3 voided", "4 5 pending reserved=till"]
  })
}

test "an event that can't be saved isn't acknowledged" {
  with_tills(["till"], () => {
    set_disk_fault(:full)
    expect_last_reply("till", event("ISSUE 1 a"), "ERR down")

    set_disk_fault(:ok)
    connect("till")
    expect report("till", ["ISSUE 1 a"]) == "OK"
  })
}

// This runs many times, each with a different fault inside `simulate`: a crash, a power loss, a
// full disk or a failed sync, at each write and sync in turn.
test "whatever fails, acknowledged events are kept, and sending the backlog again completes it" {
  with_tills(["till"], () => {
    backlog = ["RESERVE 1 300", "ISSUE 1 a", "ISSUE 1 b", "ISSUE 3 c", "CANCEL 3 c"]
    replies = simulate(() => report("till", backlog))
    acknowledged = replies.lines().count(reply => reply.starts_with("OK"))

    connect_as("again", "till")
    repeats = report("again", backlog).lines().map(reply => reply == "OK repeat")
    expect repeats.size == backlog.size and repeats[..acknowledged].all(is_repeat => is_repeat)
    expect list("RANGES") == [
      "1 1 issued conflict=duplicate",
      "2 2 pending reserved=till",
      "3 3 canceled",
      "4 300 pending reserved=till",
    ]
  })
}
