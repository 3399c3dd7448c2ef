// Staff open, confirm and drop filings, and registers contest them.
import tasks
import time
import server/scenarios { move_clock, power_loss, wait }
import ./helpers {
  Outage, ask, bakery, connect, connect_as, connect_staff, eager, event, expect_last_reply, filings,
  gaps, go_offline, issue, list, noon, pharmacy, receipt, report, request, restart, send, submit,
  sync, with_issued, with_tills,
}

with scenarios

test "a proposed range can be filed, but only once" {
  with_issued([1, 5, 9], () => {
    ranges = list("RANGES")
    expect submit("FILE 2 4") == "OK filing=1"
    expect gaps() == ["2 4 unexplained filing=1", "6 8 unexplained voidable"]
    expect list("CANDIDATES") == ["6 8"]
    for unsafe in ["FILE 4 4", "FILE 6 9", "FILE 10 10"] {
      expect submit(unsafe, :bia) == "ERR unsafe"
    }

    expect submit("FILE 7 7", :bia) == "OK filing=2"
    expect submit("FILE 6 8") == "ERR unsafe"
    expect filings() == ["1 2 4 open opened=ana", "2 7 7 open opened=bia"]
    expect list("RANGES") == ranges
  })
}

test "each series numbers its filings from 1" {
  with_issued([1, 5], () => {
    _ = send("t1", "ISSUE {noon} 55-1 1 a\nISSUE {noon} 55-1 5 b\nSYNC")
    connect_as("other", "t1", :pharmacy)
    _ = issue("other", [1, 5])
    sync("other")
    for series in ["{bakery} 65-1", "{pharmacy} 65-1", "{bakery} 55-1"] {
      expect ask("FILE {series} 2 3\nFILE {series} 4 4") == "OK filing=1\nOK filing=2"
    }
  })
}

test "a range can't be filed until it's overdue, and may then be made of several gaps" {
  with_tills(["t1"], () => {
    _ = report("t1", ["ISSUE 1 a", "RESERVE 4 6", "ISSUE 6 b"])
    move_clock(24h - 1m)
    sync("t1")
    expect submit("FILE 2 5") == "ERR unsafe"
    move_clock(1m)
    expect submit("FILE 2 5") == "OK filing=1"
    expect gaps() == ["2 3 unexplained filing=1", "4 5 pending reserved=t1 filing=1"]
  })
}

test "a range can't be filed while a register holds it back" {
  with_issued([1, 9], () => {
    connect("t2")
    match each(0..3) {
      0 => go_offline("t1", each(Outage.all))
      1 => expect_last_reply("t2", "ISSUE noon 65-1 3 k3", "ERR bad")
      else => expect send("t2", "{event("ISSUE 2 k2")}\nSYNC") == "OK\nOK"
    }

    expect submit("FILE 5 6") == "ERR unsafe" and filings() == []
  })
}

test "a filing may have 10,000 numbers, and a longer jump is explained once all are confirmed" {
  with_issued([1, 25_002], () => {
    expect submit("FILE 2 10002") == "ERR wide" and submit("FILE 1 10001") == "ERR wide"
    expect ask("FILE {bakery} 65-2 2 10002") == "ERR missing"
    expect submit("FILE 2 10001") == "OK filing=1"
    expect submit("FILE 15002 25001") == "OK filing=2"
    expect gaps() == [
      "2 10001 unexplained filing=1",
      "10002 15001 unexplained voidable",
      "15002 25001 unexplained filing=2",
    ]
    expect list("RANGES").size == 3 and list("CANDIDATES") == ["10002 15001"]

    expect submit("FILE 10002 15001") == "OK filing=3"
    for number in 1..=3 {
      expect list("ALERTS") == ["jump t1 1 25002 {noon}"]
      expect submit("CONFIRM {number} {receipt}") == "OK"
    }

    expect list("ALERTS") == ["jump t1 1 25002 {noon} explained"]
  })
}

test "the rest of a gap that a filing cuts is held back as the whole of it would be" {
  with_issued([1, 50], () => {
    expect submit("FILE 20 29") == "OK filing=1"
    expect issue("t1", [2]) == "OK"
    sync("t1")
    expect gaps() == [
      "3 19 unexplained upcoming=t1",
      "20 29 unexplained filing=1",
      "30 49 unexplained upcoming=t1",
    ]
    expect list("CANDIDATES") == [] and submit("FILE 30 49") == "ERR unsafe"
  })
}

test "a register hasn't gone past the start of its block just because a filing cuts that off" {
  with_issued([1, 11], () => {
    expect submit("FILE 5 6") == "OK filing=1"
    _ = report("t1", ["RESERVE 12 12", "RESERVE 2 10", "ISSUE 12 a"])
    sync("t1")
    expect gaps() == [
      "2 4 pending reserved=t1 upcoming=t1",
      "5 6 pending reserved=t1 filing=1",
      "7 10 pending reserved=t1 upcoming=t1",
    ]
  })
}

test "a filing takes the place of any other verdict" {
  with_issued([1, 5], () => {
    expect submit("FILE 2 3") == "OK filing=1"
    connect("t2")
    expect_last_reply("t2", "ISSUE noon 65-1 3 k3", "ERR bad")
    expect gaps() == ["2 3 unexplained filing=1", "4 4 unexplained refused=t2"]
  })
}

test "a register is told when it uses a number that's filed, and the filing is contested" {
  with_issued([1, 9], () => {
    expect submit("FILE 2 8") == "OK filing=1"
    connect("t2")
    expect issue("t2", [5, 5]) == "OK filing\nOK repeat"
    expect filings() == ["1 2 8 open opened=ana contested=t2"]
    expect gaps() == ["2 4 unexplained filing=1", "6 8 unexplained filing=1"]

    expect report("t1", ["CANCEL 2 k2"]) == "OK filing"
    expect filings() == ["1 2 8 open opened=ana contested=t2"]
  })
}

test "an event contests every open filing that it touches, and gets one remark, after any others" {
  with_issued([1, 300], () => {
    for range in ["200 209", "220 229", "210 210", "230 239", "190 199"] {
      expect submit("FILE {range}").starts_with("OK")
    }

    for register in ["t2", "t3"] { connect(register) }
    expect report("t2", ["RESERVE 209 220"]) == "OK jump filing"
    expect report("t3", ["RESERVE 220 220"]) == "OK conflict filing"
    expect filings().map(line => line.ends_with(" contested=t2"))
      == [true, true, true, false, false]
  })
}

test "a VOID, a repeat or a rejected event doesn't contest a filing" {
  with_tills(["t1", "t2"], eager + ["--max-registers", "1"], () => {
    _ = report("t1", ["RESERVE 1 9", "ISSUE 9 a"])
    sync("t1")
    expect submit("FILE 2 8") == "OK filing=1"
    expect report("t1", ["VOID 3 3", "RESERVE 1 9"]) == "OK\nOK repeat"
    expect_last_reply("t2", event("ISSUE 5 b"), "ERR quota")
    expect filings() == ["1 2 8 open opened=ana"]
  })
}

test "a filing stays open if a register voids its numbers, and dropping it leaves them voided" {
  with_issued([1, 9], () => {
    expect submit("FILE 5 6") == "OK filing=1" and report("t1", ["VOID 5 6"]) == "OK"
    sync("t1")
    expect filings() == ["1 5 6 open opened=ana"]
    expect gaps() == ["2 4 unexplained voidable", "7 8 unexplained voidable"]

    expect submit("DROP 1") == "OK"
    expect list("RANGES")
      == ["1 1 issued", "2 4 unexplained", "5 6 voided", "7 8 unexplained", "9 9 issued"]
  })
}

test "an invoice that races with a filing of its number either prevents it or contests it" {
  with_issued([1, 9], () => {
    connect("t2")
    connect_staff("desk")
    replies = simulate(only: [], () => {
      tasks.all(() => issue("t2", [5]), () => send("desk", request("FILE 2 8")))
    })

    if replies == ("OK", "ERR unsafe") {
      expect filings() == []
    } else {
      expect replies == ("OK filing", "OK filing=1")
      expect filings() == ["1 2 8 open opened=ana contested=t2"]
    }
  })
}

test "a dropped filing's numbers are judged as if it had never been opened" {
  with_issued([1, 9], () => {
    expect submit("FILE 2 8") == "OK filing=1"
    connect("t2")
    expect issue("t2", [5]) == "OK filing"
    sync("t2")
    expect submit("DROP 2") == "ERR missing"
    expect submit("DROP 1", :bia) == "OK" and submit("DROP 1") == "OK repeat"
    expect submit("CONFIRM 1 {receipt}") == "ERR closed"
    expect gaps() == ["2 4 unexplained voidable", "6 8 unexplained upcoming=t2"]
    expect submit("FILE 2 4") == "OK filing=2"
    expect issue("t2", [6]) == "OK"
    expect filings()
      == ["1 2 8 dropped opened=ana contested=t2 closed=bia", "2 2 4 open opened=ana"]
  })
}

test "a confirmed filing's numbers are voided, and its protocol is kept" {
  with_issued([1, 5, 9], () => {
    registers = list("REGISTERS")
    expect submit("FILE 2 4") == "OK filing=1"
    expect submit("CONFIRM 1 {receipt}", :bia) == "OK"
    expect list("RANGES")
      == ["1 1 issued", "2 4 voided", "5 5 issued", "6 8 unexplained", "9 9 issued"]
    expect list("REGISTERS") == registers

    expect submit("CONFIRM 1 {receipt}") == "OK repeat"
    expect submit("DROP 1") == "ERR closed" and submit("CONFIRM 1 035270000000002") == "ERR closed"
    expect issue("t1", [3]) == "OK conflict"
    expect filings() == ["1 2 4 confirmed opened=ana closed=bia protocol={receipt}"]
  })
}

test "a filing says when it was opened and closed, by the server's clock" {
  with_issued([1, 5], () => {
    began = Clock.now()
    _ = submit("FILE 2 4")
    wait(1h)
    _ = submit("DROP 1")
    [opened, closed] = list("FILINGS")[0].words().filter_map(it => time.parse(try it.cut('@').1))
      else panic("not two times")
    expect began <= opened < began + 1m and began + 1h <= closed <= Clock.now()
  })
}

test "a filing outlasts the server, and can be confirmed while its register stays away" {
  with_tills(["t1"], eager, () => {
    _ = report("t1", ["RESERVE 1 5"])
    _ = issue("t1", [1, 5, 8])
    sync("t1")
    expect submit("FILE 2 4") == "OK filing=1"

    power_loss()
    restart([], eager)
    expect gaps() == ["2 4 pending reserved=t1 filing=1", "6 7 unexplained offline=t1"]
    expect submit("FILE 6 7") == "ERR unsafe" and submit("CONFIRM 1 {receipt}") == "OK"
    expect list("RANGES").has("2 4 voided") and list("CONFLICTS") == []
  })
}

test "an invoice for a filed number is kept when the filing is confirmed" {
  with_issued([1, 9], () => {
    expect submit("FILE 2 8") == "OK filing=1"
    connect("t2")
    expect issue("t2", [5]) == "OK filing" and submit("CONFIRM 1 {receipt}") == "OK"
    expect list("RANGES")[1..4] == ["2 4 voided", "5 5 issued conflict=void", "6 8 voided"]
    expect list("INVOICES", "5") == ["k5 issued issue=t2@{noon}"]
  })
}

// t1 has reserved 1 to 9 and issued both ends, and the rest are in filing 1.
fn with_filed_reservation(scene: fn()) {
  with_tills(["t1", "t2"], eager, () => {
    _ = report("t1", ["RESERVE 1 9", "ISSUE 1 a", "ISSUE 9 b"])
    sync("t1")
    expect submit("FILE 2 8") == "OK filing=1"
    scene()
  })
}

test "confirming a contested filing leaves every reservation, as a conflict" {
  with_filed_reservation(() => {
    expect report("t2", ["RESERVE 8 8"]) == "OK conflict filing"
    expect submit("CONFIRM 1 {receipt}") == "OK"
    expect list("CONFLICTS") == [
      "2 7 voided reserved=t1 conflict=reservation",
      "8 8 voided reserved=t1,t2 conflict=reservation",
    ]
  })
}

test "confirming an uncontested filing ends every reservation of its numbers" {
  with_filed_reservation(() => {
    expect report("t1", ["VOID 3 3"]) == "OK"
    expect submit("CONFIRM 1 {receipt}") == "OK"
    expect list("RANGES")[1] == "2 8 voided" and list("CONFLICTS") == []
  })
}

test "a refusal neither prevents a confirmation nor is ended by it" {
  with_issued([1, 5], () => {
    expect submit("FILE 2 3") == "OK filing=1"
    expect_last_reply("t1", "ISSUE noon 65-1 3 k3", "ERR bad")
    expect submit("CONFIRM 1 {receipt}") == "OK" and gaps() == ["4 4 unexplained refused=t1"]
  })
}

test "a rejected request leaves the connection open, and no quota prevents a confirmation" {
  with_issued([1, 5], ["--max-ranges", "3"], () => {
    connect_staff("desk")
    for (line, reply) in [
      (request("FILE 4 2"), "ERR bad"),
      ("FILE {bakery} 65-2 2 4", "ERR missing"),
      (request("DROP 1"), "ERR missing"),
      (request("FILE 3 3"), "OK filing=1"),
      (request("CONFIRM 1 03527000000001"), "ERR bad"),
      (request("CONFIRM 2 03527000000001"), "ERR bad"),
      (request("CONFIRM 1 {receipt}"), "OK"),
    ] {
      expect send("desk", line) == reply
    }

    expect list("RANGES").size == 5
    expect_last_reply("t1", request("FILE 2 2"), "ERR unknown")
  })
}

test "a company that a confirmation takes over its quota can still send what adds no range" {
  with_issued([1, 9], ["--max-ranges", "3"], () => {
    expect submit("FILE 4 5") == "OK filing=1" and submit("CONFIRM 1 {receipt}") == "OK"
    expect report("t1", ["ISSUE 10 k10", "VOID 2 3", "ISSUE 20 k20"]) == "OK\nOK\nERR quota"
    expect list("RANGES") == ["1 1 issued", "2 5 voided", "6 8 unexplained", "9 10 issued"]
  })
}

test "of staff who confirm and drop a filing at once, only one closes it" {
  with_issued([1, 5], () => {
    _ = submit("FILE 2 4")
    replies = simulate(only: [], () => {
      tasks.all(() => submit("CONFIRM 1 {receipt}"), () => submit("DROP 1", :bia))
    })

    expect replies == ("OK", "ERR closed") or replies == ("ERR closed", "OK")
    expect list("RANGES")[1] == if replies.0 == "OK" { "2 4 voided" } else { "2 4 unexplained" }
  })
}

test "of staff who file the same number at once, only one succeeds" {
  with_issued([1, 9], () => {
    replies = simulate(only: [], () => {
      tasks.all(() => submit("FILE 2 5"), () => submit("FILE 5 8", :bia))
    })

    expect [replies.0, replies.1].sorted() == ["ERR unsafe", "OK filing=1"]
    expect filings().size == 1
  })
}

// The range isn't a gap before the invoice, and its register is offline from then on.
test "a filing that races with an event doesn't take its register to be online" {
  with_issued([1, 5], () => {
    connect_staff("desk")
    (_, reply) = simulate(only: [], () => {
      tasks.all(() => issue("t1", [9]), () => send("desk", request("FILE 6 8")))
    })

    expect reply == "ERR unsafe"
  })
}

// This runs many times, each with a different fault inside `simulate`.
test "whatever fails, an acknowledged FILE, CONFIRM or DROP is kept, and none is half done" {
  with_issued([1, 9], () => {
    connect_staff("desk")
    requests = ["FILE 2 4", "CONFIRM 1 {receipt}", "FILE 6 8", "DROP 2"]
    replies = simulate(() => send("desk", requests.map(short => request(short)).join("\n")))
    acknowledged = replies.lines().count(reply => reply.starts_with("OK"))

    // If the connection broke, the server may still be working through these requests.
    wait(30s)

    confirmed = "1 2 4 confirmed opened=ana closed=ana protocol={receipt}"
    stages: List<List<Text>> = [
      [],
      ["1 2 4 open opened=ana"],
      [confirmed],
      [confirmed, "2 6 8 open opened=ana"],
      [confirmed, "2 6 8 dropped opened=ana closed=ana"],
    ]

    done = stages.find(filings()) else panic("the filings are at no stage")
    expect done >= acknowledged and list("RANGES").has("2 4 voided") == (done >= 2)
  })
}
