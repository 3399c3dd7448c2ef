// When a gap is overdue, and which registers hold it back from being proposed for voiding.
import tasks
import server/scenarios { move_clock, wait }
import ./helpers {
  Outage, ask, bakery, connect, connect_as, eager, event, gaps, gaps_once_synced, go_offline, issue,
  list, pharmacy, report, restart, send, submit, sync, with_tills,
}

with scenarios

test "a gap is overdue after a day, and neighboring gaps are proposed as one range" {
  with_tills(["till"], () => {
    _ = report("till", ["ISSUE 1 a", "RESERVE 4 6", "ISSUE 6 b", "CANCEL 6 b", "ISSUE 8 c"])
    move_clock(24h - 1m)
    sync("till")
    expect gaps() == [] and list("CANDIDATES") == []

    move_clock(1m)
    expect gaps() == [
      "2 3 unexplained voidable",
      "4 5 pending reserved=till voidable",
      "7 7 unexplained voidable",
    ]
    expect list("CANDIDATES") == ["2 5", "7 7"]

    expect report("till", ["VOID 2 5"]) == "OK"
    sync("till")
    expect list("CANDIDATES") == ["7 7"]
  })
}

test "the operator can choose when a gap is overdue, and a reservation starts that time again" {
  with_tills(["t1", "t2"], ["--overdue-after", "30s"], () => {
    _ = issue("t1", [1, 9])
    wait(20s)
    _ = report("t2", ["RESERVE 4 6", "ISSUE 6 k6"])
    expect gaps_once_synced() == []

    wait(15s)
    expect gaps_once_synced() == ["2 3 unexplained voidable", "7 8 unexplained upcoming=t2"]
    expect submit("FILE 2 5") == "ERR unsafe"

    wait(20s)
    for register in ["t1", "t2"] { sync(register) }
    expect list("CANDIDATES") == ["2 5"]
  })
}

test "a register's own clock doesn't make a gap overdue, or keep it from being so" {
  with_tills(["till"], () => {
    at = each("1970-01-01T00:00:00Z", "9999-12-31T23:59:59Z")
    expect send("till", "ISSUE {at} 65-1 1 a\nISSUE {at} 65-1 3 b\nSYNC") == "OK\nOK\nOK"
    expect list("CANDIDATES") == []
    move_clock(24h)
    expect list("CANDIDATES") == ["2 2"]
  })
}

test "an offline register's reservation is never proposed, even if the register is retired" {
  with_tills(["till"], () => {
    _ = report("till", ["RESERVE 1 3", "ISSUE 3 a"])
    sync("till")
    move_clock(24h)
    expect list("CANDIDATES") == ["1 2"]

    go_offline("till", each(Outage.all))
    expect list("CANDIDATES") == []
    expect ask("RETIRE {bakery} 65-1 till") == "OK"
    expect list("CANDIDATES") == []
    expect gaps() == ["1 2 pending reserved=till offline=till"]
  })
}

test "numbers that a register issued while it was offline aren't proposed before it reports them" {
  with_tills(["till", "kiosk"], () => {
    _ = report("kiosk", ["ISSUE 1 a"])
    scenarios.close("kiosk")
    _ = report("till", ["ISSUE 2 b", "ISSUE 7 e"])
    move_clock(72h)
    sync("till")
    expect gaps() == ["3 6 unexplained offline=kiosk"] and list("CANDIDATES") == []

    connect("kiosk")
    _ = report("kiosk", ["ISSUE 3 c"])
    expect list("CANDIDATES") == []
    _ = report("kiosk", ["ISSUE 6 d"])
    sync("kiosk")
    expect list("CANDIDATES") == ["4 5"]
  })
}

test "a report that races with a backlog proposes nothing that's in the backlog" {
  with_tills(["till"], () => {
    _ = report("till", ["ISSUE 1 a", "ISSUE 5 b"])
    move_clock(24h)
    (_, proposed) = simulate(
      only: [],
      () => tasks.all(
        () => send("till", "{event("ISSUE 2 c")}\n{event("ISSUE 4 d")}\nSYNC"),
        () => list("CANDIDATES"),
      ),
    )
    expect proposed == [] or proposed == ["3 3"]
    expect list("CANDIDATES") == ["3 3"]
  })
}

test "a retired register doesn't hold back other gaps" {
  with_tills(["till", "kiosk"], () => {
    _ = report("kiosk", ["ISSUE 1 a"])
    _ = report("till", ["ISSUE 4 b"])
    move_clock(24h)
    sync("till")
    expect list("CANDIDATES") == []
    expect ask("RETIRE {bakery} 65-1 kiosk") == "OK"
    expect list("CANDIDATES") == ["2 3"]
  })
}

test "numbers that an online register is about to use aren't proposed" {
  with_tills(["till", "kiosk"], () => {
    _ = report("till", ["ISSUE 1 a"])
    _ = report("kiosk", ["RESERVE 10 19", "ISSUE 10 b"])
    move_clock(24h)
    for register in ["till", "kiosk"] { sync(register) }
    expect gaps()
      == ["2 9 unexplained upcoming=till", "11 19 pending reserved=kiosk upcoming=kiosk"]
    expect list("CANDIDATES") == []
  })
}

test "a register's next numbers aren't proposed after it voids or cancels the first of them" {
  with_tills(["t1", "t2"], eager, () => {
    _ = issue("t1", [1, 2])
    _ = issue("t2", [1001])
    _ = report("t1", ["VOID 3 3", "CANCEL 4 k4"])
    expect gaps_once_synced() == ["5 1000 unexplained upcoming=t1"] and list("CANDIDATES") == []
    expect ask("RETIRE {bakery} 65-1 t1") == "OK"
    expect list("CANDIDATES") == ["5 1000"]
  })
}

test "a register's next numbers aren't proposed after it sends a late invoice" {
  with_tills(["t1", "t2"], eager, () => {
    _ = issue("t1", [1, 2, 4, 5, 7])
    _ = issue("t2", [1001])
    _ = issue("t1", [3])
    expect gaps_once_synced() == ["6 6 unexplained voidable", "8 1000 unexplained upcoming=t1"]
    expect list("CANDIDATES") == ["6 6"]
  })
}

test "the numbers after a register's block aren't proposed after it sends a late invoice" {
  with_tills(["t1", "t2"], eager, () => {
    _ = report("t1", ["ISSUE 1 k1", "ISSUE 3 k3", "RESERVE 4 10", "ISSUE 4 k4"])
    _ = issue("t2", [1000])
    _ = issue("t1", [2])
    held_back: List<Text> = [
      "5 10 pending reserved=t1 upcoming=t1",
      "11 999 unexplained upcoming=t1",
    ]
    expect gaps_once_synced() == held_back and submit("FILE 11 999") == "ERR unsafe"

    restart(["t1", "t2"], eager)
    expect gaps_once_synced() == held_back and submit("FILE 11 999") == "ERR unsafe"
    _ = report("t1", ["VOID 5 10"])
    expect gaps_once_synced() == ["11 999 unexplained upcoming=t1"]
    expect submit("RETIRE t1") == "OK" and gaps() == ["11 999 unexplained voidable"]
  })
}

test "the numbers after a register's block aren't proposed once it's back from a jump" {
  with_tills(["t1", "t2"], eager, () => {
    _ = report("t1", ["RESERVE 1 3", "ISSUE 1 k1", "ISSUE 5000 k5000"])
    expect gaps_once_synced() == ["2 3 pending reserved=t1 voidable", "4 4999 unexplained voidable"]
    _ = issue("t1", [2])
    expect gaps_once_synced()
      == ["3 3 pending reserved=t1 upcoming=t1", "4 4999 unexplained upcoming=t1"]

    _ = issue("t1", [3])
    expect gaps_once_synced() == ["4 4999 unexplained upcoming=t1"]
    expect submit("FILE 4 4999") == "ERR unsafe"
    expect list("REGISTERS") == ["t1 online claimed=5000 issued=3"]

    _ = issue("t1", [5001])
    expect gaps_once_synced() == ["4 4999 unexplained voidable"]
  })
}

test "it doesn't matter to a block's gaps if a cancellation comes before its invoice" {
  with_tills(["t1", "t2"], eager, () => {
    _ = report("t1", ["RESERVE 1 100"])
    _ = issue("t2", [1000])
    (first, second) = each(("ISSUE 2 k2", "CANCEL 2 k2"), ("CANCEL 2 k2", "ISSUE 2 k2"))
    _ = report("t1", ["ISSUE 1 k1", first, second, "ISSUE 3 k3", "ISSUE 6 k6"])
    expect gaps_once_synced() == [
      "4 5 pending reserved=t1 voidable",
      "7 100 pending reserved=t1 upcoming=t1",
      "101 999 unexplained upcoming=t1",
    ]
  })
}

test "a block that a register reserves on coming back from a jump isn't proposed" {
  with_tills(["till"], () => {
    _ = report("till", ["ISSUE 1 a", "ISSUE 900 b", "RESERVE 2 50"])
    move_clock(24h)
    sync("till")
    expect gaps()
      == ["2 50 pending reserved=till upcoming=till", "51 899 unexplained upcoming=till"]
  })
}

test "a block that a register has gone back for isn't proposed when it reserves another" {
  with_tills(["till"], () => {
    _ = report("till", ["ISSUE 1 a", "ISSUE 900 b", "RESERVE 2 50"])
    move_clock(1m)
    _ = report("till", [each("RESERVE 51 100", "RESERVE 901 950")])
    move_clock(24h)
    sync("till")
    expect gaps()[0] == "2 50 pending reserved=till upcoming=till"
  })
}

test "a register only holds back its own company's series, and only answers for its own name" {
  with_tills(["till"], () => {
    _ = report("till", ["ISSUE 1 a", "ISSUE 3 b"])
    connect_as("other", "till", :pharmacy)
    _ = report("other", ["ISSUE 4 c", "ISSUE 6 d"])
    move_clock(24h)
    sync("other")
    expect ask("CANDIDATES") == "OK 1\n{pharmacy} 65-001 5 5"
  })
}
