// A register jumps ahead, or starts its numbering over.
import server/scenarios
import ./helpers {
  connect, eager, gaps_once_synced, issue, list, noon, report, send, submit, with_tills,
}

with scenarios

test "a jump is reported, and is explained if an offline register had the numbers in between" {
  with_tills(["till"], () => {
    expect report("till", ["ISSUE 1 a", "ISSUE 500 b"]) == "OK\nOK jump"
    expect list("ALERTS") == ["jump till 1 500 {noon}"]

    connect("kiosk")
    expect report("kiosk", ["RESERVE 2 499"]) == "OK"
    expect list("ALERTS") == ["jump till 1 500 {noon} explained"]
  })
}

test "voiding the last number that a jump skipped doesn't explain the rest" {
  with_tills(["till"], () => {
    expect report("till", ["ISSUE 1 a", "ISSUE 5000 b", "VOID 4999 4999"]) == "OK\nOK jump\nOK"
    expect list("ALERTS") == ["jump till 1 5000 {noon}"]
  })
}

test "a jump may be over some reserved numbers and some unexplained ones" {
  with_tills(["t1"], () => {
    expect report("t1", ["RESERVE 1 90", "ISSUE 1 a", "ISSUE 180 b"]) == "OK\nOK\nOK jump"
    expect list("ALERTS") == ["jump t1 1 180 {noon}"]
    for void in ["VOID 179 179", "VOID 91 178"] {
      expect report("t1", [void]) == "OK" and list("ALERTS") == ["jump t1 1 180 {noon}"]
    }

    expect report("t1", ["VOID 2 90"]) == "OK"
    expect list("ALERTS") == ["jump t1 1 180 {noon} explained"]
  })
}

test "reserved and unexplained numbers have to add up to a hundred" {
  with_tills(["t1"], () => {
    _ = report("t1", ["RESERVE 1 90", "ISSUE 1 a"])
    (number, reply) = each((102, "OK jump"), (101, "OK"))
    expect issue("t1", [number]) == reply
  })
}

test "the operator can choose how many skipped numbers make a jump" {
  with_tills(["t1"], eager + ["--min-jump", "5"], () => {
    expect issue("t1", [1, 6, 12]) == "OK\nOK\nOK jump"
    expect list("ALERTS") == ["jump t1 6 12 {noon}"]
  })
}

test "a register that starts over is told from one that sends its events again" {
  with_tills(["till"], () => {
    backlog = ["RESERVE 1 5", "ISSUE 1 a", "ISSUE 2 b"]
    expect report("till", backlog) == "OK\nOK\nOK"
    expect report("till", backlog) == "OK repeat\nOK repeat\nOK repeat"
    expect list("ALERTS") == [] and list("CONFLICTS") == []

    later = "2027-01-08T09:00:00.000Z"
    expect send("till", "RESERVE {later} 65-1 1 5") == "OK conflict restart"
    expect list("ALERTS") == ["restart till 5 1 {later}"]
  })
}

test "a duplicate inside a block isn't a restart, and what's skipped after it can be filed" {
  with_tills(["t1", "t2"], eager, () => {
    _ = report("t1", ["RESERVE 1 100", "ISSUE 1 k1", "ISSUE 2 k2"])
    expect report("t1", ["ISSUE 2 again"]) == "OK conflict"
    _ = issue("t1", [3, 6])
    expect list("ALERTS") == []
    expect gaps_once_synced()
      == ["4 5 pending reserved=t1 voidable", "7 100 pending reserved=t1 upcoming=t1"]
    expect submit("FILE 4 5") == "OK filing=1"
  })
}

test "going back to the start of a block is a restart, from the block's end" {
  with_tills(["t1", "t2"], eager, () => {
    _ = report("t1", ["RESERVE 1 100", "ISSUE 1 k1", "ISSUE 2 k2", "ISSUE 3 k3"])
    expect report("t1", ["ISSUE 1 a", "ISSUE 2 b"]) == "OK conflict restart\nOK conflict"
    expect list("ALERTS") == ["restart t1 100 1 {noon}"]
  })
}

test "reusing a number above the last invoice is a restart, from the highest invoice" {
  with_tills(["t1", "t2"], eager, () => {
    _ = report("t1", ["RESERVE 1 100"])
    _ = issue("t1", [1, 3, 4, 2])
    expect report("t1", ["ISSUE 3 again"]) == "OK conflict restart"
    expect list("ALERTS") == ["restart t1 4 3 {noon}"]
    expect gaps_once_synced() == ["5 100 pending reserved=t1 upcoming=t1"]
    expect list("REGISTERS") == ["t1 online claimed=3 issued=3"]
  })
}

test "counting on into another register's number, between two blocks, isn't a restart" {
  with_tills(["t1", "t2"], eager, () => {
    _ = report("t1", ["RESERVE 1 2", "RESERVE 5 6"])
    _ = report("t2", ["ISSUE 3 theirs"])
    expect issue("t1", [1, 2, 3]) == "OK\nOK\nOK conflict" and list("ALERTS") == []
  })
}
