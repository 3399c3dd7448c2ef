// When a register is online, offline or retired.
import server/scenarios
import ./helpers {
  Outage, ask, bakery, connect_as, event, go_offline, list, report, send, sync, with_tills,
}

with scenarios

test "a register is online from a SYNC until its next event" {
  with_tills(["till"], () => {
    _ = report("till", ["RESERVE 1 5"])
    expect list("REGISTERS") == ["till offline claimed=5"]
    expect send("till", "SYNC") == "OK"
    expect list("REGISTERS") == ["till online claimed=5"]
    _ = report("till", ["ISSUE 1 a"])
    expect list("REGISTERS") == ["till offline claimed=5 issued=1"]
  })
}

test "a register is offline as soon as it may have something that the server hasn't heard" {
  with_tills(["till"], () => {
    expect send("till", "{event("RESERVE 1 5")}\nSYNC") == "OK\nOK"
    go_offline("till", each(Outage.all))
    expect list("REGISTERS") == ["till offline claimed=5"]
  })
}

test "a register with two connections is online only while both have synced" {
  with_tills(["till"], () => {
    connect_as("twin", "till")
    expect send("till", "{event("RESERVE 1 5")}\nSYNC") == "OK\nOK"
    sync("twin")
    expect list("REGISTERS") == ["till online claimed=5"]
    expect report("twin", ["ISSUE 1 a"]) == "OK"
    sync("till")
    expect list("REGISTERS") == ["till offline claimed=5 issued=1"]
  })
}

test "a retired register is back in use once it takes another number" {
  with_tills(["till"], () => {
    _ = report("till", ["RESERVE 1 5"])
    expect ask("RETIRE {bakery} 65-1 kiosk\nRETIRE {bakery} 65-1 till") == "ERR missing\nOK"
    expect list("REGISTERS") == ["till offline claimed=5 retired"]
    _ = report("till", ["ISSUE 1 a"])
    expect list("REGISTERS") == ["till offline claimed=5 issued=1"]
  })
}
