// A rejected line holds back its series, until its register catches up or is retired.
import server/scenarios { move_clock, power_loss, write_bytes }
import ./helpers {
  Till, ask, bakery, connect, eager, event, expect_last_reply, gaps, is_proposed, issue, list, noon,
  report, restart, send, submit, sync, with_issued, with_tills,
}

with scenarios

test "a number isn't proposed if a new register's invoice for it was refused" {
  (flag, limit) = each(("--max-registers", "1"), ("--max-ranges", "3"))
  with_tills(["till", "kiosk"], [flag, limit], () => {
    _ = report("till", ["ISSUE 1 a", "ISSUE 5 b"])
    expect_last_reply("kiosk", event("ISSUE 3 c"), "ERR quota")
    move_clock(24h)
    sync("till")
    expect list("CANDIDATES") == []
  })
}

test "a refusal is kept through a power failure, until support staff retire the register" {
  one_register: List<Text> = ["--max-registers", "1"]
  with_tills(["till", "kiosk"], one_register, () => {
    _ = report("till", ["ISSUE 1 a", "ISSUE 5 b"])
    expect_last_reply("kiosk", event("ISSUE 3 c"), "ERR quota")

    power_loss()
    restart(["till"], one_register)
    move_clock(24h)
    sync("till")
    expect gaps() == ["2 4 unexplained refused=kiosk"]
    expect ask("RETIRE {bakery} 65-1 kiosk") == "OK"
    expect list("CANDIDATES") == ["2 4"]
  })
}

test "an invoice with a malformed time holds back its series until it's sent properly" {
  with_tills(["t1", "t2"], eager, () => {
    _ = issue("t1", [1, 5])
    expect_last_reply("t2", "ISSUE 2027-01-07T09:00:00 65-1 3 k3", "ERR bad")
    sync("t1")
    expect gaps() == ["2 4 unexplained refused=t2"] and list("CANDIDATES") == []

    power_loss()
    restart(["t1"], eager)
    sync("t1")
    expect gaps() == ["2 4 unexplained refused=t2"] and list("CANDIDATES") == []

    connect("t2")
    expect issue("t2", [3]) == "OK"
    sync("t2")
    expect gaps() == ["2 2 unexplained voidable", "4 4 unexplained upcoming=t2"]
    expect list("CANDIDATES") == ["2 2"]
  })
}

test "any rejected line that names a series holds it back, until the invoice is sent properly" {
  with_issued([1, 5], () => {
    (line, reply) = each(
      (concat(["ISSUE 2027-01-07 12:00:00Z 65-1 3 k3"]), "ERR bad"),
      (concat(["ISSUE 65-1 3 k3"]), "ERR bad"),
      (concat(["SYNC {noon} 65-1"]), "ERR bad"),
      (concat(["issue 2027-01-07T12:00:00Z 65-1 3 k3"]), "ERR unknown"),
      (concat([event("ISSUE 3 k"), [0xe9]]), "ERR unknown"),
      (concat([event("ISSUE 3 k"), [0xff]]), "ERR unknown"),
      (concat([event("SELL 3 k3")]), "ERR unknown"),
    )
    expect_last_reply("t1", line, reply)
    connect("t1")
    sync("t1")
    expect gaps() == ["2 4 unexplained refused=t1"] and submit("FILE 2 4") == "ERR unsafe"

    expect issue("t1", [3]) == "OK"
    sync("t1")
    expect list("CANDIDATES") == ["2 2"]
  })
}

test "a rejected line holds nothing back if it's too long, or is for another series or none" {
  with_tills(["t1", "t2"], eager, () => {
    _ = issue("t1", [1, 5])
    (line, reply) = each(
      (concat(["ISSUE noon 65-2 3 k3"]), "ERR bad"),
      (concat(["ISSUE {noon} 65 3 k3"]), "ERR bad"),
      (concat(["ISSUE 65-1 65-2 3 k3"]), "ERR bad"),
      (concat([event("ISSUE 3 k3").pad_end(1_025)]), "ERR bad"),
      (concat(["HELLO"]), "ERR unknown"),
    )
    expect write_bytes("t2", concat([line, "\n"]), 10s).bytes().utf8_lossy() == "{reply}\n"
    sync("t1")
    expect list("CANDIDATES") == ["2 4"]
  })
}

test "a gap names one refused register at a time, until each is retired or sends a new event" {
  with_issued([1, 5], () => {
    for register in ["t3", "t2"] {
      connect(register)
      expect_last_reply(register, "ISSUE noon 65-1 3 k", "ERR bad")
    }

    expect gaps() == ["2 4 unexplained refused=t2"]
    expect list("REGISTERS") == ["t1 online claimed=5 issued=5"]
    expect submit("RETIRE t2") == "OK" and submit("RETIRE t2") == "ERR missing"
    expect gaps() == ["2 4 unexplained refused=t3"]

    connect("t3")
    expect report("t3", ["VOID 9 9"]) == "OK"
    sync("t3")
    expect gaps() == ["2 4 unexplained voidable", "6 8 unexplained upcoming=t1"]
  })
}

test "a retired register counts toward the quota, and one that only voids or cancels doesn't" {
  with_tills(["t1", "t2"], eager + ["--max-registers", "1"], () => {
    _ = issue("t1", [1, 5])
    sync("t1")
    expect submit("RETIRE t1") == "OK"
    expect report("t2", ["VOID 2 2", "CANCEL 1 k1"]) == "OK\nOK"
    expect_last_reply("t2", event("ISSUE 6 k6"), "ERR quota")
    expect gaps() == ["3 4 unexplained refused=t2"]
    expect list("REGISTERS") == ["t1 online claimed=5 issued=5 retired"]
  })
}

test "whatever fails, a register that was told ERR bad has its refusal on record" {
  with_tills(["t1", "t2"], () => {
    _ = issue("t1", [1, 5])
    reply = simulate(() => send("t2", "ISSUE noon 65-1 3 k3"))
    move_clock(24h)
    expect reply != "ERR bad" or gaps() == ["2 4 unexplained refused=t2"]
  })
}

type Small = Int where 1 <= it <= 9
type RegisterQuota = Int where 1 <= it <= 3
type RangeQuota = Int where 3 <= it <= 8
type Deed = issue | cancel | reserve | void
type Turns = List<(Till, Deed, Small)> where it.size <= 10

// A register whose event is refused stays offline, and the others sync after each of theirs.
test "nothing that the server was told is in use is proposed, whatever it answered" (
  turns: Turns,
  registers: RegisterQuota,
  ranges: RangeQuota,
) {
  quotas: List<Text> = ["--max-registers", "{registers}", "--max-ranges", "{ranges}"]
  with_tills(["till"], eager + quotas, () => {
    expect report("till", ["ISSUE 1 a", "ISSUE 10 b"]) == "OK\nOK"
    sync("till")

    for who in Till.all { connect(who.name) }
    var unsent = Map<Till, Text>(), in_use = List<Int>()
    for (who, deed, number) in turns {
      if unsent.has(who) { continue }
      short = "{deed.name.upper_ascii()} {number} {number}"
      is_saved = report(who.name, [short]).starts_with("OK")
      if is_saved { sync(who.name) } else { unsent.put(who, short) }
      if deed is not :reserve or not is_saved { in_use.push(number) }
      for used in in_use { expect not is_proposed(used) }
    }

    // Once there's room, and every register has caught up, only the usual rules hold a gap back.
    restart(Till.all.map(who => who.name) + ["till"], eager)
    for who, short in unsent { expect report(who.name, [short]).starts_with("OK") }
    for who in Till.all { sync(who.name) }
    sync("till")
    expect gaps().all(line => line.ends_with(" voidable") or line.contains(" upcoming="))
  })
}

// What may be wrong with an event whose line still names its series.
table Flaw        | reply: Str {
  time            | "ERR bad"
  split_time      | "ERR bad"
  no_time         | "ERR bad"
  number          | "ERR bad"
  last_word       | "ERR bad"
  extra_word      | "ERR bad"
  one_word_short  | "ERR bad"
  two_words_short | "ERR bad"
  lowercase       | "ERR unknown"
  no_command      | "ERR unknown"
  not_text        | "ERR unknown"
}

fn flawed_event(deed: Deed, number: Int, flaw: Flaw) -> List<u8> {
  command = deed.name.upper_ascii()
  line = match flaw {
    :time => "{command} noon 65-1 {number} {number}"
    :split_time => "{command} {noon.replace("T", " ")} 65-1 {number} {number}"
    :no_time => "{command} 65-1 {number} {number}"
    :number => event("{command} #{number} {number}")
    :last_word => event("{command} {number} {number}!")
    :extra_word => event("{command} {number} {number} x")
    :one_word_short => event("{command} {number}")
    :two_words_short => event(command)
    :lowercase => event("{deed.name} {number} {number}")
    :no_command => "{noon} 65-1 {number} {number}"
    :not_text => return concat([event("{command} {number} {number}"), [0xe9]])
  }

  line.into_bytes()
}

type Attempts = List<(Till, Deed, Flaw?)> where it.size <= 8

// Each register comes back and syncs even after an error, so being offline protects nothing.
test "a gap is proposed exactly when no register has a malformed event outstanding" (
  attempts: Attempts,
) {
  with_tills(["till"], eager, () => {
    _ = issue("till", [1, 3])
    sync("till")

    for who in Till.all { connect(who.name) }
    var outstanding = Set<Till>()
    for i, (who, deed, flaw) in attempts {
      number = 10 + i
      if flaw is some(kind) {
        expect_last_reply(who.name, flawed_event(deed, number, kind), kind.reply)
        outstanding.add(who)
        connect(who.name)
      } else {
        expect report(who.name, ["{deed.name.upper_ascii()} {number} {number}"]) == "OK"
        outstanding.swap_remove(who)
      }

      sync(who.name)
      expect if outstanding.is_empty() { is_proposed(2) } else { list("CANDIDATES") == [] }
    }
  })
}
