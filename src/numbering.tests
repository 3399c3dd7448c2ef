import ./events { Event, Register, Subject }
import ./policy { Policy }
import ./state { State }

// Records events such as "till reserve 1 5" and "till issue 3", each with a new time and invoice.
// Returns the slips that were found.
fn slips(script: [Str]) -> Text {
  var stored = State {}
  for i, line in script {
    words = line.words().list()
    numbers = words[2..].map(word => Number(word.to_int() else panic("not a number")))
    subject: Subject = match words[1] {
      "reserve" => :range(:reserve, Range { first: numbers[0], last: numbers[1] })
      "void" => :range(:void, Range { first: numbers[0], last: numbers[1] })
      "cancel" => :invoice(:cancel, numbers[0], "old")
      else => :invoice(:issue, numbers[0], "{i}")
    }

    event = Event { at: Moment.from_seconds(i), series: "65-001", subject }
    register = Register { company: "11222333000181", name: words[0] }
    _ = events.record(edit stored, register, event, event.at, Policy {})
  }

  found = stored.alerts.all().values()
  found.map(it => "{it.register} {it.slip.kind.name} {it.slip.from} {it.slip.to}").join(", ")
}

// ## Jumps

expect slips(["a issue 5000", "a issue 5001"]) == ""
expect slips(["a issue 1", "a issue 101"]) == ""
expect slips(["a issue 1", "a issue 102", "a issue 103"]) == "a jump 1 102"
expect slips(["a issue 1", "b issue 500"]) == "b jump 1 500"

// A jump is reported once, though the register both reserves the number and issues it.
expect slips(["a reserve 1 1", "a issue 1", "a reserve 900 900", "a issue 900"]) == "a jump 1 900"

// A register can also jump within its own reservation.
expect slips(["a reserve 1 999", "a issue 1", "a issue 2", "a issue 700"]) == "a jump 2 700"
expect slips(["a reserve 1 999", "a issue 700"]) == "a jump 0 700"

// It doesn't matter if the reservation was made in parts, or if the jump ends just outside it.
expect slips(["a reserve 1 60", "a reserve 61 120", "a issue 1", "a issue 120"]) == "a jump 1 120"
expect slips(["a reserve 1 60", "a reserve 61 120", "a issue 120"]) == "a jump 0 120"
expect slips(["a reserve 1 500", "a issue 1", "a issue 501"]) == "a jump 1 501"
expect slips(["a reserve 1 500", "a issue 1", "a issue 550"]) == "a jump 1 550"

// Its own numbers and unexplained ones add up. If the unexplained ones are enough by themselves,
// the jump is from its last claimed number.
expect slips(["a reserve 1 90", "a issue 180"]) == "a jump 0 180"
expect slips(["a reserve 1 90", "a issue 1", "a issue 190"]) == "a jump 1 190"
expect slips(["a reserve 1 90", "a issue 1", "a issue 191"]) == "a jump 90 191"
expect slips(["a reserve 1 90", "a issue 1", "b issue 185", "a issue 180"]) == "a jump 1 180"

// They don't for a reservation, and unexplained ones below its last claimed number don't count.
expect slips(["a reserve 1 90", "a issue 1", "a reserve 180 190"]) == ""
expect slips(["a reserve 1 90", "a reserve 181 190", "a issue 1", "a issue 180"]) == ""
expect slips(["a reserve 1 101", "a reserve 181 190", "a issue 1", "a issue 150"]) == "a jump 1 150"

// An earlier jump doesn't hide one in the block that the register came back for.
expect slips(["a issue 1", "a issue 900", "a reserve 2 500", "a issue 400"])
  == "a jump 1 900, a jump 1 400"

// A first invoice is traced back only so far, which changes just where the jump is said to begin.
expect slips(["a reserve 1 5", "a reserve 6 20000", "a issue 20000"]) == "a jump 5 20000"

// Passing numbers that are accounted for isn't a jump.
expect slips(["a issue 1", "b reserve 2 999", "a issue 1000"]) == ""
expect slips(["a issue 1", "a void 2 999", "a issue 1000"]) == ""
expect slips(["a reserve 1 500", "a reserve 501 999", "a issue 1"]) == ""

// Going back after a jump is neither a jump nor a restart.
expect slips(["a issue 1", "a issue 900", "a issue 2", "a issue 3"]) == "a jump 1 900"

// ## Restarts

expect slips(["a issue 1", "a issue 2", "a issue 3", "a issue 1", "a issue 2"]) == "a restart 3 1"
expect slips(["a issue 50", "a issue 51", "a issue 1", "a issue 2"]) == "a restart 51 1"
expect slips(["a reserve 1 9", "a issue 1", "a reserve 1 9", "a issue 1"]) == "a restart 9 1"
expect slips(["a reserve 1 9", "a issue 1", "a issue 2", "a issue 1"]) == "a restart 9 1"
expect slips(["a issue 1", "a issue 2", "b issue 1"]) == "b restart 2 1"

// The number that it goes back to may have no invoice. It's recognized at the first that has.
expect slips(["a void 1 1", "a issue 2", "a issue 3", "a issue 1", "a issue 2"]) == "a restart 3 2"
expect slips(["a issue 2", "a issue 3", "a issue 1", "a issue 2", "a issue 3"]) == "a restart 3 2"
expect slips(["a issue 5", "a issue 6", "a reserve 1 9", "a issue 5"]) == "a restart 6 5"

// Late invoices, cancellations of old ones and two registers that collide aren't restarts.
expect slips(["a issue 2", "a issue 1", "a issue 5", "a issue 3"]) == ""
expect slips(["a issue 50", "a issue 51", "a cancel 7"]) == ""
expect slips(["a issue 5", "a issue 6", "b issue 5", "b issue 6"]) == ""
expect slips(["a issue 1", "a issue 900", "a issue 2", "b issue 3", "a issue 3"]) == "a jump 1 900"

// Nor is repeating its last number, even if it was once higher.
expect slips(["a issue 1", "a issue 900", "a issue 2", "a issue 2"]) == "a jump 1 900"
