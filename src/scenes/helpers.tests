// What the scenes share. A scene runs the real main on a simulated network, disk and clock.
import server/scenarios { power_loss, start, wait, write_bytes }
import /src/main as program

pub const bakery = "11222333000181"
pub const pharmacy = "12ABC34501DE35"
pub const noon = "2027-01-07T12:00:00.000Z"
pub const receipt = "035270000000001"  // This is a protocol from the tax authority.

pub const tokens = """
  {bakery} 1 the-bakery-secret-token
  {pharmacy} 1 the-pharmacy-secret-token
  ana 2 the-support-secret-token
  bia 2 the-colleague-secret-token
  """

pub const arguments: List<Text> = [
  "--listen", "127.0.0.1:8090", "--tokens", "tokens", "--data", "data",
]

// With these flags, a gap is overdue at once.
pub const eager: List<Text> = ["--overdue-after", "0s"]

pub type Till = ann | bob | cyd

// ## Starting a server

pub fn with_server(flags: [Text] = [], scene: fn()) {
  files = [("tokens", tokens.bytes)]
  scenarios.run(program.main, settings: arguments + flags, files: files, scene)
}

// Starts a server, and signs in these registers.
pub fn with_tills(registers: [Str], flags: [Text] = [], scene: fn()) {
  with_server(flags, () => {
    for register in registers { connect(register) }
    scene()
  })
}

// Starts an eager server, and has t1 issue these numbers and sync.
pub fn with_issued(numbers: [Int], flags: [Text] = [], scene: fn()) {
  with_tills(["t1"], eager + flags, () => {
    _ = issue("t1", numbers)
    sync("t1")
    scene()
  })
}

// Starts the server again on the same data, and signs these registers back in.
pub fn restart(registers: [Str], flags: [Text] = []) {
  start(arguments + flags)
  for register in registers {
    scenarios.close(register)
    connect(register)
  }
}

// ## Any connection

// Sends lines on the named connection, which stays open. Returns the reply, which is empty if there
// wasn't one.
pub fn send(connection: Str, lines: Str) -> Text {
  write_bytes(connection, "{lines}\n", 10s).bytes().utf8_lossy().trim_end()
}

// Expects the server to answer these lines with `reply`, and then to close the connection.
pub fn expect_last_reply(connection: Str, lines: [u8], reply: Str) {
  received = write_bytes(connection, concat([lines, "\n"]), 10s)
  expect received.bytes().utf8_lossy() == "{reply}\n" and received.is_closed()
  scenarios.close(connection)
}

// ## Registers

pub type Shop = bakery | pharmacy

pub fn connect_as(connection: Str, register: Str, shop: Shop = :bakery) {
  expect send(connection, "REGISTER the-{shop.name}-secret-token {register}") == "OK"
}

// Signs in one of the bakery's registers, on a connection with the same name.
pub fn connect(register: Str) { connect_as(register, register) }

// Turns "ISSUE 1 a" into a whole event, which is at noon in series 65-001.
pub fn event(short: Str) -> Text {
  (command, rest) = short.cut(' ')
  "{command} {noon} 65-1 {rest else ""}"
}

// Sends events that are written as for `event`, all at once.
pub fn report(register: Str, events: [Str]) -> Text {
  send(register, events.map(short => event(short)).join("\n"))
}

// Sends an invoice for each number, all at once.
pub fn issue(register: Str, numbers: [Int]) -> Text {
  events = numbers.map(number => "ISSUE {number} k{number}")
  report(register, events)
}

pub fn sync(register: Str) { expect send(register, "SYNC") == "OK" }

pub fn sign_off(register: Str) { expect_last_reply(register, "BYE", "OK") }

pub type Outage =
  | hangs_up
  | goes_silent
  | sends_nonsense
  | connects_again
  | drops_a_second_connection
  | server_restarts

pub fn go_offline(register: Str, how: Outage) {
  match how {
    :hangs_up => scenarios.close(register)
    :goes_silent => wait(1m)
    :sends_nonsense => _ = send(register, "ISSUE")
    :connects_again => connect_as("twin", register)
    :drops_a_second_connection => {
      connect_as("twin", register)
      scenarios.close("twin")
    }
    :server_restarts => {
      power_loss()
      restart([])
    }
  }
}

// ## Support staff

pub table Staff | token: Str {
  ana           | "the-support-secret-token"
  bia           | "the-colleague-secret-token"
}

pub fn connect_staff(connection: Str, staff: Staff = :ana) {
  expect send(connection, "SUPPORT {staff.token}") == "OK"
}

// Sends requests on a support connection of their own.
pub fn ask(lines: Str, staff: Staff = :ana) -> Text {
  connect_staff(staff.name, staff)
  reply = send(staff.name, lines)
  scenarios.close(staff.name)
  reply
}

// Turns "FILE 2 4" into a whole request about the bakery's series 65-001.
pub fn request(short: Str) -> Text {
  (command, rest) = short.cut(' ')
  "{command} {bakery} 65-1 {rest else ""}"
}

// Sends a request that's written as for `request`.
pub fn submit(short: Str, staff: Staff = :ana) -> Text { ask(request(short), staff) }

// Returns the lines of a listing about the bakery's series 65-001, without that part of each line.
pub fn list(command: Str, rest: Str = "") -> List<Text> {
  reply = ask("{command} {bakery} 65-1 {rest}")
  lines = reply.lines()
  expect lines[0] == "OK {lines.size - 1}"
  lines[1..].map(line => "{line.trim_prefix("{bakery} 65-001 ")}")
}

// Lists the overdue gaps, without the time that each dates from.
pub fn gaps() -> List<Text> {
  list("GAPS").map(line => line.words().filter(word => not word.starts_with("since=")).join(" "))
}

pub fn gaps_once_synced() -> List<Text> {
  for register in ["t1", "t2"] { sync(register) }
  gaps()
}

pub fn is_proposed(number: Int) -> Bool {
  list("CANDIDATES").any(line => {
    [first, last] = line.words().filter_map(word => word.to_int()) else panic("not a range")
    first <= number <= last
  })
}

// Lists the filings, without their times.
pub fn filings() -> List<Text> {
  list("FILINGS").map(line => line.words().map(word => word.cut('@').0).join(" "))
}
