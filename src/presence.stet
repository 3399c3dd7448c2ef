// Which registers are online, and which have signed off. Being connected isn't enough to be online,
// since a register may still be sending days of events: it has to have said SYNC lately, and
// nothing since. None of this is saved, so no register is online or signed off after a restart.
import ./events { Register }
import ./ids { Company }
import ./policy { ConnectionLimit }

// A connection can die silently, so a SYNC only counts for this long.
const sync_lifetime = 1m

// A till can be switched on with no network, so a BYE only counts for this long.
const sign_off_lifetime = 24h

pub shared port Presence = Connections { open, set_synced_at, sign_off, close, online, signed_off }

// A register has several connections if it came back before its old one timed out, or if its name
// is used twice. Each has the time of its SYNC, if that's the last thing that it sent.
pub type Connections {
  by_register: Map<Register, Map<Int, MonotonicTime?>> = Map(),
  last_id: Int = 0,
  by_company: Map<Company, Set<Int>> = Map(),  // The ids of each one's connections.
  signed_off_at: Map<Register, MonotonicTime> = Map(),
  max_per_company: ConnectionLimit,
}
  claim every _, open in @by_company { open.size <= @max_per_company }
  claim every _, open in @by_company {
    every id in open { id <= @last_id }
  }

  // A register with no connection isn't listed, where it would seem to have synced on all of them.
  claim every _, syncs in @by_register { syncs.size > 0 }

// One connection. However its task ends, the server stops counting it.
pub unique type Session { pub readonly register: Register, id: Int }
  cleanup Presence.close(register, id)

pub fn Connections.new(max_per_company: ConnectionLimit) -> Connections {
  Connections { max_per_company }
}

pub fn Session.mark_synced(self) { Presence.set_synced_at(@register, @id, Clock.monotonic()) }
pub fn Session.mark_busy(self) { Presence.set_synced_at(@register, @id, none) }

// Ends the session. Returns false, and signs nothing off, if the register has another.
pub fn Session.sign_off(take self, is_known: Bool) -> Bool {
  Presence.sign_off(@register, @id, is_known, Clock.monotonic())
}

// Returns none if the register's company has all the connections that it may.
fn Connections.open(edit self, register: Register) -> Session? {
  spec count = (old self).count_of(register.company)
  claim (result is none) == (count >= @max_per_company)
  claim if result is some(session) {
    session.register == register
      and @syncs_on(register, session.id) == some(none)
      and @is_counted(register.company, session.id)
      and @count_of(register.company) == count + 1
      and not @signed_off_at.has(register)
  } else {
    identical(self, old self)
  }

  claim @has_same_others(old self, register)

  if @by_company.get(register.company) is some(open) and open.size >= @max_per_company {
    return none
  }

  @signed_off_at.swap_remove(register)
  @last_id += 1
  @by_company.get_or_insert(register.company, Set()).add(@last_id)
  @by_register.get_or_insert(register, Map()).put(@last_id, none)
  Session { register, id: @last_id }
}

fn Connections.set_synced_at(edit self, register: Register, id: Int, time: MonotonicTime?) {
  claim every other: Int {
    @syncs_on(register, other)
      == if other == id { some(time) } else { (old self).syncs_on(register, other) }
  }

  claim @has_same_others(old self, register)
  claim identical(@signed_off_at, old @signed_off_at)

  @by_register.get_or_insert(register, Map()).put(id, time)
}

fn Connections.sign_off(
  edit self,
  register: Register,
  id: Int,
  is_known: Bool,
  now: MonotonicTime,
) -> Bool {
  claim result == every other: Int { other == id or @syncs_on(register, other) is none }
  claim if result and is_known {
    @signed_off_at.get(register) == now
  } else {
    identical(self, old self)
  }

  claim identical(self, Connections { ..old self, signed_off_at: @signed_off_at })
  claim @has_same_others(old self, register)

  // Another connection may still have events to send.
  if @by_register.get(register) is some(syncs) and syncs.any((other, _) => other != id) {
    return false
  }

  // A register that's known in no series is in no report. Leaving it out keeps these within the
  // quota of registers, where a company could otherwise fill the memory with made-up names.
  if is_known { @signed_off_at.put(register, now) }
  true
}

fn Connections.close(edit self, register: Register, id: Int) {
  // The connection is gone, and the register is offline until it syncs again.
  claim @syncs_on(register, id) is none
  claim every now: MonotonicTime { not @is_online(register, now) }
  claim @has_same_others(old self, register)
  claim identical(@signed_off_at, old @signed_off_at)

  // Its place is free.
  claim @count_of(register.company)
    == (old self).count_of(register.company) - Int((old self).is_counted(register.company, id))

  if edit @by_company.get(register.company) is some(open) { open.swap_remove(id) }
  edit others = @by_register.get(register) else return
  others.swap_remove(id)

  // This one may have had more to send, so an earlier SYNC on another no longer counts.
  for other in others.keys() { others.put(other, none) }

  if others.is_empty() { @by_register.swap_remove(register) }
}

// Any of a register's connections may have events to send, so all of them have to be synced.
fn Connections.online(self, now: MonotonicTime) -> Set<Register> {
  claim every register: Register { result.has(register) == @is_online(register, now) }

  var found = Set<Register>()
  for register, syncs in @by_register {
    if syncs.all((_, sync) => sync is some(time) and now - time < sync_lifetime) {
      found.add(register)
    }
  }

  found
}

fn Connections.signed_off(self, now: MonotonicTime) -> Set<Register> {
  claim every register: Register {
    result.has(register) == (@signed_off_at.get(register) is some(time) and now - time < 24h)
  }

  var found = Set<Register>()
  for register, time in @signed_off_at {
    if now - time < sign_off_lifetime { found.add(register) }
  }

  found
}

// ## What claims say

// It's connected, and on each connection the last thing it sent was a SYNC, under a minute ago.
spec fn Connections.is_online(self, register: Register, now: MonotonicTime) -> Bool {
  syncs = @by_register.get(register) else return false
  syncs.size > 0 and every _, sync in syncs { sync is some(time) and now - time < 1m }
}

// This is none if there's no such connection.
spec fn Connections.syncs_on(self, register: Register, id: Int) -> (MonotonicTime?)? {
  (try @by_register.get(register)).get(id)
}

spec fn Connections.count_of(self, company: Company) -> Int {
  @by_company.get(company)?.size else 0
}

spec fn Connections.is_counted(self, company: Company, id: Int) -> Bool {
  @by_company.get(company) is some(open) and open.has(id)
}

spec fn Connections.has_same_others(self, was: Connections, register: Register) -> Bool {
  (every other: Register {
    other == register
      or (identical(@by_register.get(other), was.by_register.get(other))
        and @signed_off_at.get(other) == was.signed_off_at.get(other))
  })
    and every other: Company {
      other == register.company or @count_of(other) == was.count_of(other)
    }
}
