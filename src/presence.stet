// Which registers are online. Being connected isn't enough, since a register may still be sending
// days of events: it has to have said SYNC lately, and nothing since. None of this is saved, so
// every register is offline after a restart.
import ./events { Register }

// A connection can die silently, so a SYNC only counts for this long.
const sync_lifetime = 1m

pub shared port Presence = Connections { open, set_synced_at, close, online }

// A register has several connections if it came back before its old one timed out, or if its name
// is used twice. Each has the time of its SYNC, if that's the last thing that it sent.
pub type Connections {
  by_register: Map<Register, Map<Int, MonotonicTime?>> = Map(),
  last_id: Int = 0,
}

// One connection. However its task ends, the server stops counting it.
pub unique type Session { register: Register, id: Int } cleanup Presence.close(register, id)

pub fn Connections.new() -> Connections { Connections {} }

pub fn Session.mark_synced(self) { Presence.set_synced_at(@register, @id, Clock.monotonic()) }
pub fn Session.mark_busy(self) { Presence.set_synced_at(@register, @id, none) }

fn Connections.open(edit self, register: Register) -> Session {
  @last_id += 1
  @set_synced_at(register, @last_id, none)
  Session { register, id: @last_id }
}

fn Connections.set_synced_at(edit self, register: Register, id: Int, time: MonotonicTime?) {
  @by_register.get_or_insert(register, Map()).put(id, time)
}

fn Connections.close(edit self, register: Register, id: Int) {
  edit others = @by_register.get(register) else return
  others.swap_remove(id)

  // This one may have had more to send, so an earlier SYNC on another no longer counts.
  for other in others.keys() { others.put(other, none) }

  if others.is_empty() { @by_register.swap_remove(register) }
}

// Any of a register's connections may have events to send, so all of them have to be synced.
fn Connections.online(self, now: MonotonicTime) -> Set<Register> {
  var found = Set<Register>()
  for register, syncs in @by_register {
    if syncs.all((_, sync) => sync is some(time) and now - time < sync_lifetime) {
      found.add(register)
    }
  }

  found
}
