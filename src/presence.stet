// Which registers are online. Being connected isn't enough, since a register may still be sending
// days of events: it has to have said SYNC lately, and nothing since. None of this is saved, so
// every register is offline after a restart.
import ./events { Register }

// A connection can die silently, so a SYNC only counts for this long.
const sync_lifetime = 1m

pub shared port Presence = Connections { open, set_synced_at, close, online }

pub type Connections { by_id: Map<Int, Entry> = Map(), last_id: Int = 0 }

data Entry { register: Register, synced_at: MonotonicTime? = none }

// A register's connection. However its task ends, the server stops counting it.
pub unique type Session { id: Int } cleanup Presence.close(id)

pub fn Connections.new() -> Connections { Connections {} }

pub fn Session.mark_synced(self) { Presence.set_synced_at(@id, Clock.monotonic()) }
pub fn Session.mark_busy(self) { Presence.set_synced_at(@id, none) }

fn Connections.open(edit self, register: Register) -> Session {
  @last_id += 1
  @by_id[@last_id] = Entry { register }
  Session { id: @last_id }
}

fn Connections.set_synced_at(edit self, id: Int, time: MonotonicTime?) {
  if edit @by_id.get(id) is some(entry) { entry.synced_at = time }
}

fn Connections.close(edit self, id: Int) { @by_id.swap_remove(id) }

// If several connections use one name, any of them may have events to send, so all have to be
// synced.
fn Connections.online(self, now: MonotonicTime) -> Set<Register> {
  var synced = Set<Register>(), unsynced = Set<Register>()
  for _, entry in @by_id {
    if entry.synced_at is some(time) and now - time < sync_lifetime {
      synced.add(entry.register)
    } else {
      unsynced.add(entry.register)
    }
  }

  synced.difference(unsynced)
}
