// Serves a register that has signed in. An event is acknowledged only once it's safely on disk.
import server/listener
import server/saved_state
import ./changes
import ./events { Event, Register }
import ./policy { Policy }
import ./presence { Presence, Session }
import ./protocol { RegisterRequest }
import ./rejection { Rejection }
import ./replies
import ./requests
import ./state { database }

pub fn serve(edit connection: listener.Connection, register: Register, policy: Policy) {
  claim before Presence.open(who) { who == register }
  claim before changes.save_events(who, _, _) { who == register }
  claim before changes.save_refusal(who, _) { who == register }
  claim before is_known(who) { who == register }

  // Only a SYNC puts the register online, and it's offline before any later event is recorded.
  claim before Presence.set_synced_at(_, _, time) {
    time is none or last protocol.parse_register_request returned :sync
  }

  claim before changes.save_events { is_busy() }
  claim before changes.save_refusal { is_busy() }

  // Only its own BYE signs it off, and only if every earlier line was accepted and its event saved.
  claim before Presence.sign_off(who, _, _, _) {
    any Presence.open returned some(opened) { who == opened.register }
  }

  claim before Presence.sign_off { last parse_or_refuse returned :bye }
  claim before Presence.sign_off {
    parse_or_refuse never failed and save_and_acknowledge never failed
  }

  // Nothing is saved for a BYE, or for any line after it.
  claim before changes.save_events { not parse_or_refuse returned :bye }
  claim before changes.save_refusal { not parse_or_refuse returned :bye }

  // No line is rejected some other way. `batch_from` only looks ahead.
  claim never uses protocol.parse_register_request except [parse_or_refuse, requests.batch_from]

  session = Presence.open(register) else fail Rejection.later
  connection.send(replies.ok)
  loop {
    match parse_or_refuse(requests.next_line(edit connection), register, session) {
      :sync => {
        session.mark_synced()
        connection.send(replies.ok)
      }
      :event(event) => {
        session.mark_busy()
        batch = requests.batch_from(edit connection, event)
        save_and_acknowledge(edit connection, register, batch, policy)
      }
      :bye => {
        // The session ends before the reply, which may wait, so it can't outlast a new sign-in.
        if not session.sign_off(is_known(register)) { fail Rejection.later }
        return connection.send(replies.ok)
      }
    }
  }
}

spec fn is_busy() -> Bool {
  last Presence.set_synced_at(_, _, time) returned _ and time is none
}

// Whether the register has reserved or issued a number in any series.
fn is_known(register: Register) -> Bool {
  claim never uses saved_state.Store except [saved_state.Store.state]

  database.state().positions.all().under(register.company).any(row => row.key().2 == register.name)
}

fn parse_or_refuse(line: [u8], register: Register, session: Session) -> RegisterRequest {
  claim if succeeds { protocol.parse_register_request(line) returned result }

  // A line that names a series is only rejected, for whatever reason, once its refusal is on disk.
  claim if fails Rejection(_) and protocol.series_named_in(line) is some(series) {
    changes.save_refusal(register, series) returned _
  }

  protocol.parse_register_request(line) catch reason {
    session.mark_busy()
    if protocol.series_named_in(line) is some(series) { changes.save_refusal(register, series) }
    fail reason
  }
}

fn save_and_acknowledge(
  edit connection: listener.Connection,
  register: Register,
  batch: [Event],
  policy: Policy,
) {
  // Nothing is sent but the acknowledgments of what has just been saved.
  claim before listener.Connection.send(_, sent) {
    last save returned saved and sent == saved.bytes
  }

  // It only returns once all of the batch is saved.
  claim if succeeds {
    every event in batch {
      any save(who, saved, _) returned _ { who == register and saved.has(event) }
    }
  }

  // A register is only told of a refusal once that's on disk.
  claim if fails Rejection(_) {
    any changes.save_refusal(who, refused) returned _ {
      who == register and batch.any(event => event.series == refused)
    }
  }

  reply = save(register, batch, policy) catch Rejection(_) {
    // Nothing was saved. Going one at a time keeps the events before the one that's rejected.
    for event in batch { connection.send(save_alone(register, event, policy)) }

    return
  }

  connection.send(reply)
}

fn save_alone(register: Register, event: Event, policy: Policy) -> Text {
  claim if fails Rejection(_) { changes.save_refusal(register, event.series) returned _ }

  save(register, [event], policy) catch Rejection(reason) {
    changes.save_refusal(register, event.series)
    fail reason
  }
}

// Returns the events' acknowledgments, once they're all on disk.
fn save(register: Register, batch: [Event], policy: Policy) -> Text {
  claim if succeeds {
    any changes.save_events(who, saved, _) returned remarks {
      who == register and saved == batch and result == replies.acknowledgments(remarks)
    }
  }

  replies.acknowledgments(changes.save_events(register, batch, policy))
}
