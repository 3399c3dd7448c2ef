// Handles one connection. An event is acknowledged only once it's safely on disk.
import error
import net
import server/listener
import server/saved_state
import server/store
import ./access { Access }
import ./changes
import ./events { Event, Register }
import ./filings { Decision, FilingKey, Filings }
import ./ids { SeriesKey }
import ./paperwork
import ./policy { Policy }
import ./presence { Presence, Session }
import ./protocol { RegisterRequest }
import ./rejection { Rejection }
import ./replies
import ./reports
import ./requests
import ./situation { is_real, read_situation }
import ./spans { Range }
import ./state { PositionKey, database }

pub const options: listener.Options = listener.Options {
  idle_timeout: 5m,
  request_read_timeout: 30s,
  shutdown_timeout: 4s,

  // On a full server, even the newest connection gives way to a newcomer until it has signed in.
  evict_when_full: :unused,
  first_byte_timeout_when_full: 0s,
}

// A failure closes the connection, so none of a register's later events can overtake the one that
// failed.
pub fn handle_connection(edit connection: listener.Connection, access: Access, policy: Policy) {
  // There's no other way to the data. The claims in main.stet say who may reach these.
  claim never uses saved_state.Store except [
    changes.save_events,
    changes.save_refusal,
    is_known,
    respond_to_support,
  ]

  // Nor is there any way to open a filing but the one that checks its numbers.
  claim never uses Filings.open except [paperwork.file]

  // Only a register's connection can sign anything off.
  claim never uses Presence.sign_off except [serve_register]

  serve(edit connection, access, policy) catch e {
    match e {
      Rejection(reason) => connection.send(replies.rejected(reason))
      error.Error(failure) => {
        Log.line("the store failed: {failure}")
        connection.send(replies.down)
      }
      listener.EndReason(reason) => fail reason
    }
  }
}

pub fn send_goodbye(socket: net.Conn, reason: listener.EndReason) {
  match reason {
    :full => _ = Net.write(socket, replies.rejected(:later))
    :too_long => _ = Net.write(socket, replies.rejected(:bad))
    :draining | :idle | :stopped(_) | :closed | :aborted => {}
  }
}

fn serve(edit connection: listener.Connection, access: Access, policy: Policy) {
  match protocol.parse_sign_in(requests.next_line(edit connection)) {
    :register(token, name) => {
      register = Register { company: access.company(connection.socket, token), name }
      connection.evict_when_full = :never
      serve_register(edit connection, register, policy)
    }
    :support(token) => {
      staff_member = access.staff_member(connection.socket, token)
      connection.evict_when_full = :never
      serve_support(edit connection, staff_member, policy)
    }
  }
}

// ## Registers

fn serve_register(edit connection: listener.Connection, register: Register, policy: Policy) {
  claim before Presence.open(who) { who == register }
  claim before changes.save_events(who, _, _) { who == register }
  claim before changes.save_refusal(who, _) { who == register }
  claim before is_known(who) { who == register }

  // Only a SYNC puts the register online, and it's offline before any later event is recorded.
  claim before Presence.set_synced_at(_, _, time) {
    time is none or last protocol.parse_register_request returned :sync
  }

  claim before changes.save_events { is_busy() }
  claim before changes.save_refusal { is_busy() }

  // Only its own BYE signs it off, and only if every earlier line was accepted and its event saved.
  claim before Presence.sign_off(who, _, _, _) {
    any Presence.open returned some(opened) { who == opened.register }
  }

  claim before Presence.sign_off { last parse_or_refuse returned :bye }
  claim before Presence.sign_off {
    parse_or_refuse never failed and save_and_acknowledge never failed
  }

  // Nothing is saved for a BYE, or for any line after it.
  claim before changes.save_events { not parse_or_refuse returned :bye }
  claim before changes.save_refusal { not parse_or_refuse returned :bye }

  // No line is rejected some other way. `batch_from` only looks ahead.
  claim never uses protocol.parse_register_request except [parse_or_refuse, requests.batch_from]

  session = Presence.open(register) else fail Rejection.later
  connection.send(replies.ok)
  loop {
    match parse_or_refuse(requests.next_line(edit connection), register, session) {
      :sync => {
        session.mark_synced()
        connection.send(replies.ok)
      }
      :event(event) => {
        session.mark_busy()
        save_and_acknowledge(
          edit connection,
          register,
          requests.batch_from(edit connection, event),
          policy,
        )
      }
      :bye => {
        // The session ends before the reply, which may wait, so it can't outlast a new sign-in.
        if not session.sign_off(is_known(register)) { fail Rejection.later }
        return connection.send(replies.ok)
      }
    }
  }
}

spec fn is_busy() -> Bool {
  last Presence.set_synced_at(_, _, time) returned _ and time is none
}

// Whether the register has reserved or issued a number in any series.
fn is_known(register: Register) -> Bool {
  claim never uses saved_state.Store except [saved_state.Store.state]

  database.state().positions.all().under(register.company).any(row => row.key().2 == register.name)
}

fn parse_or_refuse(line: [u8], register: Register, session: Session) -> RegisterRequest {
  claim if succeeds { protocol.parse_register_request(line) returned result }

  // A line that names a series is only rejected, for whatever reason, once its refusal is on disk.
  claim if fails Rejection(_) and protocol.series_named_in(line) is some(series) {
    changes.save_refusal(register, series) returned _
  }

  protocol.parse_register_request(line) catch reason {
    session.mark_busy()
    if protocol.series_named_in(line) is some(series) { changes.save_refusal(register, series) }
    fail reason
  }
}

fn save_and_acknowledge(
  edit connection: listener.Connection,
  register: Register,
  batch: [Event],
  policy: Policy,
) {
  // Nothing is sent but the acknowledgments of what has just been saved.
  claim before listener.Connection.send(_, sent) {
    last save returned saved and sent == saved.bytes
  }

  // It only returns once all of the batch is saved.
  claim if succeeds {
    every event in batch {
      any save(who, saved, _) returned _ { who == register and saved.has(event) }
    }
  }

  // A register is only told of a refusal once that's on disk.
  claim if fails Rejection(_) {
    any changes.save_refusal(who, refused) returned _ {
      who == register and batch.any(event => event.series == refused)
    }
  }

  reply = save(register, batch, policy) catch Rejection(_) {
    // Nothing was saved. Going one at a time keeps the events before the one that's rejected.
    for event in batch { connection.send(save_alone(register, event, policy)) }

    return
  }

  connection.send(reply)
}

fn save_alone(register: Register, event: Event, policy: Policy) -> Text {
  claim if fails Rejection(_) { changes.save_refusal(register, event.series) returned _ }

  save(register, [event], policy) catch Rejection(reason) {
    changes.save_refusal(register, event.series)
    fail reason
  }
}

// Returns the events' acknowledgments, once they're all on disk.
fn save(register: Register, batch: [Event], policy: Policy) -> Text {
  claim if succeeds {
    any changes.save_events(who, saved, _) returned remarks {
      who == register and saved == batch and result == replies.acknowledgments(remarks)
    }
  }

  replies.acknowledgments(changes.save_events(register, batch, policy))
}

// ## Support staff

// A person may be typing, so a rejected request leaves the connection open.
fn serve_support(edit connection: listener.Connection, staff_member: Str, policy: Policy) {
  connection.send(replies.ok)
  loop {
    line = requests.next_line(edit connection)
    reply = respond_to_support(line, staff_member, policy) catch Rejection(reason) {
      replies.rejected(reason)
    }

    connection.send(reply)
  }
}

fn respond_to_support(line: [u8], staff_member: Str, policy: Policy) -> Text {
  // A report is told who is really online or signed off, and from when a gap is overdue by the
  // server's clock.
  claim before reports.answer(_, _, situation) { is_real(situation, policy) }

  // So is a filing.
  claim before paperwork.file(_, _, _, _, situation) { is_real(situation, policy) }

  // The data is no older than the lists of who is online and who is signed off.
  claim before saved_state.Database.state { Presence.online returned _ }
  claim before saved_state.Database.state { Presence.signed_off returned _ }

  match protocol.parse_support_request(line) {
    :query(query) => {
      // Nothing waits between these two reads, so the state has every event of each register that's
      // online or signed off.
      situation = read_situation(policy)
      saved = database.state()
      replies.listing(store.read_state(saved, state => reports.answer(state, query, situation)))
    }
    :retire(key) => retire(key, staff_member)
    :file(series, range) => open_filing(series, range, staff_member, policy)
    :close(key, decision) => close_filing(key, decision, staff_member)
  }
}

fn retire(key: PositionKey, staff: Str) -> Text {
  changes.retire(key)
  Log.line("{staff} retired {key.2} from series {key.1} of {key.0}")
  replies.ok
}

fn open_filing(series: SeriesKey, range: Range, staff: Str, policy: Policy) -> Text {
  claim if succeeds {
    any changes.open_filing(its_series, its_range, _, _) returned opened {
      its_series == series and its_range == range and result == "OK filing={opened}\n"
    }
  }

  replies.filing_opened(changes.open_filing(series, range, staff, policy))
}

fn close_filing(key: FilingKey, decision: Decision, staff: Str) -> Text {
  claim if succeeds {
    any changes.close_filing(its_key, its_decision, _) returned is_new {
      its_key == key and its_decision == decision and (result == "OK\n") == is_new
    }
  }

  replies.filing_closed(changes.close_filing(key, decision, staff))
}
