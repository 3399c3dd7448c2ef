// Handles one connection. An event is acknowledged only once it's safely on disk.
import error
import net
import server/listener
import server/rules
import server/saved_state
import server/store
import ./access { Access }
import ./events { Event, Register, Remark }
import ./filings { Closing, Decision, FilingKey, FilingNumber, Filings, Stamp }
import ./ids { Series, SeriesKey }
import ./locks
import ./paperwork
import ./policy { Policy }
import ./presence { Presence, Session }
import ./protocol { RegisterRequest }
import ./rejection { Rejection }
import ./replies
import ./reports
import ./requests
import ./situation { is_real, read_situation }
import ./spans { Range }
import ./state { PositionKey, State, database }

pub const options: listener.Options = listener.Options {
  idle_timeout: 5m,
  request_read_timeout: 30s,
  shutdown_timeout: 4s,

  // On a full server, even the newest connection gives way to a newcomer until it has signed in.
  evict_when_full: :unused,
  first_byte_timeout_when_full: 0s,
}

// A failure closes the connection, so none of a register's later events can overtake the one that
// failed.
pub fn handle_connection(edit connection: listener.Connection, access: Access, policy: Policy) {
  // There's no other way to the data. The claims in main.stet say who may reach these.
  claim never uses saved_state.Store except [save, save_refusal, is_known, respond_to_support]

  // Nor is there any way to open a filing but the one that checks its numbers.
  claim never uses Filings.open except [paperwork.file]

  // Only a register's connection can sign anything off.
  claim never uses Presence.sign_off except [serve_register]

  serve(edit connection, access, policy) catch e {
    match e {
      Rejection(reason) => connection.send(replies.rejected(reason))
      error.Error(failure) => {
        Log.line("the store failed: {failure}")
        connection.send(replies.down)
      }
      listener.EndReason(reason) => fail reason
    }
  }
}

pub fn send_goodbye(socket: net.Conn, reason: listener.EndReason) {
  match reason {
    :full => _ = Net.write(socket, replies.rejected(:later))
    :too_long => _ = Net.write(socket, replies.rejected(:bad))
    :draining | :idle | :stopped(_) | :closed | :aborted => {}
  }
}

fn serve(edit connection: listener.Connection, access: Access, policy: Policy) {
  match protocol.parse_sign_in(requests.next_line(edit connection)) {
    :register(token, name) => {
      register = Register { company: access.company(connection.socket, token), name }
      connection.evict_when_full = :never
      serve_register(edit connection, register, policy)
    }
    :support(token) => {
      staff_member = access.staff_member(connection.socket, token)
      connection.evict_when_full = :never
      serve_support(edit connection, staff_member, policy)
    }
  }
}

// ## Registers

fn serve_register(edit connection: listener.Connection, register: Register, policy: Policy) {
  claim before Presence.open(who) { who == register }
  claim before save(who, _, _) { who == register }
  claim before save_refusal(who, _) { who == register }
  claim before is_known(who) { who == register }
  claim before locks.with_others(company, _) { company == register.company }

  // Only a SYNC puts the register online, and it's offline before any later event is recorded.
  claim before Presence.set_synced_at(_, _, time) {
    time is none or last protocol.parse_register_request returned :sync
  }

  claim before save { is_busy() }
  claim before save_refusal { is_busy() }

  // Only its own BYE signs it off, and only if every earlier line was accepted and its event saved.
  claim before Presence.sign_off(who, _, _, _) {
    any Presence.open returned some(opened) { who == opened.register }
  }

  claim before Presence.sign_off { last parse_or_refuse returned :bye }
  claim before Presence.sign_off {
    parse_or_refuse never failed and save_and_acknowledge never failed
  }

  // Nothing is saved for a BYE, or for any line after it.
  claim before save { not parse_or_refuse returned :bye }
  claim before save_refusal { not parse_or_refuse returned :bye }

  // No line is rejected some other way. `batch_from` only looks ahead.
  claim never uses protocol.parse_register_request except [parse_or_refuse, requests.batch_from]

  session = Presence.open(register) else fail Rejection.later
  connection.send(replies.ok)
  loop {
    match parse_or_refuse(requests.next_line(edit connection), register, session) {
      :sync => {
        session.mark_synced()
        connection.send(replies.ok)
      }
      :event(event) => {
        session.mark_busy()
        save_and_acknowledge(
          edit connection,
          register,
          requests.batch_from(edit connection, event),
          policy,
        )
      }
      :bye => {
        // The session ends before the reply, which may wait, so it can't outlast a new sign-in.
        if not session.sign_off(is_known(register)) { fail Rejection.later }
        return connection.send(replies.ok)
      }
    }
  }
}

spec fn is_busy() -> Bool {
  last Presence.set_synced_at(_, _, time) returned _ and time is none
}

// Whether the register has reserved or issued a number in any series.
fn is_known(register: Register) -> Bool {
  claim never uses saved_state.Store except [saved_state.Store.state]

  database.state().positions.all().under(register.company).any(row => row.key().2 == register.name)
}

fn parse_or_refuse(line: [u8], register: Register, session: Session) -> RegisterRequest {
  claim if succeeds { protocol.parse_register_request(line) returned result }

  // A line that names a series is only rejected, for whatever reason, once its refusal is on disk.
  claim if fails Rejection(_) and protocol.series_named_in(line) is some(series) {
    save_refusal(register, series) returned _
  }

  protocol.parse_register_request(line) catch reason {
    session.mark_busy()
    if protocol.series_named_in(line) is some(series) { save_refusal(register, series) }
    fail reason
  }
}

fn save_and_acknowledge(
  edit connection: listener.Connection,
  register: Register,
  batch: [Event],
  policy: Policy,
) {
  // Nothing is sent but the acknowledgments of what has just been saved.
  claim before listener.Connection.send(_, sent) {
    last save returned reply and sent == reply.bytes
  }

  // It only returns once all of the batch is saved.
  claim if succeeds {
    every event in batch {
      any save(who, saved, _) returned _ { who == register and saved.has(event) }
    }
  }

  // A register is only told of a refusal once that's on disk.
  claim if fails Rejection(_) {
    any save_refusal(who, refused) returned _ {
      who == register and batch.any(event => event.series == refused)
    }
  }

  replies = save(register, batch, policy) catch Rejection(_) {
    // Nothing was saved. Going one at a time keeps the events before the one that's rejected.
    for event in batch { connection.send(save_alone(register, event, policy)) }

    return
  }

  connection.send(replies)
}

fn save_alone(register: Register, event: Event, policy: Policy) -> Text {
  claim if fails Rejection(_) { save_refusal(register, event.series) returned _ }

  save(register, [event], policy) catch Rejection(reason) {
    save_refusal(register, event.series)
    fail reason
  }
}

fn save_refusal(register: Register, series: Series) {
  locks.with_others(register.company, () => {
    database.change(rules.no_caller(), (state, tx) => {
      claim state.refusals.row((register.company, series, register.name)) is not none
      claim every other: SeriesKey {
        other.0 == register.company or state.is_same_in(old state, other)
      }

      events.record_refusal(edit state, register, series, tx.now)
    })
  })
}

// Records the events in one change, and returns their acknowledgments once it's on disk.
fn save(register: Register, batch: [Event], policy: Policy) -> Text {
  // The reply comes from a change that recorded this whole batch, and that the store has synced.
  claim if succeeds {
    any saved_state.Database<State>.change<List<List<Remark>>>(_, _) returned remarks {
      result == replies.acknowledgments(remarks)
        and any events.record_all(_, who, recorded, _, _) returned made {
          who == register and recorded == batch and made == remarks
        }
    }
  }

  replies.acknowledgments(locks.with_others(register.company, () => {
    database.change(rules.no_caller(), (state, tx) => {
      claim every series: SeriesKey {
        series.0 == register.company or state.is_same_in(old state, series)
      }

      events.record_all(edit state, register, batch, tx.now, policy)
    })
  }))
}

// ## Support staff

// A person may be typing, so a rejected request leaves the connection open.
fn serve_support(edit connection: listener.Connection, staff_member: Str, policy: Policy) {
  connection.send(replies.ok)
  loop {
    line = requests.next_line(edit connection)
    reply = respond_to_support(line, staff_member, policy) catch Rejection(reason) {
      replies.rejected(reason)
    }

    connection.send(reply)
  }
}

fn respond_to_support(line: [u8], staff_member: Str, policy: Policy) -> Text {
  // A report is told who is really online or signed off, and from when a gap is overdue by the
  // server's clock.
  claim before reports.answer(_, _, situation) { is_real(situation, policy) }

  // So is a filing.
  claim before paperwork.file(_, _, _, _, situation) { is_real(situation, policy) }

  // The data is no older than the lists of who is online and who is signed off.
  claim before saved_state.Database.state { Presence.online returned _ }
  claim before saved_state.Database.state { Presence.signed_off returned _ }

  match protocol.parse_support_request(line) {
    :query(query) => {
      // Nothing waits between these two reads, so the state has every event of each register that's
      // online or signed off.
      situation = read_situation(policy)
      saved = database.state()
      replies.listing(store.read_state(saved, state => reports.answer(state, query, situation)))
    }
    :retire(key) => retire(key, staff_member)
    :file(series, range) => open_filing(series, range, staff_member, policy)
    :close(key, decision) => close_filing(key, decision, staff_member)
  }
}

fn retire(key: PositionKey, staff: Str) -> Text {
  claim before locks.with_others(company, _) { company == key.0 }

  locks.with_others(key.0, () => {
    database.change(rules.no_caller(), (state, _) => state.retire(key))
  })

  Log.line("{staff} retired {key.2} from series {key.1} of {key.0}")
  replies.ok
}

fn open_filing(series: SeriesKey, range: Range, staff: Str, policy: Policy) -> Text {
  claim before locks.alone(company, _) { company == series.0 }

  // The reply comes from a change that opened this filing, and that the store has synced.
  claim if succeeds {
    any saved_state.Database<State>.change<FilingNumber>(_, _) returned saved {
      result == "OK filing={saved}\n"
        and any paperwork.file(_, its_series, its_range, _, _) returned opened {
          its_series == series and its_range == range and opened == saved
        }
    }
  }

  // However long the change waits for its turn, it finds the company's data just as it was when
  // `situation` was read.
  number = locks.alone(series.0, () => {
    situation = read_situation(policy)
    database.change(rules.no_caller(), (state, tx) => {
      paperwork.file(edit state, series, range, Stamp { staff, at: tx.now }, situation)
    })
  })

  replies.filing_opened(number)
}

fn close_filing(key: FilingKey, decision: Decision, staff: Str) -> Text {
  claim before locks.with_others(company, _) { company == key.0 }

  // The reply comes from a change that closed this filing, and that the store has synced.
  claim if succeeds {
    any saved_state.Database<State>.change<Bool>(_, _) returned saved {
      (result == "OK\n") == saved and any paperwork.close(_, its_key, closing) returned closed {
        its_key == key and closing.decision == decision and closed == saved
      }
    }
  }

  is_new = locks.with_others(key.0, () => {
    database.change(rules.no_caller(), (state, tx) => {
      paperwork.close(edit state, key, Closing { decision, stamp: Stamp { staff, at: tx.now } })
    })
  })

  replies.filing_closed(is_new)
}
