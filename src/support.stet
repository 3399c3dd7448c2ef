// Serves a member of the support staff who has signed in.
import server/listener
import server/saved_state
import server/store
import ./changes
import ./filings { Decision, FilingKey }
import ./ids { SeriesKey }
import ./paperwork
import ./policy { Policy }
import ./presence { Presence }
import ./protocol
import ./rejection { Rejection }
import ./replies
import ./reports
import ./requests
import ./situation { is_real, read_situation }
import ./spans { Range }
import ./state { PositionKey, database }

// A person may be typing, so a rejected request leaves the connection open.
pub fn serve(edit connection: listener.Connection, staff: Str, policy: Policy) {
  connection.send(replies.ok)
  loop {
    line = requests.next_line(edit connection)
    reply = respond(line, staff, policy) catch Rejection(reason) { replies.rejected(reason) }
    connection.send(reply)
  }
}

fn respond(line: [u8], staff: Str, policy: Policy) -> Text {
  // A report is told who is really online or signed off, and from when a gap is overdue by the
  // server's clock.
  claim before reports.answer(_, _, situation) { is_real(situation, policy) }

  // So is a filing.
  claim before paperwork.file(_, _, _, _, situation) { is_real(situation, policy) }

  // The data is no older than the lists of who is online and who is signed off.
  claim before saved_state.Database.state { Presence.online returned _ }
  claim before saved_state.Database.state { Presence.signed_off returned _ }

  match protocol.parse_support_request(line) {
    :query(query) => {
      // Nothing waits between these two reads, so the state has every event of each register that's
      // online or signed off.
      situation = read_situation(policy)
      saved = database.state()
      replies.listing(store.read_state(saved, state => reports.answer(state, query, situation)))
    }
    :retire(key) => retire(key, staff)
    :file(series, range) => open_filing(series, range, staff, policy)
    :close(key, decision) => close_filing(key, decision, staff)
  }
}

fn retire(key: PositionKey, staff: Str) -> Text {
  changes.retire(key)
  Log.line("{staff} retired {key.2} from series {key.1} of {key.0}")
  replies.ok
}

fn open_filing(series: SeriesKey, range: Range, staff: Str, policy: Policy) -> Text {
  claim if succeeds {
    any changes.open_filing(its_series, its_range, _, _) returned opened {
      its_series == series and its_range == range and result == "OK filing={opened}\n"
    }
  }

  replies.filing_opened(changes.open_filing(series, range, staff, policy))
}

fn close_filing(key: FilingKey, decision: Decision, staff: Str) -> Text {
  claim if succeeds {
    any changes.close_filing(its_key, its_decision, _) returned is_new {
      its_key == key and its_decision == decision and (result == "OK\n") == is_new
    }
  }

  replies.filing_closed(changes.close_filing(key, decision, staff))
}
