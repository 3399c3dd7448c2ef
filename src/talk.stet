// Signs a client in, hands it to registers.stet or support.stet, and tells it of any failure.
import error
import net
import server/listener
import server/saved_state
import ./access { Access }
import ./changes
import ./events { Register }
import ./filings { Filings }
import ./paperwork
import ./policy { Policy }
import ./presence { Presence }
import ./protocol
import ./registers
import ./rejection { Rejection }
import ./replies
import ./requests
import ./support

pub const options: listener.Options = listener.Options {
  idle_timeout: 5m,
  request_read_timeout: 30s,
  shutdown_timeout: 4s,

  // On a full server, even the newest connection gives way to a newcomer until it has signed in.
  evict_when_full: :unused,
  first_byte_timeout_when_full: 0s,
}

// A failure closes the connection, so none of a register's later events can overtake the one that
// failed.
pub fn handle_connection(edit connection: listener.Connection, access: Access, policy: Policy) {
  // There's no other way to the data. The claims in main.stet say who may reach these.
  claim never uses saved_state.Store except [
    changes.save_events,
    changes.save_refusal,
    registers.is_known,
    support.respond,
  ]

  // Nor is there any way to open a filing but the one that checks its numbers.
  claim never uses Filings.open except [paperwork.file]

  // Only a register's connection can sign anything off.
  claim never uses Presence.sign_off except [registers.serve]

  serve(edit connection, access, policy) catch e {
    match e {
      Rejection(reason) => connection.send(replies.rejected(reason))
      error.Error(failure) => {
        Log.line("the store failed: {failure}")
        connection.send(replies.down)
      }
      listener.EndReason(reason) => fail reason
    }
  }
}

pub fn send_goodbye(socket: net.Conn, reason: listener.EndReason) {
  match reason {
    :full => _ = Net.write(socket, replies.rejected(:later))
    :too_long => _ = Net.write(socket, replies.rejected(:bad))
    :draining | :idle | :stopped(_) | :closed | :aborted => {}
  }
}

fn serve(edit connection: listener.Connection, access: Access, policy: Policy) {
  match protocol.parse_sign_in(requests.next_line(edit connection)) {
    :register(token, name) => {
      register = Register { company: access.company(connection.socket, token), name }
      connection.evict_when_full = :never
      registers.serve(edit connection, register, policy)
    }
    :support(token) => {
      staff_member = access.staff_member(connection.socket, token)
      connection.evict_when_full = :never
      support.serve(edit connection, staff_member, policy)
    }
  }
}
