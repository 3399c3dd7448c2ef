// Reads from a connection, a line or a batch of events at a time.
import server/listener
import ./events { Event }
import ./protocol

const max_line_size = 1_024

// Other registers wait while a batch is recorded. Its work depends on how many numbers it names, so
// a wide range is recorded by itself.
const max_batch_numbers = 256

pub fn next_line(edit connection: listener.Connection) -> List<u8> {
  connection.mark_idle()  // A shutdown doesn't wait for a connection that is between requests.
  connection.read_line(max_line_size)
}

// Adds the events that have already arrived behind the first, so that a backlog doesn't wait for
// the disk once for each. Any other line is left to be read in its turn.
pub fn batch_from(edit connection: listener.Connection, take first: Event) -> List<Event> {
  var numbers = first.range().size(), batch: List<Event> = [first]
  while connection.buffered().find('\n') is some(size) and size <= max_line_size {
    request = protocol.parse_register_request(connection.buffered()[..size]) catch _ { break }
    :event(event) = request else break
    numbers += event.range().size()
    if numbers > max_batch_numbers { break }
    batch.push(event)
    connection.skip(size + 1)
  }

  batch
}
