// Keeps a connection's backlog (saves.stet) in step with its input. A backlog lasts for as long as
// the next request may have been waiting, and a new one begins whenever none can have been.
import server/listener
import ./saves { Backlog, Saves }

// Reads a request's line, and returns it with the backlog that it belongs to. If none is waiting,
// the next is read as soon as it comes, so an idle connection needs no backlog until then.
pub fn read_line(
  edit connection: listener.Connection,
  accountant: Str,
  take backlog: Backlog,
  max_size: Size,
) -> (List<u8>, Backlog) {
  if has_input(connection) { return (connection.read_line(max_size), backlog) }
  _ = take backlog
  line = connection.read_line(max_size)
  (line, Saves.open(accountant))
}

// Returns the backlog for whatever follows a request that has been carried out. Call it before the
// reply is sent, or a quick caller's next request would seem to have waited.
pub fn after_request(
  connection: listener.Connection,
  accountant: Str,
  take backlog: Backlog,
) -> Backlog {
  if has_input(connection) { backlog } else { Saves.open(accountant) }
}

fn has_input(connection: listener.Connection) -> Bool {
  connection.buffered_size() > 0 or Net.peek(connection.socket) is not :quiet
}
