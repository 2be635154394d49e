// Handles one connection: it reads each request, has it carried out, and sends the reply.
import net
import server/auth_throttle
import server/config
import server/listener
import ./bundle { UploadId }
import ./pack { Blob, Reader }
import ./protocol { Refusal, Reply, Request }
import ./uploads

const max_line_size = 512

pub const options: listener.Options = listener.Options {
  shutdown_timeout: 10s,
  request_read_timeout: 10m,
}

pub fn handle_connection(
  edit connection: listener.Connection,
  tokens: config.Tokens,
  reader: Reader,
) {
  hello = connection.read_line(max_line_size)
  accountant = sign_in(connection.socket, hello, tokens) catch refusal {
    return connection.send(Reply.refused(refusal).line())
  }

  connection.send(Reply.welcome.line())
  loop {
    connection.mark_idle()  // A shutdown doesn't wait for a connection that is between requests.

    // A bad line closes the connection, since there's no telling where the next request starts.
    request = protocol.parse_request(connection.read_line(max_line_size))
      else return connection.send(Reply.refused(:bad_request).line())

    connection.flush()  // Earlier replies shouldn't wait for the disk along with this one.
    reply = carry_out(edit connection, reader, accountant, request) catch Refusal(refusal) {
      Reply.refused(refusal)
    }

    connection.send(reply.line())
  }
}

// Returns the accountant's name.
fn sign_in(socket: net.Conn, hello: [u8], tokens: config.Tokens) -> Text fails Refusal {
  token = protocol.parse_hello(hello) else fail Refusal.denied
  match auth_throttle.verify_token_text(socket, token, tokens) {
    :valid(accountant) => accountant
    :invalid => fail Refusal.denied
    :try_later => fail Refusal.busy
  }
}

fn carry_out(
  edit connection: listener.Connection,
  reader: Reader,
  accountant: Str,
  request: Request,
) -> Reply {
  match request {
    :begin(name, plan) => uploads.begin(UploadId { accountant, name }, plan)
    :status(name) => uploads.status(UploadId { accountant, name })
    :finish(name) => uploads.finish(reader, UploadId { accountant, name })
    :fetch(name) => uploads.fetch(reader, UploadId { accountant, name }, piece => {
      connection.send(protocol.piece_header(piece.size))
      connection.send(piece)
    })
    :put(name, number, size, digest) => {
      blob = Blob(connection.read_exact(size))
      uploads.put(UploadId { accountant, name }, number, digest, blob)
    }
  }
}

// The listener calls this whenever a connection ends, unless handle_connection returned normally.
pub fn send_goodbye(socket: net.Conn, reason: listener.EndReason) {
  match reason {
    :full => _ = Net.write(socket, Reply.refused(:busy).line())
    :too_long => _ = Net.write(socket, Reply.refused(:bad_request).line())
    :draining | :idle | :stopped(_) | :closed | :aborted => {}
  }
}
