// Handles one connection: it reads each request, has it carried out, and sends the reply.
import net
import server/auth_throttle
import server/config
import server/listener
import ./backlogs
import ./bundle { UploadId }
import ./doubts { Doubts }
import ./flusher { Writes }
import ./ledger { Books }
import ./memory_budget
import ./mismatches { Mismatches }
import ./pack { Blob, Reader }
import ./protocol { Refusal, Reply, Request }
import ./reading
import ./requests/correcting
import ./requests/finishing
import ./requests/sending
import ./requests/undoing
import ./requests/viewing
import ./saves { Backlog, Saves }
import ./take_back_line { TakeBackLine }

const max_line_size = 512

// This is the longest that `config.tokens_from_env` accepts.
const max_token_size = 16_384

pub const options: listener.Options = listener.Options {
  shutdown_timeout: 10s,
  request_read_timeout: 10m,

  // A token may make HELLO look like an HTTP request. A real one is denied, as any stranger is.
  http: true,

  memory_per_connection: memory_budget.per_connection,
}

// The upload belongs to the accountant whose token this connection gave.
spec fn is_own(id: UploadId) -> Bool {
  last auth_throttle.verify_token_text returned :valid(accountant) and id.accountant == accountant
}

pub fn handle_connection(
  edit connection: listener.Connection,
  tokens: config.Tokens,
  reader: Reader,
) {
  // A SAFE, a DROPPED or a status is only sent as the outcome of the latest request that was read.
  claim never uses listener.Connection.send except [
    send_reply,
    viewing.send_piece,
    viewing.send_listing,
  ]
  claim before carry_out(_, _, _, _, request) {
    last protocol.parse_request returned some(parsed) and parsed == request
  }

  claim before send_reply(_, reply) {
    reply is :welcome | :refused(_) or (last carry_out returned outcome and outcome == reply)
  }

  // A connection only asks about its accountant's own uploads, and only writes to those.
  // ledger_rules.stet proves that the answers don't depend on anyone else's.
  claim never uses Books except [
    Books.plan,
    Books.answer_put,
    Books.answer_withdraw,
    Books.answer_drop,
    Books.is_borrowed,
    Books.held,
    Books.missing,
    Books.index,
    Books.filing,
  ]
  claim before Books.plan(id) { is_own(id) }
  claim before Books.answer_put(id, _, _, _) { is_own(id) }
  claim before Books.answer_withdraw(id, _, _) { is_own(id) }
  claim before Books.answer_drop(id, _) { is_own(id) }
  claim before Books.is_borrowed(id, _) { is_own(id) }
  claim before Books.held(id) { is_own(id) }
  claim before Books.missing(id) { is_own(id) }
  claim before Books.index(id) { is_own(id) }
  claim before Books.filing(id) { is_own(id) }
  claim before Doubts.has_take_back(id) { is_own(id) }
  claim before TakeBackLine.has(id) { is_own(id) }
  claim before TakeBackLine.join(id) { is_own(id) }
  claim before Saves.note(_, id, _) { is_own(id) }
  claim before Saves.is_overtaken(_, id, _) { is_own(id) }
  claim before Mismatches.add(id, _) { is_own(id) }
  claim before Mismatches.has(id, _) { is_own(id) }
  claim before Mismatches.forget(id) { is_own(id) }
  claim never uses Writes except [flusher.save, flusher.settle]
  claim before flusher.save(write) { is_own(write.id()) }
  claim never uses files except [Reader.read]

  hello = read_first_line(edit connection)
  accountant = sign_in(connection.socket, hello, tokens) catch refusal {
    return send_reply(edit connection, :refused(refusal))
  }

  var backlog = Saves.open(accountant)
  send_reply(edit connection, :welcome)
  loop {
    connection.mark_idle()  // A shutdown doesn't wait for a connection that is between requests.
    (line, current) = backlogs.read_line(edit connection, accountant, backlog, max_line_size)

    // A bad line closes the connection, since there's no telling where the next request starts.
    request =
      protocol.parse_request(line) else return send_reply(edit connection, :refused(:bad_request))

    connection.flush()  // Earlier replies shouldn't wait for the disk along with this one.
    reply = carry_out(
      edit connection,
      reader,
      accountant,
      current,
      request,
    ) catch Refusal(refusal) {
      Reply.refused(refusal)
    }

    backlog = backlogs.after_request(connection, accountant, current)
    send_reply(edit connection, reply)
  }
}

// Only a HELLO may be longer than a request.
fn read_first_line(edit connection: listener.Connection) -> List<u8> {
  connection.read_line(max_line_size) catch :too_long {
    if not connection.buffered().starts_with(protocol.hello) { fail listener.EndReason.too_long }
    connection.read_line(protocol.hello.size + max_token_size)
  }
}

// Returns the accountant's name.
fn sign_in(socket: net.Conn, hello: [u8], tokens: config.Tokens) -> Text fails Refusal {
  token = protocol.parse_hello(hello) else fail Refusal.denied
  match auth_throttle.verify_token_text(socket, token, tokens) {
    :valid(accountant) => accountant
    :invalid => fail Refusal.denied
    :try_later => fail Refusal.busy
  }
}

fn carry_out(
  edit connection: listener.Connection,
  reader: Reader,
  accountant: Str,
  backlog: Backlog,
  request: Request,
) -> Reply {
  // The reply is about this accountant's upload of the name that they asked for.
  claim if succeeds {
    match request {
      :begin(name, _)
        | :status(name)
        | :finish(name)
        | :fetch(name)
        | :show(name)
        | :fill(name, _) => viewing.is_status_of(UploadId { accountant, name }, result)
      :put(name, number, _, digest) =>
        sending.is_answer_to_put(UploadId { accountant, name }, number, digest, result)
      :drop(name, digest) =>
        undoing.is_answer_to_drop(UploadId { accountant, name }, digest, result)
      :withdraw(name, number, digest) =>
        undoing.is_answer_to_withdraw(UploadId { accountant, name }, number, digest, result)
    }
  }

  claim before viewing.send_piece(_, piece) {
    last reading.read_filed returned read and read == piece
  }

  // Each of these has claims about what it saves.
  claim never uses flusher.save except [
    sending.begin,
    sending.put,
    undoing.withdraw,
    undoing.drop,
    correcting.fill,
    finishing.finish,
  ]
  claim never uses flusher.settle except [correcting.fill, finishing.finish]

  match request {
    :begin(name, plan) => sending.begin(backlog, UploadId { accountant, name }, plan)
    :status(name) => viewing.status(UploadId { accountant, name })
    :finish(name) => finishing.finish(edit connection, reader, UploadId { accountant, name })
    :fetch(name) => viewing.fetch(edit connection, reader, UploadId { accountant, name })
    :show(name) => viewing.show(edit connection, UploadId { accountant, name })
    :withdraw(name, number, digest) =>
      undoing.withdraw(edit connection, backlog, UploadId { accountant, name }, number, digest)
    :drop(name, digest) =>
      undoing.drop(edit connection, backlog, UploadId { accountant, name }, digest)
    :fill(name, source) =>
      correcting.fill(edit connection, reader, backlog, UploadId { accountant, name }, source)
    :put(name, number, size, digest) => {
      blob = Blob(connection.read_exact(size))
      sending.put(backlog, UploadId { accountant, name }, number, digest, blob)
    }
  }
}

fn send_reply(edit connection: listener.Connection, reply: Reply) {
  claim before listener.Connection.send(_, sent) { sent == reply.line() }

  connection.send(reply.line())
}

// The listener calls this whenever a connection ends, unless handle_connection returned normally.
pub fn send_goodbye(socket: net.Conn, reason: listener.EndReason) {
  match reason {
    :full => _ = Net.write(socket, Reply.refused(:busy).line())
    :too_long => _ = Net.write(socket, Reply.refused(:bad_request).line())
    :draining | :idle | :stopped(_) | :closed | :aborted => {}
  }
}
