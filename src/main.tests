// What a client sees of each request.
import server/scenarios { checkpoint, send_sigterm, write_bytes }
import ./client { Sample, acme, with_server }

with scenarios

test "a new upload is missing every piece, on any connection" {
  with_server(() => {
    expect acme.status("a") == "ERR unknown"
    expect acme.begin("a") == "MISSING 5 0-4"
    expect acme.status("b") == "MISSING 5 0-4"
  })
}

test "an upload can be resumed, but its name can't be used for another bundle" {
  with_server(() => {
    expect acme.begin("a") == "MISSING 5 0-4"
    expect Sample { ..acme, contents: "income 99, costs 5" }.begin("a") == "ERR conflict"
    expect Sample { ..acme, piece_size: 9 }.begin("a") == "ERR conflict"
    expect acme.begin("a") == "MISSING 5 0-4"
  })
}

test "a line that isn't a request closes the connection" {
  with_server(() => {
    reply = write_bytes("a", "{each("EAT acme", "x".repeat(600))}\nSTATUS acme\n", 1s)
    expect reply.bytes() == "ERR bad_request\n"
    expect reply.is_closed()
  })
}

test "a shutdown doesn't wait for an idle client" {
  with_server(() => {
    expect acme.begin("a") == "MISSING 5 0-4"
    since = checkpoint()
    send_sigterm()
    expect since.exit_codes() == [0]
    expect checkpoint().at - since.at < 1000
  })
}
