// What a client sees of each request.
import server/scenarios { checkpoint, send_sigterm, write_bytes }
import ./client { Sample, ask, held_line, hex_digest, nova, sign_in, with_server }

with scenarios

test "a new upload is missing every piece, on any connection" {
  with_server(() => {
    expect nova.status("ann") == "ERR unknown"
    expect nova.begin("ann") == "MISSING 5 0-4"
    expect sign_in("ann-2") == "WELCOME"
    expect nova.status("ann-2") == "MISSING 5 0-4"
  })
}

test "an upload can be resumed, but its name can't be used for another bundle" {
  with_server(() => {
    expect nova.begin("ann") == "MISSING 5 0-4"
    expect Sample { ..nova, contents: "income 99, costs 5" }.begin("ann") == "ERR conflict"
    expect Sample { ..nova, piece_size: 9 }.begin("ann") == "ERR conflict"
    expect nova.begin("ann") == "MISSING 5 0-4"
  })
}

test "pieces leave the missing list in any order, and can be sent twice" {
  with_server(() => {
    expect nova.begin("ann") == "MISSING 5 0-4"
    for number in [4, 1, 4] { expect nova.put("ann", number) == "SAFE {number}" }
    expect nova.begin("ann") == "MISSING 3 0 2-3"
    for number in [0, 2, 3] { expect nova.put("ann", number) == "SAFE {number}" }
    expect nova.status("ann") == "MISSING 0"
  })
}

test "SHOW gives the plan, the held pieces in rising order, and the status" {
  with_server(() => {
    expect nova.show("ann") == ["ERR unknown"]
    expect ask("ann", "BEGIN nova 18 4 {hex_digest(nova.contents).upper_ascii()}")
      == "MISSING 5 0-4"
    expect nova.show("ann") == [nova.plan_line(), "MISSING 5 0-4"]

    for number in [4, 1] { expect nova.put("ann", number) == "SAFE {number}" }
    expect nova.show("ann")
      == [nova.plan_line(), held_line(1, "me 1"), held_line(4, " 5"), "MISSING 3 0 2-3"]

    nova.upload("ann")
    expect nova.finish("ann") == "RECEIPT 1"
    expect nova.show("ann") == [nova.plan_line(), "RECEIPT 1"]
  })
}

test "a piece that's wrong is refused, and the connection goes on" {
  with_server(() => {
    expect nova.put("ann", 0) == "ERR unknown"
    expect nova.begin("ann") == "MISSING 5 0-4"
    expect nova.put_bytes("ann", 0, "abc") == "ERR bad_piece"
    expect nova.put_bytes("ann", 4, "abcd") == "ERR bad_piece"
    expect nova.put_bytes("ann", 5, "ab") == "ERR bad_piece"
    expect ask("ann", "PUT nova 0 4 {hex_digest("inco")}", "inc0") == "ERR bad_digest"
    expect nova.status("ann") == "MISSING 5 0-4"
  })
}

test "a safe piece can't be replaced" {
  with_server(() => {
    expect nova.begin("ann") == "MISSING 5 0-4"
    expect nova.put("ann", 0) == "SAFE 0"
    expect nova.put_bytes("ann", 0, "outg") == "ERR conflict"
    expect nova.put("ann", 0) == "SAFE 0"
  })
}

test "a piece that's cut off on the way isn't held" {
  with_server(() => {
    expect nova.begin("ann") == "MISSING 5 0-4"
    expect ask("ann", "PUT nova 0 4 {hex_digest("inco")}", "inc") == ""
    expect sign_in("ann") == "WELCOME"
    expect nova.status("ann") == "MISSING 5 0-4"
  })
}

test "nothing can be done without a token" {
  with_server(() => {
    first_line = each("HELLO wrong-token-of-ann", "HELLO ", "HELLO ann", "STATUS nova")
    reply = write_bytes("stranger", "{first_line}\nSTATUS nova\n", 1s)
    expect reply.bytes() == "ERR denied\n"
    expect reply.is_closed()
  })
}

test "each accountant has their own uploads" {
  with_server(() => {
    expect nova.begin("ann") == "MISSING 5 0-4"
    expect sign_in("bo") == "WELCOME"
    expect nova.status("bo") == "ERR unknown"
    expect nova.put("bo", 0) == "ERR unknown"
    expect Sample { ..nova, contents: "nil" }.begin("bo") == "MISSING 1 0"
    expect nova.status("ann") == "MISSING 5 0-4"
  })
}

test "a line that isn't a request closes the connection" {
  with_server(() => {
    reply = write_bytes("ann", "{each("EAT nova", "x".repeat(600))}\nSTATUS nova\n", 1s)
    expect reply.bytes() == "ERR bad_request\n"
    expect reply.is_closed()
  })
}

test "a shutdown doesn't wait for an idle client" {
  with_server(() => {
    expect nova.begin("ann") == "MISSING 5 0-4"
    since = checkpoint()
    send_sigterm()
    expect since.exit_codes() == [0]
    expect checkpoint().at - since.at < 1000
  })
}
