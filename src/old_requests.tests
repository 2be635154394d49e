// A WITHDRAW or a DROP may wait in the server while its accountant goes on without it.
import server/scenarios { close, power_loss, wait, write_bytes }
import ./client { Sample, hex_digest, restart, sign_in, with_server }

with scenarios

const acme = Sample { name: "acme", contents: "income-12", piece_size: 6 }
const x = Sample { ..acme, name: "x" }

type Piece = Int where 0 <= it <= 1
type Request = begin | put(Piece) | fill | withdraw(Piece) | drop

fn Request.text(self) -> Text {
  match self {
    :begin => "BEGIN x 9 6 {hex_digest(x.contents)}\n"
    :put(number) => {
      piece = x.piece(number)
      "PUT x {number} {piece.size} {hex_digest(piece)}\n{piece}"
    }
    :fill => "FILL x acme\n"
    :withdraw(number) => "WITHDRAW x {number} {hex_digest(x.piece(number))}\n"
    :drop => "DROP x {hex_digest(x.contents)}\n"
  }
}

fn Request.ask(self, connection: Str) -> Text { replies_to(connection, @text(), 1)[0] }

// Waits for that many lines.
fn replies_to(connection: Str, requests: Str, count: Size) -> List<Text> {
  reply = scenarios.write_bytes_until(connection, requests, 30s, so_far => {
    so_far.bytes().count(byte => byte == '\n') >= count
  })

  reply.bytes().utf8_lossy().lines().map(line => copy line)
}

fn send(connection: Str, requests: Str) {
  expect write_bytes(connection, requests, 1ms).bytes().is_empty()
}

const flush_wait = 300ms

// Requests about other uploads, each of which keeps its connection busy for a flush.
fn slow_requests(count: Size, prefix: Str = "slow") -> Text {
  List.filled_by(count, i => "BEGIN {prefix}-{i} 1 1 {hex_digest("a")}\n").join("")
}

// Ann has filed `acme` and begun `x`, which holds piece 0, and she has a second connection.
fn with_two_connections(scene: fn()) {
  with_server(flags: ["--flush-after", "{flush_wait}"], () => {
    acme.upload("ann")
    expect acme.finish("ann") == "RECEIPT 1"
    expect [x.begin("ann"), x.put("ann", 0)] == ["MISSING 2 0-1", "SAFE 0"]
    expect sign_in("ann-2") == "WELCOME"
    scene()
  })
}

test "an old request takes back nothing that was saved after its repeat" {
  (old_one, reply) = each((Request.drop, "DROPPED"), (Request.withdraw(0), "MISSING 2 0-1"))
  (is_filled, is_closed) = (each(false, true), each(false, true))
  with_two_connections(() => {
    send("ann", slow_requests(12) + old_one.text())
    if is_closed { close("ann") }
    expect [old_one.ask("ann-2"), x.begin("ann-2")] == [reply, "MISSING 2 0-1"]
    if is_filled { expect x.fill("ann-2", acme) == "MISSING 0" } else { x.upload("ann-2") }
    if is_closed { wait(5s) } else { expect replies_to("ann", "", 13)[12] == "ERR conflict" }
    expect x.status("ann-2") == "MISSING 0"

    if is_closed {
      power_loss()
      restart()
      expect x.status("ann") == "MISSING 0"
    } else {
      expect old_one.ask("ann") == reply
    }
  })
}
