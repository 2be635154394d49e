// A WITHDRAW or a DROP may wait in the server while its accountant goes on without it.
import tasks
import server/scenarios { close, power_loss, set_disk_fault, wait, write_bytes }
import ./client { Sample, acme, hex_digest, restart, sign_in, with_server }

with scenarios

const x = Sample { ..acme, name: "x" }

type Piece = Int where 0 <= it <= 1
type Request = begin | put(Piece) | fill | withdraw(Piece) | drop

fn Request.text(self) -> Text {
  match self {
    :begin => "BEGIN x 9 6 {hex_digest(x.contents)}\n"
    :put(number) => {
      piece = x.piece(number)
      "PUT x {number} {piece.size} {hex_digest(piece)}\n{piece}"
    }
    :fill => "FILL x acme\n"
    :withdraw(number) => "WITHDRAW x {number} {hex_digest(x.piece(number))}\n"
    :drop => "DROP x {hex_digest(x.contents)}\n"
  }
}

fn Request.ask(self, connection: Str) -> Text { replies_to(connection, @text(), 1)[0] }

// Waits for that many lines.
fn replies_to(connection: Str, requests: Str, count: Size) -> List<Text> {
  reply = scenarios.write_bytes_until(connection, requests, 30s, so_far => {
    so_far.bytes().count(byte => byte == '\n') >= count
  })

  reply.bytes().utf8_lossy().lines().map(line => copy line)
}

fn send(connection: Str, requests: Str) {
  expect write_bytes(connection, requests, 1ms).bytes().is_empty()
}

const flush_wait = 300ms

// Requests about other uploads, each of which keeps its connection busy for a flush.
fn slow_requests(count: Size, prefix: Str = "slow") -> Text {
  List.filled_by(count, i => "BEGIN {prefix}-{i} 1 1 {hex_digest("a")}\n").join("")
}

// Ann has filed `acme` and begun `x`, which holds piece 0, and she has a second connection.
fn with_two_connections(scene: fn()) {
  with_server(flags: ["--flush-after", "{flush_wait}"], () => {
    acme.upload("ann")
    expect acme.finish("ann") == "RECEIPT 1"
    expect [x.begin("ann"), x.put("ann", 0)] == ["MISSING 2 0-1", "SAFE 0"]
    expect sign_in("ann-2") == "WELCOME"
    scene()
  })
}

test "an old request takes back nothing that was saved after its repeat" {
  (old_one, reply) = each((Request.drop, "DROPPED"), (Request.withdraw(0), "MISSING 2 0-1"))
  (is_filled, is_closed) = (each(false, true), each(false, true))
  with_two_connections(() => {
    send("ann", slow_requests(12) + old_one.text())
    if is_closed { close("ann") }
    expect [old_one.ask("ann-2"), x.begin("ann-2")] == [reply, "MISSING 2 0-1"]
    if is_filled { expect x.fill("ann-2", acme) == "MISSING 0" } else { x.upload("ann-2") }
    if is_closed { wait(5s) } else { expect replies_to("ann", "", 13)[12] == "ERR conflict" }
    expect x.status("ann-2") == "MISSING 0"

    if is_closed {
      power_loss()
      restart()
      expect x.status("ann") == "MISSING 0"
    } else {
      expect old_one.ask("ann") == if old_one is :drop { "DROPPED" } else { "MISSING 1 0" }
    }
  })
}

// The first connection sends these and then takes something back, all before the second starts.
type Early = request(Request) | slow | pause
type EarlyPlan = List<Early> where it.size <= 8

// The second sends these one at a time, each after a delay of that many tenths of a second.
type Delay = Int where 0 <= it <= 5
type LatePlan = List<(Delay, Request)> where it.size <= 8

// What the second connection was told that it has saved, and hasn't asked to take back since.
data Promised { is_begun: Bool = false, pieces: Set<Int> = Set(), withdrawn: Set<Int> = Set() }

fn Promised.hear(edit self, request: Request, reply: Str) {
  is_done = not reply.starts_with("ERR")
  match request {
    :begin => if is_done { @is_begun = true }
    :put(number) => if is_done { @pieces.add(number) }
    :fill => if is_done { @pieces.add_all(@withdrawn) }
    :withdraw(number) => {
      @pieces.swap_remove(number)
      if is_done { @withdrawn.add(number) }
    }
    :drop => self = Promised { withdrawn: if is_done { Set.of([0, 1]) } else { Set() } }
  }
}

fn Promised.expect_kept(self) {
  shown = x.show("ann-2")
  if @is_begun { expect shown[0] == x.plan_line() }
  for number in @pieces { expect shown.has(client.held_line(number, x.piece(number))) }
}

test "nothing that's saved is taken back by a request that was sent before it" (
  early: EarlyPlan,
  is_drop: Bool,
  late: LatePlan,
  is_closed: Bool,
  is_disk_slow: Bool,
) {
  with_two_connections(() => {
    if is_disk_slow { set_disk_fault(:slow(250ms), optional: true) }

    // After a pause, the rest waits in the socket, where the server hasn't read it yet.
    var requests = slow_requests(1)
    for i, step in early {
      match step {
        :request(request) => requests.add(request.text())
        :slow => requests.add(slow_requests(3, "slow-{i}"))
        :pause => send("ann", replace(edit requests, ""))
      }
    }

    last: Request = if is_drop { :drop } else { :withdraw(0) }
    send("ann", requests + last.text())
    if is_closed { close("ann") }

    // A FILL doesn't save a piece that the first connection has sent.
    is_fill_sure = not early.any(step => step is :request(:put(_)))
    var promised = Promised {}
    for (delay, request) in late {
      wait(100ms * delay)
      reply = request.ask("ann-2")
      if request is not :fill or is_fill_sure { promised.hear(request, reply) }
    }

    wait(30s)
    promised.expect_kept()
  })
}

test "a piece or an upload that's confirmed while it's being taken back is saved again" {
  (old_one, saving) = each(
    (Request.withdraw(0), Request.put(0)),
    (Request.drop, Request.begin),
    (Request.withdraw(0), Request.begin),
  )
  with_two_connections(() => {
    expect sign_in("bo") == "WELCOME"
    set_disk_fault(:slow(1s))

    // Bo's write is being flushed from 0.3 s to 1.3 s, so Ann's waits in line, and then in a batch.
    send("bo", slow_requests(1))
    wait(500ms)
    send("ann", old_one.text())
    wait(each(100ms, 900ms, 2s))
    expect saving.ask("ann-2") == if saving is :begin { "MISSING 2 0-1" } else { "SAFE 0" }
    wait(10s)
    expect x.status("ann-2") == if saving is :begin { "MISSING 2 0-1" } else { "MISSING 1 1" }
  })
}

test "a request that waits for a FILL's turn doesn't take back what that fills in" {
  (old_one, reply) = each(
    (Request.drop, "ERR conflict"),
    (Request.withdraw(1), "ERR conflict"),
    (Request.withdraw(0), "MISSING 1 0"),
  )
  with_two_connections(() => {
    send("ann-2", Request.fill.text())
    expect old_one.ask("ann") == reply
    expect replies_to("ann-2", "", 1) == ["MISSING 0"]
    expect x.status("ann") == if reply == "ERR conflict" { "MISSING 0" } else { reply }
  })
}

test "a DROP that waits behind a slow FETCH doesn't take back what's saved meanwhile" {
  large = Sample { name: "large", contents: "0123456789".repeat(30_000), piece_size: 100_000 }
  with_two_connections(() => {
    large.upload("ann")
    expect large.finish("ann") == "RECEIPT 2"
    _ = write_bytes("ann", "FETCH large\n{Request.drop.text()}", 0s)
    expect x.put("ann-2", 1) == "SAFE 1"
    expect write_bytes("ann", "", 5s).bytes().ends_with("RECEIPT 2\nERR conflict\n")
  })
}

test "a request that has waited still works if nothing that it takes back was saved meanwhile" {
  (old_one, reply) = each((Request.drop, "DROPPED"), (Request.withdraw(0), "MISSING 1 0"))
  with_two_connections(() => {
    expect sign_in("bo") == "WELCOME"
    send("ann", Request.put(1).text() + slow_requests(12) + Request.put(0).text() + old_one.text())
    _ = tasks.all(() => x.upload("bo"), () => Sample { ..x, name: "y" }.upload("ann-2"))
    expect x.status("ann-2") == "MISSING 0"
    if old_one is :withdraw(_) {
      expect [x.begin("ann-2"), x.put("ann-2", 1), x.fill("ann-2", acme)]
        == ["MISSING 0", "SAFE 1", "MISSING 0"]
    }

    expect replies_to("ann", "", 15)[14] == reply
  })
}

test "a WITHDRAW or a DROP with nothing ahead of it takes back what any connection has saved" {
  (request, reply) = each((Request.drop, "DROPPED"), (Request.withdraw(1), "MISSING 1 1"))
  with_two_connections(() => {
    is_busy = each(false, true)
    if is_busy { send("ann", slow_requests(4)) }
    expect x.put("ann-2", 1) == "SAFE 1"
    if is_busy { _ = replies_to("ann", "", 4) }
    expect request.ask("ann") == reply
  })
}

test "a BEGIN or a PUT that finds its work done counts as saving, and a STATUS doesn't" {
  (old_one, meanwhile, its_reply, reply, status) = each(
    (Request.withdraw(0), Request.put(0).text(), "SAFE 0", "ERR conflict", "MISSING 1 1"),
    (Request.drop, Request.begin.text(), "MISSING 1 1", "ERR conflict", "MISSING 1 1"),
    (Request.drop, "STATUS x\n", "MISSING 1 1", "DROPPED", "ERR unknown"),
  )
  with_server(flags: ["--flush-after", "1s"], () => {
    expect [x.begin("ann"), x.put("ann", 0)] == ["MISSING 2 0-1", "SAFE 0"]
    expect sign_in("ann-2") == "WELCOME"
    send("ann", slow_requests(1) + old_one.text())
    wait(300ms)
    expect replies_to("ann-2", meanwhile, 1) == [its_reply]
    expect replies_to("ann", "", 2) == ["MISSING 1 0", reply]
    expect x.status("ann") == status
  })
}
