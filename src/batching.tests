// When the server flushes, and what callers who share a flush are told.
import tasks
import server/scenarios { checkpoint, power_loss, send_sigterm, set_disk_fault, wait }
import ./client { Sample, nova, restart, sign_in_many, with_server }

with scenarios

// Three of nova's pieces make a full batch.
const slow_flushes: List<Text> = ["--flush-after", "2s", "--flush-bytes", "12"]

// Sends each of nova's first pieces on its own connection, `gap` after the one before. Returns when
// each was acknowledged, in half seconds.
fn times_of_replies(count: Size, gap: Duration) -> List<Int> {
  expect nova.begin("ann") == "MISSING 5 0-4"
  connections = sign_in_many(count)
  since = checkpoint()
  tasks.map_index(count, number => {
    wait(gap * number)
    expect nova.put(connections[number], number) == "SAFE {number}"
    (checkpoint().at - since.at) / 500
  })
}

test "a flush is timed from the oldest write, and later ones share it" {
  with_server(flags: slow_flushes, () => { expect times_of_replies(2, gap: 1s) == [4, 4] })
}

test "enough bytes bring the flush forward, and the next batch starts afresh" {
  with_server(flags: slow_flushes, () => { expect times_of_replies(4, gap: 500ms) == [2, 2, 2, 7] })
}

test "three callers need only one flush of the pack and one of the journal" {
  with_server(flags: slow_flushes, () => {
    expect nova.begin("ann") == "MISSING 5 0-4"
    expect nova.put("ann", 4) == "SAFE 4"  // The pack's first flush also syncs its name.
    connections = sign_in_many(4)
    set_disk_fault(:error_after(2))
    replies = tasks.map_index(3, number => nova.put(connections[number], number))
    expect replies == ["SAFE 0", "SAFE 1", "SAFE 2"]
    expect nova.put(connections[3], 3) == "ERR disk"
  })
}

test "a piece is still listed as missing while it waits for its flush" {
  with_server(flags: slow_flushes, () => {
    expect nova.begin("ann") == "MISSING 5 0-4"
    [sender] = sign_in_many(1) else panic("it makes one")
    (reply, _) = tasks.all(
      () => nova.put(sender, 0),
      () => {
        wait(1s)
        expect nova.status("ann") == "MISSING 5 0-4"
        power_loss()
      },
    )
    expect reply == ""

    restart()
    expect nova.status("ann") == "MISSING 5 0-4"
  })
}

test "a shutdown lets a waiting piece be flushed and acknowledged" {
  with_server(flags: slow_flushes, () => {
    expect nova.begin("ann") == "MISSING 5 0-4"
    (reply, _) = tasks.all(
      () => nova.put("ann", 0),
      () => {
        wait(10ms)
        send_sigterm()
      },
    )
    expect reply == "SAFE 0"
  })
}

test "of callers who race with different plans, one wins" {
  with_server(() => {
    connections = sign_in_many(3)
    replies = simulate(only: [], () => {
      tasks.map_index(3, i => Sample { ..nova, contents: "no {i}" }.begin(connections[i]))
    })

    expect replies.sorted() == ["ERR conflict", "ERR conflict", "MISSING 1 0"]
  })
}

test "of callers who race with different bytes for a piece, one wins for good" {
  with_server(() => {
    expect nova.begin("ann") == "MISSING 5 0-4"
    connections = sign_in_many(3)
    replies = simulate(only: [], () => {
      tasks.map_index(3, i => nova.put_bytes(connections[i], 0, "no {i}"))
    })

    expect replies.sorted() == ["ERR conflict", "ERR conflict", "SAFE 0"]

    power_loss()
    restart()
    for i in 0..3 { expect nova.put_bytes("ann", 0, "no {i}") == replies[i] }
  })
}

test "the pieces that are filled in count toward the bytes that bring a flush forward" {
  with_server(flags: slow_flushes, () => {
    nova.upload("ann")
    expect nova.finish("ann") == "RECEIPT 1"
    again = Sample { ..nova, name: "again" }
    expect again.begin("ann") == "MISSING 5 0-4"
    since = checkpoint()
    expect again.fill("ann", nova) == "MISSING 0"
    expect checkpoint().at - since.at < 500
  })
}
