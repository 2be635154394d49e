// Finishing an upload, and fetching the filing.
import tasks
import server/scenarios { power_loss, set_disk_fault }
import ./bundle { block_size }
import ./client {
  Sample, damage, globex, nova, pack_size, restart, sign_in, sign_in_many, with_server,
}

with scenarios

test "an upload gets a receipt only when it's whole" {
  with_server(() => {
    expect nova.finish("ann") == "ERR unknown"
    expect nova.begin("ann") == "MISSING 5 0-4"
    for number in [0, 1, 2, 4] { expect nova.put("ann", number) == "SAFE {number}" }
    expect nova.finish("ann") == "MISSING 1 3"
    expect nova.put("ann", 3) == "SAFE 3"
    expect nova.finish("ann") == "RECEIPT 1"
  })
}

test "a filing keeps its receipt, and can't be changed or made again" {
  with_server(() => {
    nova.upload("ann")
    expect nova.finish("ann") == "RECEIPT 1"
    if each(false, true) {
      power_loss()
      restart()
    }

    expect nova.begin("ann") == "RECEIPT 1"
    expect nova.put("ann", 0) == "ERR filed"
    expect nova.status("ann") == "RECEIPT 1"
    expect nova.finish("ann") == "RECEIPT 1"
    expect Sample { ..nova, contents: "amended" }.begin("ann") == "ERR conflict"

    globex.upload("ann")
    expect globex.finish("ann") == "RECEIPT 2"
  })
}

test "two accountants who file the same name get different receipts" {
  with_server(() => {
    nova.upload("ann")
    expect sign_in("bo") == "WELCOME"
    expect nova.finish("bo") == "ERR unknown"
    expect nova.finish("ann") == "RECEIPT 1"
    nova.upload("bo")
    expect nova.finish("bo") == "RECEIPT 2"
  })
}

test "callers who finish at once make one filing of each upload" {
  with_server(() => {
    samples = [nova, globex]
    for sample in samples { sample.upload("ann") }
    connections = sign_in_many(4)
    replies =
      simulate(only: [], () => tasks.map_index(4, i => samples[i % 2].finish(connections[i])))
    expect replies[..2].sorted() == ["RECEIPT 1", "RECEIPT 2"]
    expect replies[..2] == replies[2..]

    power_loss()
    restart()
    expect [nova.finish("ann"), globex.finish("ann")] == replies[..2]
    next = Sample { ..globex, name: "next" }
    next.upload("ann")
    expect next.finish("ann") == "RECEIPT 3"
  })
}

test "callers who finish an upload at once save its list of pieces only once" {
  with_server(() => {
    nova.upload("ann")
    connections = sign_in_many(3)
    before = pack_size()
    expect tasks.map(connections, caller => nova.finish(caller)) == List.filled(3, "RECEIPT 1")
    expect pack_size() - before == block_size
  })
}

test "pieces that don't add up to the promised bundle get no receipt" {
  with_server(() => {
    expect globex.begin("ann") == "MISSING 2 0-1"
    expect globex.put_bytes("ann", 0, globex.piece(1)) == "SAFE 0"
    expect globex.put_bytes("ann", 1, globex.piece(0)) == "SAFE 1"
    for _ in 0..2 { expect globex.finish("ann") == "ERR mismatch" }
    expect globex.status("ann") == "MISSING 0"

    // It isn't held against the same name or the same bundle in another upload.
    expect sign_in("bo") == "WELCOME"
    globex.upload("bo")
    expect globex.finish("bo") == "RECEIPT 1"
  })
}

test "pieces that were damaged while the server ran are asked for again" {
  with_server(() => {
    nova.upload("ann")
    for number in [0, 2] { damage(nova.piece(number)) }
    expect nova.finish("ann") == "MISSING 2 0 2"
    for number in [0, 2] { expect nova.put("ann", number) == "SAFE {number}" }
    expect nova.finish("ann") == "RECEIPT 1"
  })
}

test "a finish that the disk fails uses up no receipt" {
  with_server(() => {
    nova.upload("ann")
    set_disk_fault(each(:full, :error, :error_after(1)))
    expect nova.finish("ann") == "ERR disk"
    expect nova.status("ann") == "MISSING 0"
    set_disk_fault(:ok)
    expect nova.finish("ann") == "RECEIPT 1"
  })
}

test "a filing can be fetched, but only by its accountant" {
  with_server(() => {
    expect nova.begin("ann") == "MISSING 5 0-4"
    for number in [3, 0, 4, 2, 1] { expect nova.put("ann", number) == "SAFE {number}" }
    expect nova.fetch("ann") == ("", "MISSING 0")
    expect nova.finish("ann") == "RECEIPT 1"
    expect nova.fetch("ann") == (nova.contents, "RECEIPT 1")

    power_loss()
    restart()
    expect nova.fetch("ann") == (nova.contents, "RECEIPT 1")
    expect sign_in("bo") == "WELCOME"
    expect nova.fetch("bo") == ("", "ERR unknown")
  })
}

test "a fetch stops at a damaged piece, and doesn't send it" {
  with_server(() => {
    nova.upload("ann")
    expect nova.finish("ann") == "RECEIPT 1"
    damage(nova.piece(2))
    expect nova.fetch("ann") == ("income 1", "ERR damaged")
    expect nova.finish("ann") == "RECEIPT 1"
  })
}
