// Requests that race take effect one at a time, in some order.
import tasks
import server/scenarios { close, power_loss, set_disk_fault, wait, write_bytes }
import ./client { Sample, globex, held_line, hex_digest, nova, restart, sign_in_many, with_server }

with scenarios

// Whatever is sent within a second shares a batch.
const slow_flushes: List<Text> = ["--flush-after", "1s"]

fn after(delay: Duration, request: fn() -> Text) -> Text {
  wait(delay)
  request()
}

test "withdrawals share their flushes, and each is told the status at its own turn" {
  with_server(flags: slow_flushes, () => {
    nova.upload("ann")
    connections = sign_in_many(3)
    set_disk_fault(:error_after(2))  // Their record takes one flush, and the blank one another.
    replies = tasks.map_index(3, i => after(100ms * i, () => nova.withdraw(connections[i], i)))
    expect replies == ["MISSING 1 0", "MISSING 2 0-1", "MISSING 3 0-2"]
    expect nova.withdraw("ann", 3) == "ERR disk"
  })
}

test "a piece that's stored and then withdrawn in one batch was safe in between" {
  with_server(flags: slow_flushes, () => {
    expect nova.begin("ann") == "MISSING 5 0-4"
    expect nova.put("ann", 4) == "SAFE 4"
    connections = sign_in_many(3)

    // The first PUT is flushed from 1 s to 1.4 s, and the second one's batch stays open until 2.1
    // s.
    set_disk_fault(:slow(200ms))
    replies = tasks.all(
      () => nova.put(connections[0], 0),
      () => after(1100ms, () => nova.put(connections[1], 0)),
      () => after(1800ms, () => nova.withdraw(connections[2], 0)),
    )
    expect replies == ("SAFE 0", "SAFE 0", "MISSING 4 0-3")
  })
}

test "a FINISH that races a WITHDRAW files the whole bundle or nothing" {
  delay = each(0ms, 100ms, 200ms)
  with_server(flags: slow_flushes, () => {
    nova.upload("ann")
    [other] = sign_in_many(1) else panic("it makes one")
    replies = simulate(only: [], () => {
      tasks.all(
        () => after(100ms, () => nova.finish("ann")),
        () => after(delay, () => nova.withdraw(other, 2)),
      )
    })

    power_loss()
    restart()
    if replies.0 == "RECEIPT 1" {
      expect replies.1 == "ERR filed" and nova.fetch("ann") == (nova.contents, "RECEIPT 1")
    } else {
      expect replies == ("MISSING 1 2", "MISSING 1 2") and nova.status("ann") == "MISSING 1 2"
    }
  })
}

test "a FINISH that races a DROP files the whole bundle or nothing" {
  delay = each(0ms, 100ms, 200ms)
  with_server(flags: slow_flushes, () => {
    nova.upload("ann")
    [other] = sign_in_many(1) else panic("it makes one")
    replies = simulate(only: [], () => {
      tasks.all(
        () => after(100ms, () => nova.finish("ann")),
        () => after(delay, () => nova.drop(other)),
      )
    })

    // This would take the room of nova's pieces, if they had given it up.
    globex.upload("ann")
    power_loss()
    restart()
    if replies.0 == "RECEIPT 1" {
      expect replies.1 == "ERR filed" and nova.fetch("ann") == (nova.contents, "RECEIPT 1")
      expect globex.finish("ann") == "RECEIPT 2"
    } else {
      expect replies == ("ERR unknown", "DROPPED") and nova.status("ann") == "ERR unknown"
      expect globex.finish("ann") == "RECEIPT 1"
    }
  })
}

test "a FINISH files nothing that a caller who has hung up was taking back" {
  with_server(flags: slow_flushes, () => {
    nova.upload("ann")
    [other] = sign_in_many(1) else panic("it makes one")
    (line, status) = each(
      ("DROP nova {hex_digest(nova.contents)}\n", "ERR unknown"),
      ("WITHDRAW nova 2 {hex_digest(nova.piece(2))}\n", "MISSING 1 2"),
    )
    expect write_bytes(other, line, 100ms).bytes().is_empty()
    close(other)
    expect nova.finish("ann") == status
  })
}

test "a PUT that races a DROP leaves nothing in the next upload of that name" {
  is_put_first = each(false, true)
  with_server(flags: slow_flushes, () => {
    expect nova.begin("ann") == "MISSING 5 0-4"
    [other] = sign_in_many(1) else panic("it makes one")
    replies = tasks.all(
      () => after(100ms, () => nova.drop("ann")),
      () => after(if is_put_first { 0ms } else { 200ms }, () => nova.put(other, 0)),
    )
    expect replies == ("DROPPED", if is_put_first { "SAFE 0" } else { "ERR unknown" })

    next = Sample { ..globex, name: "nova" }
    expect next.begin("ann") == "MISSING 2 0-1"
    power_loss()
    restart()
    expect next.show("ann") == [next.plan_line(), "MISSING 2 0-1"]
  })
}

test "a BEGIN that shares a batch with a DROP begins the upload afresh" {
  with_server(flags: slow_flushes, () => {
    connections = sign_in_many(3)
    set_disk_fault(:slow(200ms))
    replies = tasks.all(
      () => nova.begin(connections[0]),
      () => after(1100ms, () => nova.begin(connections[1])),
      () => after(1800ms, () => nova.drop(connections[2])),
    )
    expect replies == ("MISSING 5 0-4", "MISSING 5 0-4", "DROPPED")
    expect nova.status("ann") == "MISSING 5 0-4"
  })
}

test "drops share their flushes" {
  with_server(flags: slow_flushes, () => {
    samples = [nova, globex, nova]
    for sample in samples { expect sample.begin("ann").starts_with("MISSING") }
    connections = sign_in_many(3)
    set_disk_fault(:error_after(2), optional: true)
    expect tasks.map_index(3, i => samples[i].drop(connections[i])) == List.filled(3, "DROPPED")
  })
}

// ## Filling in

const amended = Sample { ..nova, name: "amended", contents: "income 13, costs 5" }

// Runs the scene with nova filed, `amended` begun, and a second connection. Whatever it frees is
// then written over, which mustn't harm nova.
fn with_correction(scene: fn(Str)) {
  with_server(flags: slow_flushes, () => {
    nova.upload("ann")
    expect nova.finish("ann") == "RECEIPT 1"
    expect amended.begin("ann") == "MISSING 5 0-4"
    [other] = sign_in_many(1) else panic("it makes one")
    scene(other)
    globex.upload("ann")
    expect nova.fetch("ann") == (nova.contents, "RECEIPT 1")
  })
}

test "a FILL that races a PUT never replaces a piece that's safe" {
  is_put_first = each(false, true)
  with_correction(other => {
    replies = tasks.all(
      () => after(100ms, () => amended.fill("ann", nova)),
      () => after(if is_put_first { 0ms } else { 200ms }, () => amended.put(other, 2)),
    )
    expect replies == ("MISSING 0", if is_put_first { "SAFE 2" } else { "ERR conflict" })

    power_loss()
    restart()
    winner = if is_put_first { amended } else { nova }
    expect amended.show("ann").has(held_line(2, winner.piece(2)))
    expect amended.drop("ann") == "DROPPED"
  })
}

test "a FILL that races a WITHDRAW comes wholly before it or wholly after" {
  delay = each(0ms, 100ms, 200ms)
  with_correction(other => {
    expect amended.put("ann", 0) == "SAFE 0"
    replies = simulate(only: [], () => {
      tasks.all(
        () => after(100ms, () => amended.fill("ann", nova)),
        () => after(delay, () => amended.withdraw(other, 0)),
      )
    })

    expect replies.0 == "MISSING 0"
    expect (replies.1, amended.status("ann")) is ("MISSING 5 0-4", "MISSING 0")
      | ("MISSING 1 0", "MISSING 1 0")
  })
}

test "a FILL that races a DROP leaves nothing in the next upload of that name" {
  is_fill_first = each(false, true)
  next = Sample { ..amended, contents: "nil." }
  with_correction(other => {
    replies = tasks.all(
      () => after(if is_fill_first { 0ms } else { 200ms }, () => amended.fill("ann", nova)),
      () => after(100ms, () => amended.drop(other)),
    )
    if is_fill_first {
      // The DROP waited while the FILL saved its pieces, so it has to be sent again.
      expect replies == ("MISSING 0", "ERR conflict") and amended.drop(other) == "DROPPED"
    } else {
      expect replies == ("ERR unknown", "DROPPED")
    }

    expect next.begin("ann") == "MISSING 1 0"
    power_loss()
    restart()
    expect next.status("ann") == "MISSING 1 0"
  })
}

test "a FILL that races a FINISH comes wholly before it or wholly after" {
  delay = each(0ms, 100ms, 200ms)
  with_correction(other => {
    for number in 1..5 { expect amended.put("ann", number) == "SAFE {number}" }
    is_whole = each(false, true)
    if is_whole { expect amended.put("ann", 0) == "SAFE 0" }
    replies = simulate(only: [], () => {
      tasks.all(
        () => after(100ms, () => amended.fill("ann", nova)),
        () => after(delay, () => amended.finish(other)),
      )
    })

    fill_last = if is_whole { ("ERR filed", "RECEIPT 2") } else { ("MISSING 0", "MISSING 1 0") }
    expect replies == ("MISSING 0", "RECEIPT 2") or replies == fill_last
  })
}

test "fills of different uploads share a flush, and a repeat at the same time needs none" {
  with_correction(other => {
    second = Sample { ..amended, name: "second" }
    expect second.begin(other) == "MISSING 5 0-4"
    (samples, connections) = ([amended, second, amended], sign_in_many(3))
    set_disk_fault(:error_after(1), optional: true)
    replies = tasks.map_index(3, i => samples[i].fill(connections[i], nova))
    expect replies == List.filled(3, "MISSING 0")
    set_disk_fault(:ok)
  })
}
