// What happens when the server stops, or its disk fails.
import server/scenarios { kill, power_loss, run_command, send_sigterm, set_disk_fault }
import ./client { Sample, command_line, nova, restart, with_server }
import ./faults { failing_after, with_faults }

with scenarios

type Stop = shutdown | kill | power_cut

fn stop(how: Stop) {
  match how {
    :shutdown => send_sigterm()
    :kill => kill()
    :power_cut => power_loss()
  }
}

test "an upload and its safe pieces outlast the server" {
  with_server(() => {
    expect nova.begin("ann") == "MISSING 5 0-4"
    expect nova.put("ann", 2) == "SAFE 2"
    stop(each(Stop.all))
    restart()
    expect nova.status("ann") == "MISSING 4 0-1 3-4"
    expect Sample { ..nova, piece_size: 9 }.begin("ann") == "ERR conflict"
  })
}

test "an upload doesn't begin on a bad disk, and does once it's mended" {
  with_server(() => {
    set_disk_fault(each(:full, :error))
    expect nova.begin("ann") == "ERR disk"
    expect nova.status("ann") == "ERR unknown"

    set_disk_fault(:ok)
    expect nova.begin("ann") == "MISSING 5 0-4"
    power_loss()
    restart()
    expect nova.status("ann") == "MISSING 5 0-4"
  })
}

test "a piece isn't safe on a bad disk, and can be sent again once it's mended" {
  with_server(() => {
    expect nova.begin("ann") == "MISSING 5 0-4"
    set_disk_fault(each(:full, :error, :error_after(1)))
    expect nova.put("ann", 0) == "ERR disk"
    expect nova.status("ann") == "MISSING 5 0-4"

    set_disk_fault(:ok)
    expect nova.put("ann", 0) == "SAFE 0"
    power_loss()
    restart()
    expect nova.status("ann") == "MISSING 4 1-4"
  })
}

// Runs the request while that many calls that change the disk work, and the next few fail. Then the
// journal may keep a record that the books never got.
fn with_failures(request: fn() -> Text) -> Text {
  with_faults(failing_after(each(0..8), failures: each(1..=3)), request)
}

test "a piece that's safe again isn't lost to an earlier WITHDRAW or DROP that failed" {
  with_server(() => {
    nova.upload("ann")
    _ = with_failures(() => if each(false, true) {
      nova.drop("ann")
    } else {
      nova.withdraw("ann", 2)
    })

    nova.upload("ann")
    is_filed = each(false, true)
    if is_filed { expect nova.finish("ann") == "RECEIPT 1" }
    stop(each(Stop.all))
    restart()
    expect nova.status("ann") == if is_filed { "RECEIPT 1" } else { "MISSING 0" }
  })
}

test "a piece that's withdrawn stays gone, even if its PUT had failed" {
  with_server(() => {
    expect nova.begin("ann") == "MISSING 5 0-4"
    _ = with_failures(() => nova.put("ann", 2))
    expect nova.withdraw("ann", 2) == "MISSING 5 0-4"
    stop(each(Stop.all))
    restart()
    expect nova.status("ann") == "MISSING 5 0-4"
  })
}

test "an upload that's dropped stays gone, even if its BEGIN had failed" {
  with_server(() => {
    _ = with_failures(() => nova.begin("ann"))
    expect nova.drop("ann") == "DROPPED"
    stop(each(Stop.all))
    restart()
    expect nova.status("ann") == "ERR unknown"
  })
}

test "nothing is taken back on a bad disk, and it can be once that's mended" {
  with_server(() => {
    nova.upload("ann")
    expect nova.withdraw("ann", 0) == "MISSING 1 0"
    set_disk_fault(each(:full, :error))
    expect nova.withdraw("ann", 0) == "MISSING 1 0"  // This has nothing to write.
    expect [nova.withdraw("ann", 1), nova.drop("ann")] == ["ERR disk", "ERR disk"]
    expect nova.withdraw_bytes("ann", 1, "nil") == "ERR conflict"
    expect nova.status("ann") == "MISSING 1 0"

    set_disk_fault(:ok)
    expect nova.finish("ann") == "MISSING 1 0"
    expect [nova.withdraw("ann", 1), nova.drop("ann")] == ["MISSING 2 0-1", "DROPPED"]
  })
}

test "a second server can't use the same folder" {
  with_server(() => { expect run_command(command_line(port: 8091)).exit_code == 3 })
}

const copy_of_nova = Sample { ..nova, name: "copy" }

fn file_nova_and_begin_a_copy() {
  nova.upload("ann")
  expect nova.finish("ann") == "RECEIPT 1"
  expect copy_of_nova.begin("ann") == "MISSING 5 0-4"
}

test "nothing is filled in on a bad disk, and it can be once that's mended" {
  with_server(() => {
    file_nova_and_begin_a_copy()
    set_disk_fault(each(:full, :error))
    expect copy_of_nova.fill("ann", nova) == "ERR disk"
    expect copy_of_nova.status("ann") == "MISSING 5 0-4"

    set_disk_fault(:ok)
    expect copy_of_nova.fill("ann", nova) == "MISSING 0"
    set_disk_fault(:full, optional: true)
    expect copy_of_nova.fill("ann", nova) == "MISSING 0"  // This has nothing to write.
  })
}

test "what a FILL has answered for isn't lost to an earlier WITHDRAW or DROP that failed" {
  with_server(() => {
    file_nova_and_begin_a_copy()
    expect copy_of_nova.fill("ann", nova) == "MISSING 0"
    _ = with_failures(() => if each(false, true) {
      copy_of_nova.drop("ann")
    } else {
      copy_of_nova.withdraw("ann", 2)
    })

    expect copy_of_nova.begin("ann").starts_with("MISSING")
    expect copy_of_nova.fill("ann", nova) == "MISSING 0"
    stop(each(Stop.all))
    restart()
    expect copy_of_nova.status("ann") == "MISSING 0"
  })
}

test "a FILL that failed never undoes a later PUT or WITHDRAW" {
  with_server(() => {
    file_nova_and_begin_a_copy()
    _ = with_failures(() => copy_of_nova.fill("ann", nova))
    expect copy_of_nova.withdraw("ann", 2).starts_with("MISSING")
    if each(false, true) { expect copy_of_nova.put_bytes("ann", 2, "nil.") == "SAFE 2" }
    before = copy_of_nova.show("ann")
    stop(each(Stop.all))
    restart()
    expect copy_of_nova.show("ann") == before
  })
}
