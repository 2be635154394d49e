// What happens when the server stops, or its disk fails.
import server/scenarios { kill, main_host, power_loss, run_command, send_sigterm, set_disk_fault }
import ./client { Sample, acme, restart, with_server }

with scenarios

type Stop = shutdown | kill | power_cut

fn stop(how: Stop) {
  match how {
    :shutdown => send_sigterm()
    :kill => kill()
    :power_cut => power_loss()
  }
}

test "an upload and its safe pieces outlast the server" {
  with_server(() => {
    expect acme.begin("ann") == "MISSING 5 0-4"
    expect acme.put("ann", 2) == "SAFE 2"
    stop(each(Stop.all))
    restart()
    expect acme.status("ann") == "MISSING 4 0-1 3-4"
    expect Sample { ..acme, piece_size: 9 }.begin("ann") == "ERR conflict"
  })
}

test "an upload doesn't begin on a bad disk, and does once it's mended" {
  with_server(() => {
    set_disk_fault(each(:full, :error))
    expect acme.begin("ann") == "ERR disk"
    expect acme.status("ann") == "ERR unknown"

    set_disk_fault(:ok)
    expect acme.begin("ann") == "MISSING 5 0-4"
    power_loss()
    restart()
    expect acme.status("ann") == "MISSING 5 0-4"
  })
}

test "a piece isn't safe on a bad disk, and can be sent again once it's mended" {
  with_server(() => {
    expect acme.begin("ann") == "MISSING 5 0-4"
    set_disk_fault(each(:full, :error, :error_after(1)))
    expect acme.put("ann", 0) == "ERR disk"
    expect acme.status("ann") == "MISSING 5 0-4"

    set_disk_fault(:ok)
    expect acme.put("ann", 0) == "SAFE 0"
    power_loss()
    restart()
    expect acme.status("ann") == "MISSING 4 1-4"
  })
}

// Runs the request while that many calls that change the disk work, and the next few fail. Then the
// journal may keep a record that the books never got.
fn with_failures(request: fn() -> Text) -> Text {
  failing = [each(0..8)] + List.filled(each(0..3), 0)
  main_host().edit_disk(disk => { disk.failing_changes = failing })
  reply = request()
  main_host().edit_disk(disk => disk.failing_changes.clear())
  reply
}

test "a piece that's safe again isn't lost to an earlier WITHDRAW or DROP that failed" {
  with_server(() => {
    acme.upload("ann")
    _ = with_failures(() => if each(false, true) {
      acme.drop("ann")
    } else {
      acme.withdraw("ann", 2)
    })

    acme.upload("ann")
    is_filed = each(false, true)
    if is_filed { expect acme.finish("ann") == "RECEIPT 1" }
    stop(each(Stop.all))
    restart()
    expect acme.status("ann") == if is_filed { "RECEIPT 1" } else { "MISSING 0" }
  })
}

test "a piece that's withdrawn stays gone, even if its PUT had failed" {
  with_server(() => {
    expect acme.begin("ann") == "MISSING 5 0-4"
    _ = with_failures(() => acme.put("ann", 2))
    expect acme.withdraw("ann", 2) == "MISSING 5 0-4"
    stop(each(Stop.all))
    restart()
    expect acme.status("ann") == "MISSING 5 0-4"
  })
}

test "an upload that's dropped stays gone, even if its BEGIN had failed" {
  with_server(() => {
    _ = with_failures(() => acme.begin("ann"))
    expect acme.drop("ann") == "DROPPED"
    stop(each(Stop.all))
    restart()
    expect acme.status("ann") == "ERR unknown"
  })
}

test "nothing is taken back on a bad disk, and it can be once that's mended" {
  with_server(() => {
    acme.upload("ann")
    expect acme.withdraw("ann", 0) == "MISSING 1 0"
    set_disk_fault(each(:full, :error))
    expect acme.withdraw("ann", 0) == "MISSING 1 0"  // This has nothing to write.
    expect [acme.withdraw("ann", 1), acme.drop("ann")] == ["ERR disk", "ERR disk"]
    expect acme.withdraw_bytes("ann", 1, "nil") == "ERR conflict"
    expect acme.status("ann") == "MISSING 1 0"

    set_disk_fault(:ok)
    expect acme.finish("ann") == "MISSING 1 0"
    expect [acme.withdraw("ann", 1), acme.drop("ann")] == ["MISSING 2 0-1", "DROPPED"]
  })
}

test "a second server can't use the same folder" {
  with_server(() => {
    expect run_command("--listen 127.0.0.1:8091 --data data").exit_code == 3
  })
}

const copy_of_acme = Sample { ..acme, name: "copy" }

fn file_acme_and_begin_a_copy() {
  acme.upload("ann")
  expect acme.finish("ann") == "RECEIPT 1"
  expect copy_of_acme.begin("ann") == "MISSING 5 0-4"
}

test "nothing is filled in on a bad disk, and it can be once that's mended" {
  with_server(() => {
    file_acme_and_begin_a_copy()
    set_disk_fault(each(:full, :error))
    expect copy_of_acme.fill("ann", acme) == "ERR disk"
    expect copy_of_acme.status("ann") == "MISSING 5 0-4"

    set_disk_fault(:ok)
    expect copy_of_acme.fill("ann", acme) == "MISSING 0"
    set_disk_fault(:full, optional: true)
    expect copy_of_acme.fill("ann", acme) == "MISSING 0"  // This has nothing to write.
  })
}

test "what a FILL has answered for isn't lost to an earlier WITHDRAW or DROP that failed" {
  with_server(() => {
    file_acme_and_begin_a_copy()
    expect copy_of_acme.fill("ann", acme) == "MISSING 0"
    _ = with_failures(() => if each(false, true) {
      copy_of_acme.drop("ann")
    } else {
      copy_of_acme.withdraw("ann", 2)
    })

    expect copy_of_acme.begin("ann").starts_with("MISSING")
    expect copy_of_acme.fill("ann", acme) == "MISSING 0"
    stop(each(Stop.all))
    restart()
    expect copy_of_acme.status("ann") == "MISSING 0"
  })
}

test "a FILL that failed never undoes a later PUT or WITHDRAW" {
  with_server(() => {
    file_acme_and_begin_a_copy()
    _ = with_failures(() => copy_of_acme.fill("ann", acme))
    expect copy_of_acme.withdraw("ann", 2).starts_with("MISSING")
    if each(false, true) { expect copy_of_acme.put_bytes("ann", 2, "nil.") == "SAFE 2" }
    before = copy_of_acme.show("ann")
    stop(each(Stop.all))
    restart()
    expect copy_of_acme.show("ann") == before
  })
}
