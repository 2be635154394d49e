// Once the disk is sound again, the server carries on without a restart.
import server/scenarios { kill, main_host }
import ./client { Sample, restart, sign_in, with_server }

with scenarios

const acme = Sample { name: "a", contents: "income-12", piece_size: 6 }
const ready = Sample { ..acme, name: "ready" }

// Bo has sent all of `ready`, and Ann has withdrawn a piece, whose room her next one gets.
fn with_room_taken_back(flags: [Text] = [], scene: fn()) {
  with_server(flags: flags, () => {
    expect sign_in("bo") == "WELCOME"
    ready.upload("bo")
    expect acme.begin("ann") == "MISSING 2 0-1"
    expect acme.put_bytes("ann", 0, "incone") == "SAFE 0"
    expect acme.withdraw_bytes("ann", 0, "incone") == "MISSING 2 0-1"
    scene()
  })
}

// Ann's piece is written, and its flush fails. The pack is then cut back, by one write and a
// truncation, which fails too.
fn fail_flush_and_truncation() {
  main_host().edit_disk(disk => { disk.failing_changes = [1, 1] })
  expect acme.put("ann", 0) == "ERR disk"
  expect main_host().edit_disk(disk => disk.failing_changes.is_empty())
}

test "everyone carries on after a flush and a truncation fail, in room that was taken back" {
  with_room_taken_back(() => {
    fail_flush_and_truncation()
    expect acme.put("ann", 0) == "SAFE 0"
    expect ready.finish("bo") == "RECEIPT 1"

    kill()
    restart()
    expect acme.status("ann") == "MISSING 1 1"
    expect sign_in("bo") == "WELCOME"
    expect ready.fetch("bo") == (ready.contents, "RECEIPT 1")
  })
}
