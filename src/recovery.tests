import server/scenarios {
  checkpoint, power_loss, read_file_bytes, remove_file, run_command, write_file,
}
import ./bundle { block_size }
import ./client { acme, damage, pack_file, restart, with_server }

with scenarios

test "a damaged piece goes back on the missing list, and can be sent again" {
  with_server(() => {
    acme.upload("ann")
    power_loss()
    damage(acme.piece(1))
    since = checkpoint()
    restart()
    expect acme.status("ann") == "MISSING 1 1"
    expect since.was_logged("4 intact, 1 damaged")

    expect acme.put("ann", 1) == "SAFE 1"
    power_loss()
    restart()
    expect acme.status("ann") == "MISSING 0"
  })
}

test "a pack that ends partway through a piece loses just that piece and the later ones" {
  with_server(() => {
    acme.upload("ann")
    power_loss()
    contents = read_file_bytes(pack_file) else panic("there's no pack")
    start_of_piece = contents.find_bytes(acme.piece(3)) else panic("it isn't in the pack")
    write_file(pack_file, contents[..start_of_piece + each(0..4)])
    restart()
    expect acme.status("ann") == "MISSING 2 3-4"

    for number in [4, 3] { expect acme.put("ann", number) == "SAFE {number}" }
    restart()
    expect acme.status("ann") == "MISSING 0"
  })
}

test "records without any data hold nothing" {
  with_server(() => {
    acme.upload("ann")
    power_loss()
    remove_file(pack_file)
    restart()
    expect acme.status("ann") == "MISSING 5 0-4"
  })
}

test "the server won't start if it could have lost receipts" {
  with_server(() => {
    acme.upload("ann")
    expect acme.finish("ann") == "RECEIPT 1"
    power_loss()
    var journal = read_file_bytes("data/journal") else panic("there's no journal")
    journal[block_size + 40] ^= 1
    match each("damaged", "emptied", "removed") {
      "damaged" => write_file("data/journal", journal)
      "emptied" => write_file("data/journal", [])
      else => remove_file("data/journal")
    }

    expect run_command("--listen 127.0.0.1:8090 --data data").exit_code == 4
  })
}

test "a new piece shares no block with a safe one, or with what a crash left" {
  with_server(() => {
    expect acme.begin("ann") == "MISSING 5 0-4"
    expect acme.put("ann", 0) == "SAFE 0"
    power_loss()
    write_file(pack_file, concat([read_file_bytes(pack_file) else [], "a torn end"]))
    restart()
    expect acme.put("ann", 1) == "SAFE 1"

    contents = read_file_bytes(pack_file) else panic("there's no pack")
    expect contents.find_bytes("a torn end") == block_size
    expect contents.find_bytes(acme.piece(1)) == 2 * block_size
    expect contents.size == 3 * block_size
  })
}
