import server/scenarios { checkpoint, power_loss, read_file_bytes, remove_file, write_file }
import ./client { acme, damage, pack_file, restart, with_server }

with scenarios

test "a damaged piece goes back on the missing list, and can be sent again" {
  with_server(() => {
    acme.upload("ann")
    power_loss()
    damage(acme.piece(1))
    since = checkpoint()
    restart()
    expect acme.status("ann") == "MISSING 1 1"
    expect since.was_logged("4 intact, 1 damaged")

    expect acme.put("ann", 1) == "SAFE 1"
    power_loss()
    restart()
    expect acme.status("ann") == "MISSING 0"
  })
}

test "a pack that ends partway through a piece loses just that piece and the later ones" {
  with_server(() => {
    acme.upload("ann")
    power_loss()
    contents = read_file_bytes(pack_file) else panic("there's no pack")
    start_of_piece = contents.find_bytes(acme.piece(3)) else panic("it isn't in the pack")
    write_file(pack_file, contents[..start_of_piece + each(0..4)])
    restart()
    expect acme.status("ann") == "MISSING 2 3-4"

    for number in [4, 3] { expect acme.put("ann", number) == "SAFE {number}" }
    restart()
    expect acme.status("ann") == "MISSING 0"
  })
}

test "records without any data hold nothing" {
  with_server(() => {
    acme.upload("ann")
    power_loss()
    remove_file(pack_file)
    restart()
    expect acme.status("ann") == "MISSING 5 0-4"
  })
}
