import server/scenarios {
  checkpoint, power_loss, read_file_bytes, remove_file, run_command, send_sigterm, write_file,
}
import ./bundle { block_size }
import ./client { command_line, damage, globex, nova, pack_file, restart, sign_in, with_server }

with scenarios

test "a damaged piece goes back on the missing list, and can be sent again" {
  with_server(() => {
    nova.upload("ann")
    power_loss()
    damage(nova.piece(1))
    since = checkpoint()
    restart()
    expect nova.status("ann") == "MISSING 1 1"
    expect since.was_logged("4 intact, 1 damaged")

    expect nova.put("ann", 1) == "SAFE 1"
    power_loss()
    restart()
    expect nova.status("ann") == "MISSING 0"
  })
}

test "a pack that ends partway through a piece loses just that piece and the later ones" {
  with_server(() => {
    nova.upload("ann")
    power_loss()
    contents = read_file_bytes(pack_file) else panic("there's no pack")
    start_of_piece = contents.find_bytes(nova.piece(3)) else panic("it isn't in the pack")
    write_file(pack_file, contents[..start_of_piece + each(0..4)])
    restart()
    expect nova.status("ann") == "MISSING 2 3-4"

    for number in [4, 3] { expect nova.put("ann", number) == "SAFE {number}" }
    restart()
    expect nova.status("ann") == "MISSING 0"
  })
}

test "records without any data hold nothing" {
  with_server(() => {
    nova.upload("ann")
    power_loss()
    write_file(pack_file, [])
    restart()
    expect nova.status("ann") == "MISSING 5 0-4"
  })
}

test "the server won't start if it could have lost receipts" {
  with_server(() => {
    nova.upload("ann")
    expect nova.finish("ann") == "RECEIPT 1"
    power_loss()
    match each("damaged", "emptied", "removed") {
      "damaged" => spoil_journal(block_size + 40)
      "emptied" => write_file("data/journal", [])
      else => remove_file("data/journal")
    }

    expect run_command(command_line()).exit_code == 4
  })
}

// In a record of one block, these are a byte of its size, of its checksum and of its changes.
const places_in_a_record = [3, 20, 36]

fn read_journal() -> List<u8> {
  read_file_bytes("data/journal") else panic("there's no journal")
}

fn spoil_journal(at: Int) {
  var journal = read_journal()
  journal[at] ^= 1
  write_file("data/journal", journal)
}

test "a filing whose record is spoiled stops the server, even if nothing was saved after it" {
  with_server(() => {
    nova.upload("ann")
    start_of_filing = read_journal().size
    expect nova.finish("ann") == "RECEIPT 1"
    if each(false, true) { send_sigterm() } else { power_loss() }
    spoil_journal(start_of_filing + each(places_in_a_record))
    expect run_command(command_line()).exit_code == 4
  })
}

test "no receipt is lost or given again if the record after a filing is spoiled" {
  with_server(() => {
    nova.upload("ann")
    expect nova.finish("ann") == "RECEIPT 1"
    send_sigterm()
    spoil_journal(read_journal().size - block_size + each(places_in_a_record))
    restart()
    expect sign_in("bo") == "WELCOME"
    globex.upload("bo")
    expect globex.finish("bo") == "RECEIPT 2"
    expect nova.finish("ann") == "RECEIPT 1"
  })
}

test "what's taken back stays gone if the journal's last record is spoiled" {
  with_server(() => {
    nova.upload("ann")
    is_dropped = each(false, true)
    if is_dropped {
      expect nova.drop("ann") == "DROPPED"
    } else {
      expect nova.withdraw("ann", 4) == "MISSING 1 4"
    }

    send_sigterm()
    spoil_journal(read_journal().size - block_size + each(places_in_a_record))
    restart()
    expect nova.status("ann") == if is_dropped { "ERR unknown" } else { "MISSING 1 4" }
  })
}

test "if the last record is a piece's and is spoiled, the log says so and the piece is missing" {
  with_server(() => {
    nova.upload("ann")
    send_sigterm()
    is_spoiled = each(false, true)
    if is_spoiled {
      spoil_journal(read_journal().size - block_size + each(places_in_a_record))
    }

    since = checkpoint()
    restart()
    expect since.was_logged("aren't a whole record") == is_spoiled
    expect nova.status("ann") == if is_spoiled { "MISSING 1 4" } else { "MISSING 0" }
  })
}

test "a new piece shares no block with a safe one, or with what a crash left" {
  with_server(() => {
    expect nova.begin("ann") == "MISSING 5 0-4"
    expect nova.put("ann", 0) == "SAFE 0"
    power_loss()
    write_file(pack_file, concat([read_file_bytes(pack_file) else [], "a torn end"]))
    restart()
    expect nova.put("ann", 1) == "SAFE 1"

    contents = read_file_bytes(pack_file) else panic("there's no pack")
    expect contents.find_bytes("a torn end") == block_size
    expect contents.find_bytes(nova.piece(1)) == 2 * block_size
    expect contents.size == 3 * block_size
  })
}
