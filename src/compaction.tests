import server/scenarios { power_loss, read_file_bytes }
import ./bundle { block_size }
import ./client { Sample, globex, nova, restart, with_server }

with scenarios

const eager: List<Text> = ["--compact-bytes", "1"]
const many_pieces = Sample { name: "many", contents: "0123456789".repeat(5), piece_size: 1 }

fn journal_size() -> Int {
  read_file_bytes("data/journal")?.size else panic("there's no journal")
}

test "the journal shrinks when an upload finishes" {
  with_server(flags: eager, () => {
    many_pieces.upload("ann")
    expect journal_size() > 50 * block_size
    expect many_pieces.finish("ann") == "RECEIPT 1"
    expect journal_size() == block_size
  })
}

test "the journal shrinks when an upload is dropped" {
  with_server(flags: eager, () => {
    many_pieces.upload("ann")
    expect many_pieces.drop("ann") == "DROPPED"
    expect journal_size() == block_size
  })
}

test "compaction keeps every receipt, and the pieces of unfinished uploads" {
  with_server(flags: eager, () => {
    expect nova.begin("ann") == "MISSING 5 0-4"
    expect nova.put("ann", 3) == "SAFE 3"
    for receipt, sample in [globex, many_pieces] {
      sample.upload("ann")
      expect sample.finish("ann") == "RECEIPT {receipt + 1}"
    }

    expect journal_size() == block_size
    power_loss()
    restart()
    expect globex.fetch("ann") == (globex.contents, "RECEIPT 1")
    expect many_pieces.fetch("ann") == (many_pieces.contents, "RECEIPT 2")
    expect nova.status("ann") == "MISSING 4 0-2 4"
    nova.upload("ann")
    expect nova.finish("ann") == "RECEIPT 3"
  })
}

test "the journal stays bounded even if no upload finishes" {
  with_server(flags: eager, () => {
    for name in ["one", "two"] { Sample { ..many_pieces, name }.upload("ann") }
    expect journal_size() < 64 * block_size
  })
}
