import server/scenarios { power_loss, read_file_bytes }
import ./client { Sample, acme, globex, restart, with_server }

with scenarios

const eager: List<Text> = ["--compact-bytes", "1"]
const many_pieces = Sample { name: "many", contents: "0123456789".repeat(5), piece_size: 1 }

// The size of the journal's files, less the zeros that are set aside for later records.
fn journal_size() -> Int {
  ["data/journal.0", "data/journal.1"].sum(path => {
    contents = read_file_bytes(path) else []
    contents.find_last_where(byte => byte != 0) else 0
  })
}

test "the journal shrinks when an upload finishes" {
  with_server(flags: eager, () => {
    many_pieces.upload("ann")
    expect journal_size() > 4000
    expect many_pieces.finish("ann") == "RECEIPT 1"
    expect journal_size() < 500
  })
}

test "compaction keeps every receipt, and the pieces of unfinished uploads" {
  with_server(flags: eager, () => {
    expect acme.begin("ann") == "MISSING 5 0-4"
    expect acme.put("ann", 3) == "SAFE 3"
    for receipt, sample in [globex, many_pieces] {
      sample.upload("ann")
      expect sample.finish("ann") == "RECEIPT {receipt + 1}"
    }

    expect journal_size() < 1000
    power_loss()
    restart()
    expect globex.fetch("ann") == (globex.contents, "RECEIPT 1")
    expect many_pieces.fetch("ann") == (many_pieces.contents, "RECEIPT 2")
    expect acme.status("ann") == "MISSING 4 0-2 4"
    acme.upload("ann")
    expect acme.finish("ann") == "RECEIPT 3"
  })
}
