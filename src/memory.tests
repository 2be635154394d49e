// The books may fill most of the memory, so a start can't need much besides them.
import system { FakeDisk }
import tasks
import ./bundle { Extent, Plan, UploadId }
import ./journal { Journal }
import ./ledger { Books, Ledger }

with Fs, Disk, FileInfo, FileControl = FakeDisk.new()

// This counts neither the books nor the disk.
const little_memory = tasks.Limits { memory: 256 << 10 }

const folder: Path = "."
const compact_bytes = 1 << 20

test "a start doesn't need memory for a journal of pieces that were sent one at a time" {
  id = UploadId { accountant: "ann", name: "acme" }
  with Books = Ledger.new() {
    var journal = Journal.open(folder, compact_bytes, must_exist: false)
    journal.record([:begun(id, Plan { size: 501, piece_size: 1, digest: [0; 32] })])
    for number in 0..500 {
      journal.record([:stored(id, number, Extent { at: 0, size: 1, digest: [0; 32] })])
    }
  }

  with Books = Ledger.new() {
    tasks.isolated(limits: little_memory, () => {
      _ = Journal.open(folder, compact_bytes, must_exist: true)
    })

    expect Books.missing(id) == [500]
  }
}
