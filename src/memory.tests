// The books may fill most of the memory, so a start or a compaction can't need much besides them.
import io
import runtime
import system { FakeDisk }
import tasks
import ./bundle { Extent, Plan, UploadId, block_size }
import ./data_folder { DataFolder }
import ./journal { Journal }
import ./ledger { Books, Change, Ledger }
import ./pack { Blob, Pack, Reader }
import ./recovery

with Fs, Disk, FileInfo, FileControl = FakeDisk.new()

// This counts neither the books nor the disk. Saving a file takes a buffer of about 256 KB.
const little_memory = tasks.Limits { memory: 640 << 10 }

const compact_bytes = 1 << 20

test "a start doesn't need memory for a journal of pieces that were sent one at a time" {
  folder = DataFolder.open(".")
  id = UploadId { accountant: "ann", name: "acme" }
  with Books = Ledger.new() {
    var journal = Journal.open(folder, compact_bytes, pack_found: :absent)
    journal.record([:begun(id, Plan { size: 501, piece_size: 1, digest: [0; 32] })])
    for number in 0..500 {
      journal.record([:stored(id, number, Extent { at: 0, size: 1, digest: [0; 32] })])
    }
  }

  with Books = Ledger.new() {
    tasks.isolated(limits: little_memory, () => {
      _ = Journal.open(folder, compact_bytes, pack_found: :present)
    })

    expect Books.missing(id) == [500]
  }
}

// Just the names of this many uploads take several times that memory.
const upload_count = 8000

fn id_of(number: Int) -> UploadId { UploadId { accountant: "ann", name: number.zero_pad(128) } }

type Progress = begun | sent | filed | dropped

fn changes_of(upload: Int, progress: Progress, piece: Extent) -> List<Change> {
  id = id_of(upload)
  plan = Plan { size: 1, piece_size: 1, digest: piece.digest }
  match progress {
    :begun => [:begun(id, plan)]
    :sent => [:begun(id, plan), :stored(id, 0, piece)]
    :filed => [:begun(id, plan), :stored(id, 0, piece), :filed(id, plan, piece)]
    :dropped => [
      :begun(id, plan),
      // Each leaves its own stretch.
      :stored(id, 0, Extent { ..piece, at: 2 * upload * block_size }),
      :dropped(id, plan.digest),
    ]
  }
}

fn save_many_uploads(folder: DataFolder, progress: Progress, uploads_per_batch: Size) {
  with Books = Ledger.new() {
    var journal = Journal.open(folder, compact_bytes, pack_found: :absent)
    var pack = Pack.open(folder)
    piece = pack.add(Blob(['x']))
    pack.flush()
    for uploads in List.filled_by(upload_count, number => number).chunks(uploads_per_batch) {
      journal.record(uploads.flat_map(upload => changes_of(upload, progress, piece)))
    }
  }
}

// Each start ends with a compaction.
test "a start needs little memory besides the books, for many uploads of one piece" {
  progress = each(Progress.all)
  folder = DataFolder.open(".")
  save_many_uploads(folder, progress, uploads_per_batch: each(8, 64))

  // A torn record may give any size.
  if each(false, true) {
    io.open_appender("journal").add(List.filled(2 * block_size, u8(0x7f)))
  }

  // The first start replays the records, and the second the summary that the first one wrote.
  for _ in 0..2 {
    with Books = Ledger.new() {
      tasks.isolated(limits: little_memory, () => {
        var journal = Journal.open(folder, compact_bytes, pack_found: :present)
        recovery.check_pieces(edit journal, Reader.open(folder))
      })

      for number in 0..upload_count {
        id = id_of(number)
        match progress {
          :begun => expect Books.missing(id) == [0]
          :sent => expect Books.missing(id) == []
          :filed => expect Books.filing(id)?.receipt == number + 1
          :dropped => expect Books.room_from(2 * number)?.start == 2 * number
        }
      }
    }
  }
}

// ## Books that have been running
// A start builds the books afresh. If they took much more than that before it, then requests that
// work after a restart could be short of memory without one.

// A wave begins that many hundreds of uploads, or ends the oldest of them.
type Hundreds = Int where 1 <= it <= 40
type Ending = filed | dropped
type Wave = begin(Hundreds) | end(Hundreds, Ending)
type Waves = List<Wave> where it.size <= 6

fn memory_left() -> Int {
  runtime.read(:memory_left) else panic("it's in a task with a limit")
}

fn Ledger.run(edit self, waves: [Wave]) {
  var begun = 0, ended = 0
  piece = Extent { at: 0, size: 1, digest: [0; 32] }
  plan = Plan { size: 1, piece_size: 1, digest: piece.digest }
  for wave in waves {
    match wave {
      :begin(hundreds) => for _ in 0..100 * hundreds {
        id = UploadId { accountant: "ann", name: "{begun}" }
        _ = @apply_batch([:begun(id, plan), :stored(id, 0, piece)])
        begun += 1
      }
      :end(hundreds, ending) => for _ in 0..min(100 * hundreds, begun - ended) {
        id = UploadId { accountant: "ann", name: "{ended}" }
        _ = @apply_batch([
          match ending {
            :filed => :filed(id, plan, piece)
            :dropped => :dropped(id, plan.digest)
          },
        ])
        ended += 1
      }
    }
  }
}

// Returns the memory that the books take as they run, and after a restart, and how many uploads
// aren't finished.
fn memory_of_books(waves: [Wave]) -> (Int, Int, Int) {
  tasks.isolated(limits: tasks.Limits { memory: 100 << 20 }, () => {
    at_first = memory_left()
    var running = Ledger.new(), restarted = Ledger.new(), position: Size = 0, unfinished = 0
    running.run(waves)
    between = memory_left()
    while running.id_at(position) is some(id) {
      restarted.apply_all(running.summary(id))
      if running.filing(id) is none { unfinished += 1 }
      position += 1
    }

    at_last = memory_left()
    expect restarted.needs_pack() == running.needs_pack()  // Both are kept until they're measured.
    (at_first - between, between - at_last, unfinished)
  })
}

test "running books keep no memory for the uploads that have left them" (waves: Waves) {
  (running, restarted, unfinished) = memory_of_books(waves)

  // The table of unfinished uploads may have doubled at another size than a start's would.
  expect running <= restarted + 256 * unfinished + 1024
}
