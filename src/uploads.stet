// Carries out each request. A reply only says what's in the books, and never what a write was meant
// to put there, since another caller's may have come first.
import bytes
import sha256 { Sha256 }
import tasks
import server/config
import ./bundle { Digest, Extent, Index, Plan, UploadId }
import ./flusher { Write }
import ./ledger { Books, Filing, Pieces }
import ./pack { Blob, Reader }
import ./protocol { Refusal, Reply }

// The reply has the receipt or the missing list that the books last gave for this upload.
pub spec fn is_status_of(id: UploadId, reply: Reply) -> Bool {
  match reply {
    :receipt(number) => last Books.filing(id) returned some(filing) and filing.receipt == number
    :missing(numbers) => last Books.missing(id) returned some(listed) and listed == numbers
    else => false
  }
}

// Starts an upload, or resumes it if it has already begun with the same plan.
pub fn begin(id: UploadId, plan: Plan) -> Reply fails Refusal {
  claim if succeeds { is_status_of(id, result) }

  // The status is never that of another bundle with the same name.
  claim if succeeds { last Books.plan(id) returned some(held) and held == plan }

  if Books.plan(id) is none { save_if_room(:begin(id, plan)) }
  if Books.plan(id) != plan { fail Refusal.conflict }
  status(id)
}

pub fn status(id: UploadId) -> Reply fails Refusal {
  claim if succeeds { is_status_of(id, result) }

  // It's only refused if the books have neither.
  claim fails == (Books.filing(id) returned none and Books.missing(id) returned none)

  if Books.filing(id) is some(filing) { return :receipt(filing.receipt) }
  :missing(Books.missing(id) else fail Refusal.unknown)
}

// Stores a piece, unless it's already held. `digest` is the one that the client sent with it.
pub fn put(id: UploadId, number: Size, digest: Digest, take blob: Blob) -> Reply fails Refusal {
  // A piece is only called safe if the books hold it, with the digest of the bytes that were sent.
  claim if succeeds {
    last Books.piece(id, number) returned some(held) and held.digest == old blob.digest
  }

  claim if succeeds { result == :safe(number) }

  plan = Books.plan(id) else fail Refusal.unknown
  if plan.size_of_piece(number) != blob.bytes.size { fail Refusal.bad_piece }
  if blob.digest != digest { fail Refusal.bad_digest }

  if held_piece(id, number) is none { save_if_room(:piece(id, number, blob)) }

  // It can only be missing now if another caller has already found it damaged.
  held = held_piece(id, number) else fail Refusal.disk
  if held.digest != digest { fail Refusal.conflict }
  :safe(number)
}

fn held_piece(id: UploadId, number: Size) -> Extent? fails Refusal {
  if Books.filing(id) is not none { fail Refusal.filed }
  Books.piece(id, number)
}

// Files an upload if it's whole, and hasn't been filed yet.
pub fn finish(reader: Reader, id: UploadId) -> Reply fails Refusal {
  claim if succeeds { is_status_of(id, result) }

  // A filing has no `index` in the books. So finishing it again writes nothing, and isn't refused.
  claim before flusher.save(_) { Books.index(id) returned some(_) }
  claim if fails {
    Books.plan(id) returned none
      or Books.index(id) returned some(_)
      or Books.filing(id) returned none
  }

  // Nothing is filed unless it reads back with the digest that the accountant promised.
  claim before flusher.save(write) {
    if write is :filing(_, promised, _) {
      last read_back returned :intact(found) and found == promised.digest
    }
  }

  plan = Books.plan(id) else fail Refusal.unknown
  if Books.index(id) is some(index) {
    match read_back(reader, index) {
      :damaged(pieces) => save(:loss(id, pieces))
      :intact(digest) => {
        if digest != plan.digest { fail Refusal.mismatch }
        save(:filing(id, plan, Blob(bytes.encode(index))))
      }
    }
  }

  status(id)
}

type Condition = intact(Digest) | damaged(Pieces)

// Reads a whole bundle from the pack.
fn read_back(reader: Reader, index: Index) -> Condition fails Refusal {
  var hash = Sha256.new(), damaged: Pieces = Map()
  for number, extent in index.pieces {
    if read(reader, extent) is some(piece) { hash.add(piece) } else { damaged[number] = extent }
  }

  if damaged.is_empty() { :intact(hash.digest()) } else { :damaged(damaged) }
}

// Passes each piece of a filing to `send`, in order. An unfinished upload just gets its status.
pub fn fetch<E>(reader: Reader, id: UploadId, send: fn([u8]) fails E) -> Reply fails Refusal | E {
  claim if succeeds { is_status_of(id, result) }

  filing = Books.filing(id) else return status(id)
  index = bytes.try_decode<Index>(read_filed(reader, filing, filing.index))
    else panic("its digest shows that it's the index that `finish` wrote")
  for extent in index.pieces { send(read_filed(reader, filing, extent)) }

  :receipt(filing.receipt)
}

fn read_filed(reader: Reader, filing: Filing, extent: Extent) -> List<u8> fails Refusal {
  read(reader, extent) else {
    Log.line("filing {filing.receipt} is damaged, at byte {extent.at} of the pack")
    fail Refusal.damaged
  }
}

// A bundle takes long to read, so other callers get a turn before each piece.
fn read(reader: Reader, extent: Extent) -> List<u8>? fails Refusal {
  if not tasks.yield_now() { fail Refusal.busy }
  reader.read(extent) catch e {
    Log.line("a read failed: {e}")
    fail Refusal.disk
  }
}

// For a write that adds to what the books keep in memory.
fn save_if_room(take write: Write) fails Refusal {
  if not config.has_memory_for_growth() { fail Refusal.full }
  save(write)
}

fn save(take write: Write) fails Refusal {
  if flusher.save(write) is :unconfirmed { fail Refusal.disk }
}
