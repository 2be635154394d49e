// What the server knows about each upload. A change is only applied once it's on the disk, so
// whatever is read here can be told to a client at once.
must not panic

import bytes { Bytes }
import ./bundle { Extent, Index, Plan, UploadId }

pub shared port Books = Ledger {
  apply_all,
  plan,
  piece,
  pieces,
  missing,
  index,
  unfinished,
  filing,
  ids,
  summary,
}

// Where each of some pieces is, by its number.
pub type Pieces = Map<Size, Extent>

// What the journal records. Callers that race may ask for changes that clash, in which case the
// first one counts and the rest do nothing.
pub type Change =
  | begun(UploadId, Plan)
  | stored(UploadId, number: Size, Extent)
  | lost(UploadId, damaged: Pieces)
  | filed(UploadId, Plan, index: Extent)

pub Change is Bytes

data Upload { plan: Plan, pieces: Pieces = Map() }

// A finished upload. Its list of pieces is at `index` in the pack, so it takes little room here.
pub data Filing { receipt: Int, plan: Plan, index: Extent }

// Receipts count from 1, in the order that the journal has the filings.
pub type Ledger { uploads: Map<UploadId, Upload> = Map(), filings: Map<UploadId, Filing> = Map() }

pub fn Ledger.new() -> Ledger { Ledger {} }

pub fn Ledger.apply_all(edit self, changes: [Change]) {
  for change in changes { @apply(change) }
}

fn Ledger.apply(edit self, change: Change) {
  match change {
    :begun(id, plan) => if @plan(id) is none { @uploads[id] = Upload { plan } }
    :stored(id, number, extent) => {
      edit upload = @uploads.get(id) else return
      if not upload.pieces.has(number) { upload.pieces[number] = extent }
    }
    :lost(id, damaged) => {
      edit upload = @uploads.get(id) else return

      // A piece that has been sent again since the damage was found is somewhere else, and stays.
      upload.pieces.retain((number, extent) => damaged.get(number) != extent)
    }
    :filed(id, plan, index) => {
      if @filings.has(id) { return }
      @uploads.swap_remove(id)
      @filings[id] = Filing { receipt: @filings.size + 1, plan, index }
    }
  }
}

pub fn Ledger.plan(self, id: UploadId) -> Plan? {
  @uploads.get(id)?.plan else @filings.get(id)?.plan
}

// Returns where a piece of an unfinished upload is, if it's held.
pub fn Ledger.piece(self, id: UploadId, number: Size) -> Extent? {
  (try @uploads.get(id)).pieces.get(number)
}

pub fn Ledger.pieces(self, id: UploadId) -> Pieces { @uploads.get(id)?.pieces else Map() }

pub fn Ledger.unfinished(self) -> List<UploadId> { @uploads.keys() }

// Returns the numbers of the pieces that an unfinished upload still needs, in order.
pub fn Ledger.missing(self, id: UploadId) -> List<Size>? {
  upload = try @uploads.get(id)
  var numbers = List<Size>()
  for number in 0..upload.plan.piece_count() {
    if not upload.pieces.has(number) { numbers.push(number) }
  }

  numbers
}

// Returns where all of an unfinished upload's pieces are, or none if any is missing.
pub fn Ledger.index(self, id: UploadId) -> Index? {
  upload = try @uploads.get(id)
  var pieces = List<Extent>()
  for number in 0..upload.plan.piece_count() { pieces.push(try upload.pieces.get(number)) }

  Index { pieces }
}

pub fn Ledger.filing(self, id: UploadId) -> Filing? { @filings.get(id) }

// ## Compaction
// Applying the summary of each of `ids`, in order, rebuilds the ledger.

// The filings are in the order that they were made, so they get the same receipts again.
pub fn Ledger.ids(self) -> List<UploadId> { @filings.keys() + @uploads.keys() }

// Returns the fewest changes that bring an upload to where it is now.
pub fn Ledger.summary(self, id: UploadId) -> List<Change> {
  if @filings.get(id) is some(filing) { return [:filed(id, filing.plan, filing.index)] }
  upload = @uploads.get(id) else return []
  var changes: List<Change> = [:begun(id, upload.plan)]
  for number, extent in upload.pieces { changes.push(:stored(id, number, extent)) }

  changes
}
