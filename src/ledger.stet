// What the server knows about each upload. A change is only applied once it's on the disk, so
// whatever is read here can be told to a client at once.
must not panic

import bytes { Bytes }
import ./bundle { Extent, Plan, UploadId }

pub shared port Books = Ledger { apply_all, plan, piece, pieces, missing, unfinished }

// What the journal records. Callers that race may ask for changes that clash, in which case the
// first one counts and the rest do nothing.
pub type Change =
  | begun(UploadId, Plan)
  | stored(UploadId, number: Size, Extent)
  | lost(UploadId, number: Size, Extent)  // The bytes there were found to be damaged.

pub Change is Bytes

data Upload { plan: Plan, pieces: Map<Size, Extent> = Map() }

pub type Ledger { uploads: Map<UploadId, Upload> = Map() }

pub fn Ledger.new() -> Ledger { Ledger {} }

pub fn Ledger.apply_all(edit self, changes: [Change]) {
  for change in changes { @apply(change) }
}

fn Ledger.apply(edit self, change: Change) {
  match change {
    :begun(id, plan) => if not @uploads.has(id) { @uploads[id] = Upload { plan } }
    :stored(id, number, extent) => {
      edit upload = @uploads.get(id) else return
      if not upload.pieces.has(number) { upload.pieces[number] = extent }
    }
    :lost(id, number, extent) => {
      edit upload = @uploads.get(id) else return
      if upload.pieces.get(number) == extent { upload.pieces.swap_remove(number) }
    }
  }
}

pub fn Ledger.plan(self, id: UploadId) -> Plan? { @uploads.get(id)?.plan }

// Returns where a piece is, if it's held.
pub fn Ledger.piece(self, id: UploadId, number: Size) -> Extent? {
  (try @uploads.get(id)).pieces.get(number)
}

// Returns the pieces that are held, by number.
pub fn Ledger.pieces(self, id: UploadId) -> Map<Size, Extent> {
  @uploads.get(id)?.pieces else Map()
}

pub fn Ledger.unfinished(self) -> List<UploadId> { @uploads.keys() }

// Returns the numbers of the pieces that an upload still needs, in order.
pub fn Ledger.missing(self, id: UploadId) -> List<Size>? {
  upload = try @uploads.get(id)
  var numbers = List<Size>()
  for number in 0..upload.plan.piece_count() {
    if not upload.pieces.has(number) { numbers.push(number) }
  }

  numbers
}
