// Checks the journal's surviving records against the data, before any client is served.
import ./bundle { UploadId }
import ./journal { Journal }
import ./ledger { Books, Pieces }
import ./pack

// Reads every piece of every unfinished upload, and records the loss of any that isn't intact. It
// only ever adds to the journal, so a crash here just leaves the work for the next start.
//
// A read that fails says nothing about the piece, so it stops the server from starting.
pub fn check_pieces(edit journal: Journal, reader: pack.Reader) {
  claim if succeeds {
    last Books.unfinished returned ids and every id in ids { check_upload(id: id) returned _ }
  }

  var intact = 0, lost = 0
  for id in Books.unfinished() {
    (held, damaged) = check_upload(edit journal, reader, id)
    intact += held - damaged
    lost += damaged
  }

  Log.line("checked the pieces of unfinished uploads: {intact} intact, {lost} damaged")
}

// Returns the number of pieces that were held, and how many of those were damaged.
fn check_upload(edit journal: Journal, reader: pack.Reader, id: UploadId) -> (Size, Size) {
  // Each piece that the books held has read back intact, or else its loss has been recorded.
  claim if succeeds {
    last Books.pieces(id) returned pieces and every number, extent in pieces {
      pack.Reader.read(_, extent) returned some(_)
        or (last Journal.record(_, changes) returned _
          and changes is [:lost(of, damaged)]
          and of == id
          and damaged.get(number) == extent)
    }
  }

  // It records nothing else, so a piece that's intact is never dropped.
  claim before Journal.record(_, changes) {
    changes is [:lost(of, damaged)]
      and of == id
      and every _, extent in damaged { pack.Reader.read(_, extent) returned none }
  }

  pieces = Books.pieces(id)
  var damaged: Pieces = Map()
  for number, extent in pieces {
    invariant every checked, where_held in pieces {
      _rest.has(checked)
        or pack.Reader.read(_, where_held) returned some(_)
        or damaged.get(checked) == where_held
    }

    if reader.read(extent) is none { damaged[number] = extent }
  }

  if not damaged.is_empty() { journal.record([:lost(id, damaged)]) }
  (pieces.size, damaged.size)
}
