// Checks the journal's surviving records against the data, before any client is served.
import ./bundle { UploadId, block_size }
import ./journal { Journal }
import ./ledger { Books, Pieces }
import ./pack

spec fn was_checked(position: Size) -> Bool {
  any Books.id_at(asked) returned some(id) { asked == position and check_upload(id: id) returned _ }
}

// Reads every piece of every unfinished upload, and records the loss of any that isn't intact. It
// only ever adds to the journal, so a crash here just leaves the work for the next start.
//
// A read that fails says nothing about the piece, so it stops the server from starting.
pub fn check_pieces(edit journal: Journal, reader: pack.Reader) {
  claim if succeeds {
    last Books.id_at(count) returned none and every position in 0..count { was_checked(position) }
  }

  var intact = 0, lost = 0, position: Size = 0
  while Books.id_at(position) is some(id) {
    invariant every earlier in 0..position { was_checked(earlier) }

    (held, damaged) = check_upload(edit journal, reader, id)
    intact += held - damaged
    lost += damaged
    position += 1
  }

  Log.line("checked the pieces of unfinished uploads: {intact} intact, {lost} damaged")
}

// Returns the number of pieces that were held, and how many of those were damaged.
fn check_upload(edit journal: Journal, reader: pack.Reader, id: UploadId) -> (Size, Size) {
  // Each piece that the books held has read back intact, or else its loss has been recorded.
  claim if succeeds {
    last Books.pieces(id) returned pieces and every number, extent in pieces {
      pack.Reader.read(_, extent) returned some(_)
        or (last Journal.record(_, changes) returned _
          and changes is [:lost(of, damaged)]
          and of == id
          and damaged.get(number) == extent)
    }
  }

  // It records nothing else, so a piece that's intact is never dropped.
  claim before Journal.record(_, changes) {
    changes is [:lost(of, damaged)]
      and of == id
      and every _, extent in damaged { pack.Reader.read(_, extent) returned none }
  }

  pieces = Books.pieces(id)
  var damaged: Pieces = Map()
  for number, extent in pieces {
    invariant every checked, where_held in pieces {
      _rest.has(checked)
        or pack.Reader.read(_, where_held) returned some(_)
        or damaged.get(checked) == where_held
    }

    if reader.read(extent) is none { damaged[number] = extent }
  }

  if not damaged.is_empty() { journal.record([:lost(id, damaged)]) }
  (pieces.size, damaged.size)
}

// If the pack has been replaced by a shorter one, the room beyond its end is gone. What's added to
// the file will go there, so it mustn't be given out as well.
pub fn check_room(edit journal: Journal, reader: pack.Reader) {
  claim if succeeds {
    last pack.Reader.size returned size
      and (Books.room_from(size / block_size) returned none
        or (last Journal.record(_, changes) returned _
          and changes is [:cut_off(block)]
          and block == size / block_size))
  }

  block = reader.size() / block_size
  if Books.room_from(block) is not none { journal.record([:cut_off(block)]) }
}
