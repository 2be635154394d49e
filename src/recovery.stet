// Checks the journal's surviving records against the data, before any client is served.
import ./journal { Journal }
import ./ledger { Books, Pieces }
import ./pack

// Reads every piece of every unfinished upload, and records the loss of any that isn't intact. It
// only ever adds to the journal, so a crash here just leaves the work for the next start.
//
// A read that fails says nothing about the piece, so it stops the server from starting.
pub fn check_pieces(edit journal: Journal, reader: pack.Reader) {
  var intact = 0, lost = 0
  for id in Books.unfinished() {
    var damaged: Pieces = Map()
    for number, extent in Books.pieces(id) {
      if reader.read(extent) is none { damaged[number] = extent } else { intact += 1 }
    }

    if not damaged.is_empty() { journal.record([:lost(id, damaged)]) }
    lost += damaged.size
  }

  Log.line("checked the pieces of unfinished uploads: {intact} intact, {lost} damaged")
}
