// Checks the journal's surviving records against the data, before any client is served.
import ./journal { Journal }
import ./ledger { Books, Change }
import ./pack

// Reads every piece of every unfinished upload, and records the loss of any that isn't intact. It
// only ever adds to the journal, so a crash here just leaves the work for the next start.
//
// A read that fails says nothing about the piece, so it stops the server from starting.
pub fn check_pieces(edit journal: Journal, reader: pack.Reader) {
  var intact = 0, lost = 0
  for id in Books.unfinished() {
    var losses = List<Change>()
    for number, extent in Books.pieces(id) {
      if reader.read(extent) is none { losses.push(:lost(id, number, extent)) } else { intact += 1 }
    }

    if not losses.is_empty() { journal.record(losses) }
    lost += losses.size
  }

  Log.line("checked the pieces of unfinished uploads: {intact} intact, {lost} damaged")
}
