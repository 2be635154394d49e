// The progress journal. Each record is a list of changes, and a crash keeps all of it or none.
import bytes
import server/config
import server/wal
import ./ledger { Books, Change }

pub unique type Journal { log: wal.BlockingLog }

// Opens the journal, and applies the records that have survived to the books.
pub fn Journal.open(folder: Path, compact_bytes: Int) -> Journal {
  var log = wal.open_blocking(folder, "journal", record => {
    Books.apply_all(bytes.try_decode<List<Change>>(record) else return false)
    true
  })

  // After a crash, the records that were replayed aren't safe until they've been written again.
  if not log.is_ok() {
    fail config.exit_error(1, "the disk has no room to recover the journal")
  }

  log.set_checkpoint_size(compact_bytes)
  Journal { log }
}

// Flushes the changes to the disk, and then applies them to the books.
pub fn Journal.record(edit self, changes: [Change]) {
  @log.append(bytes.encode(changes))
  Books.apply_all(changes)
}

// Replaces the records with a summary of the books, in which a finished upload is just one change.
// It's due once the journal has grown by `compact_bytes`, and by the size of the last summary, so
// the work stays in proportion to what's been recorded. If it fails, the old records stay in use.
pub fn Journal.compact_if_due(edit self) {
  @log.checkpoint_if_due(put => for id in Books.ids() { put(bytes.encode(Books.summary(id))) })
}
