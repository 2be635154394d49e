// The progress journal. Each record is a list of changes, and a crash keeps all of it or none.
//
// This isn't built on server/wal, which won't open again if a power cut during a checkpoint leaves
// garbage at the start of its spare file.
import bytes
import error
import io
import server/config
import ./data_folder { DataFile, DataFolder }
import ./journal_file { Damaged }
import ./ledger { Books, Change }
import ./pack { Presence }
import ./protocol { Reply }

// A journal file whose contents are all flushed, and which rebuilds exactly the books.
unique type GoodFile { appender: io.Appender, salt: List<u8>, summary_size: Size }

// After any failure there's no telling what the file holds, so `file` is none until it's rewritten.
pub unique type Journal { folder: read DataFolder, compact_bytes: Int, file: GoodFile? }

// Applies the records that have survived to the books, and starts a new file from them. The old one
// may have a torn end, or records that read back but were never flushed.
//
// It fails, and leaves the folder as it was, if the books need a pack and there's none.
pub fn Journal.open(folder: DataFolder, compact_bytes: Int, pack_found: Presence) -> Journal {
  // A journal that's there is replayed before it's replaced, and one that should be there isn't
  // made.
  claim before rewrite(_) {
    replay returned _ or (io.Folder.exists returned false and pack_found is :absent)
  }

  // Without a pack, it writes nothing unless the books need none, once they've been replayed.
  claim before rewrite(_) {
    pack_found is :present or last Books.needs_pack returned false
  }

  claim before Books.apply_all(_) { Books.needs_pack never called }
  claim never uses files except [files.read, rewrite]

  if folder.handle.exists(DataFile.journal.name) {
    replay(folder)
  } else if pack_found is not :absent {
    // The journal is made first, so a pack without one means that the receipts have been lost.
    fail config.exit_error(4, "there are pieces, but the journal is missing")
  }

  if pack_found is not :present and Books.needs_pack() {
    fail config.exit_error(4, "there are safe pieces or filings, but the pieces file is missing")
  }

  Journal { file: rewrite(folder), folder, compact_bytes }
}

// What a record says is what was recorded.
pub proof fn changes_read_back(changes: [Change]) {
  claim bytes.try_decode<List<Change>>(bytes.encode(changes)) is some(read) and read == changes
}

spec fn is_the_journal(file: io.File) -> Bool {
  last DataFolder.locate(_, :journal) returned place
    and any io.Folder.open(_, asked) returned opened { asked == place and file.name == opened.name }
}

fn replay(folder: DataFolder) {
  claim never uses files except [files.read]
  claim before journal_file.find_records(file) { is_the_journal(file) }
  claim before journal_file.record_at(file, _) { is_the_journal(file) }

  // Each of the file's records is applied once, in order.
  claim before Books.apply_all(changes) {
    last journal_file.find_records returned (starts, _)
      and starts.get(Books.apply_all.calls.size) is some(at)
      and last journal_file.record_at(_, at) returned some(record)
      and bytes.try_decode<List<Change>>(record) == changes
  }

  claim if succeeds {
    last journal_file.find_records returned (starts, _)
      and Books.apply_all.calls.size == starts.size
  }

  file = folder.handle.open(folder.locate(:journal))
  (starts, end) = journal_file.find_records(file) catch Damaged { at } { fail damaged(at) }
  torn_size = file.size() - end
  if torn_size > 0 {
    Log.line("dropped the journal's last {torn_size} bytes, which aren't a whole record")
  }

  for at in starts {
    record = journal_file.record_at(file, at) else fail damaged(at)
    changes = bytes.try_decode<List<Change>>(record)
      else fail config.exit_error(4, "the journal has a record that this build can't read")
    Books.apply_all(changes)
  }
}

fn damaged(at: Size) -> error.Error { config.exit_error(4, "the journal is damaged, at byte {at}") }

// Replaces the file with a summary of the books, in which a finished upload is just one change. A
// crash leaves the old file or the new one, whole.
fn rewrite(folder: DataFolder) -> GoodFile {
  // The summary takes in every upload, in the order that keeps their receipts.
  claim before Books.summary(id) {
    last Books.id_at(position) returned some(next)
      and position == Books.summary.calls.size
      and next == id
  }

  claim if succeeds {
    last Books.id_at(position) returned none and position == Books.summary.calls.size
  }

  // It only succeeds once the new file and its name have been flushed.
  claim before io.Folder.save_with(_, _, _, durable, _) { durable }
  claim if succeeds {
    last DataFolder.locate(_, :journal) returned place and io.Folder.save_with(_, place) returned _
  }

  salt = Random.bytes(journal_file.salt_size)
  place = folder.locate(:journal)
  folder.handle.save_with(place, add => write_summary(salt, add))
  appender = folder.handle.open_appender(place)
  GoodFile { summary_size: appender.size, appender, salt }
}

fn write_summary(salt: [u8], add: fn([u8]) fails io.Error) {
  add(salt)
  var size = salt.size, position: Size = 0
  while Books.id_at(position) is some(id) {
    invariant position == Books.summary.calls.size

    size += write_record(salt, Books.summary(id), add)
    position += 1
  }

  var block: Size = 0
  while Books.room_from(block) is some(stretch) {
    size += write_record(salt, [:freed(stretch)], add)
    block = stretch.end
  }

  add(journal_file.padded_frame(salt, [], size))
}

// Returns how many bytes it added.
fn write_record(salt: [u8], changes: [Change], add: fn([u8]) fails io.Error) -> Size {
  frame = journal_file.frame(salt, bytes.encode(changes))
  add(frame)
  frame.size
}

// Flushes the changes to the disk, and then applies them to the books. Returns each one's answer.
pub fn Journal.record(edit self, changes: [Change]) -> ignorable List<Reply?> {
  claim before Books.apply_batch(_) { last io.Appender.sync returned _ }
  claim before io.Appender.sync(_) { last io.Appender.add returned _ }

  // The books get the very changes that were flushed, once, or nothing if the call fails.
  claim before Books.apply_batch(applied) {
    identical(applied, changes)
      and any GoodFile.append(_, flushed) returned _ { identical(flushed, changes) }
  }

  claim Books.apply_batch.calls.size == if succeeds { 1 } else { 0 }
  claim if succeeds {
    last Books.apply_batch returned answers and answers == result
  }

  // The file gets those changes once, and then only blank records.
  claim before GoodFile.append(_, flushed) {
    if GoodFile.append called { flushed.is_empty() } else { identical(flushed, changes) }
  }

  // No receipt comes from the journal's last record, and nor does word that something is taken
  // back.
  claim before Books.apply_batch(applied) {
    if applied.any(change => change is :filed(_, _, _) | :withdrawn(_, _, _) | :dropped(_, _)) {
      last GoodFile.append(_, flushed) returned _ and flushed.is_empty()
    }
  }

  // Nothing is added to a file after a write to it has failed.
  claim if fails { @file is none }

  var file = @file.take() else rewrite(@folder)
  @folder.check(:journal, file.appender.file)
  file.append(changes)

  // If the disk spoils the last record, that looks like a torn write and the record is dropped. A
  // piece can be sent again, but a change that's final is never left last.
  if changes.any(change => change.is_final()) { file.append([]) }

  // Nobody is told that it's saved if the folder was moved during the flush.
  @folder.check(:journal, file.appender.file)
  @file = file
  Books.apply_batch(changes)
}

fn GoodFile.append(edit self, changes: [Change]) {
  claim if succeeds {
    @appender.added
        == old @appender.added
          + journal_file.padded_frame(@salt, bytes.encode(changes), old @appender.size)
      and @appender.synced_size == @appender.size
  }

  claim @salt == old @salt

  @appender.add(journal_file.padded_frame(@salt, bytes.encode(changes), @appender.size))
  @appender.sync()
}

// After a failure, the file may have records that the books don't. This replaces it.
pub fn Journal.mend(edit self) {
  claim if succeeds { @file is not none }

  if @file is none { @file = rewrite(@folder) }
}

pub fn Journal.compact_if_due(edit self, has_upload_ended: Bool) {
  file = @file else return
  growth = file.appender.size - file.summary_size
  if not is_compaction_due(growth, max(@compact_bytes, file.summary_size), has_upload_ended) {
    return
  }

  @file = none
  @file = rewrite(@folder)
}

// `least_growth` keeps the work of compacting in proportion to what's been recorded. Until an
// upload is filed or dropped there's little but padding to leave out, so that waits far longer.
fn is_compaction_due(growth: Int, least_growth: Int, has_upload_ended: Bool) -> Bool {
  if has_upload_ended { growth >= least_growth } else { growth / 64 >= least_growth }
}

test is_compaction_due {
  99, 100, true    => false
  100, 100, true   => true
  6399, 100, false => false
  6400, 100, false => true
}
