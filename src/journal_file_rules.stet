// The file's layout in plain terms, and the proof that what's written reads back.
part of journal_file

type Records = List<List<u8>>

// ## What's written

pub spec fn framed(salt: [u8], record: [u8]) -> [u8] {
  big_endian_bytes(record.size, 4) + sha256_of(salt + record) + record
}

spec fn in_blocks(size: Int) -> Int { size + (block_size - size % block_size) % block_size }

pub spec fn padded(bytes: [u8], at: Int) -> [u8] {
  bytes + repeated_byte(0, in_blocks(at + bytes.size) - (at + bytes.size))
}

spec fn summary_bytes(salt: [u8], summary: [[u8]]) -> [u8] {
  last = summary.last() else return salt
  summary_bytes(salt, summary[..summary.size - 1]) + framed(salt, last)
}

// The file after a summary has been saved, and then each later record has been added.
spec fn file_of(salt: [u8], summary: [[u8]], later: [[u8]]) -> [u8] {
  if later.last() is some(last) {
    before = file_of(salt, summary, later[..later.size - 1])
    before + padded(framed(salt, last), before.size)
  } else {
    before = summary_bytes(salt, summary)
    before + padded(framed(salt, []), before.size)
  }
}

// ## What's read

spec fn whole_record_at(file: [u8], at: Int) -> [u8]? {
  if at < salt_size or at + header_size > file.size { return none }
  end = at + header_size + big_endian(file[at..at + 4])
  if end > file.size { return none }
  record = file[at + header_size..end]
  if file[at + 4..at + header_size] == sha256_of(file[..salt_size] + record) {
    record
  } else {
    none
  }
}

spec fn records_at(file: [u8], starts: [Start]) -> [[u8]] {
  starts.map(at => whole_record_at(file, at) else [])
}

spec fn summary_size(summary: [[u8]]) -> Int {
  salt_size + summary.sum(record => header_size + record.size)
}

// Where the record after these starts.
spec fn end_of(summary: [[u8]], later: [[u8]]) -> Int {
  in_blocks(summary_size(summary) + header_size)
    + later.sum(record => in_blocks(header_size + record.size))
}

spec fn has_summary(file: [u8], summary: [[u8]]) -> Bool {
  whole_record_at(file, summary_size(summary)) is some(last)
    and last.is_empty()
    and every i, record in summary {
      not record.is_empty() and whole_record_at(file, summary_size(summary[..i])) == record
    }
}

// The file starts with these records, each whole and in its place.
spec fn has_records(file: [u8], summary: [[u8]], later: [[u8]]) -> Bool {
  has_summary(file, summary)
    and every i, record in later { whole_record_at(file, end_of(summary, later[..i])) == record }
}

// No block from there on starts with a whole record.
spec fn is_torn_from(file: [u8], start: Int) -> Bool {
  every at in start..file.size by block_size { whole_record_at(file, at) is none }
}

spec fn is_start_of(some_records: [[u8]], records: [[u8]]) -> Bool {
  some_records.size <= records.size and every i, record in some_records { records[i] == record }
}

// ## What's written reads back

spec fn can_be_written(salt: [u8], summary: [[u8]], later: [[u8]]) -> Bool {
  salt.size == salt_size
    and (every record in summary { 0 < record.size < 1 << 32 })
    and every record in later { record.size < 1 << 32 }
}

// `contents` is what a crash leaves: all that was flushed, and then anything at all.
pub fn flushed_records_survive(
  salt: [u8],
  summary: Records,
  later: Records,
  contents: List<u8>,
  file: io.File,
) -> List<Start> fails Damaged | io.Error {
  proved require can_be_written(salt, summary, later)
  proved require file_of(salt, summary, later).is_prefix_of(contents)

  // No flushed record is lost, changed or moved.
  claim if succeeds and io.holds(file.name, contents) {
    is_start_of(summary + later, records_at(contents, result))
  }

  // If the rest is torn, the file is accepted, and none of the rest is taken for a record.
  claim if io.holds(file.name, contents)
      and is_torn_from(contents, file_of(salt, summary, later).size) {
    fails io.Error or (succeeds and result.size == summary.size + later.size)
  }

  proof written_file_has_records(salt, summary, later, contents)
  find_records(file).0
}

// The record that starts after `later` is spoiled, but one that was written after it is whole. That
// can't pass for a torn write, which is why a blank record after a filing protects its receipt.
pub fn spoiled_record_is_reported(
  salt: [u8],
  summary: Records,
  later: Records,
  spoiled: [u8],
  next: [u8],
  contents: List<u8>,
  file: io.File,
) fails Damaged | io.Error {
  spec intact = file_of(salt, summary, later)

  proved require can_be_written(salt, summary, later)
  proved require next.size < 1 << 32 and spoiled.size % block_size == 0
  proved require (intact + spoiled + framed(salt, next)).is_prefix_of(contents)
  proved require whole_record_at(contents, intact.size) is none

  claim if io.holds(file.name, contents) { fails }

  proof written_file_has_records(salt, summary, later, contents)
  proof frame_reads_back(salt, intact + spoiled, next, contents)
  _ = find_records(file)
}

proof fn frame_reads_back(salt: [u8], before: [u8], record: [u8], file: [u8]) {
  require salt.size == salt_size, salt.is_prefix_of(before), record.size < 1 << 32
  require (before + framed(salt, record)).is_prefix_of(file)
  claim whole_record_at(file, before.size) == record
}

proof fn written_summary_is_whole(salt: [u8], summary: [[u8]], file: [u8]) {
  spec written = summary_bytes(salt, summary)

  require can_be_written(salt, summary, []), written.is_prefix_of(file)

  claim salt.is_prefix_of(written) and written.size == summary_size(summary)
  claim every i, record in summary { whole_record_at(file, summary_size(summary[..i])) == record }

  if summary.last() is some(last) {
    earlier = summary[..summary.size - 1]
    written_summary_is_whole(salt, earlier, file)

    // The last record starts where the earlier ones end.
    frame_reads_back(salt, summary_bytes(salt, earlier), last, file)
  }
}

proof fn written_file_has_records(salt: [u8], summary: [[u8]], later: [[u8]], file: [u8]) {
  spec written = file_of(salt, summary, later)

  require can_be_written(salt, summary, later), written.is_prefix_of(file)

  claim salt.is_prefix_of(written) and written.size % block_size == 0
  claim written.size == end_of(summary, later)
  claim has_records(file, summary, later)

  if later.last() is some(last) {
    earlier = later[..later.size - 1]
    written_file_has_records(salt, summary, earlier, file)

    // The last record starts on the block after the earlier ones.
    frame_reads_back(salt, file_of(salt, summary, earlier), last, file)
  } else {
    written_summary_is_whole(salt, summary, file)

    // An empty record ends the summary.
    frame_reads_back(salt, summary_bytes(salt, summary), [], file)
  }
}
