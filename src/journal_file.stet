// The layout of the journal's file, which tells a torn record from a whole one.
//
//     salt | summary records | an empty record | later record | later record | ...
//
// The summary is flushed before the file gets its name, so it's never torn. Later records are added
// and flushed one at a time, each in blocks of its own, so a crash can only tear the last.
part journal_file_rules

import io
import sha256 { Sha256, sha256_of }
import ./bundle { Digest, block_size }

// Random bytes that are part of each checksum, so that a record which the disk has left over from
// another file, or which a client has forged inside a real one, isn't taken for this file's.
pub const salt_size = 16

const header_size = 4 + 32

// Something is wrong with the file that no crash could have caused.
pub data Damaged { at: Size }

fn checksum(salt: [u8], record: [u8]) -> Digest {
  claim result == sha256_of(salt + record)

  var hash = Sha256.new()
  hash.add(salt)
  proof hash.digest_after_matches_spec(salt, record)
  hash.digest_with(record)
}

// Returns the record with its size and checksum before it.
pub fn frame(salt: [u8], record: [u8]) -> List<u8> {
  claim record.size < 1 << 32 and result == framed(salt, record)

  concat([u32(record.size).be_bytes(), checksum(salt, record), record])
}

// Returns the frame, and the zeros that fill its last block if it's written at `at`.
pub fn padded_frame(salt: [u8], record: [u8], at: Size) -> List<u8> {
  claim result == padded(framed(salt, record), at)

  var bytes = frame(salt, record)
  bytes.grow_to((at + bytes.size).round_up(block_size) - at, 0)
  bytes
}

// The offset of a record in the file.
pub type Start = Size where it >= salt_size

// Returns none unless there's a whole record at that offset.
pub fn record_at(file: io.File, at: Start) -> List<u8>? {
  claim every contents: List<u8> {
    if succeeds and io.holds(file.name, contents) { result == whole_record_at(contents, at) }
  }

  header = try file.read_exact(at, header_size)
  record = try file.read_exact(at + header_size, try header.be32(0))
  salt = try file.read_exact(0, salt_size)
  if header[4..] == checksum(salt, record) { record } else { none }
}

// Returns where each record is, in order, without the last if it's torn, and where the next would
// start. The file may be larger than the memory, so it only holds one record at a time.
pub fn find_records(file: io.File) -> (List<Start>, Size) fails Damaged | io.Error {
  claim never uses files except [files.read]

  // Whatever follows some whole records, they're all kept, or else the damage is reported.
  claim every contents: List<u8>, summary: Records, later: Records {
    if succeeds and io.holds(file.name, contents) and has_records(contents, summary, later) {
      is_start_of(summary + later, records_at(contents, result.0))
    }
  }

  // If nothing whole follows them, as after a torn write, they're all that it returns.
  claim every contents: List<u8>, summary: Records, later: Records {
    if io.holds(file.name, contents)
        and has_records(contents, summary, later)
        and is_torn_from(contents, end_of(summary, later)) {
      fails io.Error
        or (succeeds
          and result.0.size == summary.size + later.size
          and result.1 == end_of(summary, later))
    }
  }

  // A bad record is never passed over if a whole one follows it.
  claim every contents: List<u8>, summary: Records, later: Records {
    if succeeds
        and io.holds(file.name, contents)
        and has_records(contents, summary, later)
        and whole_record_at(contents, end_of(summary, later)) is none {
      is_torn_from(contents, end_of(summary, later))
    }
  }

  var starts = List<Start>(), at: Start = salt_size
  loop {
    invariant every contents: List<u8>, summary: Records {
      if io.holds(file.name, contents) and has_summary(contents, summary) {
        is_start_of(records_at(contents, starts), summary)
          and at == summary_size(summary[..starts.size])
      }
    }

    record = record_at(file, at) else fail Damaged { at }
    if record.is_empty() { break }
    starts.push(at)
    at += header_size + record.size
  }

  at = (at + header_size).round_up(block_size)
  spec count = starts.size
  while record_at(file, at) is some(record) {
    invariant at % block_size == 0 and count <= starts.size
    invariant every contents: List<u8>, summary: Records, later: Records {
      if io.holds(file.name, contents) and has_records(contents, summary, later) {
        count == summary.size
          and if starts.size <= count + later.size {
            is_start_of(records_at(contents, starts), summary + later)
              and at == end_of(summary, later[..starts.size - count])
          } else {
            is_start_of(summary + later, records_at(contents, starts))
              and whole_record_at(contents, end_of(summary, later)) is not none
          }
      }
    }

    starts.push(at)
    at = (at + header_size + record.size).round_up(block_size)
  }

  // If anything whole follows a bad record, then that one had been flushed, and wasn't torn.
  for later in at..file.size() by block_size {
    invariant every contents: List<u8> {
      if io.holds(file.name, contents) {
        every earlier in at..later by block_size { whole_record_at(contents, earlier) is none }
      }
    }

    if record_at(file, later) is not none { fail Damaged { at } }
  }

  prove every contents: List<u8> {
    if io.holds(file.name, contents) { is_torn_from(contents, at) }
  }

  (starts, at)
}
