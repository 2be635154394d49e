// The layout of the journal's file, which tells a torn record from a whole one.
//
//     salt | summary records | an empty record | later record | later record | ...
//
// The summary is flushed before the file gets its name, so it's never torn. Later records are added
// and flushed one at a time, each in blocks of its own, so a crash can only tear the last.
part journal_file_rules

import sha256 { Sha256, sha256_of }
import ./bundle { Digest, block_size }

// Random bytes that are part of each checksum, so that a record which the disk has left over from
// another file, or which a client has forged inside a real one, isn't taken for this file's.
pub const salt_size = 16

const header_size = 4 + 32

// Something is wrong with the file that no crash could have caused.
pub data Damaged { at: Size }

fn checksum(salt: [u8], record: [u8]) -> Digest {
  claim result == sha256_of(salt + record)

  var hash = Sha256.new()
  hash.add(salt)
  proof hash.digest_after_matches_spec(salt, record)
  hash.digest_with(record)
}

// Returns the record with its size and checksum before it.
pub fn frame(salt: [u8], record: [u8]) -> List<u8> {
  claim record.size < 1 << 32 and result == framed(salt, record)

  concat([u32(record.size).be_bytes(), checksum(salt, record), record])
}

// Returns the frame, and the zeros that fill its last block if it's written at `at`.
pub fn padded_frame(salt: [u8], record: [u8], at: Size) -> List<u8> {
  claim result == padded(framed(salt, record), at)

  var bytes = frame(salt, record)
  bytes.grow_to((at + bytes.size).round_up(block_size) - at, 0)
  bytes
}

// Returns none unless there's a whole record at that offset.
fn record_at(file: [u8], at: Size) -> [u8]? {
  proved require at >= salt_size
  claim result == whole_record_at(file, at)

  start = at + header_size
  record = try file.slice(start, start + try file.be32(at))
  if file[at + 4..start] == checksum(file[..salt_size], record) { record } else { none }
}

// Returns the records in order, without the last if it's torn, and where the next would start.
pub fn read_records(file: [u8]) -> (List<[u8]>, Size) fails Damaged {
  // Whatever follows some whole records, they're all kept, or else the damage is reported.
  claim every summary: Records, later: Records {
    if succeeds and has_records(file, summary, later) { is_start_of(summary + later, result.0) }
  }

  // If nothing whole follows them, as after a torn write, they're all that it returns.
  claim every summary: Records, later: Records {
    if has_records(file, summary, later) and is_torn_from(file, end_of(summary, later)) {
      succeeds and result.0.size == summary.size + later.size and result.1 == end_of(summary, later)
    }
  }

  // A bad record is never passed over if a whole one follows it.
  claim every summary: Records, later: Records {
    if succeeds
        and has_records(file, summary, later)
        and whole_record_at(file, end_of(summary, later)) is none {
      is_torn_from(file, end_of(summary, later))
    }
  }

  var records = List<[u8]>(), at: Size = salt_size
  loop {
    invariant at >= salt_size
    invariant every summary: Records {
      if has_summary(file, summary) {
        is_start_of(records, summary) and at == summary_size(summary[..records.size])
      }
    }

    record = record_at(file, at) else fail Damaged { at }
    at += header_size + record.size
    if record.is_empty() { break }
    records.push(record)
  }

  at = at.round_up(block_size)
  spec count = records.size
  while record_at(file, at) is some(record) {
    invariant at >= salt_size and at % block_size == 0 and count <= records.size
    invariant every summary: Records, later: Records {
      if has_records(file, summary, later) {
        count == summary.size
          and if records.size <= count + later.size {
            is_start_of(records, summary + later)
              and at == end_of(summary, later[..records.size - count])
          } else {
            is_start_of(summary + later, records)
              and whole_record_at(file, end_of(summary, later)) is not none
          }
      }
    }

    records.push(record)
    at = (at + header_size + record.size).round_up(block_size)
  }

  // If anything whole follows a bad record, then that one had been flushed, and wasn't torn.
  for later in at..file.size by block_size {
    invariant every earlier in at..later by block_size { whole_record_at(file, earlier) is none }

    if record_at(file, later) is not none { fail Damaged { at } }
  }

  prove is_torn_from(file, at)
  (records, at)
}
