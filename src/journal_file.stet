// The layout of the journal's file, which tells a torn record from a whole one.
//
//     salt | summary records | an empty record | later record | later record | ...
//
// The summary is flushed before the file gets its name, so it's never torn. Later records are added
// and flushed one at a time, each in blocks of its own, so a crash can only tear the last.
import sha256 { Sha256 }
import ./bundle { Digest, block_size }

// Random bytes that are part of each checksum, so that a record which the disk has left over from
// another file, or which a client has forged inside a real one, isn't taken for this file's.
pub const salt_size = 16

const header_size = 4 + 32

// Something is wrong with the file that no crash could have caused.
pub data Damaged { at: Size }

fn checksum(salt: [u8], record: [u8]) -> Digest {
  var hash = Sha256.new()
  hash.add(salt)
  hash.digest_with(record)
}

// Returns the record with its size and checksum before it.
pub fn frame(salt: [u8], record: [u8]) -> List<u8> {
  concat([u32(record.size).be_bytes(), checksum(salt, record), record])
}

// Returns the frame, and the zeros that fill its last block if it's written at `at`.
pub fn padded_frame(salt: [u8], record: [u8], at: Size) -> List<u8> {
  var bytes = frame(salt, record)
  bytes.grow_to((at + bytes.size).round_up(block_size) - at, 0)
  bytes
}

// Returns none unless there's a whole record at that offset.
fn record_at(file: [u8], at: Size) -> [u8]? {
  start = at + header_size
  record = try file.slice(start, start + try file.be32(at))
  if file[at + 4..start] == checksum(file[..salt_size], record) { record } else { none }
}

// Returns the records in order, without the last if it's torn, and where the next would start.
pub fn read_records(file: [u8]) -> (List<[u8]>, Size) fails Damaged {
  var records = List<[u8]>(), at: Size = salt_size
  loop {
    record = record_at(file, at) else fail Damaged { at }
    at += header_size + record.size
    if record.is_empty() { break }
    records.push(record)
  }

  at = at.round_up(block_size)
  while record_at(file, at) is some(record) {
    records.push(record)
    at = (at + header_size + record.size).round_up(block_size)
  }

  // If anything whole follows a bad record, then that one had been flushed, and wasn't torn.
  for later in at..file.size by block_size {
    if record_at(file, later) is not none { fail Damaged { at } }
  }

  (records, at)
}
