import random
import system { FakeDisk }

with Fs, Disk, FileInfo, FileControl = FakeDisk.new()

const salt = "0123456789abcdef"
const long_record = "long ".repeat(2000)

fn file_with(summary: [Text], later: [Text]) -> List<u8> {
  var file = copy salt.bytes
  for record in summary { file.append(frame(salt, record)) }
  file.append(padded_frame(salt, [], file.size))
  for record in later { file.append(padded_frame(salt, record, file.size)) }

  file
}

fn read_texts(contents: [u8]) -> List<Text> {
  io.save("journal", contents)
  file = io.open("journal")
  find_records(file).0.map(at => (record_at(file, at) else panic("it was found")).utf8_lossy())
}

type Record = Text where not it.is_empty()

test "records read back in order" (summary: List<Record>, later: List<Record>) {
  expected: List<Text> = (summary + later).map(record => Text(record))
  expect read_texts(file_with(expected[..summary.size], expected[summary.size..])) == expected
}

test "a record may fill its block exactly, or spill over" {
  record = "x".repeat(block_size - header_size + each(-1..=1))
  expect read_texts(file_with([], [record, "next"])) == [record, "next"]
}

test "a torn record is dropped, whichever sector is zeros or garbage, or ends the file" {
  var file = file_with(["summary"], ["safe", long_record]), rng = random.new(1)
  sector = 2 * block_size + 512 * each(0..20)
  match each("zeros", "garbage", "end") {
    "zeros" => for at in sector..sector + 512 { file[at] = 0 }
    "garbage" => for at in sector..sector + 512 { file[at] = u8(rng.below(256)) }
    else => file.truncate(sector)
  }

  expect read_texts(file) == ["summary", "safe"]
}

test "a record from another file isn't taken for this one's" {
  file = file_with([], ["safe"]) + padded_frame("fedcba9876543210", "stale", 0)
  expect read_texts(file) == ["safe"]
}

test "damage before the last record is reported" {
  var file = file_with(["summary"], ["safe", "last"])
  at = each(0..salt_size + 2 * header_size + "summary".size)
  file[each(at, block_size + at % (header_size + "safe".size))] ^= 1
  expect read_texts(file) fails Damaged { .. }
}

test "a summary that's cut short is reported" {
  file = file_with(["summary"], [])
  size = each(0..salt_size + 2 * header_size + "summary".size)
  expect read_texts(file[..size]) fails Damaged { .. }
}
