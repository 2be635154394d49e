// What the crash tests share. Each of them is a sweep, which stops the server at every write in
// turn, and checks that it has kept its word.
import ../client { Sample, start_and_kill }
import ../faults { stop_after }

// Compaction runs as often as it can, so that it meets the faults too.
pub const eager: List<Text> = ["--compact-bytes", "1"]

// Makes a bundle with a piece for each letter, of which the last is `last_size` bytes.
pub fn lettered(name: Str, letters: Str, piece_size: Size, last_size: Size) -> Sample {
  var contents = ""
  for at in 0..letters.size {
    contents.add(
      letters[at..=at].repeat(if at == letters.size - 1 { last_size } else { piece_size })
    )
  }

  Sample { name, contents, piece_size }
}

// The replies about one upload: to each of its pieces, and to its finish.
pub data Heard { puts: List<Text>, finish: Text }

// Resumes an upload as an accountant would, by sending only what's listed as missing, and returns
// the status that it had. So if a torn piece were listed as held, there'd be no receipt. Nothing
// that was acknowledged may be missing.
pub fn resume(sample: Sample, who: Str, heard: Heard, sent_earlier: Size = 0) -> Text {
  status = sample.begin(who)
  if heard.finish.starts_with("RECEIPT") { expect status == heard.finish }
  for number in missing_pieces(status) {
    expect number >= sent_earlier and not heard.puts.has("SAFE {number}")
    expect sample.put(who, number) == "SAFE {number}"
  }

  status
}

fn missing_pieces(status: Str) -> List<Int> {
  if status.starts_with("RECEIPT ") { return [] }
  words = status.words().list()
  ["MISSING", count, ..] = words else panic("an unexpected status: {status}")
  var numbers = List<Int>()
  for run in words[2..] {
    ends = run.split('-').map(end => end.to_int() else panic("an unexpected status: {status}"))
    for number in ends[0]..=ends[ends.size - 1] { numbers.push(number) }
  }

  expect count == "{numbers.size}"
  numbers
}

// No start makes more changes to the disk than this.
pub const changes_in_recovery = 24

// Starts the server with the power about to fail, and reboots. Returns whether it got as far as
// listening.
pub fn crash_during_recovery(changes: Int, seed: Int) -> Bool {
  stop_after(changes, :power_cut, seed, start_and_kill).contains("listening")
}
