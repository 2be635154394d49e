// Cuts the power at every write, and checks that the server keeps its word.
import io
import tasks
import server/scenarios { kill, main_host, power_loss, program_is_running, start_command }
import ./bundle { block_size }
import ./client {
  Sample, acme, damage, leave_link_for_pack, pack_size, restart, sign_in, take_pack_away,
  with_machine, with_server,
}
import ./faults { Ending, changes_so_far, failing_after, reboot, stop_after, with_faults }

with scenarios

// Compaction runs as often as it can, so that it meets the faults too.
const eager: List<Text> = ["--compact-bytes", "1"]

// `sent_earlier` is how many of its first pieces were safe before the day began.
data Upload { who: Text, sample: Sample, sent_earlier: Size = 0 }

// Makes a bundle with a piece for each letter, of which the last is `last_size` bytes.
fn upload(who: Str, name: Str, letters: Str, piece_size: Size, last_size: Size) -> Upload {
  var contents = ""
  for at in 0..letters.size {
    contents.add(
      letters[at..=at].repeat(if at == letters.size - 1 { last_size } else { piece_size })
    )
  }

  Upload { who, sample: Sample { name, contents, piece_size } }
}

// Each piece spans several of the disk's sectors, so its write can be torn.
const two_uploads: List<Upload> = [
  upload("ann", "first", "ab", 1500, 700),
  upload("ann", "second", "cd", 5000, 5000),
]

// Two accountants use the same names, and one is halfway through an upload.
const mixed_uploads: List<Upload> = [
  upload("ann", "2027", "jkl", 1500, 700),
  Upload { ..upload("bo", "2027", "mnop", 4096, 4096), sent_earlier: 2 },
  upload("ann", "vat", "q", 9000, 9000),
]

const old_filings: List<Upload> = [
  upload("bo", "2026", "e", 600, 1),
  upload("ann", "2026", "g", 600, 600),
  upload("bo", "2025", "hi", 600, 600),
]

// `changes` is the number of writes, flushes and the like that the day takes if nothing fails.
// Without compaction, recovery has to replay the record of each filing.
table Day     | filed_earlier: List<Upload> | uploads: List<Upload> | flags: List<Text> | changes: Int {
  short       | []                          | two_uploads           | eager             | 42
  busy        | old_filings                 | mixed_uploads         | eager             | 45
  uncompacted | old_filings                 | mixed_uploads         | []                | 31
}

fn Day.new_receipts(self) -> List<Text> {
  List.filled_by(@uploads.size, i => "RECEIPT {@filed_earlier.size + 1 + i}")
}

// Starts the server, and runs the scene once all that came before the day has been saved.
fn with_day(day: Day, scene: fn()) {
  with_server(flags: day.flags, () => {
    expect sign_in("bo") == "WELCOME"
    for Upload { who, sample, sent_earlier } in day.uploads {
      if sent_earlier > 0 { expect sample.begin(who).starts_with("MISSING") }
      for number in 0..sent_earlier { expect sample.put(who, number) == "SAFE {number}" }
    }

    // The receipts aren't in the order that the uploads began.
    for Upload { who, sample, .. } in reverse day.filed_earlier { sample.upload(who) }
    for i, Upload { who, sample, .. } in day.filed_earlier {
      expect sample.finish(who) == "RECEIPT {i + 1}"
    }

    connect_senders(day)
    scene()
  })
}

fn connect_senders(day: Day) {
  for upload in day.uploads {
    for number in upload.pieces_to_send() { expect sign_in(upload.connection(number)) == "WELCOME" }
  }
}

fn Upload.pieces_to_send(self) -> List<Int> {
  List.filled_by(@sample.piece_count() - @sent_earlier, i => @sent_earlier + i)
}

// Each of the day's pieces is sent on a connection of its own.
fn Upload.connection(self, number: Int) -> Text { "{@who}-{@sample.name}-{number}" }

fn Upload.begin(self) -> Text { @sample.begin(@connection(@sent_earlier)) }
fn Upload.finish(self) -> Text { @sample.finish(@connection(@sent_earlier)) }

// The replies about one upload: to each of its pieces, and to its finish.
data Heard { puts: List<Text>, finish: Text }

// Sends all the pieces at once, so that they share a flush. Then it finishes the first upload, and
// then all the rest at once.
fn filing_day(day: Day) -> List<Heard> {
  _ = tasks.map(day.uploads, upload => upload.begin())
  puts = tasks.map(day.uploads, upload => {
    tasks.map(
      upload.pieces_to_send(),
      number => upload.sample.put(upload.connection(number), number),
    )
  })

  finishes = [day.uploads[0].finish()] + tasks.map(day.uploads[1..], upload => upload.finish())
  List.filled_by(day.uploads.size, i => Heard { puts: puts[i], finish: finishes[i] })
}

fn missing_pieces(status: Str) -> List<Int> {
  if status.starts_with("RECEIPT ") { return [] }
  words = status.words().list()
  ["MISSING", count, ..] = words else panic("an unexpected status: {status}")
  var numbers = List<Int>()
  for run in words[2..] {
    ends = run.split('-').map(end => end.to_int() else panic("an unexpected status: {status}"))
    for number in ends[0]..=ends[ends.size - 1] { numbers.push(number) }
  }

  expect count == "{numbers.size}"
  numbers
}

// Resumes an upload as an accountant would, by sending only what's listed as missing, and returns
// the status that it had. So if a torn piece were listed as held, there'd be no receipt. Nothing
// that was acknowledged may be missing.
fn resume(sample: Sample, who: Str, heard: Heard, sent_earlier: Size = 0) -> Text {
  status = sample.begin(who)
  if heard.finish.starts_with("RECEIPT") { expect status == heard.finish }
  for number in missing_pieces(status) {
    expect number >= sent_earlier and not heard.puts.has("SAFE {number}")
    expect sample.put(who, number) == "SAFE {number}"
  }

  status
}

fn expect_promises_kept(day: Day, heard: [Heard]) {
  expect sign_in("bo") == "WELCOME"
  var receipts = List<Text>()
  for i, Upload { who, sample, sent_earlier } in day.uploads {
    status = resume(sample, who, heard[i], sent_earlier)
    receipts.push(sample.finish(who))
    if status.starts_with("RECEIPT") { expect receipts[i] == status }
  }

  expect receipts.sorted() == day.new_receipts()

  // What was saved after the trouble has to last too.
  power_loss()
  restart()
  expect sign_in("bo") == "WELCOME"
  for i, Upload { who, sample, .. } in day.filed_earlier {
    expect sample.fetch(who) == (sample.contents, "RECEIPT {i + 1}")
  }

  for i, Upload { who, sample, .. } in day.uploads {
    expect sample.fetch(who) == (sample.contents, receipts[i])
  }
}

test "the sweeps reach every write of the day" {
  day = each(Day.all)
  with_day(day, () => {
    before = changes_so_far()
    heard = filing_day(day)
    expect heard[0].finish == day.new_receipts()[0]
    expect heard.map(replies => replies.finish).sorted() == day.new_receipts()
    expect changes_so_far() - before == day.changes
  })
}

test "promises are kept through a power cut at any write" {
  set_time_limit(120s)
  day = each(Day.all)
  (changes, seed) = (each(0..=day.changes), each(0..40))
  with_day(day, () => {
    heard = stop_after(changes, :power_cut, seed, () => filing_day(day))
    restart()
    expect_promises_kept(day, heard)
  })
}

// Starts the server with the power about to fail, and reboots. Returns whether it got as far as
// listening.
fn crash_during_recovery(changes: Int, seed: Int) -> Bool {
  stop_after(changes, :power_cut, seed, () => {
    server = start_command("--listen 127.0.0.1:8090 --data data")
    if server.wait_for_exit(1s) is none { server.signal(:kill) }
    _ = server.wait_for_exit(1s)
    server.stdout().contains("listening")
  })
}

const changes_in_recovery = 24

test "promises are kept through a power cut at any write of the recovery" {
  set_time_limit(120s)
  day = each(Day.all)
  (first, second) = (each(0..=day.changes), each(0..=changes_in_recovery))

  ending = each(Ending.all)
  with_day(day, () => {
    // After a bad disk the power stays on, so the recovery reads what was never flushed.
    heard = if ending is :bad_disk {
      with_faults(failing_after(first, failures: 500), () => filing_day(day))
    } else {
      stop_after(first, ending, seed: first + second, () => filing_day(day))
    }

    if program_is_running() { kill() }
    has_recovered = crash_during_recovery(second, seed: first * 20 + second)
    if second == 0 { expect not has_recovered }
    if second == changes_in_recovery { expect has_recovered }
    restart()
    expect_promises_kept(day, heard)
  })
}

test "a damaged piece is never held, whenever the recovery that finds it is cut short" {
  (changes, seed) = (each(0..=changes_in_recovery), each(0..4))
  with_server(() => {
    acme.upload("ann")
    power_loss()
    damage(acme.piece(2))
    has_recovered = crash_during_recovery(changes, seed)
    if changes == changes_in_recovery { expect has_recovered }
    restart()
    expect acme.status("ann") == "MISSING 1 2"
  })
}

// The folders in which a start makes the pack.
type Packless = empty | only_begun | only_a_link

const first_bundle = Sample { name: "acme", contents: "income-12", piece_size: 6 }
const changes_in_first_filing = 40

fn prepare(folder: Packless) {
  if folder is :empty { return }
  restart()
  expect first_bundle.begin("ann") == "MISSING 2 0-1"
  kill()
  _ = if folder is :only_a_link { leave_link_for_pack() } else { take_pack_away() }
  main_host().run_function(() => io.sync("data"))
}

// Starts the server, tries to file one bundle, and kills it.
fn first_filing() -> Heard {
  server = start_command("--listen 127.0.0.1:8090 --data data")
  var heard = Heard { puts: [], finish: "" }
  if server.wait_for_exit(1s) is not none { return heard }
  expect sign_in("ann") == "WELCOME"
  _ = first_bundle.begin("ann")
  for number in 0..2 { heard.puts.push(first_bundle.put("ann", number)) }
  heard.finish = first_bundle.finish("ann")
  server.signal(:kill)
  _ = server.wait_for_exit(1s)
  heard
}

test "no power cut leaves a folder that's refused for lack of a pack" {
  set_time_limit(120s)
  (changes, seed) = (each(0..=changes_in_first_filing), each(0..8))
  with_machine(autostart: false, () => {
    prepare(each(Packless.all))
    heard = stop_after(changes, each(Ending.all), seed, first_filing)
    if changes == changes_in_first_filing { expect heard.finish == "RECEIPT 1" }
    restart()
    _ = resume(first_bundle, "ann", heard)
    expect first_bundle.finish("ann") == "RECEIPT 1"

    // The pack's name has to last, even if the server that made it never flushed it.
    reboot(seed)
    restart()
    expect first_bundle.fetch("ann") == (first_bundle.contents, "RECEIPT 1")
  })
}

test "the server carries on after any write fails, even if the next one does too" {
  day = each(Day.all)
  (changes, failures) = (each(0..day.changes), each(1..=3))
  with_day(day, () => {
    heard = with_faults(failing_after(changes, failures), () => filing_day(day))
    expect_promises_kept(day, heard)
  })
}

// After a restart the pack isn't empty, so a failure has earlier pieces that it could cut off.
test "a restarted server carries on after any write fails, and then another a little later" {
  day = each(Day.all)
  (changes, gap) = (each(0..day.changes), each(1..=6))
  with_day(day, () => {
    power_loss()
    restart()
    connect_senders(day)
    heard = with_faults(:changes([changes, gap]), () => filing_day(day))
    expect_promises_kept(day, heard)
  })
}

test "promises are kept through whatever faults the simulation finds" {
  day = each(Day.all)
  with_day(day, () => {
    heard = simulate(() => filing_day(day))
    expect sign_in("ann") == "WELCOME"
    expect_promises_kept(day, heard)
  })
}

// ## Taking back
// Ann takes back what she has sent, while Bo files a bundle of the same size, which gets its room.

type TakeBack = drop | withdraw

const anns = upload("ann", "acme", "ab", 1500, 700).sample
const bos = upload("bo", "acme", "yz", 1500, 700).sample

// These are on either side of Ann's pieces in the pack.
const filed_neighbor = upload("ann", "2026", "e", 600, 600).sample
const open_neighbor = upload("bo", "2027", "g", 600, 600).sample

const changes_in_take_back = 36

fn with_pieces_to_take_back(flags: [Text], scene: fn()) {
  with_server(flags: flags, () => {
    expect sign_in("bo") == "WELCOME"
    filed_neighbor.upload("ann")
    anns.upload("ann")
    open_neighbor.upload("bo")
    expect filed_neighbor.finish("ann") == "RECEIPT 1"
    scene()
  })
}

// Returns Ann's reply, and Bo's.
fn take_back_day(how: TakeBack) -> (Text, Heard) {
  tasks.all(
    () => if how is :drop { anns.drop("ann") } else { anns.withdraw("ann", 0) },
    () => {
      _ = bos.begin("bo")
      Heard { puts: [bos.put("bo", 0), bos.put("bo", 1)], finish: bos.finish("bo") }
    },
  )
}

fn expect_take_back_kept(how: TakeBack, reply: Str, heard: Heard) {
  expect sign_in("bo") == "WELCOME"
  status = anns.status("ann")
  is_gone = status == if how is :drop { "ERR unknown" } else { "MISSING 1 0" }
  expect is_gone or (status == "MISSING 0" and reply is "" | "ERR disk")

  size = pack_size()
  _ = resume(bos, "bo", heard)
  if is_gone and how is :drop { expect pack_size() == size }
  expect bos.finish("bo") == "RECEIPT 2"
  expect open_neighbor.finish("bo") == "RECEIPT 3"
  if is_gone and how is :drop { anns.upload("ann") }
  if is_gone and how is :withdraw { expect anns.put("ann", 0) == "SAFE 0" }
  expect anns.finish("ann") == "RECEIPT 4"

  power_loss()
  restart()
  expect sign_in("bo") == "WELCOME"
  for i, (who, sample) in [
    ("ann", filed_neighbor),
    ("bo", bos),
    ("bo", open_neighbor),
    ("ann", anns),
  ] {
    expect sample.fetch(who) == (sample.contents, "RECEIPT {i + 1}")
  }
}

test "the sweeps reach every write of taking back, and Bo gets the room" {
  how = each(TakeBack.all)
  with_pieces_to_take_back(each(eager, []), () => {
    (before, size) = (changes_so_far(), pack_size())
    expect take_back_day(how).1.finish == "RECEIPT 2"
    expect changes_so_far() - before <= changes_in_take_back

    // His list of pieces takes a block.
    expect pack_size() - size == block_size * if how is :drop { 1 } else { 2 }
  })
}

test "taking back is all or nothing, and harms nothing else, whichever write it ends at" {
  set_time_limit(120s)
  (how, ending) = (each(TakeBack.all), each(Ending.all))
  (changes, seed) = (each(0..=changes_in_take_back), each(0..if ending is :kill { 1 } else { 8 }))
  with_pieces_to_take_back(each(eager, []), () => {
    (reply, heard) =
      stop_after(changes, ending, seed, failures: 1 + seed % 4, () => take_back_day(how))
    restart()
    expect_take_back_kept(how, reply, heard)
  })
}

test "the same holds through a power cut at any write of the recovery" {
  set_time_limit(120s)
  (how, ending) = (each(TakeBack.all), each(Ending.power_cut, :kill))
  (first, second) = (each(0..=changes_in_take_back), each(0..=changes_in_recovery))
  with_pieces_to_take_back(eager, () => {
    (reply, heard) = stop_after(first, ending, seed: first + second, () => take_back_day(how))
    has_recovered = crash_during_recovery(second, seed: first * 20 + second)
    if second == changes_in_recovery { expect has_recovered }
    restart()
    expect_take_back_kept(how, reply, heard)
  })
}

test "the same holds through whatever faults the simulation finds" {
  how = each(TakeBack.all)
  with_pieces_to_take_back(eager, () => {
    (reply, heard) = simulate(() => take_back_day(how))
    expect sign_in("ann") == "WELCOME"
    expect_take_back_kept(how, reply, heard)
  })
}

test "room that's gone stays gone, whenever the recovery that finds so is cut short" {
  (changes, seed) = (each(0..=changes_in_recovery), each(0..4))
  with_server(() => {
    anns.upload("ann")
    expect anns.drop("ann") == "DROPPED"
    kill()
    _ = take_pack_away()
    main_host().run_function(() => io.sync("data"))
    has_recovered = crash_during_recovery(changes, seed)
    if changes == changes_in_recovery { expect has_recovered }
    restart()

    samples = [anns, upload("ann", "large", "l", 9000, 9000).sample]
    for sample in samples { sample.upload("ann") }
    expect samples.map(sample => sample.finish("ann")) == ["RECEIPT 1", "RECEIPT 2"]
  })
}

// ## Filling in

const original = Sample { name: "acme", contents: "income-12", piece_size: 6 }
const correction = Sample { name: "fix", contents: "income-13", piece_size: 6 }
const changes_in_fill = 2

fn with_correction_to_fill(scene: fn()) {
  with_server(() => {
    for i, sample in [original, Sample { ..original, name: "beta" }] {
      sample.upload("ann")
      expect sample.finish("ann") == "RECEIPT {i + 1}"
    }

    expect correction.begin("ann") == "MISSING 2 0-1"
    expect correction.put("ann", 1) == "SAFE 1"
    scene()
  })
}

fn fill_correction() -> Text { correction.fill("ann", original) }

fn expect_fill_kept(reply: Str) {
  status = correction.status("ann")
  expect status == "MISSING 0" or (status == "MISSING 1 0" and reply is "" | "ERR disk")
  expect fill_correction() == "MISSING 0"

  // If the books had forgotten whose the piece's room is, another piece would now get it.
  if each(false, true) {
    expect correction.withdraw("ann", 0) == "MISSING 1 0"
    anns_other = Sample { ..anns, name: "other" }
    anns_other.upload("ann")
    expect fill_correction() == "MISSING 0"
  }

  expect correction.finish("ann") == "RECEIPT 3"
  expect correction.fetch("ann") == (correction.contents, "RECEIPT 3")
  expect original.fetch("ann") == (original.contents, "RECEIPT 1")
}

test "the sweeps reach every write of a FILL" {
  with_correction_to_fill(() => {
    before = changes_so_far()
    expect fill_correction() == "MISSING 0"
    expect changes_so_far() - before == changes_in_fill
  })
}

test "a FILL that was answered lasts, whichever write it ends at, and then the recovery" {
  set_time_limit(120s)
  (ending, seed) = (each(Ending.all), each(0..4))

  // A cut just after the last flush still comes before the reply, so this goes one further.
  (first, second) = (each(0..=changes_in_fill + 1), each(0..=changes_in_recovery))
  with_correction_to_fill(() => {
    reply = stop_after(first, ending, seed, failures: 1 + seed % 4, fill_correction)
    if first > changes_in_fill { expect reply == "MISSING 0" }
    has_recovered = crash_during_recovery(second, seed: seed * 25 + second)
    if second == changes_in_recovery { expect has_recovered }
    restart()
    expect_fill_kept(reply)
  })
}

test "a FILL that was answered lasts through whatever faults the simulation finds" {
  with_correction_to_fill(() => {
    reply = simulate(fill_correction)
    expect sign_in("ann") == "WELCOME"
    expect_fill_kept(reply)
  })
}
