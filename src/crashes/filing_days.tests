// Stops the server at every write of a day of uploads and filings, and of the recovery after it.
import tasks
import server/scenarios { kill, power_loss, program_is_running }
import ../client { Sample, damage, nova, restart, sign_in, with_server }
import ../faults { Ending, changes_so_far, failing_after, stop_after, with_faults }
import ./sweeps { Heard, changes_in_recovery, crash_during_recovery, eager, lettered, resume }

with scenarios

// `sent_earlier` is how many of its first pieces were safe before the day began.
data Upload { who: Text, sample: Sample, sent_earlier: Size = 0 }

// Each piece spans several of the disk's sectors, so its write can be torn.
const two_uploads: List<Upload> = [
  Upload { who: "ann", sample: lettered("first", "ab", 1500, 700) },
  Upload { who: "ann", sample: lettered("second", "cd", 5000, 5000) },
]

// Two accountants use the same names, and one is halfway through an upload.
const mixed_uploads: List<Upload> = [
  Upload { who: "ann", sample: lettered("2027", "jkl", 1500, 700) },
  Upload { who: "bo", sample: lettered("2027", "mnop", 4096, 4096), sent_earlier: 2 },
  Upload { who: "ann", sample: lettered("vat", "q", 9000, 9000) },
]

const old_filings: List<Upload> = [
  Upload { who: "bo", sample: lettered("2026", "e", 600, 1) },
  Upload { who: "ann", sample: lettered("2026", "g", 600, 600) },
  Upload { who: "bo", sample: lettered("2025", "hi", 600, 600) },
]

// `changes` is the number of writes, flushes and the like that the day takes if nothing fails.
// Without compaction, recovery has to replay the record of each filing.
table Day     | filed_earlier: List<Upload> | uploads: List<Upload> | flags: List<Text> | changes: Int {
  short       | []                          | two_uploads           | eager             | 42
  busy        | old_filings                 | mixed_uploads         | eager             | 45
  uncompacted | old_filings                 | mixed_uploads         | []                | 31
}

fn Day.new_receipts(self) -> List<Text> {
  List.filled_by(@uploads.size, i => "RECEIPT {@filed_earlier.size + 1 + i}")
}

// Starts the server, and runs the scene once all that came before the day has been saved.
fn with_day(day: Day, scene: fn()) {
  with_server(flags: day.flags, () => {
    expect sign_in("bo") == "WELCOME"
    for Upload { who, sample, sent_earlier } in day.uploads {
      if sent_earlier > 0 { expect sample.begin(who).starts_with("MISSING") }
      for number in 0..sent_earlier { expect sample.put(who, number) == "SAFE {number}" }
    }

    // The receipts aren't in the order that the uploads began.
    for Upload { who, sample, .. } in reverse day.filed_earlier { sample.upload(who) }
    for i, Upload { who, sample, .. } in day.filed_earlier {
      expect sample.finish(who) == "RECEIPT {i + 1}"
    }

    connect_senders(day)
    scene()
  })
}

fn connect_senders(day: Day) {
  for upload in day.uploads {
    for number in upload.pieces_to_send() { expect sign_in(upload.connection(number)) == "WELCOME" }
  }
}

fn Upload.pieces_to_send(self) -> List<Int> {
  List.filled_by(@sample.piece_count() - @sent_earlier, i => @sent_earlier + i)
}

// Each of the day's pieces is sent on a connection of its own.
fn Upload.connection(self, number: Int) -> Text { "{@who}-{@sample.name}-{number}" }

fn Upload.begin(self) -> Text { @sample.begin(@connection(@sent_earlier)) }
fn Upload.finish(self) -> Text { @sample.finish(@connection(@sent_earlier)) }

// Sends all the pieces at once, so that they share a flush. Then it finishes the first upload, and
// then all the rest at once.
fn filing_day(day: Day) -> List<Heard> {
  _ = tasks.map(day.uploads, upload => upload.begin())
  puts = tasks.map(day.uploads, upload => {
    tasks.map(
      upload.pieces_to_send(),
      number => upload.sample.put(upload.connection(number), number),
    )
  })

  finishes = [day.uploads[0].finish()] + tasks.map(day.uploads[1..], upload => upload.finish())
  List.filled_by(day.uploads.size, i => Heard { puts: puts[i], finish: finishes[i] })
}

fn expect_promises_kept(day: Day, heard: [Heard]) {
  expect sign_in("bo") == "WELCOME"
  var receipts = List<Text>()
  for i, Upload { who, sample, sent_earlier } in day.uploads {
    status = resume(sample, who, heard[i], sent_earlier)
    receipts.push(sample.finish(who))
    if status.starts_with("RECEIPT") { expect receipts[i] == status }
  }

  expect receipts.sorted() == day.new_receipts()

  // What was saved after the trouble has to last too.
  power_loss()
  restart()
  expect sign_in("bo") == "WELCOME"
  for i, Upload { who, sample, .. } in day.filed_earlier {
    expect sample.fetch(who) == (sample.contents, "RECEIPT {i + 1}")
  }

  for i, Upload { who, sample, .. } in day.uploads {
    expect sample.fetch(who) == (sample.contents, receipts[i])
  }
}

test "the sweeps reach every write of the day" {
  day = each(Day.all)
  with_day(day, () => {
    before = changes_so_far()
    heard = filing_day(day)
    expect heard[0].finish == day.new_receipts()[0]
    expect heard.map(replies => replies.finish).sorted() == day.new_receipts()
    expect changes_so_far() - before == day.changes
  })
}

test "promises are kept through a power cut at any write" {
  set_time_limit(120s)
  day = each(Day.all)
  (changes, seed) = (each(0..=day.changes), each(0..40))
  with_day(day, () => {
    heard = stop_after(changes, :power_cut, seed, () => filing_day(day))
    restart()
    expect_promises_kept(day, heard)
  })
}

test "promises are kept through a power cut at any write of the recovery" {
  set_time_limit(120s)
  day = each(Day.all)
  (first, second) = (each(0..=day.changes), each(0..=changes_in_recovery))

  ending = each(Ending.all)
  with_day(day, () => {
    // After a bad disk the power stays on, so the recovery reads what was never flushed.
    heard = if ending is :bad_disk {
      with_faults(failing_after(first, failures: 500), () => filing_day(day))
    } else {
      stop_after(first, ending, seed: first + second, () => filing_day(day))
    }

    if program_is_running() { kill() }
    has_recovered = crash_during_recovery(second, seed: first * 20 + second)
    if second == 0 { expect not has_recovered }
    if second == changes_in_recovery { expect has_recovered }
    restart()
    expect_promises_kept(day, heard)
  })
}

test "a damaged piece is never held, whenever the recovery that finds it is cut short" {
  (changes, seed) = (each(0..=changes_in_recovery), each(0..4))
  with_server(() => {
    nova.upload("ann")
    power_loss()
    damage(nova.piece(2))
    has_recovered = crash_during_recovery(changes, seed)
    if changes == changes_in_recovery { expect has_recovered }
    restart()
    expect nova.status("ann") == "MISSING 1 2"
  })
}

test "the server carries on after any write fails, even if the next one does too" {
  day = each(Day.all)
  (changes, failures) = (each(0..day.changes), each(1..=3))
  with_day(day, () => {
    heard = with_faults(failing_after(changes, failures), () => filing_day(day))
    expect_promises_kept(day, heard)
  })
}

// After a restart the pack isn't empty, so a failure has earlier pieces that it could cut off.
test "a restarted server carries on after any write fails, and then another a little later" {
  day = each(Day.all)
  (changes, gap) = (each(0..day.changes), each(1..=6))
  with_day(day, () => {
    power_loss()
    restart()
    connect_senders(day)
    heard = with_faults(:changes([changes, gap]), () => filing_day(day))
    expect_promises_kept(day, heard)
  })
}

test "promises are kept through whatever faults the simulation finds" {
  day = each(Day.all)
  with_day(day, () => {
    heard = simulate(() => filing_day(day))
    expect sign_in("ann") == "WELCOME"
    expect_promises_kept(day, heard)
  })
}
