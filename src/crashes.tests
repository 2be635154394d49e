// Cuts the power at every write, and checks that the server keeps its word.
import tasks
import server/scenarios { kill, main_host, power_loss, program_is_running, start_command, wait }
import ./client { Sample, acme, damage, restart, sign_in, sign_in_many, with_server }

with scenarios

// Compaction runs as often as it can, so that it meets the faults too.
const eager: List<Text> = ["--compact-bytes", "1"]

// Each piece spans several of the disk's sectors, so its write can be torn.
const samples = [
  Sample { name: "first", contents: "a".repeat(1500) + "b".repeat(700), piece_size: 1500 },
  Sample { name: "second", contents: "c".repeat(5000) + "d".repeat(5000), piece_size: 5000 },
]

// The replies about one sample: to each of its two pieces, and to its finish.
data Heard { puts: List<Text>, finish: Text }

// Sends all four pieces at once, so that they share a flush, and then finishes each upload.
fn filing_day(connections: [Text]) -> List<Heard> {
  _ = tasks.map_index(2, i => samples[i].begin(connections[i]))
  puts = tasks.map_index(4, i => samples[i / 2].put(connections[i], i % 2))
  List.filled_by(2, i => {
    Heard { puts: copy puts[i * 2..i * 2 + 2], finish: samples[i].finish(connections[i]) }
  })
}

fn missing_pieces(status: Str) -> List<Int> {
  match status {
    "MISSING 0" | "RECEIPT 1" | "RECEIPT 2" => []
    "MISSING 1 0" => [0]
    "MISSING 1 1" => [1]
    "MISSING 2 0-1" => [0, 1]
    else => panic("an unexpected status: {status}")
  }
}

// Resumes each upload as an accountant would, by sending only what's listed as missing. So if a
// torn piece were listed as held, there'd be no receipt.
fn expect_promises_kept(heard: [Heard]) {
  var receipts = List<Text>()
  for i, sample in samples {
    status = sample.begin("ann")
    if heard[i].finish.starts_with("RECEIPT") { expect status == heard[i].finish }
    for number in missing_pieces(status) {
      expect heard[i].puts[number] != "SAFE {number}"
      expect sample.put("ann", number) == "SAFE {number}"
    }

    receipts.push(sample.finish("ann"))
    if status.starts_with("RECEIPT") { expect receipts[i] == status }
  }

  expect receipts.sorted() == ["RECEIPT 1", "RECEIPT 2"]

  // What was saved after the trouble has to last too.
  power_loss()
  restart()
  for i, sample in samples { expect sample.fetch("ann") == (sample.contents, receipts[i]) }
}

fn changes_so_far() -> Int { main_host().edit_disk(disk => disk.changes_tried) }

fn cut_power_after(changes: Int) {
  main_host().edit_disk(disk => { disk.power_loss_after = changes })
}

// The seed decides which unflushed writes are kept, lost or torn. With 0, they're all lost, and
// with an odd one, a torn write may leave garbage.
fn reboot(seed: Int) {
  if program_is_running() { kill() }
  main_host().edit_disk(disk => {
    disk.garbles_torn_writes = seed % 2 == 1
    disk.restart(seed)
  })
}

fn day_cut_after(changes: Int, seed: Int) -> List<Heard> {
  cut_power_after(changes)
  heard = filing_day(sign_in_many(4))
  reboot(seed)
  heard
}

// The writes that weren't flushed stay in the disk's cache, where a later power cut can tear them.
fn day_killed_after(changes: Int) -> List<Heard> {
  main_host().edit_disk(disk => { disk.snapshot_at = changes })
  cut_power_after(changes)  // This keeps it from acknowledging anything after the snapshot.
  heard = filing_day(sign_in_many(4))
  kill()
  main_host().edit_disk(disk => {
    disk = disk.at_snapshot()
    disk.power_loss_after = -1
  })

  heard
}

// That many writes and flushes work, and then the next `failures` of them fail.
fn day_failing_after(changes: Int, failures: Int) -> List<Heard> {
  main_host().edit_disk(disk => {
    disk.failing_changes = [changes] + List.filled(failures - 1, 0)
  })

  heard = filing_day(sign_in_many(4))
  main_host().edit_disk(disk => disk.failing_changes.clear())
  heard
}

const changes_in_a_day = 42

test "the sweeps reach every write of the day" {
  with_server(flags: eager, () => {
    before = changes_so_far()
    heard = filing_day(sign_in_many(4))
    expect heard.map(replies => replies.finish) == ["RECEIPT 1", "RECEIPT 2"]
    expect changes_so_far() - before == changes_in_a_day
  })
}

test "promises are kept through a power cut at any write" {
  set_time_limit(120s)
  (changes, seed) = (each(0..=changes_in_a_day), each(0..40))
  with_server(flags: eager, () => {
    heard = day_cut_after(changes, seed)
    restart()
    expect_promises_kept(heard)
  })
}

// Starts the server with the power about to fail, and reboots. Returns whether it got as far as
// listening.
fn crash_during_recovery(changes: Int, seed: Int) -> Bool {
  cut_power_after(changes)
  server = start_command("--listen 127.0.0.1:8090 --data data")
  if server.wait_for_exit(1s) is none { server.signal(:kill) }
  _ = server.wait_for_exit(1s)
  reboot(seed)
  server.stdout().contains("listening")
}

type Ending = power_cut | kill | bad_disk

const changes_in_recovery = 24

test "promises are kept through a power cut at any write of the recovery" {
  set_time_limit(120s)
  (first, second) = (each(0..=changes_in_a_day), each(0..=changes_in_recovery))

  ending = each(Ending.all)
  with_server(flags: eager, () => {
    heard = match ending {
      :power_cut => day_cut_after(first, seed: first + second)
      :kill => day_killed_after(first)
      :bad_disk => day_failing_after(first, failures: 500)
    }

    if program_is_running() { kill() }
    has_recovered = crash_during_recovery(second, seed: first * 20 + second)
    if second == 0 { expect not has_recovered }
    if second == changes_in_recovery { expect has_recovered }
    restart()
    expect_promises_kept(heard)
  })
}

test "a damaged piece is never held, whenever the recovery that finds it is cut short" {
  (changes, seed) = (each(0..=changes_in_recovery), each(0..4))
  with_server(() => {
    acme.upload("ann")
    power_loss()
    damage(acme.piece(2))
    has_recovered = crash_during_recovery(changes, seed)
    if changes == changes_in_recovery { expect has_recovered }
    restart()
    expect acme.status("ann") == "MISSING 1 2"
  })
}

test "the server carries on after any write fails, even if the next one does too" {
  (changes, failures) = (each(0..changes_in_a_day), each(1..=3))
  with_server(flags: eager, () => { expect_promises_kept(day_failing_after(changes, failures)) })
}

test "promises are kept through whatever faults the simulation finds" {
  with_server(flags: eager, () => {
    connections = sign_in_many(4)
    heard = simulate(() => filing_day(connections))
    expect sign_in("ann") == "WELCOME"
    expect_promises_kept(heard)
  })
}
