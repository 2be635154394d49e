// Stops the server at every write while Ann takes back what she has sent, and Bo files a bundle of
// the same size, which gets its room.
import io
import tasks
import server/scenarios { kill, main_host, power_loss }
import ../bundle { block_size }
import ../client { pack_size, restart, sign_in, take_pack_away, with_server }
import ../faults { Ending, changes_so_far, stop_after }
import ./sweeps { Heard, changes_in_recovery, crash_during_recovery, eager, lettered, resume }

with scenarios

type TakeBack = drop | withdraw

const anns = lettered("return", "ab", 1500, 700)
const bos = lettered("return", "yz", 1500, 700)

// These are on either side of Ann's pieces in the pack.
const filed_neighbor = lettered("2026", "e", 600, 600)
const open_neighbor = lettered("2027", "g", 600, 600)

const changes_in_take_back = 36

fn with_pieces_to_take_back(flags: [Text], scene: fn()) {
  with_server(flags: flags, () => {
    expect sign_in("bo") == "WELCOME"
    filed_neighbor.upload("ann")
    anns.upload("ann")
    open_neighbor.upload("bo")
    expect filed_neighbor.finish("ann") == "RECEIPT 1"
    scene()
  })
}

// Returns Ann's reply, and Bo's.
fn take_back_day(how: TakeBack) -> (Text, Heard) {
  tasks.all(
    () => if how is :drop { anns.drop("ann") } else { anns.withdraw("ann", 0) },
    () => {
      _ = bos.begin("bo")
      Heard { puts: [bos.put("bo", 0), bos.put("bo", 1)], finish: bos.finish("bo") }
    },
  )
}

fn expect_take_back_kept(how: TakeBack, reply: Str, heard: Heard) {
  expect sign_in("bo") == "WELCOME"
  status = anns.status("ann")
  is_gone = status == if how is :drop { "ERR unknown" } else { "MISSING 1 0" }
  expect is_gone or (status == "MISSING 0" and reply is "" | "ERR disk")

  size = pack_size()
  _ = resume(bos, "bo", heard)
  if is_gone and how is :drop { expect pack_size() == size }
  expect bos.finish("bo") == "RECEIPT 2"
  expect open_neighbor.finish("bo") == "RECEIPT 3"
  if is_gone and how is :drop { anns.upload("ann") }
  if is_gone and how is :withdraw { expect anns.put("ann", 0) == "SAFE 0" }
  expect anns.finish("ann") == "RECEIPT 4"

  power_loss()
  restart()
  expect sign_in("bo") == "WELCOME"
  for i, (who, sample) in [
    ("ann", filed_neighbor),
    ("bo", bos),
    ("bo", open_neighbor),
    ("ann", anns),
  ] {
    expect sample.fetch(who) == (sample.contents, "RECEIPT {i + 1}")
  }
}

test "the sweeps reach every write of taking back, and Bo gets the room" {
  how = each(TakeBack.all)
  with_pieces_to_take_back(each(eager, []), () => {
    (before, size) = (changes_so_far(), pack_size())
    expect take_back_day(how).1.finish == "RECEIPT 2"
    expect changes_so_far() - before <= changes_in_take_back

    // His list of pieces takes a block.
    expect pack_size() - size == block_size * if how is :drop { 1 } else { 2 }
  })
}

test "taking back is all or nothing, and harms nothing else, whichever write it ends at" {
  set_time_limit(120s)
  (how, ending) = (each(TakeBack.all), each(Ending.all))
  (changes, seed) = (each(0..=changes_in_take_back), each(0..if ending is :kill { 1 } else { 8 }))
  with_pieces_to_take_back(each(eager, []), () => {
    (reply, heard) =
      stop_after(changes, ending, seed, failures: 1 + seed % 4, () => take_back_day(how))
    restart()
    expect_take_back_kept(how, reply, heard)
  })
}

test "taking back is all or nothing through a power cut at any write of the recovery" {
  set_time_limit(120s)
  (how, ending) = (each(TakeBack.all), each(Ending.power_cut, :kill))
  (first, second) = (each(0..=changes_in_take_back), each(0..=changes_in_recovery))
  with_pieces_to_take_back(eager, () => {
    (reply, heard) = stop_after(first, ending, seed: first + second, () => take_back_day(how))
    has_recovered = crash_during_recovery(second, seed: first * 20 + second)
    if second == changes_in_recovery { expect has_recovered }
    restart()
    expect_take_back_kept(how, reply, heard)
  })
}

test "taking back is all or nothing through whatever faults the simulation finds" {
  how = each(TakeBack.all)
  with_pieces_to_take_back(eager, () => {
    (reply, heard) = simulate(() => take_back_day(how))
    expect sign_in("ann") == "WELCOME"
    expect_take_back_kept(how, reply, heard)
  })
}

test "room that's gone stays gone, whenever the recovery that finds so is cut short" {
  (changes, seed) = (each(0..=changes_in_recovery), each(0..4))
  with_server(() => {
    anns.upload("ann")
    expect anns.drop("ann") == "DROPPED"
    kill()
    _ = take_pack_away()
    main_host().run_function(() => io.sync("data"))
    has_recovered = crash_during_recovery(changes, seed)
    if changes == changes_in_recovery { expect has_recovered }
    restart()

    samples = [anns, lettered("large", "l", 9000, 9000)]
    for sample in samples { sample.upload("ann") }
    expect samples.map(sample => sample.finish("ann")) == ["RECEIPT 1", "RECEIPT 2"]
  })
}
