// The room of what's taken back is used again.
import io
import tasks
import server/scenarios {
  checkpoint, kill, main_host, power_loss, read_file_bytes, set_disk_fault, write_file,
}
import ./bundle { block_size }
import ./client {
  Sample, pack_file, pack_size, restart, sign_in, sign_in_many, take_pack_away, with_server,
}
import ./faults { failing_after, stop_after, with_faults }

with scenarios

// Makes a bundle with a piece for each letter, which takes that many blocks.
fn sample(letters: Str, blocks_per_piece: Int) -> Sample {
  piece_size = blocks_per_piece * block_size - 7
  contents = letters.char_list().map(letter => "{letter}".repeat(piece_size)).join("")
  Sample { name: letters, contents, piece_size }
}

fn pack_blocks() -> Int { pack_size() / block_size }

fn upload_and_drop(sample: Sample) {
  sample.upload("ann")
  expect sample.drop("ann") == "DROPPED"
}

test "anyone's pieces of any size use the room of a dropped upload, also after restarts" {
  with_server(() => {
    upload_and_drop(sample("abc", 2))
    for _ in 0..each(0..=2) {
      power_loss()
      restart()
    }

    expect sign_in("bo") == "WELCOME"
    his = each(sample("uvwxyz", 1), sample("xy", 3), sample("z", 6))
    his.upload("bo")
    expect pack_blocks() == 6
    his.expect_filed("bo", 1)
  })
}

test "a piece only makes the pack grow if no unbroken stretch can hold it" {
  with_server(() => {
    hers = sample("abcde", 1)
    hers.upload("ann")
    for number in [0, 2, 4] { expect hers.withdraw("ann", number).starts_with("MISSING") }
    sample("x", 2).upload("ann")
    expect pack_blocks() == 7

    // This joins two stretches into one of three blocks.
    expect hers.withdraw("ann", 3) == "MISSING 4 0 2-4"
    sample("y", 1).upload("ann")
    sample("z", 3).upload("ann")
    expect pack_blocks() == 7

    hers.upload("ann")
    expect pack_blocks() == 11
    for i, each_one in [hers, sample("x", 2), sample("y", 1), sample("z", 3)] {
      each_one.expect_filed("ann", i + 1)
    }
  })
}

test "pieces that share a batch get different room, and those that lose a race give theirs back" {
  with_server(flags: ["--flush-after", "1s"], () => {
    upload_and_drop(sample("abcde", 1))
    next = sample("xyz", 1)
    expect next.begin("ann") == "MISSING 3 0-2"
    connections = sign_in_many(6)
    replies = tasks.map_index(6, i => next.put(connections[i], i % 3))
    expect replies == List.filled_by(6, i => "SAFE {i % 3}")
    expect pack_blocks() == 6

    sample("uvw", 1).upload("ann")
    expect pack_blocks() == 6
    next.expect_filed("ann", 1)
    sample("uvw", 1).expect_filed("ann", 2)
  })
}

test "a write that fails uses up no room" {
  with_server(() => {
    upload_and_drop(sample("ab", 1))
    next = sample("xy", 1)
    expect next.begin("ann") == "MISSING 2 0-1"
    set_disk_fault(each(:full, :error, :error_after(1)))
    for number in 0..2 { expect next.put("ann", number) == "ERR disk" }
    set_disk_fault(:ok)
    next.upload("ann")
    expect pack_blocks() == 2
    power_loss()
    restart()
    next.expect_filed("ann", 1)
  })
}

test "a record that failed never comes to point at another piece's bytes" {
  with_server(() => {
    upload_and_drop(sample("a", 1))
    (first, second) = (sample("x", 1), sample("y", 1))
    for bundle in [first, second] { expect bundle.begin("ann") == "MISSING 1 0" }
    _ = with_faults(failing_after(each(0..6), failures: 2), () => first.put("ann", 0))
    _ = stop_after(each(0..12), :power_cut, seed: each(0..8), () => second.put("ann", 0))
    since = checkpoint()
    restart()
    expect since.was_logged(" 0 damaged")
  })
}

test "room that's beyond the end of a new or shorter pack isn't given out" {
  with_server(() => {
    upload_and_drop(sample("abcd", 1))
    kill()
    pack = take_pack_away()
    if each(none, 0, 1, block_size, 2 * block_size + 1) is some(size) {
      write_file(pack_file, pack[..size])
    }

    for _ in 0..each(1, 2) { restart() }

    // Only the first has pieces that are small enough for that room.
    var bundles: List<Sample> = [sample("tuvw", 1), sample("x", 5)]
    if each(false, true) { bundles.reverse() }
    for bundle in bundles { bundle.upload("ann") }
    for i, bundle in bundles { bundle.expect_filed("ann", i + 1) }
    restart()
    for i, bundle in bundles { bundle.expect_filed("ann", i + 1) }
  })
}

test "a piece whose last block was cut short leaves room that can be used" {
  with_server(() => {
    hers = sample("ab", 1)
    hers.upload("ann")
    kill()
    write_file(pack_file, take_pack_away()[..2 * block_size - 7])
    restart()
    expect hers.withdraw("ann", 1) == "MISSING 1 1"
    expect hers.put("ann", 1) == "SAFE 1"
    expect pack_blocks() == 2
    hers.expect_filed("ann", 1)
  })
}

test "no room is written to once the pack has been moved away" {
  with_server(() => {
    upload_and_drop(sample("a", 1))
    before = read_file_bytes(pack_file)
    main_host().run_function(() => io.rename(pack_file, "data/away"))
    expect sample("x", 1).begin("ann") == "MISSING 1 0"
    expect sample("x", 1).put("ann", 0) == "ERR disk"
    expect read_file_bytes("data/away") == before
  })
}
