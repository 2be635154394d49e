// Filing a correction, with the pieces that didn't change filled in from an earlier filing.
import server/scenarios { kill, power_loss, write_file }
import ./bundle { block_size }
import ./client {
  Sample, acme, ask, damage, fix, held_line, pack_file, pack_size, restart, sign_in, with_server,
}

with scenarios

const gamma = Sample { ..acme, name: "gamma" }

fn begin_correction(sample: Sample) {
  expect sample.begin("ann") == "MISSING 2 0-1"
  expect sample.put("ann", 1) == "SAFE 1"
}

fn file_a_correction() {
  begin_correction(fix)
  size = pack_size()
  for _ in 0..2 { expect fix.fill("ann", acme) == "MISSING 0" }
  expect pack_size() == size
  expect fix.show("ann")
    == [fix.plan_line(), held_line(0, "income"), held_line(1, "-13"), "MISSING 0"]
  fix.expect_filed("ann", 3)
}

fn file_a_longer_one() {
  long = Sample { name: "long", contents: "income-1234567", piece_size: 6 }
  expect long.begin("ann") == "MISSING 3 0-2"
  expect long.fill("ann", acme) == "MISSING 2 1-2"
  for number in [1, 2] { expect long.put("ann", number) == "SAFE {number}" }
  long.expect_filed("ann", 4)
}

fn try_what_is_refused() {
  for names in ["nope acme", "gamma nope", "fix nope"] {
    expect ask("ann", "FILL {names}") == "ERR unknown"
  }

  expect [fix.fill("ann", acme), fix.fill("ann", gamma)] == ["ERR filed", "ERR filed"]
  expect gamma.fill("ann", gamma) == "ERR conflict"

  thirds = Sample { ..acme, name: "thirds", piece_size: 3 }
  expect thirds.begin("ann") == "MISSING 3 0-2"
  expect thirds.fill("ann", acme) == "ERR conflict"
  expect thirds.status("ann") == "MISSING 3 0-2"
  expect ask("ann", "FILL gamma") == "ERR bad_request"
  expect sign_in("ann") == "WELCOME"
}

fn correct_the_correction() {
  next = Sample { name: "next", contents: "income-14", piece_size: 6 }
  begin_correction(next)
  expect next.fill("ann", fix) == "MISSING 0"
  kill()
  restart()
  expect next.status("ann") == "MISSING 0"
  next.expect_filed("ann", 5)
}

test "a correction only needs the pieces that changed" {
  with_server(() => {
    acme.file("ann", 1)
    Sample { ..acme, name: "beta" }.file("ann", 2)
    expect gamma.begin("ann") == "MISSING 2 0-1"
    expect gamma.put("ann", 0) == "SAFE 0"

    file_a_correction()
    file_a_longer_one()
    try_what_is_refused()
    correct_the_correction()
  })
}

test "a shorter bundle gets just the pieces that are the right size" {
  with_server(() => {
    acme.file("ann", 1)
    (contents, status) =
      each(("inc", "MISSING 1 0"), ("income", "MISSING 0"), ("income-1", "MISSING 1 1"))
    short = Sample { ..fix, contents }
    expect short.begin("ann").starts_with("MISSING")
    expect short.fill("ann", acme) == status
    short.upload("ann")
    short.expect_filed("ann", 2)
  })
}

test "a piece that was filled in counts as one that was sent" {
  with_server(() => {
    acme.file("ann", 1)
    expect fix.begin("ann") == "MISSING 2 0-1"
    expect fix.fill("ann", acme) == "MISSING 0"
    expect [fix.put("ann", 0), fix.put("ann", 1)] == ["SAFE 0", "ERR conflict"]
    expect fix.finish("ann") == "ERR mismatch"
    expect fix.withdraw_bytes("ann", 1, "-12") == "MISSING 1 1"
    expect fix.put("ann", 1) == "SAFE 1"
    fix.expect_filed("ann", 2)
    acme.expect_filed("ann", 1)
  })
}

test "taking back a correction frees just the pieces that were sent, also after restarts" {
  with_server(() => {
    acme.file("ann", 1)
    begin_correction(fix)
    expect fix.fill("ann", acme) == "MISSING 0"

    // The first start replays the records, and the second the summary.
    for _ in 0..each(0..=2) {
      power_loss()
      restart()
    }

    if each(false, true) {
      expect fix.drop("ann") == "DROPPED"
    } else {
      expect [fix.withdraw("ann", 0), fix.withdraw("ann", 1)] == ["MISSING 1 0", "MISSING 2 0-1"]
    }

    size = pack_size()
    other = Sample { name: "other", contents: "costs 700", piece_size: 6 }
    other.upload("ann")
    expect pack_size() == size + block_size
    other.expect_filed("ann", 2)
    acme.expect_filed("ann", 1)
  })
}

test "nothing is filled in if the disk has spoiled a piece that's needed" {
  with_server(() => {
    acme.file("ann", 1)
    damage("-12")
    expect fix.begin("ann") == "MISSING 2 0-1"
    expect fix.fill("ann", acme) == "ERR damaged"
    expect fix.status("ann") == "MISSING 2 0-1"

    expect fix.put("ann", 1) == "SAFE 1"
    expect fix.fill("ann", acme) == "MISSING 0"
    fix.expect_filed("ann", 2)
  })
}

test "nothing is filled in from a filing whose bytes are gone" {
  with_server(() => {
    acme.file("ann", 1)
    kill()
    write_file(pack_file, [])
    restart()

    // These are the same bytes, in the same blocks, but they can be taken back.
    gamma.upload("ann")
    begin_correction(fix)
    expect fix.fill("ann", acme) == "ERR damaged"
    expect fix.status("ann") == "MISSING 1 0"
  })
}

test "a piece that's spoiled once it's filled in goes back on the missing list, and stays there" {
  with_server(() => {
    acme.file("ann", 1)
    begin_correction(fix)
    expect fix.fill("ann", acme) == "MISSING 0"
    damage("income")
    if each(false, true) { restart() } else { expect fix.finish("ann") == "MISSING 1 0" }
    expect fix.fill("ann", acme) == "ERR damaged"
    expect fix.status("ann") == "MISSING 1 0"
    expect fix.put("ann", 0) == "SAFE 0"
    fix.expect_filed("ann", 2)
  })
}
