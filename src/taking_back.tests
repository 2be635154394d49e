// Putting an unfinished upload right, or giving it up.
import server/scenarios { power_loss }
import ./client { Sample, acme, held_line, restart, sign_in, with_server }

with scenarios

fn put_a_wrong_piece_right() {
  expect acme.begin("ann") == "MISSING 2 0-1"
  expect acme.put_bytes("ann", 0, "incone") == "SAFE 0"
  expect acme.put("ann", 1) == "SAFE 1"
  expect acme.finish("ann") == "ERR mismatch"
  expect acme.show("ann")
    == [acme.plan_line(), held_line(0, "incone"), held_line(1, "-12"), "MISSING 0"]

  for _ in 0..2 {
    expect acme.withdraw_bytes("ann", 0, "incone") == "MISSING 1 0"
  }

  expect acme.put("ann", 0) == "SAFE 0"
  expect acme.withdraw_bytes("ann", 0, "incone") == "ERR conflict"
  expect acme.finish("ann") == "RECEIPT 1"
}

fn try_to_take_back_a_filing() {
  expect acme.drop("ann") == "ERR filed"
  expect Sample { ..acme, contents: "x" }.drop("ann") == "ERR filed"
  expect acme.withdraw("ann", 1) == "ERR filed"
  expect acme.withdraw_bytes("ann", 2, "-12") == "ERR bad_piece"
  expect acme.show("ann") == [acme.plan_line(), "RECEIPT 1"]
  expect acme.fetch("ann") == ("income-12", "RECEIPT 1")
}

fn put_a_wrong_digest_right() {
  beta = Sample { ..acme, name: "beta" }
  mistaken = Sample { ..beta, contents: "income-13" }
  expect mistaken.begin("ann") == "MISSING 2 0-1"
  for number in 0..2 { expect beta.put("ann", number) == "SAFE {number}" }
  expect beta.finish("ann") == "ERR mismatch"
  expect beta.drop("ann") == "ERR conflict"
  for _ in 0..2 { expect mistaken.drop("ann") == "DROPPED" }
  expect beta.status("ann") == "ERR unknown"

  expect beta.begin("ann") == "MISSING 2 0-1"
  for number in 0..2 { expect beta.put("ann", number) == "SAFE {number}" }
  expect beta.finish("ann") == "RECEIPT 2"
}

fn try_to_take_back_what_is_anns() {
  gamma = Sample { ..acme, name: "gamma" }
  expect gamma.begin("ann") == "MISSING 2 0-1"
  expect gamma.put("ann", 0) == "SAFE 0"
  expect sign_in("bo") == "WELCOME"
  expect gamma.show("bo") == ["ERR unknown"]
  expect gamma.withdraw("bo", 0) == "ERR unknown"
  expect gamma.drop("bo") == "DROPPED"
  expect gamma.status("ann") == "MISSING 1 1"
}

test "an accountant can put right what's unfinished and their own, and nothing else" {
  with_server(() => {
    put_a_wrong_piece_right()
    try_to_take_back_a_filing()
    put_a_wrong_digest_right()
    try_to_take_back_what_is_anns()
  })
}

test "a piece that's withdrawn stays gone, and the others stay" {
  with_server(() => {
    acme.upload("ann")
    expect acme.withdraw_bytes("ann", 2, "-12") == "ERR bad_piece"
    expect acme.withdraw("ann", 1) == "MISSING 1 1"

    // The first start replays the records, and the second the summary.
    for _ in 0..2 {
      power_loss()
      restart()
      expect acme.show("ann") == [acme.plan_line(), held_line(0, "income"), "MISSING 1 1"]
    }
  })
}

test "an upload that's dropped stays gone, and leaves nothing to the next of that name" {
  with_server(() => {
    acme.upload("ann")
    expect acme.drop("ann") == "DROPPED"
    if each(false, true) {
      power_loss()
      restart()
    }

    expect acme.show("ann") == ["ERR unknown"]
    next = each(acme, Sample { ..acme, contents: "nil" })
    expect next.begin("ann").starts_with("MISSING {next.piece_count()} 0")
    power_loss()
    restart()
    expect next.show("ann") == [next.plan_line(), next.status("ann")]
    next.upload("ann")
    expect next.finish("ann") == "RECEIPT 1"
  })
}
