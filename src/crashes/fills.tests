// Stops the server at every write of a FILL, and of the recovery after it.
import server/scenarios
import ../client { Sample, acme, fix, restart, sign_in, with_server }
import ../faults { Ending, changes_so_far, stop_after }
import ./sweeps { changes_in_recovery, crash_during_recovery, lettered }

with scenarios

const changes_in_fill = 2

fn with_correction_to_fill(scene: fn()) {
  with_server(() => {
    for i, sample in [acme, Sample { ..acme, name: "beta" }] {
      sample.upload("ann")
      expect sample.finish("ann") == "RECEIPT {i + 1}"
    }

    expect fix.begin("ann") == "MISSING 2 0-1"
    expect fix.put("ann", 1) == "SAFE 1"
    scene()
  })
}

fn fill_correction() -> Text { fix.fill("ann", acme) }

fn expect_fill_kept(reply: Str) {
  status = fix.status("ann")
  expect status == "MISSING 0" or (status == "MISSING 1 0" and reply is "" | "ERR disk")
  expect fill_correction() == "MISSING 0"

  // If the books had forgotten whose the piece's room is, another piece would now get it.
  if each(false, true) {
    expect fix.withdraw("ann", 0) == "MISSING 1 0"
    lettered("other", "ab", 1500, 700).upload("ann")
    expect fill_correction() == "MISSING 0"
  }

  expect fix.finish("ann") == "RECEIPT 3"
  expect fix.fetch("ann") == (fix.contents, "RECEIPT 3")
  expect acme.fetch("ann") == (acme.contents, "RECEIPT 1")
}

test "the sweeps reach every write of a FILL" {
  with_correction_to_fill(() => {
    before = changes_so_far()
    expect fill_correction() == "MISSING 0"
    expect changes_so_far() - before == changes_in_fill
  })
}

test "a FILL that was answered lasts, whichever write it ends at, and then the recovery" {
  set_time_limit(120s)
  (ending, seed) = (each(Ending.all), each(0..4))

  // A cut just after the last flush still comes before the reply, so this goes one further.
  (first, second) = (each(0..=changes_in_fill + 1), each(0..=changes_in_recovery))
  with_correction_to_fill(() => {
    reply = stop_after(first, ending, seed, failures: 1 + seed % 4, fill_correction)
    if first > changes_in_fill { expect reply == "MISSING 0" }
    has_recovered = crash_during_recovery(second, seed: seed * 25 + second)
    if second == changes_in_recovery { expect has_recovered }
    restart()
    expect_fill_kept(reply)
  })
}

test "a FILL that was answered lasts through whatever faults the simulation finds" {
  with_correction_to_fill(() => {
    reply = simulate(fill_correction)
    expect sign_in("ann") == "WELCOME"
    expect_fill_kept(reply)
  })
}
