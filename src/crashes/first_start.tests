// Stops the server at every write of a start that makes the pack, and of the first filing after it.
import io
import server/scenarios { kill, main_host, start_command }
import ../client {
  acme, command_line, leave_link_for_pack, restart, sign_in, take_pack_away, with_machine,
}
import ../faults { Ending, reboot, stop_after }
import ./sweeps { Heard, resume }

with scenarios

// The folders in which a start makes the pack.
type Packless = empty | only_begun | only_a_link

const changes_in_first_filing = 40

fn prepare(folder: Packless) {
  if folder is :empty { return }
  restart()
  expect acme.begin("ann") == "MISSING 2 0-1"
  kill()
  _ = if folder is :only_a_link { leave_link_for_pack() } else { take_pack_away() }
  main_host().run_function(() => io.sync("data"))
}

// Starts the server, tries to file one bundle, and kills it.
fn first_filing() -> Heard {
  server = start_command(command_line())
  var heard = Heard { puts: [], finish: "" }
  if server.wait_for_exit(1s) is not none { return heard }
  expect sign_in("ann") == "WELCOME"
  _ = acme.begin("ann")
  for number in 0..2 { heard.puts.push(acme.put("ann", number)) }
  heard.finish = acme.finish("ann")
  server.signal(:kill)
  _ = server.wait_for_exit(1s)
  heard
}

test "no power cut leaves a folder that's refused for lack of a pack" {
  set_time_limit(120s)
  (changes, seed) = (each(0..=changes_in_first_filing), each(0..8))
  with_machine(autostart: false, () => {
    prepare(each(Packless.all))
    heard = stop_after(changes, each(Ending.all), seed, first_filing)
    if changes == changes_in_first_filing { expect heard.finish == "RECEIPT 1" }
    restart()
    _ = resume(acme, "ann", heard)
    expect acme.finish("ann") == "RECEIPT 1"

    // The pack's name has to last, even if the server that made it never flushed it.
    reboot(seed)
    restart()
    expect acme.fetch("ann") == (acme.contents, "RECEIPT 1")
  })
}
