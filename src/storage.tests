// What happens when the server stops, or its disk fails.
import server/scenarios { kill, power_loss, run_command, send_sigterm, set_disk_fault }
import ./client { Sample, acme, restart, with_server }

with scenarios

type Stop = shutdown | kill | power_cut

fn stop(how: Stop) {
  match how {
    :shutdown => send_sigterm()
    :kill => kill()
    :power_cut => power_loss()
  }
}

test "an upload and its safe pieces outlast the server" {
  with_server(() => {
    expect acme.begin("ann") == "MISSING 5 0-4"
    expect acme.put("ann", 2) == "SAFE 2"
    stop(each(Stop.all))
    restart()
    expect acme.status("ann") == "MISSING 4 0-1 3-4"
    expect Sample { ..acme, piece_size: 9 }.begin("ann") == "ERR conflict"
  })
}

test "an upload doesn't begin on a bad disk, and does once it's mended" {
  with_server(() => {
    set_disk_fault(each(:full, :error))
    expect acme.begin("ann") == "ERR disk"
    expect acme.status("ann") == "ERR unknown"

    set_disk_fault(:ok)
    expect acme.begin("ann") == "MISSING 5 0-4"
    power_loss()
    restart()
    expect acme.status("ann") == "MISSING 5 0-4"
  })
}

test "a piece isn't safe on a bad disk, and can be sent again once it's mended" {
  with_server(() => {
    expect acme.begin("ann") == "MISSING 5 0-4"
    set_disk_fault(each(:full, :error, :error_after(1)))
    expect acme.put("ann", 0) == "ERR disk"
    expect acme.status("ann") == "MISSING 5 0-4"

    set_disk_fault(:ok)
    expect acme.put("ann", 0) == "SAFE 0"
    power_loss()
    restart()
    expect acme.status("ann") == "MISSING 4 1-4"
  })
}

test "a second server can't use the same folder" {
  with_server(() => {
    expect run_command("--listen 127.0.0.1:8091 --data data").exit_code == 3
  })
}
