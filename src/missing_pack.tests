// What a start does when the pieces file isn't in the data folder.
import server/scenarios {
  main_host, read_file_bytes, remove_file, run_command, send_sigterm, set_disk_fault, start_command,
  wait, write_bytes, write_file,
}
import ./client {
  Sample, acme, command_line, expect_refusal_without_pack, leave_link_for_pack, linked_file,
  pack_file, restart, start_and_kill, take_pack_away, with_server,
}
import ./faults { has_faults_to_come, with_faults }

with scenarios

const beta = Sample { ..acme, name: "beta" }

fn file_acme() {
  acme.upload("ann")
  expect acme.finish("ann") == "RECEIPT 1"
}

fn send_half_of_beta() {
  expect beta.begin("ann") == "MISSING 2 0-1"
  expect beta.put("ann", 0) == "SAFE 0"
}

// Runs the scene with the server stopped, on a folder that has a filing and a safe piece.
fn with_used_folder(scene: fn()) {
  with_server(() => {
    file_acme()
    send_half_of_beta()
    send_sigterm()
    scene()
  })
}

fn expect_nothing_lost() {
  restart()
  expect beta.status("ann") == "MISSING 1 1"
  expect write_bytes("ann", "FETCH acme\n", 5s).bytes() == "PIECE 6\nincomePIECE 3\n-12RECEIPT 1\n"
  expect beta.put("ann", 1) == "SAFE 1"
  expect beta.finish("ann") == "RECEIPT 2"
}

test "the server won't start without its pack, and has lost nothing once it's back" {
  with_used_folder(() => {
    pack = take_pack_away()
    for _ in 0..2 { expect_refusal_without_pack() }
    write_file(pack_file, pack)
    expect_nothing_lost()
  })
}

test "a start that lacks its pack leaves the journal as it was, even on a full disk" {
  with_used_folder(() => {
    journal = read_file_bytes("data/journal")
    _ = take_pack_away()
    set_disk_fault(each(:ok, :full), optional: true)
    expect_refusal_without_pack()
    expect read_file_bytes("data/journal") == journal
  })
}

test "a link that leads nowhere is no pack" {
  with_used_folder(() => {
    pack = leave_link_for_pack()
    expect_refusal_without_pack()
    expect read_file_bytes(linked_file) is none
    write_file(linked_file, pack)
    expect_nothing_lost()
  })
}

test "a link that leads nowhere still shows that there should be a journal" {
  with_used_folder(() => {
    _ = leave_link_for_pack()
    remove_file("data/journal")
    outcome = run_command(command_line())
    expect outcome.exit_code == 4 and outcome.stderr.contains("the journal is missing")
  })
}

test "nothing is lost if the pack goes while the server is starting" {
  with_used_folder(() => {
    set_disk_fault(:slow(1s))
    server = start_command(command_line())

    // It flushes the folder's name, looks for the pack, and flushes a new journal and its name.
    (flushes_done, exit_code) = each((0, 4), (1, 1), (2, 1))
    wait(1s * flushes_done + 500ms)
    pack = take_pack_away()
    expect server.wait_for_exit(10s) == exit_code
    expect read_file_bytes(pack_file) is none

    set_disk_fault(:ok)
    write_file(pack_file, pack)
    expect_nothing_lost()
  })
}

const calls_in_start = 150

test "a start loses nothing whichever call of the disk fails, with the pack or without it" {
  (calls, is_away) = (each(0..=calls_in_start), each(false, true))
  with_used_folder(() => {
    pack = if is_away { take_pack_away() } else { none }
    printed = with_faults(:calls([calls]), () => {
      output = start_and_kill()
      if calls == calls_in_start { expect has_faults_to_come() }
      output
    })

    if pack is some(contents) {
      expect printed == "" and read_file_bytes(pack_file) is none
      write_file(pack_file, contents)
    }

    expect_nothing_lost()
  })
}

test "a start without room for a new journal, or that can't read, exits with 1 and loses nothing" {
  with_used_folder(() => {
    if each(false, true) {
      set_disk_fault(:full)
    } else {
      main_host().edit_disk(disk => disk.denied.push(each(pack_file, "data/journal")))
    }

    expect run_command(command_line()).exit_code == 1
    set_disk_fault(:ok)
    main_host().edit_disk(disk => disk.denied.clear())
    expect_nothing_lost()
  })
}

test "one filing or one safe piece needs the pack, in a record or in a summary" {
  with_server(() => {
    if each(false, true) { file_acme() } else { send_half_of_beta() }
    if each(false, true) { restart() }
    send_sigterm()
    _ = take_pack_away()
    expect_refusal_without_pack()
  })
}

test "an upload that has only begun doesn't need the pack" {
  with_server(() => {
    expect beta.begin("ann") == "MISSING 2 0-1"
    send_sigterm()
    _ = take_pack_away()
    restart()
    expect beta.status("ann") == "MISSING 2 0-1"
  })
}

test "an operator can go on with an empty pack" {
  with_used_folder(() => {
    write_file(pack_file, [])
    restart()
    expect acme.finish("ann") == "RECEIPT 1"
    expect acme.fetch("ann") == ("", "ERR damaged")
    expect beta.status("ann") == "MISSING 2 0-1"
    for number in 0..2 { expect beta.put("ann", number) == "SAFE {number}" }
    expect beta.finish("ann") == "RECEIPT 2"
  })
}

test "a piece that has been recorded as lost doesn't need the pack" {
  with_server(() => {
    send_half_of_beta()
    send_sigterm()
    write_file(pack_file, [])
    restart()
    send_sigterm()
    _ = take_pack_away()
    restart()
    expect beta.status("ann") == "MISSING 2 0-1"
  })
}
