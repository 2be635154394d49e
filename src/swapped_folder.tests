// The data folder is moved aside while the server runs, and another is put in its place.
import file_details
import io
import tasks
import server/scenarios { main_host, send_sigterm, set_disk_fault, start, start_command, wait }
import ./client { Sample, acme, arguments, command_line, sign_in, with_machine }
import ./steps { Step, draft, expect_to_work, prepare_steps }

with scenarios

const ready = Sample { ..acme, name: "ready" }
const bos = Sample { name: "bos", contents: "VAT due: 700", piece_size: 5 }
const x = Sample { name: "x", contents: "a", piece_size: 1 }

type Swap = rename | link

fn start_on(folder: Str, flags: [Text] = []) {
  start(arguments(folder, flags))
  for who in ["ann", "bo"] { expect sign_in(who) == "WELCOME" }
}

// The name and the bytes of each file in the folder.
fn files_in(folder: Str) -> List<(Text, List<u8>)> {
  files = main_host().edit_disk(disk => {
    disk.files.filter_map((path, bytes) => (copy (try path.strip_prefix("{folder}/")), bytes))
  })

  files.sorted()
}

// Returns where the first folder is now, and where the other is.
fn swap_folders(how: Swap) -> (Text, Text) {
  main_host().run_function(() => if how is :link {
    file_details.make_symlink("other", "new-link")
    io.rename("new-link", "data")
  } else {
    io.rename("data", "old")
    io.rename("other", "data")
  })

  ("old", if how is :link { "other" } else { "data" })
}

// Bo has a filing in `other`. The scene begins with the server running on `data`, where Ann has
// sent all of `ready`, and prepared for the steps.
fn with_two_folders(how: Swap, flags: [Text], scene: fn()) {
  with_machine(autostart: false, () => {
    start_on("other")
    bos.upload("bo")
    expect bos.finish("bo") == "RECEIPT 1"
    send_sigterm()
    if how is :link {
      main_host().run_function(() => {
        io.rename("data", "old")
        file_details.make_symlink("old", "data")
      })
    }

    start_on("data", flags)
    ready.upload("ann")
    prepare_steps()
    scene()
  })
}

// Ann then goes on with the steps that she hasn't got past.
fn expect_nothing_lost(first_folder: Str, steps_left: [Step]) {
  start_on("data")
  expect bos.fetch("bo") == (bos.contents, "RECEIPT 1")
  start_on(first_folder)
  expect acme.fetch("ann") == (acme.contents, "RECEIPT 1")
  expect_to_work(steps_left)
  expect ready.finish("ann") == "RECEIPT 3"
}

test "a folder that's put in the data folder's place is left as it is" {
  (how, is_finish_first) = (each(Swap.all), each(false, true))
  with_two_folders(how, each([], ["--compact-bytes", "1"]), () => {
    before = files_in("other")
    expect before.size == 2
    (first, other) = swap_folders(how)
    for is_finish in [is_finish_first, not is_finish_first] {
      for _ in 0..3 {
        reply = if is_finish { ready.finish("ann") } else { x.begin("ann") }
        expect reply == "ERR disk"
      }
    }

    send_sigterm()
    expect files_in(other) == before
    expect_nothing_lost(first, Step.all)
  })
}

const flush_time = 200ms

// Swaps the folders in the middle of that flush from now.
fn swap_during_flush(number: Int, how: Swap) -> (Text, Text) {
  set_disk_fault(:slow(flush_time), optional: true)
  wait(flush_time * number + flush_time / 2)
  set_disk_fault(:ok)
  swap_folders(how)
}

test "a folder that's swapped in during any flush of any request is left as it is" {
  (how, step, flush) = (each(Swap.all), each(Step.all), each(0..8))
  with_two_folders(how, ["--compact-bytes", "1"], () => {
    expect_to_work(Step.all[..Int(step)])
    before = files_in("other")
    ((first, other), reply) = tasks.all(() => swap_during_flush(flush, how), () => step.run())
    expect reply == "ERR disk" or (flush > 0 and reply == step.reply)
    for _ in 0..3 {
      if reply == "ERR disk" { expect step.run() == "ERR disk" }
      expect x.begin("ann") == "ERR disk"
    }

    send_sigterm()
    expect files_in(other) == before
    expect_nothing_lost(first, Step.all[Int(step)..])
  })
}

test "a folder that's swapped in during any flush of a start is left as it is, even if empty" {
  (how, flush, is_empty) = (each(Swap.all), each(1..6), each(false, true))
  with_two_folders(how, [], () => {
    send_sigterm()
    main_host().run_function(() => {
      if is_empty {
        for name in ["journal", "pieces"] { io.remove("other/{name}") }
      }

      if each(false, true) {
        for name in ["journal", "pieces"] { io.remove("data/{name}") }
      }
    })

    before = files_in("other")
    set_disk_fault(:slow(flush_time), optional: true)
    server = start_command(command_line())
    (_, other) = swap_during_flush(flush, how)
    if server.wait_for_exit(1s) is some(code) {
      expect code == 1
    } else {
      expect sign_in("ann") == "WELCOME"
      for _ in 0..3 { expect x.begin("ann") == "ERR disk" }
    }

    expect files_in(other) == before
  })
}

test "the server carries on once its own folder is back" {
  with_two_folders(:rename, [], () => {
    _ = swap_folders(:rename)
    for _ in 0..2 {
      expect [x.begin("ann"), ready.finish("ann")] == ["ERR disk", "ERR disk"]
    }

    main_host().run_function(() => {
      io.rename("data", "other")
      io.rename("old", "data")
    })

    expect_to_work(Step.all)
  })
}

test "either file may be a link within the folder, which is refused once it leads elsewhere" {
  with_two_folders(each(Swap.all), [], () => {
    send_sigterm()
    main_host().run_function(() => {
      io.make_folders("data/disk")
      io.rename("data/journal", "data/disk/j")
      io.rename("data/pieces", "data/p")
      file_details.make_symlink("disk/j", "data/journal")
      file_details.make_symlink("disk/../p", "data/pieces")
    })

    start_on("data", ["--compact-bytes", "1"])
    expect_to_work(Step.all)

    // The next piece then goes in this one's room, and otherwise at the end.
    if each(false, true) { expect ready.withdraw("ann", 0) == "MISSING 1 0" }
    main_host().run_function(() => {
      expect io.stat_no_follow("data/journal")?.kind == :link
      io.copy_file("data/p", "data/copy")
      io.remove("data/pieces")
      file_details.make_symlink("copy", "data/pieces")
    })

    expect x.begin("ann") == "MISSING 1 0"
    for _ in 0..2 { expect x.put("ann", 0) == "ERR disk" }
    start_on("data")
    expect draft.fetch("ann") == (draft.contents, "RECEIPT 2")
  })
}
