// The data folder is moved aside while the server runs, and another is put in its place.
import file_details
import io
import server/scenarios { kill, main_host, send_sigterm, start }
import ./client { Sample, sign_in, with_machine }

with scenarios

const acme = Sample { name: "acme", contents: "income-12", piece_size: 6 }
const ready = Sample { ..acme, name: "ready" }
const bos = Sample { name: "bos", contents: "VAT due: 700", piece_size: 5 }
const x = Sample { name: "x", contents: "a", piece_size: 1 }

type Swap = rename | link

fn start_on(folder: Str, flags: [Text] = []) {
  start(["--listen", "127.0.0.1:8090", "--data", folder] + flags)
  for who in ["ann", "bo"] { expect sign_in(who) == "WELCOME" }
}

// The name and the bytes of each file in the folder.
fn files_in(folder: Str) -> List<(Text, List<u8>)> {
  files = main_host().edit_disk(disk => {
    disk.files.filter_map((path, bytes) => (copy (try path.strip_prefix("{folder}/")), bytes))
  })

  files.sorted()
}

// Returns where the first folder is now, and where the other is.
fn swap_folders(how: Swap) -> (Text, Text) {
  main_host().run_function(() => if how is :link {
    file_details.make_symlink("other", "new-link")
    io.rename("new-link", "data")
  } else {
    io.rename("data", "old")
    io.rename("other", "data")
  })

  ("old", if how is :link { "other" } else { "data" })
}

// Bo has a filing in `other`. The scene begins with the server running on `data`, where Ann has
// filed `acme` and sent all of `ready`.
fn with_two_folders(how: Swap, flags: [Text], scene: fn()) {
  with_machine(autostart: false, () => {
    start_on("other")
    bos.upload("bo")
    expect bos.finish("bo") == "RECEIPT 1"
    send_sigterm()
    if how is :link {
      main_host().run_function(() => {
        io.make_folders("old")
        file_details.make_symlink("old", "data")
      })
    }

    start_on("data", flags)
    acme.upload("ann")
    expect acme.finish("ann") == "RECEIPT 1"
    ready.upload("ann")
    scene()
  })
}

fn expect_nothing_lost(first_folder: Str) {
  start_on("data")
  expect bos.fetch("bo") == (bos.contents, "RECEIPT 1")
  start_on(first_folder)
  expect acme.fetch("ann") == (acme.contents, "RECEIPT 1")
  expect ready.finish("ann") == "RECEIPT 2"
}

test "a folder that's put in the data folder's place is left as it is" {
  (how, is_finish_first) = (each(Swap.all), each(false, true))
  with_two_folders(how, each([], ["--compact-bytes", "1"]), () => {
    before = files_in("other")
    expect before.size == 2
    (first, other) = swap_folders(how)
    for is_finish in [is_finish_first, not is_finish_first] {
      for _ in 0..3 {
        reply = if is_finish { ready.finish("ann") } else { x.begin("ann") }
        expect reply == "ERR disk"
      }
    }

    send_sigterm()
    expect files_in(other) == before
    expect_nothing_lost(first)
  })
}
