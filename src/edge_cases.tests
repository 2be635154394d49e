// Odd requests, settings and folders, and just what the server does with each.
import file_details
import io
import server/scenarios { kill, main_host, read_file_bytes, run_command, send_sigterm, write_bytes }
import ./client { Sample, acme, ask, command_line, hex_digest, restart, with_machine, with_server }
import ./main

with scenarios

test "a PUT is checked for its name, its size, its digest and a filing, in that order" {
  with_server(() => {
    acme.upload("ann")
    expect acme.finish("ann") == "RECEIPT 1"
    wrong = hex_digest("x")
    expect ask("ann", "PUT nope 0 3 {wrong}", "inc") == "ERR unknown"
    expect ask("ann", "PUT acme 0 3 {wrong}", "inc") == "ERR bad_piece"
    expect ask("ann", "PUT acme 0 6 {wrong}", "income") == "ERR bad_digest"
    expect acme.put_bytes("ann", 0, "incone") == "ERR filed"
    expect acme.status("ann") == "RECEIPT 1"
  })
}

test "an upload's name is never a file's, and its case matters" {
  names: List<Text> = ["acme", "Acme", "..", "journal"]
  samples = names.map(name => Sample { ..acme, name })
  with_server(() => {
    for i, sample in samples {
      sample.upload("ann")
      expect sample.finish("ann") == "RECEIPT {i + 1}"
    }

    expect ask("ann", "STATUS ACME") == "ERR unknown"
    main_host().run_function(() => {
      expect io.list_names("data").sorted() == ["journal", "pieces"]
    })

    kill()
    restart()
    for i, sample in samples {
      expect sample.fetch("ann") == ("income-12", "RECEIPT {i + 1}")
    }
  })
}

test "a request may have more spaces, leading zeros, a digest in capitals and a CR" {
  with_server(() => {
    expect ask("ann", "BEGIN  x  009  06  {hex_digest("income-12")}\r") == "MISSING 2 0-1"
    expect ask("ann", "PUT x 01 3 {hex_digest("-12").upper_ascii()}", "-12") == "SAFE 1"
    expect ask("ann", "STATUS x".pad_end(512)) == "MISSING 1 0"
  })
}

test "a line of 513 bytes, one in small letters, an empty one or a second HELLO is a bad request" {
  line = each("STATUS x".pad_end(513), "status x", "", "HELLO secret-token-of-ann")
  with_server(() => {
    expect Sample { ..acme, name: "x" }.begin("ann") == "MISSING 2 0-1"
    reply = write_bytes("ann", "{line}\n", 1s)
    expect reply.bytes() == "ERR bad_request\n" and reply.is_closed()
  })
}

// A simulated machine already has a folder called `data`, so these ask for another.
test "a start with a bad setting exits with 2, and makes no data folder" {
  flag = each("--flush-after 2001ms", "--flush-bytes 0", "--compact-bytes 0")
  with_machine(autostart: false, () => {
    expect run_command("{command_line("new")} {flag}").exit_code == 2
    expect not main_host().edit_disk(disk => disk.is_folder("new"))
  })
}

test "a start without TOKENS exits with 2, and makes no data folder" {
  scenarios.run(main.main, autostart: false, () => {
    expect run_command(command_line("new")).exit_code == 2
    expect not main_host().edit_disk(disk => disk.is_folder("new"))
  })
}

test "a start exits with 1 and changes nothing if either file is a link out of the folder" {
  (name, other) = each(("pieces", "journal"), ("journal", "pieces"))
  with_server(() => {
    acme.upload("ann")
    expect acme.finish("ann") == "RECEIPT 1"
    send_sigterm()
    before = (read_file_bytes("data/{name}"), read_file_bytes("data/{other}"))
    main_host().run_function(() => {
      io.rename("data/{name}", "./{name}")
      if name == "pieces" {
        file_details.make_symlink("../pieces", "data/pieces")
      } else {
        file_details.make_symlink("../journal", "data/journal")
      }
    })

    expect run_command(command_line()).exit_code == 1
    expect (read_file_bytes(name), read_file_bytes("data/{other}")) == before

    main_host().run_function(() => io.rename("./{name}", "data/{name}"))
    restart()
    expect acme.fetch("ann") == ("income-12", "RECEIPT 1")
  })
}
