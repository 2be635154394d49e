// Once the disk is sound again, the server carries on without a restart.
import io
import server/scenarios { kill, main_host, power_loss, read_file_bytes }
import ./bundle { block_size }
import ./client { Sample, acme, fix, pack_file, restart, sign_in, with_server }
import ./faults { Faults, has_faults_to_come, with_faults }

with scenarios

const ready = Sample { ..acme, name: "ready" }

// Bo has sent all of `ready`, and Ann has withdrawn a piece, whose room her next one gets.
fn with_room_taken_back(flags: [Text] = [], scene: fn()) {
  with_server(flags: flags, () => {
    expect sign_in("bo") == "WELCOME"
    ready.upload("bo")
    expect acme.begin("ann") == "MISSING 2 0-1"
    expect acme.put_bytes("ann", 0, "incone") == "SAFE 0"
    expect acme.withdraw_bytes("ann", 0, "incone") == "MISSING 2 0-1"
    scene()
  })
}

// Ann's piece is written, and its flush fails. The pack is then cut back, by one write and a
// truncation, which fails too.
fn fail_flush_and_truncation() {
  with_faults(:changes([1, 1]), () => {
    expect acme.put("ann", 0) == "ERR disk"
    expect not has_faults_to_come()
  })
}

test "everyone carries on after a flush and a truncation fail, in room that was taken back" {
  with_room_taken_back(() => {
    fail_flush_and_truncation()
    expect acme.put("ann", 0) == "SAFE 0"
    expect ready.finish("bo") == "RECEIPT 1"

    kill()
    restart()
    expect acme.status("ann") == "MISSING 1 1"
    expect sign_in("bo") == "WELCOME"
    expect ready.fetch("bo") == (ready.contents, "RECEIPT 1")
  })
}

// Each request is sent while the disk fails, for as often as it's refused, and has to work at the
// first try after that. Both sorts of room are used, and every kind of write is made.
data Trouble { step: Step, pattern: Pattern }
type Troubles = List<Trouble> where it.size <= 12

// Four faults that are close together.
type Pattern = changes([ShortGap; 4]) | calls([LongGap; 4])
type ShortGap = Int where 0 <= it <= 3
type LongGap = Int where 0 <= it <= 15

table Step | reply: Str {
  reuse    | "SAFE 0"
  append   | "SAFE 1"
  withdraw | "MISSING 1 1"
  resend   | "SAFE 1"
  finish   | "RECEIPT 1"
  begin    | "MISSING 2 0-1"
  fill     | "MISSING 0"
  drop     | "DROPPED"
}

fn Step.run(self) -> Text {
  match self {
    :reuse => acme.put("ann", 0)
    :append | :resend => acme.put("ann", 1)
    :withdraw => acme.withdraw("ann", 1)
    :finish => acme.finish("ann")
    :begin => fix.begin("ann")
    :fill => fix.fill("ann", acme)
    :drop => fix.drop("ann")
  }
}

fn Trouble.strike(self) {
  planned: Faults = match @pattern {
    :changes(gaps) => :changes(gaps.map(gap => Int(gap)))
    :calls(gaps) => :calls(gaps.map(gap => Int(gap)))
  }

  with_faults(planned, () => {
    for _ in 0..4 {
      if @step.run() != "ERR disk" { break }
    }
  })
}

fn expect_to_carry_on(troubles: [Trouble]) {
  with_room_taken_back(flags: ["--compact-bytes", "1"], () => {
    for step in Step.all {
      for trouble in troubles {
        if trouble.step == step { trouble.strike() }
      }

      expect step.run() == step.reply
    }

    expect sign_in("bo") == "WELCOME"  // He may have been silent for too long.
    expect ready.finish("bo") == "RECEIPT 2"
    power_loss()
    restart()
    expect sign_in("bo") == "WELCOME"
    expect acme.fetch("ann") == (acme.contents, "RECEIPT 1")
    expect ready.fetch("bo") == (ready.contents, "RECEIPT 2")
  })
}

test "any request works once the disk is sound, whatever has failed" (troubles: Troubles) {
  expect_to_carry_on(troubles)
}

test "it does so after any four failed writes that are close together" {
  pattern = Pattern.changes([each(0..4), each(0..4), each(0..4), each(0..4)])
  expect_to_carry_on([Trouble { step: each(Step.all), pattern }])
}

test "it does so after a failed flush and any two failed calls" {
  with_room_taken_back(() => {
    fail_flush_and_truncation()
    Trouble { step: :reuse, pattern: :calls([each(0..16), each(0..16), 15, 15]) }.strike()
    expect [acme.put("ann", 0), ready.finish("bo")] == ["SAFE 0", "RECEIPT 1"]
  })
}

type Meddling = replace | cut | add

test "a pack that something else has replaced, cut or added to is refused, and left alone" {
  with_room_taken_back(() => {
    if each(false, true) { fail_flush_and_truncation() }
    meddling = each(Meddling.all)
    main_host().run_function(() => match meddling {
      :replace => io.save(pack_file, io.read(pack_file))
      :cut => io.open_to_write(pack_file).resize(2 * block_size)
      :add => io.open_to_write(pack_file).add(List.filled(block_size, u8('x')))
    })

    before = read_file_bytes(pack_file)
    for _ in 0..3 {
      expect [acme.put("ann", 0), ready.finish("bo")] == ["ERR disk", "ERR disk"]
    }

    expect read_file_bytes(pack_file) == before
  })
}
