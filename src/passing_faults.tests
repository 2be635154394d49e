// Once the disk is sound again, the server carries on without a restart.
import io
import server/scenarios { kill, main_host, power_loss, read_file_bytes }
import ./bundle { block_size }
import ./client { Sample, acme, pack_file, restart, sign_in, with_server }
import ./faults { Faults, has_faults_to_come, with_faults }
import ./steps { Step, draft, prepare_steps }

with scenarios

const ready = Sample { ..acme, name: "ready" }

// Bo has sent all of `ready`, and Ann has withdrawn a piece, whose room her next one gets.
fn with_room_taken_back(flags: [Text] = [], scene: fn()) {
  with_server(flags: flags, () => {
    expect sign_in("bo") == "WELCOME"
    ready.upload("bo")
    prepare_steps()
    scene()
  })
}

// Ann's piece is written, and its flush fails. The pack is then cut back, by one write and a
// truncation, which fails too.
fn fail_flush_and_truncation() {
  with_faults(:changes([1, 1]), () => {
    expect draft.put("ann", 0) == "ERR disk"
    expect not has_faults_to_come()
  })
}

test "everyone carries on after a flush and a truncation fail, in room that was taken back" {
  with_room_taken_back(() => {
    fail_flush_and_truncation()
    expect draft.put("ann", 0) == "SAFE 0"
    expect ready.finish("bo") == "RECEIPT 2"

    kill()
    restart()
    expect draft.status("ann") == "MISSING 1 1"
    expect sign_in("bo") == "WELCOME"
    expect ready.fetch("bo") == (ready.contents, "RECEIPT 2")
  })
}

// Each request is sent while the disk fails, for as often as it's refused, and has to work at the
// first try after that.
data Trouble { step: Step, pattern: Pattern }
type Troubles = List<Trouble> where it.size <= 12

// Four faults that are close together.
type Pattern = changes([ShortGap; 4]) | calls([LongGap; 4])
type ShortGap = Int where 0 <= it <= 3
type LongGap = Int where 0 <= it <= 15

fn Trouble.strike(self) {
  planned: Faults = match @pattern {
    :changes(gaps) => :changes(gaps.map(gap => Int(gap)))
    :calls(gaps) => :calls(gaps.map(gap => Int(gap)))
  }

  with_faults(planned, () => {
    for _ in 0..4 {
      if @step.run() != "ERR disk" { break }
    }
  })
}

fn expect_to_carry_on(troubles: [Trouble]) {
  with_room_taken_back(flags: ["--compact-bytes", "1"], () => {
    for step in Step.all {
      for trouble in troubles {
        if trouble.step == step { trouble.strike() }
      }

      expect step.run() == step.reply
    }

    expect sign_in("bo") == "WELCOME"  // He may have been silent for too long.
    expect ready.finish("bo") == "RECEIPT 3"
    power_loss()
    restart()
    expect sign_in("bo") == "WELCOME"
    expect draft.fetch("ann") == (draft.contents, "RECEIPT 2")
    expect ready.fetch("bo") == (ready.contents, "RECEIPT 3")
  })
}

test "any request works once the disk is sound, whatever has failed" (troubles: Troubles) {
  expect_to_carry_on(troubles)
}

test "any request works once the disk is sound, after four failed writes close together" {
  pattern = Pattern.changes([each(0..4), each(0..4), each(0..4), each(0..4)])
  expect_to_carry_on([Trouble { step: each(Step.all), pattern }])
}

test "a PUT and a FINISH work again after a failed flush and any two failed calls" {
  with_room_taken_back(() => {
    fail_flush_and_truncation()
    Trouble { step: :reuse, pattern: :calls([each(0..16), each(0..16), 15, 15]) }.strike()
    expect [draft.put("ann", 0), ready.finish("bo")] == ["SAFE 0", "RECEIPT 2"]
  })
}

type Meddling = replace | cut | add

test "a pack that something else has replaced, cut or added to is refused, and left alone" {
  with_room_taken_back(() => {
    if each(false, true) { fail_flush_and_truncation() }
    meddling = each(Meddling.all)
    main_host().run_function(() => match meddling {
      :replace => io.save(pack_file, io.read(pack_file))
      :cut => io.open_to_write(pack_file).resize(5 * block_size)  // This cuts off the free room.
      :add => io.open_to_write(pack_file).add(List.filled(block_size, u8('x')))
    })

    before = read_file_bytes(pack_file)
    for _ in 0..3 {
      expect [draft.put("ann", 0), ready.finish("bo")] == ["ERR disk", "ERR disk"]
    }

    expect read_file_bytes(pack_file) == before
  })
}
