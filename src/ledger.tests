import ./bundle { block_size }

// With so few values, generated changes often clash.
type Few = Int where 0 <= it <= 2

type Step =
  | begin(Few, Few)
  | store(Few, Few, Few)
  | fill(Few, Few, Few)
  | lose(Few, Few, Few)
  | file(Few, Few)
  | withdraw(Few, Few)
  | drop(Few, Few)
  | cut(Few)

fn id_of(n: Few) -> UploadId { UploadId { accountant: "ann", name: "upload-{n}" } }
fn plan_of(n: Few) -> Plan { Plan { size: 3, piece_size: 1, digest: [u8(n); 32] } }
fn extent_of(n: Few) -> Extent { Extent { at: n * block_size, size: 1, digest: [0; 32] } }

fn one_piece(number: Few, extent: Few) -> Pieces {
  Map.of_pairs([(Size(number), extent_of(extent))])
}

fn change_of(step: Step) -> Change {
  match step {
    :begin(id, plan) => :begun(id_of(id), plan_of(plan))
    :store(id, number, extent) => :stored(id_of(id), number, extent_of(extent))
    :fill(id, number, extent) => :filled(id_of(id), one_piece(number, extent))
    :lose(id, number, extent) => :lost(id_of(id), one_piece(number, extent))
    :file(id, index) => :filed(id_of(id), plan_of(0), extent_of(index))
    :withdraw(id, number) => :withdrawn(id_of(id), number, extent_of(0).digest)
    :drop(id, plan) => :dropped(id_of(id), plan_of(plan).digest)
    :cut(block) => :cut_off(block)
  }
}

test "a summary rebuilds the same ledger" (steps: List<Step>) {
  var ledger = Ledger.new(), rebuilt = Ledger.new()
  ledger.apply_all(steps.map(step => change_of(step)))
  var position = 0
  while ledger.id_at(position) is some(id) {
    rebuilt.apply_all(ledger.summary(id))
    position += 1
  }

  for stretch in ledger.stretches() { rebuilt.apply_all([:freed(stretch)]) }

  expect (rebuilt.uploads, rebuilt.filings) == (ledger.uploads, ledger.filings)
  expect rebuilt.stretches() == ledger.stretches()
}

fn Ledger.stretches(self) -> List<Stretch> {
  var stretches = List<Stretch>()
  while @room_from(stretches.last()?.end else 0) is some(next) { stretches.push(next) }

  stretches
}

fn room_after(steps: [Step]) -> List<(Int, Int)> {
  var ledger = Ledger.new()
  ledger.apply_all(
    [Step.begin(0, 0), :store(0, 0, 0), :store(0, 1, 1)].map(step => change_of(step))
  )
  ledger.apply_all(steps.map(step => change_of(step)))
  ledger.stretches().map(stretch => (Int(stretch.start), Int(stretch.end)))
}

// The upload starts with two pieces, in blocks 0 and 1.
test room_after {
  [:withdraw(0, 1)]                            => [(1, 2)]
  [:withdraw(0, 1), :withdraw(0, 0)]           => [(0, 2)]
  [:drop(0, 0)]                                => [(0, 2)]
  [:drop(0, 1)]                                => []
  [:drop(0, 0), :begin(1, 0), :store(1, 0, 0)] => [(1, 2)]
  [:drop(0, 0), :cut(1)]                       => [(0, 1)]
  [:store(0, 0, 2)]                            => [(2, 3)]
  [:store(0, 0, 0)]                            => []
  [:lose(0, 0, 0), :drop(0, 0)]                => [(1, 2)]
  [:file(0, 2), :withdraw(0, 0), :drop(0, 0)]  => []
}

// A filing has block 2.
test "a piece that was filled in frees no room, and one that's sent in its place does" {
  expect room_after([:fill(0, 2, 2), :withdraw(0, 2)]) == []
  expect room_after([:fill(0, 2, 2), :drop(0, 0)]) == [(0, 2)]
  expect room_after([:fill(0, 1, 2), :withdraw(0, 1)]) == [(1, 2)]
  expect room_after([:fill(1, 0, 2)]) == []

  gone = each(Step.withdraw(0, 2), :lose(0, 2, 2))
  expect room_after([:withdraw(0, 0), :fill(0, 2, 2), gone, :store(0, 2, 0), :withdraw(0, 2)])
    == [(0, 1)]
}

test "only the missing pieces that fit are filled in" {
  var ledger = Ledger.new()
  id = id_of(0)
  offered: Pieces = Map.of(
    [0, 1, 2, 3],
    number => (Size(number), Extent { ..extent_of(2), size: if number == 2 { 2 } else { 1 } }),
  )
  ledger.apply_all([:begun(id, plan_of(0)), :stored(id, 0, extent_of(0)), :filled(id, offered)])
  expect ledger.pieces(id) == Map.of_pairs([(Size(0), extent_of(0)), (Size(1), extent_of(2))])
}

test "a late report of damage spares the piece that has been sent again" {
  var ledger = Ledger.new()
  steps: List<Step> = [
    :begin(0, 0),
    :store(0, 0, 1),
    :lose(0, 0, 1),
    :store(0, 0, 2),
    :lose(0, 0, 1),
  ]
  ledger.apply_all(steps.map(step => change_of(step)))
  expect ledger.piece(id_of(0), 0) == extent_of(2)
}

test "a piece is only stored in an upload that it fits, and each is answered at its own turn" {
  var ledger = Ledger.new()
  id = id_of(0)
  answers = ledger.apply_batch([
    :stored(id, 0, extent_of(0)),
    :begun(id, plan_of(0)),
    :stored(id, 0, Extent { ..extent_of(0), size: 2 }),
    :stored(id, 3, extent_of(0)),
    :stored(id, 0, extent_of(0)),
    :stored(id, 0, Extent { ..extent_of(1), digest: [1; 32] }),
    :filed(id, plan_of(0), extent_of(2)),
    :stored(id, 0, extent_of(0)),
  ])
  expect answers.filter_map(answer => answer) == [
    :refused(:unknown),
    :refused(:bad_piece),
    :refused(:bad_piece),
    :safe(0),
    :refused(:conflict),
    :refused(:filed),
  ]
}
