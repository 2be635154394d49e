// With so few values, generated changes often clash.
type Few = Int where 0 <= it <= 2
type Step = begin(Few, Few) | store(Few, Few, Few) | lose(Few, Few, Few) | file(Few, Few)

fn id_of(n: Few) -> UploadId { UploadId { accountant: "ann", name: "upload-{n}" } }
fn plan_of(n: Few) -> Plan { Plan { size: 3, piece_size: 1, digest: [u8(n); 32] } }
fn extent_of(n: Few) -> Extent { Extent { at: n, size: 1, digest: [0; 32] } }

fn change_of(step: Step) -> Change {
  match step {
    :begin(id, plan) => :begun(id_of(id), plan_of(plan))
    :store(id, number, extent) => :stored(id_of(id), number, extent_of(extent))
    :lose(id, number, extent) => :lost(id_of(id), Map.of_pairs([(Size(number), extent_of(extent))]))
    :file(id, index) => :filed(id_of(id), plan_of(0), extent_of(index))
  }
}

test "a summary rebuilds the same ledger" (steps: List<Step>) {
  var ledger = Ledger.new(), rebuilt = Ledger.new()
  ledger.apply_all(steps.map(step => change_of(step)))
  var position = 0
  while ledger.id_at(position) is some(id) {
    rebuilt.apply_all(ledger.summary(id))
    position += 1
  }

  expect rebuilt == ledger
}

test "a late report of damage spares the piece that has been sent again" {
  var ledger = Ledger.new()
  steps: List<Step> = [
    :begin(0, 0),
    :store(0, 0, 1),
    :lose(0, 0, 1),
    :store(0, 0, 2),
    :lose(0, 0, 1),
  ]
  ledger.apply_all(steps.map(step => change_of(step)))
  expect ledger.piece(id_of(0), 0) == extent_of(2)
}

test "a piece is only stored in an upload that it fits, and each is answered at its own turn" {
  var ledger = Ledger.new()
  id = id_of(0)
  answers = ledger.apply_batch([
    :stored(id, 0, extent_of(0)),
    :begun(id, plan_of(0)),
    :stored(id, 0, Extent { ..extent_of(0), size: 2 }),
    :stored(id, 3, extent_of(0)),
    :stored(id, 0, extent_of(0)),
    :stored(id, 0, Extent { ..extent_of(1), digest: [1; 32] }),
    :filed(id, plan_of(0), extent_of(2)),
    :stored(id, 0, extent_of(0)),
  ])
  expect answers.filter_map(answer => answer) == [
    :refused(:unknown),
    :refused(:bad_piece),
    :refused(:bad_piece),
    :safe(0),
    :refused(:conflict),
    :refused(:filed),
  ]
}
