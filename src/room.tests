const block_count = 12

type Block = Int where 0 <= it <= block_count
data Step { is_added: Bool, start: Block, end: Block }

fn Room.stretches(self) -> List<Stretch> {
  var stretches = List<Stretch>()
  while @first_from((stretches.last()?.end else 0) + 1) is some(next) { stretches.push(next) }

  stretches
}

fn runs_in(is_free: [Bool]) -> List<Stretch> {
  var runs = List<Stretch>()
  for block in 0..is_free.size {
    if not is_free[block] { continue }
    if block == 0 or not is_free[block - 1] { runs.push(Stretch { start: block, end: block }) }
    runs[runs.size - 1].end += 1
  }

  runs
}

test "the list of free room agrees with a flag for each block" (steps: List<Step>) {
  var room = Room.new(), is_free = List.filled(block_count, false)
  for Step { is_added, start, end } in steps {
    if is_added { room.add(Stretch { start, end }) } else { room.remove(Stretch { start, end }) }
    for block in start..end { is_free[block] = is_added }

    runs = runs_in(is_free)
    expect room.stretches() == runs
    for count in 1..=block_count {
      best = runs.filter(run => run.end - run.start >= count).min_by(run => run.end - run.start)
      expect room.find(count)
        == best.map(run => Stretch { start: run.start, end: run.start + count })
    }
  }
}

test "bytes have the whole of each block that they touch" {
  (size, end) = each((1, 3), (block_size, 3), (block_size + 1, 4))
  expect blocks_of(Extent { at: 2 * block_size, size, digest: [0; 32] })
    == Stretch { start: 2, end }
}
