// FILL, which gives a correction the pieces that haven't changed since an earlier filing.
import server/listener
import ../bundle { Name, Plan, UploadId }
import ../flusher
import ../ledger { Books, Filing, Pieces }
import ../memory_budget
import ../pack { Reader }
import ../protocol { Refusal, Reply }
import ../reading
import ../saves { Backlog, Saves }
import ../taking_back
import ./viewing { is_status_of, status }

// Gives an upload the pieces that it lacks from `source`, which is a filing of the same accountant.
pub fn fill(
  edit connection: listener.Connection,
  reader: Reader,
  backlog: Backlog,
  id: UploadId,
  source: Name,
) -> Reply {
  claim if succeeds { is_status_of(id, result) }

  // It only fills this upload, from the filing of that name, and only if their pieces line up.
  claim never uses flusher.save except [fill_from]
  claim before fill_from(_, _, filled, plan, filing) {
    filled == id
      and last Books.plan(id) returned some(begun)
      and begun == plan
      and last Books.filing(UploadId { ..id, name: source }) returned some(held)
      and held == filing
      and filing.plan.piece_size == plan.piece_size
  }

  claim if succeeds {
    taking_back.settle_pending(id) returned _ and fill_from returned _
  }

  // It's noted during its turn, so a WITHDRAW or a DROP that waits for that turn is overtaken.
  claim if succeeds { Saves.note(backlog, id, :borrowed) called }

  source_id = UploadId { ..id, name: source }
  taking_back.hold_off(id, () => {
    if Books.plan(source_id) is none { fail Refusal.unknown }
    plan = Books.plan(id) else fail Refusal.unknown
    if Books.filing(id) is not none { fail Refusal.filed }
    filing = Books.filing(source_id) else fail Refusal.conflict
    if filing.plan.piece_size != plan.piece_size { fail Refusal.conflict }
    fill_from(edit connection, reader, id, plan, filing)
    Saves.note(backlog, id, :borrowed)
    status(id)
  })
}

spec fn fits(number: Size, plan: Plan, source: Plan) -> Bool {
  source.size_of_piece(number) == plan.size_of_piece(number)
}

fn fill_from(
  edit connection: listener.Connection,
  reader: Reader,
  id: UploadId,
  plan: Plan,
  filing: Filing,
) {
  // It saves exactly the missing pieces that fit. Each is the filing's piece of the same number,
  // and has read back intact.
  claim before reading.read_index(_, read) { read == filing }
  claim before flusher.save(write) {
    write is :fill(to, pieces)
      and to == id
      and last Books.missing(id) returned some(missing)
      and (every number: Size {
        pieces.has(number) == (missing.has(number) and fits(number, plan, filing.plan))
      })
      and last reading.read_index returned index
      and every number, extent in pieces {
        index.pieces.get(number) == extent and reading.read_filed(_, _, extent) returned _
      }
  }

  // It only succeeds once they're safe, or if there are none.
  claim if succeeds {
    flusher.save returned :saved(_)
      or (last Books.missing(id) returned some(missing)
        and every number in missing { not fits(number, plan, filing.plan) })
  }

  numbers = numbers_to_fill(Books.missing(id) else fail Refusal.filed, plan, filing.plan)
  if numbers.is_empty() { return }

  // Other callers may fill the books while this one waits.
  memory_budget.refuse_if_full()
  connection.reserve_memory(memory_budget.to_fill(filing.plan, numbers.size))
  memory_budget.refuse_if_full()

  index = reading.read_index(reader, filing)
  var pieces: Pieces = Map()
  for done, number in numbers {
    invariant every other: Size { pieces.has(other) == numbers[..done].has(other) }
    invariant every other, extent in pieces {
      index.pieces.get(other) == extent and reading.read_filed(_, _, extent) returned _
    }

    // A spoiled piece mustn't be listed as held, or the accountant wouldn't know to send it.
    _ = reading.read_filed(reader, filing, index.pieces[number])
    pieces[number] = index.pieces[number]
  }

  flusher.save_or_refuse(:fill(id, pieces))
}

fn numbers_to_fill(take missing: List<Size>, plan: Plan, source: Plan) -> List<Size> {
  missing.retain(number => source.size_of_piece(number) == plan.size_of_piece(number))
  missing
}
