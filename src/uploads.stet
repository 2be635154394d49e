// Carries out each request. A reply only says what's in the books, and never what a write was meant
// to put there, since another caller's may have come first.
import bytes
import server/listener
import ./bundle { Digest, HeldPiece, Name, Plan, UploadId }
import ./flusher
import ./ledger { Books, Filing, Pieces }
import ./memory_budget
import ./mismatches { Mismatches }
import ./pack { Blob, Reader }
import ./protocol { Refusal, Reply }
import ./reading
import ./saves { Backlog, Saves }
import ./taking_back

// The reply has the receipt or the missing list that the books last gave for this upload.
pub spec fn is_status_of(id: UploadId, reply: Reply) -> Bool {
  match reply {
    :receipt(number) => last Books.filing(id) returned some(filing) and filing.receipt == number
    :missing(numbers) => last Books.missing(id) returned some(listed) and listed == numbers
    else => false
  }
}

// Starts an upload, or resumes it if it has already begun with the same plan.
pub fn begin(backlog: Backlog, id: UploadId, plan: Plan) -> Reply fails Refusal {
  claim if succeeds { is_status_of(id, result) }

  // The status is never that of another bundle with the same name.
  claim if succeeds { last Books.plan(id) returned some(held) and held == plan }

  claim before flusher.save(write) { write is :begin(of, saved) and of == id and saved == plan }

  // It's noted before each write and before its reply, so no waiting DROP can slip in after either.
  claim before flusher.save(_) { Saves.note(backlog, id, :upload) called }
  claim if succeeds { Saves.note(backlog, id, :upload) called }

  // An upload that may be about to go is begun again, behind whatever would take it back.
  var begun = Books.plan(id)
  var must_save = begun is none or (begun == plan and taking_back.is_in_line(id))
  while must_save {
    if begun is none { memory_budget.refuse_if_full() }
    Saves.note(backlog, id, :upload)
    flusher.save_or_refuse(:begin(id, plan))

    // A DROP in the same batch may undo it, and then this one counts as the later of the two.
    begun = Books.plan(id)
    must_save = begun is none
  }

  if begun != plan { fail Refusal.conflict }
  Saves.note(backlog, id, :upload)
  status(id)
}

pub fn status(id: UploadId) -> Reply fails Refusal {
  claim if succeeds { is_status_of(id, result) }

  // It's only refused if the books have neither.
  claim fails == (Books.filing(id) returned none and Books.missing(id) returned none)

  if Books.filing(id) is some(filing) { return :receipt(filing.receipt) }
  :missing(Books.missing(id) else fail Refusal.unknown)
}

// Sends an upload's plan and the pieces that it holds, and returns its status.
pub fn show(edit connection: listener.Connection, id: UploadId) -> Reply {
  claim if succeeds { is_status_of(id, result) and send_listing.calls.size == 1 }
  claim before send_listing(_, plan, held) {
    last Books.plan(id) returned some(begun)
      and begun == plan
      and last Books.held(id) returned listed
      and listed == held
  }

  // While this waits for memory, the name may come to stand for a bundle with more pieces.
  var reserved = 0
  while Books.plan(id) is some(plan) and memory_budget.to_show(plan) > reserved {
    reserved = memory_budget.to_show(plan)
    connection.reserve_memory(reserved)
  }

  (plan, held, reply) = snapshot(id)
  send_listing(edit connection, plan, held)
  reply
}

// The books never wait, and this uses nothing else, so all three describe one moment.
fn snapshot(id: UploadId) -> (Plan, List<HeldPiece>, Reply) fails Refusal uses Books {
  (Books.plan(id) else fail Refusal.unknown, Books.held(id), status(id))
}

pub fn send_listing(edit connection: listener.Connection, plan: Plan, held: [HeldPiece]) {
  claim before listener.Connection.send(_, sent) { sent == protocol.listing(plan, held) }

  connection.send(protocol.listing(plan, held))
}

pub spec fn is_answer_to_put(id: UploadId, number: Size, digest: Digest, reply: Reply) -> Bool {
  (last Books.answer_put(id, number, _, digest) returned some(answer) and answer == reply)
    or (last flusher.save(write) returned :saved(some(answer))
      and answer == reply
      and write is :piece(to, stored, blob)
      and (to, stored, blob.digest) == (id, number, digest))
}

// Stores a piece, unless it's already held. `digest` is the one that the client sent with it.
pub fn put(backlog: Backlog, id: UploadId, number: Size, digest: Digest, take blob: Blob) -> Reply
    fails Refusal {
  // The reply is the books' answer about that piece, with the digest of the bytes that were sent.
  claim if succeeds {
    digest == old blob.digest and is_answer_to_put(id, number, digest, result)
  }

  // What's stored is the bytes that were sent, as that piece, and only if it has the planned size.
  claim before flusher.save(write) {
    write is :piece(to, stored, written)
      and to == id
      and stored == number
      and written.bytes == blob.bytes
      and last Books.plan(id) returned some(plan)
      and plan.size_of_piece(number) == written.bytes.size
  }

  // A piece that's held takes no more memory, so full books never refuse it.
  claim before memory_budget.can_keep_more() { last Books.answer_put returned none }

  // It's noted before its write and before SAFE, so no waiting request can take the piece back.
  claim before flusher.save(_) { Saves.note(backlog, id, :piece(number)) called }
  claim if succeeds and result is :safe(_) { Saves.note(backlog, id, :piece(number)) called }

  plan = Books.plan(id) else fail Refusal.unknown
  if plan.size_of_piece(number) != blob.bytes.size { fail Refusal.bad_piece }
  if blob.digest != digest { fail Refusal.bad_digest }

  // A piece that may be about to go is saved again, which settles that.
  answer = Books.answer_put(id, number, blob.bytes.size, digest)
  reply = match answer {
    some(known) if known is :refused(_) or not taking_back.is_pending(id) => known
    else => {
      if answer is none { memory_budget.refuse_if_full() }
      Saves.note(backlog, id, :piece(number))
      flusher.save_for_answer(:piece(id, number, blob))
    }
  }

  if reply is :safe(_) { Saves.note(backlog, id, :piece(number)) }
  reply
}

pub spec fn is_answer_to_withdraw(
  id: UploadId,
  number: Size,
  digest: Digest,
  reply: Reply,
) -> Bool {
  (last Books.answer_withdraw(id, number, digest) returned some(answer) and answer == reply)
    or (last flusher.save(write) returned :saved(some(answer))
      and answer == reply
      and write is :withdrawal(of, withdrawn, held)
      and (of, withdrawn, held) == (id, number, digest))
}

// Takes back a piece, if it's held with that digest.
pub fn withdraw(
  edit connection: listener.Connection,
  backlog: Backlog,
  id: UploadId,
  number: Size,
  digest: Digest,
) -> Reply {
  claim if succeeds { is_answer_to_withdraw(id, number, digest, result) }
  claim before flusher.save(write) {
    write is :withdrawal(of, withdrawn, held) and (of, withdrawn, held) == (id, number, digest)
  }

  // It takes nothing back if another connection has sent or filled in that piece meanwhile.
  claim before flusher.save(_) {
    last Saves.is_overtaken(backlog, id, :piece(number)) returned false
      and (last Books.is_borrowed(id, number) returned false
        or last Saves.is_overtaken(backlog, id, :borrowed) returned false)
  }

  claim never uses memory_budget.can_keep_more

  taking_back.take_back(edit connection, backlog, id, :piece(number, digest))
}

pub spec fn is_answer_to_drop(id: UploadId, digest: Digest, reply: Reply) -> Bool {
  (last Books.answer_drop(id, digest) returned some(answer) and answer == reply)
    or (last flusher.save(write) returned :saved(some(answer))
      and answer == reply
      and write is :drop(of, promised)
      and (of, promised) == (id, digest))
}

// Gives up an unfinished upload, if it began with that digest.
pub fn drop(
  edit connection: listener.Connection,
  backlog: Backlog,
  id: UploadId,
  digest: Digest,
) -> Reply {
  claim if succeeds { is_answer_to_drop(id, digest, result) }
  claim before flusher.save(write) {
    write is :drop(of, promised) and (of, promised) == (id, digest)
  }

  // It takes nothing back if another connection has saved any of the upload meanwhile.
  claim before flusher.save(_) { last Saves.is_overtaken(backlog, id, :upload) returned false }

  claim never uses memory_budget.can_keep_more

  taking_back.take_back(edit connection, backlog, id, :upload(digest))
}

// Files an upload if it's whole, and hasn't been filed yet.
pub fn finish(edit connection: listener.Connection, reader: Reader, id: UploadId) -> Reply {
  claim if succeeds { is_status_of(id, result) }

  // Finishing a filing again writes nothing, and isn't refused.
  claim before flusher.save(_) { Books.filing(id) returned none }
  claim before flusher.settle() { Books.filing(id) returned none }
  claim if fails { Books.filing(id) returned none }

  // Only this upload can be filed, and only with the plan that it began with.
  claim never uses flusher.save except [file_if_whole]
  claim before file_if_whole(_, _, filed, plan) {
    filed == id and last Books.plan(id) returned some(begun) and begun == plan
  }

  if Books.filing(id) is none {
    taking_back.hold_off(id, () => {
      plan = Books.plan(id) else fail Refusal.unknown
      file_if_whole(edit connection, reader, id, plan)
    })
  }

  status(id)
}

fn file_if_whole(edit connection: listener.Connection, reader: Reader, id: UploadId, plan: Plan) {
  // Nothing is filed unless it reads back with the digest that the accountant promised.
  claim before flusher.save(write) {
    if write is :filing(_, promised, _) {
      last reading.read_back returned :intact(found) and found == promised.digest
    }
  }

  // What's read back is this upload's whole index, and that index and its plan are what's filed.
  claim before reading.read_back(_, index) {
    last Books.index(id) returned some(held) and held == index
  }

  claim before flusher.save(write) {
    if write is :filing(filed, promised, blob) {
      filed == id
        and promised == plan
        and last Books.index(id) returned some(index)
        and bytes.spells(blob.bytes, index)
    }
  }

  // All else that it saves is the loss of pieces that didn't read back.
  claim before flusher.save(write) {
    write is :filing(_, _, _)
      or (write is :loss(of, lost)
        and of == id
        and last reading.read_back returned :damaged(found)
        and found == lost)
  }

  // It's only remembered as a mismatch if it read back with another digest.
  claim before Mismatches.add(_, _) {
    last reading.read_back returned :intact(found) and found != plan.digest
  }

  if Books.filing(id) is not none { return }
  connection.reserve_memory(memory_budget.to_read(plan))
  index = Books.index(id) else return
  encoded = Blob(bytes.encode(index))
  if Mismatches.has(id, encoded.digest) { fail Refusal.mismatch }
  match reading.read_back(reader, index) {
    :damaged(pieces) => flusher.save_or_refuse(:loss(id, pieces))
    :intact(digest) if digest == plan.digest => flusher.save_or_refuse(:filing(id, plan, encoded))
    :intact(_) => {
      if memory_budget.can_keep_more() { Mismatches.add(id, encoded.digest) }
      fail Refusal.mismatch
    }
  }
}

// Sends each piece of a filing, in order. An unfinished upload just gets its status.
pub fn fetch(edit connection: listener.Connection, reader: Reader, id: UploadId) -> Reply {
  claim if succeeds { is_status_of(id, result) }

  // It reads this filing's index, and then every piece that's listed there, in order.
  claim before reading.read_index(_, filing) {
    last Books.filing(id) returned some(held) and held == filing
  }

  claim before reading.read_filed(_, _, extent) {
    if last reading.read_index returned index {
      index.pieces.get(reading.read_filed.calls.size - 1) == extent
    }
  }

  claim if succeeds and last reading.read_index returned index {
    reading.read_filed.calls.size == 1 + index.pieces.size
  }

  // Each piece that it reads is sent, once, before the next is read.
  claim before send_piece(_, piece) {
    last reading.read_filed returned read
      and read == piece
      and send_piece.calls.size == reading.read_filed.calls.size - 2
  }

  claim if succeeds and last reading.read_index returned index {
    send_piece.calls.size == index.pieces.size
  }

  filing = Books.filing(id) else return status(id)
  connection.reserve_memory(memory_budget.to_read(filing.plan))
  index = reading.read_index(reader, filing)
  for extent in index.pieces {
    connection.reserve_memory(extent.size)
    send_piece(edit connection, reading.read_filed(reader, filing, extent))
  }

  :receipt(filing.receipt)
}

pub fn send_piece(edit connection: listener.Connection, piece: [u8]) {
  claim if succeeds { listener.Connection.send.calls.size == 2 }
  claim before listener.Connection.send(_, sent) {
    if listener.Connection.send called { sent == piece } else { sent == "PIECE {piece.size}\n" }
  }

  connection.send(protocol.piece_header(piece.size))
  connection.send(piece)
}

// Gives an upload the pieces that it lacks from `source`, which is a filing of the same accountant.
pub fn fill(
  edit connection: listener.Connection,
  reader: Reader,
  backlog: Backlog,
  id: UploadId,
  source: Name,
) -> Reply {
  claim if succeeds { is_status_of(id, result) }

  // It only fills this upload, from the filing of that name, and only if their pieces line up.
  claim never uses flusher.save except [fill_from]
  claim before fill_from(_, _, filled, plan, filing) {
    filled == id
      and last Books.plan(id) returned some(begun)
      and begun == plan
      and last Books.filing(UploadId { ..id, name: source }) returned some(held)
      and held == filing
      and filing.plan.piece_size == plan.piece_size
  }

  claim if succeeds {
    taking_back.settle_pending(id) returned _ and fill_from returned _
  }

  // It's noted during its turn, so a WITHDRAW or a DROP that waits for that turn is overtaken.
  claim if succeeds { Saves.note(backlog, id, :borrowed) called }

  source_id = UploadId { ..id, name: source }
  taking_back.hold_off(id, () => {
    if Books.plan(source_id) is none { fail Refusal.unknown }
    plan = Books.plan(id) else fail Refusal.unknown
    if Books.filing(id) is not none { fail Refusal.filed }
    filing = Books.filing(source_id) else fail Refusal.conflict
    if filing.plan.piece_size != plan.piece_size { fail Refusal.conflict }
    fill_from(edit connection, reader, id, plan, filing)
    Saves.note(backlog, id, :borrowed)
    status(id)
  })
}

spec fn fits(number: Size, plan: Plan, source: Plan) -> Bool {
  source.size_of_piece(number) == plan.size_of_piece(number)
}

fn fill_from(
  edit connection: listener.Connection,
  reader: Reader,
  id: UploadId,
  plan: Plan,
  filing: Filing,
) {
  // It saves exactly the missing pieces that fit. Each is the filing's piece of the same number,
  // and has read back intact.
  claim before reading.read_index(_, read) { read == filing }
  claim before flusher.save(write) {
    write is :fill(to, pieces)
      and to == id
      and last Books.missing(id) returned some(missing)
      and (every number: Size {
        pieces.has(number) == (missing.has(number) and fits(number, plan, filing.plan))
      })
      and last reading.read_index returned index
      and every number, extent in pieces {
        index.pieces.get(number) == extent and reading.read_filed(_, _, extent) returned _
      }
  }

  // It only succeeds once they're safe, or if there are none.
  claim if succeeds {
    flusher.save returned :saved(_)
      or (last Books.missing(id) returned some(missing)
        and every number in missing { not fits(number, plan, filing.plan) })
  }

  numbers = numbers_to_fill(Books.missing(id) else fail Refusal.filed, plan, filing.plan)
  if numbers.is_empty() { return }

  // Other callers may fill the books while this one waits.
  memory_budget.refuse_if_full()
  connection.reserve_memory(memory_budget.to_fill(filing.plan, numbers.size))
  memory_budget.refuse_if_full()

  index = reading.read_index(reader, filing)
  var pieces: Pieces = Map()
  for done, number in numbers {
    invariant every other: Size { pieces.has(other) == numbers[..done].has(other) }
    invariant every other, extent in pieces {
      index.pieces.get(other) == extent and reading.read_filed(_, _, extent) returned _
    }

    // A spoiled piece mustn't be listed as held, or the accountant wouldn't know to send it.
    _ = reading.read_filed(reader, filing, index.pieces[number])
    pieces[number] = index.pieces[number]
  }

  flusher.save_or_refuse(:fill(id, pieces))
}

fn numbers_to_fill(take missing: List<Size>, plan: Plan, source: Plan) -> List<Size> {
  missing.retain(number => source.size_of_piece(number) == plan.size_of_piece(number))
  missing
}
