// Decides when a WITHDRAW or a DROP may take something back, and what the other requests have to do
// about one that's under way. A take-back goes through four stages, and each has its rule.
//
// 1. It waits for its turn. A FINISH or a FILL has its upload to itself (`hold_off`), so nothing is
//    taken back between its reading and its saving.
// 2. It's refused if it has been overtaken, which means that another connection has saved what it
//    would take back while it waited. BEGIN, PUT and FILL note what they save in saves.stet, and
//    backlogs.stet keeps track of how long a request may have waited.
// 3. It's in line for the flusher (take_back_line.stet). It can't be refused any more, and the
//    books still hold what's about to go. So a BEGIN or a PUT doesn't answer from the books, but
//    saves its work again, which then comes after the take-back (`is_in_line` and `is_pending`).
// 4. From when it joins a batch until a flush succeeds, it's in doubt (doubts.stet). If its own
//    flush fails, the next start may still find it in the journal. So a PUT still saves its piece
//    again, and a FINISH or a FILL first waits for a good flush.
import server/listener
import server/slots
import ./bundle { Digest, UploadId }
import ./doubts { Doubts }
import ./flusher { Write }
import ./ledger { Books }
import ./memory_budget
import ./mismatches { Mismatches }
import ./protocol { Refusal, Reply }
import ./saves { Backlog, Saves }
import ./take_back_line { TakeBackLine }

// What's to be taken back, if it has that digest.
pub type Target = piece(number: Size, Digest) | upload(Digest)

pub fn take_back(
  edit connection: listener.Connection,
  backlog: Backlog,
  id: UploadId,
  target: Target,
) -> Reply {
  take_turn(id, :shared, () => {
    if target is :piece(_, _) { connection.reserve_memory(memory_budget.to_withdraw) }
    if take settled_answer(id, target) is some(reply) { return reply }
    if is_overtaken(backlog, id, target) { fail Refusal.conflict }

    // Nothing waits between that test and getting in line, so any later save is written after it.
    _place = TakeBackLine.join(id)
    Mismatches.forget(id)
    flusher.save_for_answer(write_for(id, target))
  })
}

// Returns the reply if it needs no write. After a failed flush, the journal may have a piece or an
// upload that the books don't, so nobody is told that it's gone until another flush succeeds.
fn settled_answer(id: UploadId, target: Target) -> Reply? {
  reply = try match target {
    :piece(number, digest) => Books.answer_withdraw(id, number, digest)
    :upload(digest) => Books.answer_drop(id, digest)
  }

  if reply is :refused(_) or not Doubts.has_flush_failed() { reply } else { none }
}

fn is_overtaken(backlog: Backlog, id: UploadId, target: Target) -> Bool {
  match target {
    :piece(number, _) => Saves.is_overtaken(backlog, id, :piece(number))
      or (Books.is_borrowed(id, number) and Saves.is_overtaken(backlog, id, :borrowed))
    :upload(_) => Saves.is_overtaken(backlog, id, :upload)
  }
}

fn write_for(id: UploadId, target: Target) -> Write {
  match target {
    :piece(number, digest) => :withdrawal(id, number, digest)
    :upload(digest) => :drop(id, digest)
  }
}

// Whether a caller is waiting for the flusher to take back some or all of the upload.
pub fn is_in_line(id: UploadId) -> Bool { TakeBackLine.has(id) }

// Whether the upload may yet lose pieces that the books still hold.
pub fn is_pending(id: UploadId) -> Bool { is_in_line(id) or Doubts.has_take_back(id) }

// Runs a FINISH or a FILL once nothing is being taken back from the upload, and keeps it that way.
// Other FINISHes and FILLs wait too, so the first caller's reading serves them all.
pub fn hold_off<R, E>(id: UploadId, work: fn() -> R fails E) -> R fails E | Refusal {
  take_turn(id, :alone, () => {
    settle_pending(id)
    work()
  })
}

// A take-back can outlast its turn, if its flush fails or its caller is cut off.
fn settle_pending(id: UploadId) fails Refusal {
  claim never uses flusher.save
  claim if succeeds {
    (TakeBackLine.has(id) returned false and Doubts.has_take_back(id) returned false)
      or flusher.settle returned true
  }

  if is_pending(id) and not flusher.settle() { fail Refusal.disk }
}

// Take-backs share a turn, so that they can share a flush.
type Turn = alone | shared

fn take_turn<R, E>(id: UploadId, turn: Turn, work: fn() -> R fails E) -> R fails E | Refusal {
  whole = 1 << 32  // There can't be this many connections.
  part = if turn is :alone { whole } else { 1 }
  slots.run_when_free_by_size("{id.accountant}/{id.name}", part, whole, forever, work)
    else fail Refusal.busy
}
