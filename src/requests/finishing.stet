// FINISH, which files an upload.
import bytes
import server/listener
import ../bundle { Plan, UploadId }
import ../flusher
import ../ledger { Books }
import ../memory_budget
import ../mismatches { Mismatches }
import ../pack { Blob, Reader }
import ../protocol { Refusal, Reply }
import ../reading
import ../taking_back
import ./viewing { is_status_of, status }

// Files an upload if it's whole, and hasn't been filed yet.
pub fn finish(edit connection: listener.Connection, reader: Reader, id: UploadId) -> Reply {
  claim if succeeds { is_status_of(id, result) }

  // Finishing a filing again writes nothing, and isn't refused.
  claim before flusher.save(_) { Books.filing(id) returned none }
  claim before flusher.settle() { Books.filing(id) returned none }
  claim if fails { Books.filing(id) returned none }

  // Only this upload can be filed, and only with the plan that it began with.
  claim never uses flusher.save except [file_if_whole]
  claim before file_if_whole(_, _, filed, plan) {
    filed == id and last Books.plan(id) returned some(begun) and begun == plan
  }

  if Books.filing(id) is none {
    taking_back.hold_off(id, () => {
      plan = Books.plan(id) else fail Refusal.unknown
      file_if_whole(edit connection, reader, id, plan)
    })
  }

  status(id)
}

fn file_if_whole(edit connection: listener.Connection, reader: Reader, id: UploadId, plan: Plan) {
  // Nothing is filed unless it reads back with the digest that the accountant promised.
  claim before flusher.save(write) {
    if write is :filing(_, promised, _) {
      last reading.read_back returned :intact(found) and found == promised.digest
    }
  }

  // What's read back is this upload's whole index, and that index and its plan are what's filed.
  claim before reading.read_back(_, index) {
    last Books.index(id) returned some(held) and held == index
  }

  claim before flusher.save(write) {
    if write is :filing(filed, promised, blob) {
      filed == id
        and promised == plan
        and last Books.index(id) returned some(index)
        and bytes.spells(blob.bytes, index)
    }
  }

  // All else that it saves is the loss of pieces that didn't read back.
  claim before flusher.save(write) {
    write is :filing(_, _, _)
      or (write is :loss(of, lost)
        and of == id
        and last reading.read_back returned :damaged(found)
        and found == lost)
  }

  // It's only remembered as a mismatch if it read back with another digest.
  claim before Mismatches.add(_, _) {
    last reading.read_back returned :intact(found) and found != plan.digest
  }

  if Books.filing(id) is not none { return }
  connection.reserve_memory(memory_budget.to_read(plan))
  index = Books.index(id) else return
  encoded = Blob(bytes.encode(index))
  if Mismatches.has(id, encoded.digest) { fail Refusal.mismatch }
  match reading.read_back(reader, index) {
    :damaged(pieces) => flusher.save_or_refuse(:loss(id, pieces))
    :intact(digest) if digest == plan.digest => flusher.save_or_refuse(:filing(id, plan, encoded))
    :intact(_) => {
      if memory_budget.can_keep_more() { Mismatches.add(id, encoded.digest) }
      fail Refusal.mismatch
    }
  }
}
