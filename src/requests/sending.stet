// BEGIN and PUT. taking_back.stet says why they note what they save, and may save it again.
import ../bundle { Digest, Plan, UploadId }
import ../flusher
import ../ledger { Books }
import ../memory_budget
import ../pack { Blob }
import ../protocol { Refusal, Reply }
import ../saves { Backlog, Saves }
import ../taking_back
import ./viewing { is_status_of, status }

// Starts an upload, or resumes it if it has already begun with the same plan.
pub fn begin(backlog: Backlog, id: UploadId, plan: Plan) -> Reply fails Refusal {
  claim if succeeds { is_status_of(id, result) }

  // The status is never that of another bundle with the same name.
  claim if succeeds { last Books.plan(id) returned some(held) and held == plan }

  claim before flusher.save(write) { write is :begin(of, saved) and of == id and saved == plan }

  // It's noted before each write and before its reply, so no waiting DROP can slip in after either.
  claim before flusher.save(_) { Saves.note(backlog, id, :upload) called }
  claim if succeeds { Saves.note(backlog, id, :upload) called }

  // An upload that may be about to go is begun again, behind whatever would take it back.
  var begun = Books.plan(id)
  var must_save = begun is none or (begun == plan and taking_back.is_in_line(id))
  while must_save {
    if begun is none { memory_budget.refuse_if_full() }
    Saves.note(backlog, id, :upload)
    flusher.save_or_refuse(:begin(id, plan))

    // A DROP in the same batch may undo it, and then this one counts as the later of the two.
    begun = Books.plan(id)
    must_save = begun is none
  }

  if begun != plan { fail Refusal.conflict }
  Saves.note(backlog, id, :upload)
  status(id)
}

pub spec fn is_answer_to_put(id: UploadId, number: Size, digest: Digest, reply: Reply) -> Bool {
  (last Books.answer_put(id, number, _, digest) returned some(answer) and answer == reply)
    or (last flusher.save(write) returned :saved(some(answer))
      and answer == reply
      and write is :piece(to, stored, blob)
      and (to, stored, blob.digest) == (id, number, digest))
}

// Stores a piece, unless it's already held. `digest` is the one that the client sent with it.
pub fn put(backlog: Backlog, id: UploadId, number: Size, digest: Digest, take blob: Blob) -> Reply
    fails Refusal {
  // The reply is the books' answer about that piece, with the digest of the bytes that were sent.
  claim if succeeds {
    digest == old blob.digest and is_answer_to_put(id, number, digest, result)
  }

  // What's stored is the bytes that were sent, as that piece, and only if it has the planned size.
  claim before flusher.save(write) {
    write is :piece(to, stored, written)
      and to == id
      and stored == number
      and written.bytes == blob.bytes
      and last Books.plan(id) returned some(plan)
      and plan.size_of_piece(number) == written.bytes.size
  }

  // A piece that's held takes no more memory, so full books never refuse it.
  claim before memory_budget.can_keep_more() { last Books.answer_put returned none }

  // It's noted before its write and before SAFE, so no waiting request can take the piece back.
  claim before flusher.save(_) { Saves.note(backlog, id, :piece(number)) called }
  claim if succeeds and result is :safe(_) { Saves.note(backlog, id, :piece(number)) called }

  plan = Books.plan(id) else fail Refusal.unknown
  if plan.size_of_piece(number) != blob.bytes.size { fail Refusal.bad_piece }
  if blob.digest != digest { fail Refusal.bad_digest }

  // A piece that may be about to go is saved again, which settles that.
  answer = Books.answer_put(id, number, blob.bytes.size, digest)
  reply = match answer {
    some(known) if known is :refused(_) or not taking_back.is_pending(id) => known
    else => {
      if answer is none { memory_budget.refuse_if_full() }
      Saves.note(backlog, id, :piece(number))
      flusher.save_for_answer(:piece(id, number, blob))
    }
  }

  if reply is :safe(_) { Saves.note(backlog, id, :piece(number)) }
  reply
}
