// WITHDRAW and DROP. taking_back.stet decides when they may go ahead.
import server/listener
import ../bundle { Digest, UploadId }
import ../flusher
import ../ledger { Books }
import ../memory_budget
import ../protocol { Reply }
import ../saves { Backlog, Saves }
import ../taking_back

pub spec fn is_answer_to_withdraw(
  id: UploadId,
  number: Size,
  digest: Digest,
  reply: Reply,
) -> Bool {
  (last Books.answer_withdraw(id, number, digest) returned some(answer) and answer == reply)
    or (last flusher.save(write) returned :saved(some(answer))
      and answer == reply
      and write is :withdrawal(of, withdrawn, held)
      and (of, withdrawn, held) == (id, number, digest))
}

// Takes back a piece, if it's held with that digest.
pub fn withdraw(
  edit connection: listener.Connection,
  backlog: Backlog,
  id: UploadId,
  number: Size,
  digest: Digest,
) -> Reply {
  claim if succeeds { is_answer_to_withdraw(id, number, digest, result) }
  claim before flusher.save(write) {
    write is :withdrawal(of, withdrawn, held) and (of, withdrawn, held) == (id, number, digest)
  }

  // It takes nothing back if another connection has sent or filled in that piece meanwhile.
  claim before flusher.save(_) {
    last Saves.is_overtaken(backlog, id, :piece(number)) returned false
      and (last Books.is_borrowed(id, number) returned false
        or last Saves.is_overtaken(backlog, id, :borrowed) returned false)
  }

  claim never uses memory_budget.can_keep_more

  taking_back.take_back(edit connection, backlog, id, :piece(number, digest))
}

pub spec fn is_answer_to_drop(id: UploadId, digest: Digest, reply: Reply) -> Bool {
  (last Books.answer_drop(id, digest) returned some(answer) and answer == reply)
    or (last flusher.save(write) returned :saved(some(answer))
      and answer == reply
      and write is :drop(of, promised)
      and (of, promised) == (id, digest))
}

// Gives up an unfinished upload, if it began with that digest.
pub fn drop(
  edit connection: listener.Connection,
  backlog: Backlog,
  id: UploadId,
  digest: Digest,
) -> Reply {
  claim if succeeds { is_answer_to_drop(id, digest, result) }
  claim before flusher.save(write) {
    write is :drop(of, promised) and (of, promised) == (id, digest)
  }

  // It takes nothing back if another connection has saved any of the upload meanwhile.
  claim before flusher.save(_) { last Saves.is_overtaken(backlog, id, :upload) returned false }

  claim never uses memory_budget.can_keep_more

  taking_back.take_back(edit connection, backlog, id, :upload(digest))
}
