// Carries out each request. A reply only says what's in the books, and never what a write was meant
// to put there, since another caller's may have come first.
import server/config
import ./bundle { Digest, Plan, UploadId }
import ./flusher { Write }
import ./ledger { Books }
import ./pack { Blob }
import ./protocol { Refusal, Reply }

// Starts an upload, or resumes it if it has already begun with the same plan.
pub fn begin(id: UploadId, plan: Plan) -> Reply fails Refusal {
  if Books.plan(id) is none { save(:begin(id, plan)) }
  if Books.plan(id) != plan { fail Refusal.conflict }
  status(id)
}

pub fn status(id: UploadId) -> Reply fails Refusal {
  :missing(Books.missing(id) else fail Refusal.unknown)
}

// Stores a piece, unless it's already held. `digest` is the one that the client sent with it.
pub fn put(id: UploadId, number: Size, digest: Digest, take blob: Blob) -> Reply fails Refusal {
  plan = Books.plan(id) else fail Refusal.unknown
  if plan.size_of_piece(number) != blob.bytes.size { fail Refusal.bad_piece }
  if blob.digest != digest { fail Refusal.bad_digest }

  if Books.piece(id, number) is none { save(:piece(id, number, blob)) }
  held = Books.piece(id, number) else fail Refusal.disk
  if held.digest != digest { fail Refusal.conflict }
  :safe(number)
}

fn save(take write: Write) fails Refusal {
  if not config.has_memory_for_growth() { fail Refusal.full }
  if flusher.save(write) is :unconfirmed { fail Refusal.disk }
}
