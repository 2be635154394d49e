// Carries out each request.
import server/config
import ./bundle { Plan, UploadId }
import ./flusher
import ./ledger { Books, Change }
import ./protocol { Refusal, Reply }

// Starts an upload, or resumes it if it has already begun with the same plan.
pub fn begin(id: UploadId, plan: Plan) -> Reply fails Refusal {
  if Books.progress(id) is none { save(:begun(id, plan)) }
  progress = Books.progress(id) else panic("an upload that has begun is never forgotten")
  if progress.plan != plan { fail Refusal.conflict }
  :missing(progress.missing)
}

pub fn status(id: UploadId) -> Reply fails Refusal {
  progress = Books.progress(id) else fail Refusal.unknown
  :missing(progress.missing)
}

fn save(change: Change) fails Refusal {
  if not config.has_memory_for_growth() { fail Refusal.full }
  if flusher.save(change) is :unconfirmed { fail Refusal.disk }
}
