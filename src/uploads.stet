// Carries out each request.
import ./bundle { Plan, UploadId }
import ./ledger { Books }
import ./protocol { Refusal, Reply }

// Starts an upload, or resumes it if it has already begun with the same plan.
pub fn begin(id: UploadId, plan: Plan) -> Reply fails Refusal {
  Books.begin(id, plan)
  progress = Books.progress(id) else panic("an upload that has begun is never forgotten")
  if progress.plan != plan { fail Refusal.conflict }
  :missing(progress.missing)
}

pub fn status(id: UploadId) -> Reply fails Refusal {
  progress = Books.progress(id) else fail Refusal.unknown
  :missing(progress.missing)
}
