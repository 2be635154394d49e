// Carries out each request.
import ./bundle { Name, Plan }
import ./ledger { Books }
import ./protocol { Refusal, Reply }

// Starts an upload, or resumes it if it has already begun with the same plan.
pub fn begin(name: Name, plan: Plan) -> Reply fails Refusal {
  Books.begin(name, plan)
  progress = Books.progress(name) else panic("an upload that has begun is never forgotten")
  if progress.plan != plan { fail Refusal.conflict }
  :missing(progress.missing)
}

pub fn status(name: Name) -> Reply fails Refusal {
  progress = Books.progress(name) else fail Refusal.unknown
  :missing(progress.missing)
}
