// What the server knows about each upload. A change is only applied once it's on the disk, so
// whatever is read here can be told to a client at once.
must not panic

import bytes { Bytes }
import ./bundle { Plan, UploadId }

pub shared port Books = Ledger { apply_all, progress }

// What the journal records. Callers that race may ask for changes that clash, in which case the
// first one counts and the rest do nothing.
pub type Change = begun(UploadId, Plan)

pub Change is Bytes

pub type Ledger { uploads: Map<UploadId, Plan> = Map() }

pub data Progress { plan: Plan, missing: List<Size> }

pub fn Ledger.new() -> Ledger { Ledger {} }

pub fn Ledger.apply_all(edit self, changes: [Change]) {
  for change in changes { @apply(change) }
}

fn Ledger.apply(edit self, change: Change) {
  match change {
    :begun(id, plan) => if not @uploads.has(id) { @uploads[id] = plan }
  }
}

pub fn Ledger.progress(self, id: UploadId) -> Progress? {
  plan = try @uploads.get(id)
  Progress { plan, missing: List.filled_by(plan.piece_count(), number => number) }
}
