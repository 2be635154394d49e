// What the server knows about each upload.
must not panic

import ./bundle { Plan, UploadId }

pub shared port Books = Ledger { begin, progress }

pub type Ledger { uploads: Map<UploadId, Plan> = Map() }

pub data Progress { plan: Plan, missing: List<Size> }

pub fn Ledger.new() -> Ledger { Ledger {} }

// The first plan for an upload is the one that counts.
pub fn Ledger.begin(edit self, id: UploadId, plan: Plan) {
  if not @uploads.has(id) { @uploads[id] = plan }
}

pub fn Ledger.progress(self, id: UploadId) -> Progress? {
  plan = try @uploads.get(id)
  Progress { plan, missing: List.filled_by(plan.piece_count(), number => number) }
}
