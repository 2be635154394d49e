// What the server knows about each upload.
must not panic

import ./bundle { Name, Plan }

pub shared port Books = Ledger { begin, progress }

pub type Ledger { uploads: Map<Name, Plan> = Map() }

pub data Progress { plan: Plan, missing: List<Size> }

pub fn Ledger.new() -> Ledger { Ledger {} }

// The first plan for a name is the one that counts.
pub fn Ledger.begin(edit self, name: Name, plan: Plan) {
  if not @uploads.has(name) { @uploads[name] = plan }
}

pub fn Ledger.progress(self, name: Name) -> Progress? {
  plan = try @uploads.get(name)
  Progress { plan, missing: List.filled_by(plan.piece_count(), number => number) }
}
