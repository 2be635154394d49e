// A run of Ann's requests that makes every kind of write, in both sorts of room. Tests go through
// it to try a fault on each.
import ./client { Sample, acme, fix }

pub const draft = Sample { ..acme, name: "draft" }

// Ann files `acme`. Then she begins `draft` and withdraws a piece, whose room her next one gets.
pub fn prepare_steps() {
  acme.file("ann", receipt: 1)
  expect draft.begin("ann") == "MISSING 2 0-1"
  expect draft.put_bytes("ann", 0, "incone") == "SAFE 0"
  expect draft.withdraw_bytes("ann", 0, "incone") == "MISSING 2 0-1"
}

// Each gives the same reply if it's repeated.
pub table Step | reply: Str {
  reuse        | "SAFE 0"
  append       | "SAFE 1"
  withdraw     | "MISSING 1 1"
  resend       | "SAFE 1"
  finish       | "RECEIPT 2"
  begin        | "MISSING 2 0-1"
  fill         | "MISSING 0"
  drop         | "DROPPED"
}

pub fn Step.run(self) -> Text {
  match self {
    :reuse => draft.put("ann", 0)
    :append | :resend => draft.put("ann", 1)
    :withdraw => draft.withdraw("ann", 1)
    :finish => draft.finish("ann")
    :begin => fix.begin("ann")
    :fill => fix.fill("ann", draft)
    :drop => fix.drop("ann")
  }
}

pub fn expect_to_work(steps: [Step]) {
  for step in steps { expect step.run() == step.reply }
}
