// The replies to requests that change an upload's pieces. Each is none if the request has yet to
// take effect. So it's asked before a change is saved, and again just after that's applied.
part of ledger

pub fn Ledger.answer_put(self, id: UploadId, number: Size, size: Size, digest: Digest) -> Reply? {
  claim never panics

  // A piece is only called safe if it's held, with the digest of the bytes that were sent.
  claim (result == :safe(number))
    == (@piece(id, number) is some(held) and held.digest == digest and held.size == size)
  claim result is none | some(:refused(_)) or result == :safe(number)

  plan = @find_plan(id) else return :refused(:unknown)
  if plan.size_of_piece(number) != size { return :refused(:bad_piece) }
  if @filings.has(id) { return :refused(:filed) }
  held = try @piece(id, number)
  if held.digest == digest { :safe(number) } else { :refused(:conflict) }
}

pub fn Ledger.answer_withdraw(self, id: UploadId, number: Size, digest: Digest) -> Reply? {
  claim never panics
  claim (result is none) == (@piece(id, number)?.digest == digest)

  // Unless it's refused, the piece is missing, and the reply is the whole missing list.
  claim if result is some(reply) and reply is not :refused(_) {
    reply is :missing(numbers) and numbers.has(number) and @missing(id) == numbers
  }

  plan = @find_plan(id) else return :refused(:unknown)
  if number >= plan.piece_count() { return :refused(:bad_piece) }
  upload = @uploads.get(id) else return :refused(:filed)
  held = upload.pieces.get(number) else return :missing(upload.missing())
  if held.digest == digest { none } else { :refused(:conflict) }
}

pub fn Ledger.answer_drop(self, id: UploadId, digest: Digest) -> Reply? {
  claim never panics
  claim (result == :dropped) == (@plan(id) is none)
  claim result is none | some(:dropped | :refused(_))

  if @filings.has(id) { return :refused(:filed) }
  upload = @uploads.get(id) else return :dropped
  if upload.plan.digest == digest { none } else { :refused(:conflict) }
}

// The reply to the request that asked for the change, if it's one of those.
fn Ledger.answer(self, change: Change) -> Reply? {
  match change {
    :stored(id, number, extent) => @answer_put(id, number, extent.size, extent.digest)
    :withdrawn(id, number, digest) => @answer_withdraw(id, number, digest)
    :dropped(id, digest) => @answer_drop(id, digest)
    :begun(_, _) | :filled(_, _) | :lost(_, _) | :filed(_, _, _) | :freed(_) | :cut_off(_) => none
  }
}
