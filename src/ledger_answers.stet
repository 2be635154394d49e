// The replies to requests that change an upload's pieces. Each is none if the request has yet to
// take effect. So it's asked before a change is saved, and again just after that's applied.
part of ledger

pub fn Ledger.answer_put(self, id: UploadId, number: Size, size: Size, digest: Digest) -> Reply? {
  // A piece is only called safe if it's held, with the digest of the bytes that were sent.
  claim (result == :safe(number))
    == (@piece(id, number) is some(held) and held.digest == digest and held.size == size)
  claim result is none | some(:refused(_)) or result == :safe(number)

  plan = @find_plan(id) else return :refused(:unknown)
  if plan.size_of_piece(number) != size { return :refused(:bad_piece) }
  if @filings.has(id) { return :refused(:filed) }
  held = try @piece(id, number)
  if held.digest == digest { :safe(number) } else { :refused(:conflict) }
}

// The reply to the request that asked for the change, if it's one of those.
fn Ledger.answer(self, change: Change) -> Reply? {
  match change {
    :stored(id, number, extent) => @answer_put(id, number, extent.size, extent.digest)
    :begun(_, _) | :lost(_, _) | :filed(_, _, _) => none
  }
}
