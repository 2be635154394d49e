// A plain model of the ledger, and what's proved with it. The server never calls this code.
part of ledger

// All that the books say about one piece of one upload, apart from the receipt.
spec type Slot = unknown | open(Plan, held: Extent?, is_borrowed: Bool) | filed(Plan, index: Extent)

spec fn Ledger.slot(self, id: UploadId, number: Size) -> Slot {
  if @filings.get(id) is some(filing) { return :filed(filing.plan, filing.index) }
  upload = @uploads.get(id) else return :unknown
  :open(upload.plan, upload.pieces.get(number), upload.borrowed.has(number))
}

spec fn slot_after(slot: Slot, id: UploadId, number: Size, change: Change) -> Slot {
  if change.id() != id or slot is :filed(_, _) { return slot }
  match change {
    :begun(_, plan) if slot is :unknown => :open(plan, none, false)
    :stored(_, stored, extent)
      if stored == number
        and slot is :open(plan, none, _)
        and plan.size_of_piece(number) == extent.size => :open(plan, extent, false)
    :filled(_, pieces)
      if pieces.get(number) is some(extent)
        and slot is :open(plan, none, _)
        and plan.size_of_piece(number) == extent.size => :open(plan, extent, true)
    :lost(_, damaged) if slot is :open(plan, held, _) and damaged.get(number) == held =>
      :open(plan, none, false)
    :filed(_, plan, index) => :filed(plan, index)
    :withdrawn(_, withdrawn, digest)
      if withdrawn == number and slot is :open(plan, some(held), _) and held.digest == digest =>
        :open(plan, none, false)
    :dropped(_, digest) if slot is :open(plan, _, _) and plan.digest == digest => :unknown
    else => slot
  }
}

spec fn slot_after_all(slot: Slot, id: UploadId, number: Size, changes: [Change]) -> Slot {
  last = changes.last() else return slot
  slot_after(slot_after_all(slot, id, number, changes[..changes.size - 1]), id, number, last)
}

// The uploads that have been filed, in the order of their receipts.
spec fn Ledger.filed_ids(self) -> [UploadId] { @filings.entry_list().map(entry => entry.key) }

// All the uploads, with the filed ones first.
spec fn Ledger.ids(self) -> [UploadId] {
  claim every id: UploadId, number: Size { @piece(id, number) is none or result.has(id) }

  @filed_ids() + @uploads.entry_list().map(entry => entry.key)
}

spec fn filed_after(filed: [UploadId], change: Change) -> [UploadId] {
  if change is :filed(id, _, _) and not filed.has(id) { filed + [id] } else { filed }
}

spec fn filed_after_all(filed: [UploadId], changes: [Change]) -> [UploadId] {
  last = changes.last() else return filed
  filed_after(filed_after_all(filed, changes[..changes.size - 1]), last)
}

// Whether the answer to a change is true of the books, once `changes` have been applied to them.
spec fn is_right_answer(before: Ledger, changes: [Change], change: Change, answer: Reply?) -> Bool {
  match (change, answer) {
    (:stored(_, _, _) | :withdrawn(_, _, _) | :dropped(_, _), none) => false
    (_, none | some(:refused(_))) => true
    (:stored(id, number, extent), some(:safe(safe))) => safe == number
      and slot_after_all(before.slot(id, number), id, number, changes) is :open(_, some(held), _)
      and held.digest == extent.digest
    (:withdrawn(id, withdrawn, _), some(:missing(numbers))) => numbers.has(withdrawn)
      and every number: Size {
        numbers.has(number)
          == (slot_after_all(before.slot(id, number), id, number, changes) is :open(plan, none, _)
            and number < plan.piece_count())
      }
    (:dropped(id, _), some(:dropped)) => every number: Size {
      slot_after_all(before.slot(id, number), id, number, changes) is :unknown
    }
    else => false
  }
}

// ## Room

spec fn Ledger.is_in_piece(self, block: Int, id: UploadId, number: Size) -> Bool {
  @piece(id, number) is some(extent) and blocks_of(extent).has(block)
}

// The block is in that piece, which was sent and not filled in.
spec fn Ledger.is_in_own_piece(self, block: Int, id: UploadId, number: Size) -> Bool {
  @is_in_piece(block, id, number)
    and @uploads.get(id) is some(upload)
    and not upload.borrowed.has(number)
}

// No block of an unfinished upload's piece is free, or in another piece that was sent.
spec fn Ledger.has_no_overlap(self) -> Bool {
  every block: Int, id: UploadId, number: Size {
    if @is_in_piece(block, id, number) {
      not @room.has(block) and every other_id: UploadId, other: Size {
        not @is_in_own_piece(block, other_id, other) or (other_id == id and other == number)
      }
    }
  }
}

// The block is neither free nor an unfinished upload's own. A filing's blocks are like that.
spec fn Ledger.is_retired(self, block: Int) -> Bool {
  not @room.has(block)
    and every id: UploadId, number: Size { not @is_in_own_piece(block, id, number) }
}

// So long as no new piece is written over a held one, and only retired blocks are filled in, no
// change frees a block of a piece that's still held. The blocks of an upload that's filed are
// retired, and nothing that's filled in or taken back ever frees a retired one.
pub fn no_change_frees_what_is_needed(edit ledger: Ledger, change: Change) {
  proved require ledger.has_no_overlap() and change is not :freed(_)
  proved require if change is :stored(_, _, extent) {
    every block: Int, id: UploadId, number: Size {
      not (blocks_of(extent).has(block) and ledger.is_in_piece(block, id, number))
    }
  }

  proved require if change is :filled(_, pieces) {
    every block: Int, number: Size {
      if pieces.get(number) is some(extent) and blocks_of(extent).has(block) {
        ledger.is_retired(block)
      }
    }
  }

  claim never panics except [sorted.SortedMap.count_one_more]
  claim ledger.has_no_overlap()
  claim if change is :filed(id, _, _) {
    every block: Int, number: Size {
      if (old ledger).is_in_piece(block, id, number) { ledger.is_retired(block) }
    }
  }

  claim every block: Int {
    if (old ledger).is_retired(block) {
      ledger.is_retired(block) or (change is :stored(_, _, extent) and blocks_of(extent).has(block))
    }
  }

  ledger.apply(change)
}

// ## Compaction and restarts

spec fn agree(a: Ledger, b: Ledger) -> Bool {
  a.filed_ids() == b.filed_ids()
    and every id: UploadId, number: Size { a.slot(id, number) == b.slot(id, number) }
}

// The books that come from replaying what `journal.rewrite` saves.
fn from_summary(ledger: Ledger) -> Ledger {
  claim agree(result, ledger)

  var rebuilt = Ledger.new(), done: Size = 0
  spec ids = ledger.ids()
  while ledger.id_at(done) is some(id) {
    invariant done <= ids.size
    invariant rebuilt.filed_ids() == ids[..min(done, ledger.filings.size)]
    invariant every other: UploadId, number: Size {
      rebuilt.slot(other, number)
        == if ids[..done].has(other) { ledger.slot(other, number) } else { :unknown }
    }

    rebuilt.apply_all(ledger.summary(id))
    done += 1
  }

  var block: Size = 0
  while ledger.room_from(block) is some(stretch) {
    rebuilt.apply_all([:freed(stretch)])
    block = stretch.end
  }

  rebuilt
}

// Summarize any books, record any batches, and replay it all into new books. Those have the same
// plans, pieces and filings as the ones that never stopped, and so the same receipts.
pub fn replay_rebuilds_the_books(
  edit live: Ledger,
  batches: [List<Change>],
  id: UploadId,
  number: Size,
) -> Bool {
  claim never panics except [sorted.SortedMap.count_one_more]
  claim result

  var replayed = from_summary(live)
  for batch in batches {
    invariant agree(replayed, live)

    _ = live.apply_batch(batch)
    replayed.apply_all(batch)
  }

  replayed.filing(id) == live.filing(id)
    and replayed.plan(id) == live.plan(id)
    and replayed.piece(id, number) == live.piece(id, number)
}

// ## Keeping accountants apart

// Two ledgers start with the same upload, whatever else they hold. One gets everybody's changes,
// and the other only those of that upload's accountant. They then give the same answers about it,
// apart from the number of its receipt.
pub fn others_make_no_difference(
  edit crowded: Ledger,
  edit alone: Ledger,
  changes: [Change],
  id: UploadId,
  number: Size,
  size: Size,
  digest: Digest,
) -> Bool {
  proved require every piece: Size { crowded.slot(id, piece) == alone.slot(id, piece) }
  claim never panics except [sorted.SortedMap.count_one_more]
  claim result

  for change in changes {
    invariant every piece: Size { crowded.slot(id, piece) == alone.slot(id, piece) }

    crowded.apply(change)
    if accountant_of(change) == id.accountant { alone.apply(change) }
  }

  missing = crowded.missing(id)
  missing_alone = alone.missing(id)
  proof if missing is some(a) and missing_alone is some(b) {
    same_members_sorted(a, b, (x, y) => x < y)
  }

  held = crowded.held(id)
  held_alone = alone.held(id)
  prove every piece in held { held_alone.has(piece) }
  prove every piece in held_alone { held.has(piece) }
  proof same_members_sorted(held, held_alone, (x, y) => x.number < y.number)

  crowded.plan(id) == alone.plan(id)
    and crowded.piece(id, number) == alone.piece(id, number)
    and missing == missing_alone
    and held == held_alone
    and crowded.answer_put(id, number, size, digest) == alone.answer_put(id, number, size, digest)
    and crowded.answer_withdraw(id, number, digest) == alone.answer_withdraw(id, number, digest)
    and crowded.answer_drop(id, digest) == alone.answer_drop(id, digest)
    and crowded.index(id) == alone.index(id)
    and crowded.filing(id)?.plan == alone.filing(id)?.plan
    and crowded.filing(id)?.index == alone.filing(id)?.index
}

fn accountant_of(change: Change) -> Str? {
  match change {
    :begun(id, _)
      | :stored(id, _, _)
      | :filled(id, _)
      | :lost(id, _)
      | :filed(id, _, _)
      | :withdrawn(id, _, _)
      | :dropped(id, _) => id.accountant
    :freed(_) | :cut_off(_) => none
  }
}

proof fn others_change_nothing(slot: Slot, id: UploadId, number: Size, changes: [Change]) {
  require every change in changes { change.id() != id }

  about slot_after_all(slot, id, number, changes)
  claim slot_after_all(slot, id, number, changes) == slot
}
