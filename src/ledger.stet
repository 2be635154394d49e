// What the server knows about each upload. A change is only applied once it's on the disk, so
// whatever is read here can be told to a client at once.
//
// A panic here could end the server, so each pub function claims that it has none, and a new one
// has to as well. The one exception is the library's, for a table of 2^48 entries, and
// `must not panic` has no way to leave that out.
must only panic explicitly

part ledger_answers, ledger_rules

import bytes { Bytes }
import sorted
import ./bundle { Digest, Extent, HeldPiece, Index, Plan, UploadId }
import ./piece_set { PieceSet }
import ./protocol { Reply }
import ./room { Room, Stretch, blocks_of }

pub shared port Books = Ledger {
  apply_all,
  apply_batch,
  answer_put,
  answer_withdraw,
  answer_drop,
  plan,
  is_borrowed,
  pieces,
  held,
  missing,
  index,
  filing,
  needs_pack,
  id_at,
  summary,
  room_from,
  find_room,
  reserve_room,
  release_room,
}

// Where each of some pieces is, by its number.
pub type Pieces = Map<Size, Extent>

// What the journal records. Callers that race may ask for changes that clash, in which case the
// first one counts and the rest do nothing.
pub type Change =
  | begun(UploadId, Plan)
  | stored(UploadId, number: Size, Extent)
  | filled(UploadId, from_filing: Pieces)
  | lost(UploadId, damaged: Pieces)
  | filed(UploadId, Plan, index: Extent)
  | withdrawn(UploadId, number: Size, Digest)
  | dropped(UploadId, Digest)
  | freed(Stretch)             // Only a summary has these.
  | cut_off(from_block: Size)  // A start found that the pack ends there.

pub Change is Bytes

pub spec fn Change.id(self) -> UploadId? {
  match self {
    :begun(id, _)
      | :stored(id, _, _)
      | :filled(id, _)
      | :lost(id, _)
      | :filed(id, _, _)
      | :withdrawn(id, _, _)
      | :dropped(id, _) => id
    :freed(_) | :cut_off(_) => none
  }
}

// Whether its caller counts on it for good, and wouldn't know to ask again if it were undone.
pub fn Change.is_final(self) -> Bool {
  claim never panics

  self is :filed(_, _, _) | :withdrawn(_, _, _) | :dropped(_, _)
}

// `borrowed` has the numbers of the pieces that were filled in. Their blocks are a filing's, so
// they never come free.
data Upload { plan: Plan, pieces: Pieces = Map(), borrowed: PieceSet = PieceSet.new() }

// A finished upload. Its list of pieces is at `index` in the pack, so it takes little room here.
pub data Filing { receipt: Int, plan: Plan, index: Extent }

// Receipts count from 1, in the order that the journal has the filings. `room` is the blocks of the
// pack that were given up, and haven't been used again. `reserved` is the room that has been taken
// out of that for the pieces of the batch that's being gathered, until `release_room` puts it back.
//
// Each upload is boxed, so that most of its memory comes free as soon as it goes, and their table
// is small enough to be copied when it shrinks. `removals_before_shrink` is how many more uploads
// may be filed or dropped without `remove_upload` shrinking it.
pub type Ledger {
  uploads: Map<UploadId, Box<Upload>> = Map(),
  filings: Map<UploadId, Filing> = Map(),
  room: Room = Room.new(),
  reserved: List<Stretch> = [],
  removals_before_shrink: Size = 0,
}
  // No two filings have the same receipt.
  claim every id, filing in @filings {
    every other_id, other in @filings { id == other_id or filing.receipt != other.receipt }
  }
  claim every _, filing in @filings { 1 <= filing.receipt <= @filings.size }

  // They have no gaps, and are in the order of their receipts, which compaction relies on.
  claim every i, entry in @filings.entry_list() { entry.value.receipt == i + 1 }

  // An upload that has been filed is never open again.
  claim every id, _ in @filings { not @uploads.has(id) }

  // Each piece that's held is one that its upload's plan calls for.
  claim every _, upload in @uploads {
    every number, extent in upload.pieces { upload.plan.size_of_piece(number) == extent.size }
  }

  // Only a piece that's held is borrowed.
  claim every _, upload in @uploads {
    every number: Size { upload.pieces.has(number) or not upload.borrowed.has(number) }
  }

  // Whatever is applied, a filing stays as it is, with the same receipt.
  claim every method {
    every id, filing in old @filings { @filings.get(id) == filing }
  }

pub fn Ledger.new() -> Ledger {
  claim never panics

  Ledger {}
}

pub fn Ledger.apply_all(edit self, changes: [Change]) {
  claim never panics except [sorted.SortedMap.count_one_more]

  // It follows the model in ledger_rules.stet, for every piece and for the order of the filings.
  claim every id: UploadId, number: Size {
    @slot(id, number) == slot_after_all((old self).slot(id, number), id, number, changes)
  }

  claim @filed_ids() == filed_after_all((old self).filed_ids(), changes)

  for change in changes { @apply(change) }
}

// Applies the changes as `apply_all` does. Each one's answer is taken before the next is applied,
// so requests that share a batch are answered as if they had come one at a time.
pub fn Ledger.apply_batch(edit self, changes: [Change]) -> List<Reply?> {
  claim every id: UploadId, number: Size {
    @slot(id, number) == slot_after_all((old self).slot(id, number), id, number, changes)
  }

  claim @filed_ids() == filed_after_all((old self).filed_ids(), changes)

  // Recording a loss moves no upload, so the check at startup can't skip one.
  claim if changes is [:lost(_, _)] { @ids() == (old self).ids() }

  claim result.size == changes.size
  claim every i, answer in result {
    is_right_answer(old self, changes[..i + 1], changes[i], answer)
  }

  claim never panics except [sorted.SortedMap.count_one_more]

  var answers = List<Reply?>()
  for done, change in changes {
    invariant every id: UploadId, number: Size {
      @slot(id, number) == slot_after_all((old self).slot(id, number), id, number, changes[..done])
    }

    invariant answers.size == done
    invariant every i, answer in answers {
      is_right_answer(old self, changes[..i + 1], changes[i], answer)
    }

    @apply(change)
    answers.push(@answer(change))
  }

  answers
}

fn Ledger.apply(edit self, change: Change) {
  claim every id: UploadId, number: Size {
    @slot(id, number) == slot_after((old self).slot(id, number), id, number, change)
  }

  claim @filed_ids() == filed_after((old self).filed_ids(), change)
  claim if change is :lost(_, _) { @ids() == (old self).ids() }

  // A piece that's held stays held, unless that very copy is found damaged, its upload is filed, or
  // it's taken back.
  claim every id: UploadId, number: Size {
    if (old self).piece(id, number) is some(extent) {
      @piece(id, number) == extent
        or (change is :lost(lost_id, damaged) and lost_id == id and damaged.get(number) == extent)
        or (change is :filed(filed_id, _, _) and filed_id == id)
        or change == :withdrawn(id, number, extent.digest)
        or (change is :dropped(dropped_id, digest)
          and dropped_id == id
          and (old self).plan(id)?.digest == digest)
    }
  }

  // A piece only comes to be held by being stored or filled in.
  claim every id: UploadId, number: Size {
    if @piece(id, number) is some(extent) {
      (old self).piece(id, number) == extent
        or change == :stored(id, number, extent)
        or (change is :filled(to, pieces) and to == id and pieces.get(number) == extent)
    }
  }

  // A copy that's found damaged is no longer held.
  claim if change is :lost(id, damaged) {
    every number, extent in damaged { @piece(id, number) != extent }
  }

  // What's taken back is no longer held.
  claim if change is :withdrawn(id, number, digest) { @piece(id, number)?.digest != digest }
  claim if change is :dropped(id, digest) { @filings.has(id) or @plan(id)?.digest != digest }

  // Filing an upload makes one filing the first time, and nothing else makes any.
  claim if change is :filed(id, _, _) {
    @filings.has(id)
      and @filings.size == old @filings.size + if (old @filings).has(id) { 0 } else { 1 }
  } else {
    @filings.size == old @filings.size
  }

  // A block only comes free if it had a piece that was sent and is taken back, or bytes that lost a
  // race.
  claim every block: Int {
    if @room.has(block) and not (old self).room.has(block) {
      match change {
        :withdrawn(id, _, _) | :dropped(id, _) => any number: Size {
          (old self).is_in_own_piece(block, id, number) and @piece(id, number) is none
        }
        :stored(id, number, extent) => blocks_of(extent).has(block) and @piece(id, number) != extent
        :freed(stretch) => stretch.has(block)
        else => false
      }
    }
  }

  // All the blocks of what was sent and is taken back come free.
  claim if change is :withdrawn(id, _, _) | :dropped(id, _) {
    every block: Int, number: Size {
      if (old self).is_in_own_piece(block, id, number) and @piece(id, number) is none {
        @room.has(block)
      }
    }
  }

  // A block stays free just until a piece is stored in it, or the pack is found to end before it.
  claim every block: Int {
    if (old self).room.has(block) {
      @room.has(block) == match change {
        :stored(id, number, extent) =>
          not (blocks_of(extent).has(block) and @piece(id, number) == extent)
        :cut_off(end) => block < end
        else => true
      }
    }
  }

  match change {
    :begun(id, plan) => if @find_plan(id) is none { @uploads[id] = Box.of(Upload { plan }) }
    :stored(id, number, extent) => {
      if edit @uploads.get(id) is some(upload) and upload.store(number, extent) {
        @room.remove(blocks_of(extent))
      } else {
        @room.add(blocks_of(extent))  // It lost a race, so nobody will read those bytes.
      }
    }
    :filled(id, pieces) => if edit @uploads.get(id) is some(upload) { upload.fill(pieces) }
    :lost(id, damaged) => if edit @uploads.get(id) is some(upload) { upload.lose(damaged) }
    :filed(id, plan, index) => {
      if @filings.has(id) { return }
      remove_upload(edit @uploads, edit @removals_before_shrink, id)
      @filings[id] = Filing { receipt: @filings.size + 1, plan, index }
    }
    :withdrawn(id, number, digest) => {
      edit upload = @uploads.get(id) else return
      if upload.withdraw(number, digest) is some(extent) { @room.add(blocks_of(extent)) }
    }
    :dropped(id, digest) => {
      upload = @uploads.get(id) else return
      if upload.plan.digest != digest { return }
      free_own(edit @room, upload)
      remove_upload(edit @uploads, edit @removals_before_shrink, id)
    }
    :freed(stretch) => @room.add(stretch)
    :cut_off(block) => @room.remove(Stretch { start: block, end: Size.largest() })
  }
}

// A table keeps the memory of what's removed from it. This gives that back, each time that an
// eighth of the uploads have gone.
fn remove_upload(edit uploads: Map<UploadId, Box<Upload>>, edit countdown: Size, id: UploadId) {
  if uploads.swap_remove(id) is none { return }
  if countdown > 0 {
    countdown -= 1
  } else {
    uploads.shrink_to_fit()
    countdown = uploads.size / 8
  }
}

fn free_own(edit room: Room, upload: Upload) {
  claim every block: Int {
    room.has(block)
      == ((old room).has(block) or any number, extent in upload.pieces {
        not upload.borrowed.has(number) and blocks_of(extent).has(block)
      })
  }

  for next, extent in upload.pieces {
    invariant every block: Int {
      room.has(block)
        == ((old room).has(block) or any number, freed in upload.pieces {
          not _rest.has(number) and not upload.borrowed.has(number) and blocks_of(freed).has(block)
        })
    }

    if not upload.borrowed.has(next) { room.add(blocks_of(extent)) }
  }
}

// Returns whether it then holds that copy of the piece.
fn Upload.store(edit self, number: Size, extent: Extent) -> Bool {
  if @needs(number, extent) { @pieces[number] = extent }
  @pieces.get(number) == extent
}

fn Upload.fill(edit self, pieces: Pieces) {
  claim @plan == old @plan
  claim every number: Size {
    if pieces.get(number) is some(extent) and (old self).needs(number, extent) {
      @pieces.get(number) == extent and @borrowed.has(number)
    } else {
      @pieces.get(number) == (old @pieces).get(number)
        and @borrowed.has(number) == (old @borrowed).has(number)
    }
  }

  for number, extent in pieces {
    if @needs(number, extent) {
      @pieces[number] = extent
      @borrowed.add(number)
    }
  }
}

// A piece that has been sent again since the damage was found is somewhere else, and stays.
fn Upload.lose(edit self, damaged: Pieces) {
  claim @plan == old @plan
  claim every number: Size {
    if damaged.has(number) and damaged.get(number) == (old @pieces).get(number) {
      not @pieces.has(number) and not @borrowed.has(number)
    } else {
      @pieces.get(number) == (old @pieces).get(number)
        and @borrowed.has(number) == (old @borrowed).has(number)
    }
  }

  for number, extent in damaged {
    if @pieces.get(number) == extent { @borrowed.remove(number) }
  }

  @pieces.retain((number, extent) => damaged.get(number) != extent)
}

fn Upload.needs(self, number: Size, extent: Extent) -> Bool {
  not @pieces.has(number) and @plan.size_of_piece(number) == extent.size
}

// Takes out the piece if it's held with that digest. Returns where it was, unless it was borrowed.
fn Upload.withdraw(edit self, number: Size, digest: Digest) -> Extent? {
  if @pieces.get(number)?.digest != digest { return none }
  extent = @pieces.swap_remove(number)
  was_borrowed = @borrowed.has(number)
  @borrowed.remove(number)

  // This gives the memory back, each time that half of the pieces have gone.
  if @pieces.size.count_ones() <= 1 { @pieces.shrink_to_fit() }
  if was_borrowed { none } else { extent }
}

pub fn Ledger.plan(self, id: UploadId) -> Plan? {
  claim never panics

  @find_plan(id)
}

// The ledger's own methods call this, since the callers of `Books.plan` have claims about its
// calls.
fn Ledger.find_plan(self, id: UploadId) -> Plan? {
  @uploads.get(id)?.plan else @filings.get(id)?.plan
}

// Returns where a piece of an unfinished upload is, if it's held.
fn Ledger.piece(self, id: UploadId, number: Size) -> Extent? {
  claim never panics

  (try @uploads.get(id)).pieces.get(number)
}

// Whether a piece of an unfinished upload is held, and was filled in.
pub fn Ledger.is_borrowed(self, id: UploadId, number: Size) -> Bool {
  claim never panics
  claim result == (@slot(id, number) is :open(_, some(_), true))

  @uploads.get(id) is some(upload) and upload.borrowed.has(number)
}

pub fn Ledger.pieces(self, id: UploadId) -> Pieces {
  claim never panics
  claim every number: Size { result.get(number) == @piece(id, number) }

  @uploads.get(id)?.pieces else Map()
}

// Returns the pieces that an unfinished upload holds, in order.
pub fn Ledger.held(self, id: UploadId) -> List<HeldPiece> {
  claim never panics
  claim every piece in result { @piece(id, piece.number)?.digest == piece.digest }
  claim if @plan(id) is some(plan) {
    every number in 0..plan.piece_count() {
      @piece(id, number) is none or any piece in result { piece.number == number }
    }
  }

  claim every i in 1..result.size { result[i - 1].number < result[i].number }

  upload = @uploads.get(id) else return []
  var held = List<HeldPiece>()
  for number in 0..upload.plan.piece_count() {
    if upload.pieces.get(number) is some(extent) {
      held.push(HeldPiece { number, digest: extent.digest })
    }
  }

  held
}

// Returns the numbers of the pieces that an unfinished upload still needs, in order.
pub fn Ledger.missing(self, id: UploadId) -> List<Size>? {
  claim never panics
  claim (result is not none) == @uploads.has(id)
  claim if result is some(numbers) and @plan(id) is some(plan) {
    every number: Size {
      numbers.has(number) == (number * plan.piece_size < plan.size and @piece(id, number) is none)
    }
  }

  claim if result is some(numbers) {
    every i in 1..numbers.size { numbers[i - 1] < numbers[i] }
  }

  (try @uploads.get(id)).missing()
}

fn Upload.missing(self) -> List<Size> {
  claim every number: Size {
    result.has(number) == (number < @plan.piece_count() and not @pieces.has(number))
  }

  claim every i in 1..result.size { result[i - 1] < result[i] }

  var numbers = List<Size>()
  for number in 0..@plan.piece_count() {
    if not @pieces.has(number) { numbers.push(number) }
  }

  numbers
}

// Returns where all of an unfinished upload's pieces are, or none if any is missing.
pub fn Ledger.index(self, id: UploadId) -> Index? {
  claim never panics
  claim (result is not none)
    == (@uploads.get(id) is some(upload)
      and every number in 0..upload.plan.piece_count() { upload.pieces.has(number) })
  claim if result is some(index) {
    @filing(id) is none
      and @plan(id) is some(plan)
      and index.pieces.size == plan.piece_count()
      and every number, extent in index.pieces { @piece(id, number) == extent }
  }

  upload = try @uploads.get(id)
  var pieces = List<Extent>()
  for number in 0..upload.plan.piece_count() { pieces.push(try upload.pieces.get(number)) }

  Index { pieces }
}

pub fn Ledger.filing(self, id: UploadId) -> Filing? {
  claim never panics

  // The receipt is the upload's place among the filings, so nobody else is told the same one.
  claim (result is not none) == @filed_ids().has(id)
  claim if result is some(filing) { @filed_ids().get(filing.receipt - 1) == id }

  @filings.get(id)
}

// Whether the books list any bytes in the pack.
pub fn Ledger.needs_pack(self) -> Bool {
  claim never panics
  claim result
    == any id: UploadId, number: Size { @filing(id) is not none or @piece(id, number) is not none }

  not @filings.is_empty() or @uploads.any((_, upload) => not upload.pieces.is_empty())
}

// ## Using room again
// While the flusher gathers a batch, it reserves the room of each piece, so that the next doesn't
// get the same. It releases all that before the batch is recorded, since only a change may use room
// up.

pub fn Ledger.find_room(self, block_count: Size) -> Stretch? {
  claim never panics
  claim if result is some(found) {
    every block in found.start..found.end { @room.has(block) }
  }

  claim if result is none and block_count > 0 {
    every start: Int {
      any block in start..start + block_count { not @room.has(block) }
    }
  }

  @room.find(block_count)
}

pub fn Ledger.reserve_room(edit self, stretch: Stretch) {
  claim never panics except [sorted.SortedMap.count_one_more]
  claim every block: Int {
    @room.has(block) == ((old self).room.has(block) and not stretch.has(block))
  }

  @room.remove(stretch)
  @reserved.push(stretch)
}

pub fn Ledger.release_room(edit self) {
  claim never panics except [sorted.SortedMap.count_one_more]

  while @reserved.pop() is some(stretch) { @room.add(stretch) }
}

// ## Compaction
// Applying the summary of each upload, in the order of `id_at`, and then freeing each stretch of
// room, rebuilds the ledger, as ledger_rules.stet proves.

// The filings come first, in the order that they were made, so they get the same receipts again.
// It gives one at a time, since a list of them all might not fit in memory beside the books.
pub fn Ledger.id_at(self, position: Size) -> UploadId? {
  claim never panics
  claim result == @ids().get(position)

  if position < @filings.size { return @filings.key_at(position) }
  among_uploads = position - @filings.size
  if among_uploads < @uploads.size { @uploads.key_at(among_uploads) } else { none }
}

// Returns the fewest changes that bring an upload to where it is now.
pub fn Ledger.summary(self, id: UploadId) -> List<Change> {
  claim never panics
  claim every change in result { change.id() == id }

  // In books that don't know the upload, they restore each piece, and give a filing the next place.
  claim every number: Size {
    slot_after_all(:unknown, id, number, result) == @slot(id, number)
  }

  claim every filed: List<UploadId> {
    filed_after_all(filed, result)
      == if @filings.has(id) and not filed.has(id) { filed + [id] } else { filed }
  }

  if @filings.get(id) is some(filing) { return [:filed(id, filing.plan, filing.index)] }
  upload = @uploads.get(id) else return []
  var changes: List<Change> = [:begun(id, upload.plan)], borrowed: Pieces = Map()
  for number, extent in upload.pieces {
    invariant every other: Size {
      borrowed.get(other)
        == if not _rest.has(other) and upload.borrowed.has(other) {
          upload.pieces.get(other)
        } else {
          none
        }
    }

    invariant every other: Size {
      slot_after_all(:unknown, id, other, changes) == :open(
        upload.plan,
        if _rest.has(other) or upload.borrowed.has(other) {
          none
        } else {
          upload.pieces.get(other)
        },
        false,
      )
    }

    if upload.borrowed.has(number) {
      borrowed[number] = extent
    } else {
      changes.push(:stored(id, number, extent))
    }
  }

  if not borrowed.is_empty() { changes.push(:filled(id, borrowed)) }
  changes
}

// Returns the first stretch of room that has `block` or a later one.
pub fn Ledger.room_from(self, block: Size) -> Stretch? {
  claim never panics

  @room.first_from(block + 1)
}
