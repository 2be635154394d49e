// What the journal may come to say, or may say already, that the books don't. A write that wasn't
// confirmed can take effect at the next start, until a flush succeeds and so settles it.
import ./bundle { UploadId }

pub shared port Doubts = Unsettled {
  join_line,
  leave_line,
  note_take_back,
  note_flush,
  is_in_line,
  may_take_back,
  has_flush_failed,
}

// `in_line` counts the callers who are waiting for the flusher to take something back.
pub type Unsettled {
  in_line: Map<UploadId, Int> = Map(),
  take_backs: Set<UploadId> = Set(),
  is_unconfirmed: Bool = false,
}

pub fn Unsettled.new() -> Unsettled { Unsettled {} }

pub unique type PlaceInLine { id: UploadId } cleanup Doubts.leave_line(id)

pub fn Unsettled.join_line(edit self, id: UploadId) -> PlaceInLine {
  @in_line.increment(id)
  PlaceInLine { id }
}

pub fn Unsettled.leave_line(edit self, id: UploadId) {
  edit count = @in_line.get(id) else return
  if count > 1 { count -= 1 } else { @in_line.swap_remove(id) }
}

pub fn Unsettled.is_in_line(self, id: UploadId) -> Bool { @in_line.has(id) }

pub fn Unsettled.note_take_back(edit self, id: UploadId) { @take_backs.add(id) }

pub fn Unsettled.note_flush(edit self, has_succeeded: Bool) {
  @is_unconfirmed = not has_succeeded
  if has_succeeded { @take_backs = Set() }
}

// Whether the upload may lose pieces that the books still hold.
pub fn Unsettled.may_take_back(self, id: UploadId) -> Bool {
  @in_line.has(id) or @take_backs.has(id)
}

// Whether the journal may have any change that the books don't.
pub fn Unsettled.has_flush_failed(self) -> Bool { @is_unconfirmed }
