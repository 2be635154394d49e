// What the journal may say that the books don't. A write that wasn't confirmed can take effect at
// the next start, until a flush succeeds and so settles it.
import ./bundle { UploadId }

pub shared port Doubts = Unsettled { note_take_back, note_flush, has_take_back, has_flush_failed }

pub type Unsettled { take_backs: Set<UploadId> = Set(), is_unconfirmed: Bool = false }

pub fn Unsettled.new() -> Unsettled { Unsettled {} }

pub fn Unsettled.note_take_back(edit self, id: UploadId) { @take_backs.add(id) }

pub fn Unsettled.note_flush(edit self, has_succeeded: Bool) {
  @is_unconfirmed = not has_succeeded
  if has_succeeded { @take_backs = Set() }
}

// Whether a WITHDRAW or a DROP of the upload has joined a batch since the last good flush.
pub fn Unsettled.has_take_back(self, id: UploadId) -> Bool { @take_backs.has(id) }

// Whether the journal may have any change that the books don't.
pub fn Unsettled.has_flush_failed(self) -> Bool { @is_unconfirmed }
