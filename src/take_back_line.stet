// Counts, for each upload, the callers who are waiting for the flusher to take something back.
import ./bundle { UploadId }

pub shared port TakeBackLine = Waiting { join, leave, has }

pub type Waiting { counts: Map<UploadId, Int> = Map() }

pub fn Waiting.new() -> Waiting { Waiting {} }

pub unique type Place { id: UploadId } cleanup TakeBackLine.leave(id)

pub fn Waiting.join(edit self, id: UploadId) -> Place {
  @counts.increment(id)
  Place { id }
}

pub fn Waiting.leave(edit self, id: UploadId) {
  edit count = @counts.get(id) else return
  if count > 1 { count -= 1 } else { @counts.swap_remove(id) }
}

pub fn Waiting.has(self, id: UploadId) -> Bool { @counts.has(id) }
