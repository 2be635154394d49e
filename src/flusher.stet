// The one task that writes to the disk. Connections hand it their writes, and wait for the flush.
import server/mailbox
import ./bundle { Plan, UploadId }
import ./journal { Journal }
import ./ledger { Change }
import ./pack { Blob, Pack }

pub shared port Writes = mailbox.Mailbox<Write, Outcome>

pub type Write = begin(UploadId, Plan) | piece(UploadId, number: Size, Blob)

// A write that's unconfirmed may still turn out to have been saved, after a restart.
pub type Outcome = saved | unconfirmed

// Returns once the write is on the disk and in the books, or can't be.
pub fn save(take write: Write) -> Outcome {
  mailbox.call(Writes, write) catch _ { :unconfirmed }
}

// Serves calls of `save` until it's canceled.
pub fn run(edit pack: Pack, edit journal: Journal) {
  mailbox.serve(Writes, write => {
    flush(edit pack, edit journal, [stage(edit pack, write)]) catch e {
      Log.line("a flush failed: {e}")
      return :unconfirmed
    }

    :saved
  })
}

// Puts a write's bytes in the pack, and returns the change that will record it.
fn stage(edit pack: Pack, write: Write) -> Change {
  match write {
    :begin(id, plan) => :begun(id, plan)
    :piece(id, number, blob) => :stored(id, number, pack.add(blob))
  }
}

// The pack goes first, or the disk could reorder the writes and keep a record without its data.
fn flush(edit pack: Pack, edit journal: Journal, changes: [Change]) {
  pack.flush()
  journal.record(changes)
}
