// The one task that writes to the disk. Connections hand it their changes, and wait for the flush.
import server/mailbox
import ./journal { Journal }
import ./ledger { Change }

pub shared port Writes = mailbox.Mailbox<Change, Outcome>

// A write that's unconfirmed may still turn out to have been saved, after a restart.
pub type Outcome = saved | unconfirmed

// Returns once the change is on the disk and in the books, or can't be.
pub fn save(change: Change) -> Outcome {
  mailbox.call(Writes, change) catch _ { :unconfirmed }
}

// Serves calls of `save` until it's canceled.
pub fn run(edit journal: Journal) {
  mailbox.serve(Writes, change => {
    journal.record([change]) catch e {
      Log.line("a flush failed: {e}")
      return :unconfirmed
    }

    :saved
  })
}
