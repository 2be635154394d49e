// The one task that writes to the disk. Connections hand it their writes, which it gathers into
// batches, so that many callers share each flush.
import tasks
import server/mailbox { Ticket }
import ./bundle { Digest, Extent, Plan, UploadId }
import ./doubts { Doubts }
import ./flush_policy { FlushPolicy }
import ./journal { Journal }
import ./ledger { Books, Change, Pieces }
import ./pack { Blob, Pack }
import ./protocol { Refusal, Reply }

pub shared port Writes = mailbox.Mailbox<Call, Outcome>

pub type Write =
  | begin(UploadId, Plan)
  | piece(UploadId, number: Size, Blob)
  | fill(UploadId, from_filing: Pieces)
  | loss(UploadId, damaged: Pieces)
  | filing(UploadId, Plan, index: Blob)
  | withdrawal(UploadId, number: Size, Digest)
  | drop(UploadId, Digest)

pub spec fn Write.id(self) -> UploadId {
  match self {
    :begin(id, _)
      | :piece(id, _, _)
      | :fill(id, _)
      | :loss(id, _)
      | :filing(id, _, _)
      | :withdrawal(id, _, _)
      | :drop(id, _) => id
  }
}

// A call with no write just waits for a flush.
pub data Call { write: Write?, sent_at: MonotonicTime }

// A write that's unconfirmed may still turn out to have been saved, after a restart.
pub type Outcome = saved(answer: Reply?) | unconfirmed

// Returns once the write is on the disk and in the books, or can't be.
pub fn save(take write: Write) -> Outcome { call(write) }

pub fn save_or_refuse(take write: Write) fails Refusal {
  if save(write) is :unconfirmed { fail Refusal.disk }
}

// For a write that the books have an answer to, in ledger_answers.stet.
pub fn save_for_answer(take write: Write) -> Reply fails Refusal {
  :saved(answer) = save(write) else fail Refusal.disk
  answer else panic("the books have an answer once the change has been applied")
}

// Waits for a flush that comes after every write that's already in line. Returns whether it
// succeeded, in which case the journal has nothing that the books don't.
pub fn settle() -> Bool {
  claim before call(write) { write is none }
  claim result == (call returned :saved(_))

  call(none) is :saved(_)
}

fn call(take write: Write?) -> Outcome {
  mailbox.call(Writes, Call { write, sent_at: Clock.monotonic() }) catch _ { :unconfirmed }
}

// What's waiting for the next flush. Each change has a caller, and `settlers` have no change.
data Batch {
  changes: List<Change> = [],
  callers: List<Ticket> = [],
  settlers: List<Ticket> = [],
  bytes: Int = 0,
}

// Serves calls of `save` and `settle` until it's canceled.
pub fn run(edit pack: Pack, edit journal: Journal, policy: FlushPolicy) {
  // Nobody hears that a write is saved unless the latest flush succeeded, and each caller gets the
  // answer to their own change.
  claim before Writes.reply(caller, outcome) {
    if outcome is :saved(answer) {
      last gather returned some(batch)
        and last flush returned some(answers)
        and ((answer is none and batch.settlers.has(caller))
          or any i, each in batch.callers { each == caller and answers.get(i) == some(answer) })
    }
  }

  // Each flush is of the batch that was just gathered.
  claim before flush(_, _, changes) {
    last gather returned some(batch) and identical(changes, batch.changes)
  }

  while gather(edit pack, edit journal, policy) is some(batch) {
    if batch.changes.is_empty() and batch.settlers.is_empty() { continue }
    flushed = flush(edit pack, edit journal, batch.changes)
    Doubts.note_flush(has_succeeded: flushed is not none)
    for i, caller in batch.callers {
      Writes.reply(caller, if flushed is some(answers) { :saved(answers[i]) } else { :unconfirmed })
    }

    for settler in batch.settlers {
      Writes.reply(settler, if flushed is none { :unconfirmed } else { :saved(none) })
    }

    has_upload_ended = batch.changes.any(change => change is :filed(_, _, _) | :dropped(_, _))
    journal.compact_if_due(has_upload_ended) catch e { Log.line("a compaction failed: {e}") }
  }
}

// Waits for a call, and then for more until the policy says to flush. Returns none if it's
// canceled before the first.
fn gather(edit pack: Pack, edit journal: Journal, policy: FlushPolicy) -> Batch? {
  claim after Books.reserve_room(_) returned _ { Books.release_room called }

  (first_caller, first) = try mailbox.receive(Writes)
  var batch = Batch {}
  batch.accept(edit pack, edit journal, first_caller, first)
  while next_call(policy, Clock.monotonic() - first.sent_at, batch.bytes) is some((caller, next)) {
    batch.accept(edit pack, edit journal, caller, next)
  }

  Books.release_room()
  batch
}

fn next_call(policy: FlushPolicy, waited: Duration, bytes: Int) -> (Ticket, Call)? {
  // It takes no more once enough bytes are waiting, and never waits past the time limit.
  claim if bytes >= policy.max_bytes { result is none and receive_within never called }
  claim before receive_within(limit) { waited < 0s or waited + limit <= policy.max_wait }

  match policy.next_step(waited, bytes) {
    :flush_now => none
    :take_queued => Writes.try_receive()
    :wait(time_left) => receive_within(time_left)
  }
}

fn receive_within(limit: Duration) -> (Ticket, Call)? {
  tasks.limit_waits(limit, () => mailbox.receive(Writes))
}

fn Batch.accept(edit self, edit pack: Pack, edit journal: Journal, caller: Ticket, asked: Call) {
  // A caller who has a write is never answered as if they had none.
  claim asked.write is none or @settlers == old @settlers

  match asked.write {
    some(write) => @add(edit pack, edit journal, caller, write)
    none => @settlers.push(caller)
  }
}

// A write that the pack can't take is answered at once, and the rest of the batch goes on.
fn Batch.add(edit self, edit pack: Pack, edit journal: Journal, caller: Ticket, write: Write) {
  // The write's change, its caller and its size join the batch together, or none of them does.
  claim if last stage returned change {
    @changes == old @changes + [change]
      and @callers == old @callers + [caller]
      and @bytes == old @bytes + write.size()
  } else {
    identical(self, old self)
  }

  claim before stage(_, _, staged) { identical(staged, write) }

  change = stage(edit pack, edit journal, write) catch e {
    Log.line("a write failed: {e}")
    return Writes.reply(caller, :unconfirmed)
  }

  // An unknown name has nothing to lose, and a client could send any number of those.
  if change is :withdrawn(id, _, _) | :dropped(id, _) and Books.plan(id) is not none {
    Doubts.note_take_back(id)
  }

  @changes.push(change)
  @callers.push(caller)
  @bytes += write.size()
}

// A fill has no bytes for the pack, but its list counts, since a start has to hold a whole record.
fn Write.size(self) -> Int {
  match self {
    :begin(_, _) | :loss(_, _) | :withdrawal(_, _, _) | :drop(_, _) => 0
    :piece(_, _, blob) | :filing(_, _, blob) => blob.bytes.size
    :fill(_, pieces) => pieces.size * bundle.extent_size
  }
}

// Puts a write's bytes in the pack, and returns the change that will record it.
fn stage(edit pack: Pack, edit journal: Journal, write: Write) -> Change {
  claim if succeeds {
    match (write, result) {
      (:begin(id, plan), :begun(to, recorded)) => to == id and recorded == plan
      (:piece(id, number, blob), :stored(to, stored, extent)) =>
        to == id and stored == number and place(_, _, blob) returned extent
      (:fill(id, pieces), :filled(to, recorded)) => to == id and recorded == pieces
      (:loss(id, damaged), :lost(to, recorded)) => to == id and recorded == damaged
      (:filing(id, plan, blob), :filed(to, recorded, extent)) =>
        to == id and recorded == plan and Pack.add(_, blob) returned extent
      (:withdrawal(id, number, digest), _) => result == :withdrawn(id, number, digest)
      (:drop(id, digest), _) => result == :dropped(id, digest)
      else => false
    }
  }

  // A fill puts nothing in the pack.
  claim if write is :fill(_, _) { Pack.add never called and Pack.overwrite never called }

  match write {
    :begin(id, plan) => :begun(id, plan)
    :piece(id, number, blob) => :stored(id, number, place(edit pack, edit journal, blob))
    :fill(id, pieces) => :filled(id, pieces)
    :loss(id, damaged) => :lost(id, damaged)
    :filing(id, plan, index) => :filed(id, plan, pack.add(index))
    :withdrawal(id, number, digest) => :withdrawn(id, number, digest)
    :drop(id, digest) => :dropped(id, digest)
  }
}

// Writes a piece in room that was taken back, or else at the end of the pack.
fn place(edit pack: Pack, edit journal: Journal, blob: Blob) -> Extent {
  claim if succeeds {
    Pack.add(_, blob) returned result or Pack.overwrite(_, blob, _) returned result
  }

  // The pack only grows if the books have no stretch that's large enough.
  claim before Pack.add(_, _) {
    last Books.find_room(count) returned none and count == blob.block_count()
  }

  // It only writes over room that's free, that nothing in the journal points to, and that the next
  // piece won't be given too.
  claim before Pack.overwrite(_, _, used) {
    last Books.find_room returned some(found)
      and found == used
      and Journal.mend returned _
      and Books.reserve_room(used) called
  }

  stretch = Books.find_room(blob.block_count()) else return pack.add(blob)

  // A record that failed may still say that another piece is there.
  journal.mend()
  Books.reserve_room(stretch)
  pack.overwrite(blob, stretch)
}

// Returns the answer to each change, or none if the disk fails.
//
// The pack goes first, or the disk could reorder the writes and keep a record without its data.
fn flush(edit pack: Pack, edit journal: Journal, changes: [Change]) -> List<Reply?>? {
  claim before Journal.record(_, _) { Pack.flush returned _ }
  claim before Journal.record(_, recorded) { identical(recorded, changes) }
  claim (result is not none) == (Journal.record returned _)
  claim if result is some(answers) {
    last Journal.record returned recorded and recorded == answers
  }

  {
    pack.flush()
    journal.record(changes)
  } catch e {
    Log.line("a flush failed: {e}")
    return none
  }
}
