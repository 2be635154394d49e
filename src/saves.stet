// Remembers what each connection has saved lately, so that a WITHDRAW or a DROP that has waited can
// tell whether another connection has saved what it would take back. None of this outlasts the
// requests that may be waiting, so none of it goes on the disk.
import ./bundle { Name, UploadId }

pub shared port Saves = Recent { open, close, note, is_overtaken }

// A connection's run of requests, from a moment when none of them had arrived. The server can't
// tell just when a request came if it was busy with an earlier one, so it goes by that moment.
pub unique type Backlog { accountant: Text, number: Size } cleanup Saves.close(accountant, number)

// Whatever saves a part of an upload saves the `upload` too. `borrowed` stands for all the pieces
// that were filled in.
pub type Part = upload | piece(Size) | borrowed

// When something was last saved, and by which backlog, and when it last was by any other. A time is
// the number of the newest backlog at that moment, and they count from 1.
data Stamp { by: Size = 0, at: Size = 0, earlier_at: Size = 0 }

fn Stamp.renew(edit self, by: Size, now: Size) {
  self = Stamp { by, at: now, earlier_at: if by == @by { @earlier_at } else { @at } }
}

// Whether it was saved by another backlog, after this one began.
fn Stamp.overtakes(self, backlog: Size) -> Bool {
  backlog <= if @by == backlog { @earlier_at } else { @at }
}

// It overtakes every backlog that the other does.
spec fn Stamp.covers(self, other: Stamp) -> Bool {
  other.earlier_at <= other.at <= @at
    and other.earlier_at <= @earlier_at
    and (other.by == @by or other.at <= @earlier_at)
}

// One accountant's backlogs and saves. `latest` is about all of the saves, and `forgotten` about
// all those that there was no memory to keep apart.
type Account {
  newest: Size = 0,
  backlogs: Set<Size> = Set(),
  stamps: Map<(Name, Part), Stamp> = Map(),
  latest: Stamp = Stamp {},
  forgotten: Stamp = Stamp {},
  tidy_at: Int = 0,
}
  claim every backlog in @backlogs { 1 <= backlog <= @newest }
  claim @latest.earlier_at <= @latest.at <= @newest
  claim @latest.covers(@forgotten)
  claim every _, stamp in @stamps { @latest.covers(stamp) }

  // Once a backlog has been overtaken, it stays so, whatever is saved or forgotten.
  claim every method {
    every backlog: Size, name: Name, part: Part {
      if (old @backlogs).has(backlog) and (old self).is_overtaken(backlog, name, part) {
        not @backlogs.has(backlog) or @is_overtaken(backlog, name, part)
      }
    }
  }

fn Account.open(edit self) -> Size {
  @newest += 1
  @backlogs.add(@newest)
  @newest
}

fn Account.close(edit self, backlog: Size) { @backlogs.swap_remove(backlog) }

fn Account.is_overtaken(self, backlog: Size, name: Name, part: Part) -> Bool {
  @forgotten.overtakes(backlog)
    or (@stamps.get((name, part)) is some(stamp) and stamp.overtakes(backlog))
}

fn Account.note(edit self, by: Size, name: Name, part: Part) {
  claim every other in @backlogs { other == by or @is_overtaken(other, name, part) }

  @latest.renew(by, @newest)
  @stamps.get_or_insert((name, part), Stamp {}).renew(by, @newest)
}

// Drops the stamps that are older than every backlog. If too many are left, `forgotten` stands in
// for them, which can only make more requests count as overtaken.
fn Account.tidy(edit self, max_stamps: Int) {
  oldest = @backlogs.keys().min() else return
  @stamps.retain((_, stamp) => stamp.at >= oldest)
  if @stamps.size > max_stamps {
    @forgotten = @latest
    @stamps.clear()
  }

  @stamps.shrink_to_fit()
  @tidy_at = 2 * @stamps.size + @backlogs.size
}

// An accountant only has an account while they have a backlog. They share `max_stamps` evenly.
pub type Recent { max_stamps: Int, accounts: Map<Text, Account> = Map() }
  // Nothing that anyone does clears an open backlog once it has been overtaken.
  claim every method {
    every backlog: Backlog, id: UploadId, part: Part {
      if (old self).is_open(backlog) and @is_open(backlog) and id.accountant == backlog.accountant {
        @is_overtaken(backlog, id, part) or not (old self).is_overtaken(backlog, id, part)
      }
    }
  }

spec fn Recent.is_open(self, backlog: Backlog) -> Bool {
  @accounts.get(backlog.accountant) is some(account) and account.backlogs.has(backlog.number)
}

// A stamp takes up to this much, with its name, and there are up to twice as many before a tidy.
const memory_per_stamp = 2 * 256

pub fn Recent.new(memory: Int) -> Recent { Recent { max_stamps: memory / memory_per_stamp } }

pub fn Recent.open(edit self, accountant: Str) -> Backlog {
  Backlog { accountant, number: @accounts.get_or_insert_by(accountant, () => Account {}).open() }
}

pub fn Recent.close(edit self, accountant: Str, number: Size) {
  edit account = @accounts.get(accountant) else return
  account.close(number)
  if account.backlogs.is_empty() { @accounts.swap_remove(accountant) }
}

pub fn Recent.note(edit self, backlog: Backlog, id: UploadId, part: Part) {
  // It overtakes each of that accountant's other backlogs.
  claim every other: Backlog {
    if @is_open(other) and other.accountant == id.accountant and other.number != backlog.number {
      @is_overtaken(other, id, part) and @is_overtaken(other, id, :upload)
    }
  }

  share = @max_stamps / max(@accounts.size, 1)
  edit account = @accounts.get(id.accountant) else return
  account.note(backlog.number, id.name, :upload)
  account.note(backlog.number, id.name, part)
  if account.stamps.size > account.tidy_at { account.tidy(share) }
}

// Whether another connection may have saved that part since the backlog began.
pub fn Recent.is_overtaken(self, backlog: Backlog, id: UploadId, part: Part) -> Bool {
  @accounts.get(id.accountant) is some(account)
    and account.is_overtaken(backlog.number, id.name, part)
}
