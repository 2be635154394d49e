// How the server shares out its memory: what each request reserves before it runs, and when the
// books have to stop growing. All sizes are in bytes.
import runtime
import server/config
import ./bundle { Plan, extent_size, max_piece_count, max_piece_size }
import ./protocol { Refusal, max_held_line_size }

const number_size = 8
const digest_size = 32
const held_piece_size = number_size + digest_size

// A piece of up to 128 KiB is read without waiting for memory, and copied for the flusher.
// Anything larger waits for its own.
pub const per_connection = 256 << 10

// A SHOW has a line for each piece, and the list that they're made from, which is counted twice.
pub fn to_show(plan: Plan) -> Int {
  (max_held_line_size + 2 * held_piece_size) * plan.piece_count()
}

const missing_list_size = number_size * max_piece_count

// The flusher makes the missing lists of a whole batch at once, and each is copied for its caller.
pub const to_withdraw = 2 * missing_list_size

// Reading a bundle holds one piece, and about three copies of its index.
const index_copies = 3

pub fn to_read(plan: Plan) -> Int {
  plan.piece_size + index_copies * extent_size * plan.piece_count()
}

const to_read_the_largest = max_piece_size + index_copies * extent_size * max_piece_count

// The caller, the mailbox, the batch, the journal's record and the books each have a copy of what's
// filled in.
const fill_copies = 5

pub fn to_fill(source: Plan, piece_count: Size) -> Int {
  to_read(source) + fill_copies * extent_size * piece_count
}

// The notes of what each connection has saved get a 32nd of the limit.
pub fn for_saves() -> Int { (runtime.read(:memory_limit) else Size.largest()) / 32 }

// A tenth of the limit is kept free, in case one of the books' tables has to grow.
fn for_a_table_to_grow() -> Int { (runtime.read(:memory_limit) else 0) / 10 }

// Whether more may be kept in memory. It leaves enough to finish an upload, which frees some.
pub fn can_keep_more() -> Bool {
  config.has_memory_for_growth(to_read_the_largest + for_a_table_to_grow())
}

// For a write that adds to what the books keep in memory.
pub fn refuse_if_full() fails Refusal {
  if not can_keep_more() { fail Refusal.full }
}
