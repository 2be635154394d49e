// STATUS, SHOW and FETCH, which change nothing.
import server/listener
import ../bundle { HeldPiece, Plan, UploadId }
import ../ledger { Books }
import ../memory_budget
import ../pack { Reader }
import ../protocol { Refusal, Reply }
import ../reading

// The reply has the receipt or the missing list that the books last gave for this upload.
pub spec fn is_status_of(id: UploadId, reply: Reply) -> Bool {
  match reply {
    :receipt(number) => last Books.filing(id) returned some(filing) and filing.receipt == number
    :missing(numbers) => last Books.missing(id) returned some(listed) and listed == numbers
    else => false
  }
}

// A reply only says what's in the books, and never what a write was meant to put there, since
// another caller's may have come first.
pub fn status(id: UploadId) -> Reply fails Refusal {
  claim if succeeds { is_status_of(id, result) }

  // It's only refused if the books have neither.
  claim fails == (Books.filing(id) returned none and Books.missing(id) returned none)

  if Books.filing(id) is some(filing) { return :receipt(filing.receipt) }
  :missing(Books.missing(id) else fail Refusal.unknown)
}

// Sends an upload's plan and the pieces that it holds, and returns its status.
pub fn show(edit connection: listener.Connection, id: UploadId) -> Reply {
  claim if succeeds { is_status_of(id, result) and send_listing.calls.size == 1 }
  claim before send_listing(_, plan, held) {
    last Books.plan(id) returned some(begun)
      and begun == plan
      and last Books.held(id) returned listed
      and listed == held
  }

  // While this waits for memory, the name may come to stand for a bundle with more pieces.
  var reserved = 0
  while Books.plan(id) is some(plan) and memory_budget.to_show(plan) > reserved {
    reserved = memory_budget.to_show(plan)
    connection.reserve_memory(reserved)
  }

  (plan, held, reply) = snapshot(id)
  send_listing(edit connection, plan, held)
  reply
}

// The books never wait, and this uses nothing else, so all three describe one moment.
fn snapshot(id: UploadId) -> (Plan, List<HeldPiece>, Reply) fails Refusal uses Books {
  (Books.plan(id) else fail Refusal.unknown, Books.held(id), status(id))
}

pub fn send_listing(edit connection: listener.Connection, plan: Plan, held: [HeldPiece]) {
  claim before listener.Connection.send(_, sent) { sent == protocol.listing(plan, held) }

  connection.send(protocol.listing(plan, held))
}

// Sends each piece of a filing, in order. An unfinished upload just gets its status.
pub fn fetch(edit connection: listener.Connection, reader: Reader, id: UploadId) -> Reply {
  claim if succeeds { is_status_of(id, result) }

  // It reads this filing's index, and then every piece that's listed there, in order.
  claim before reading.read_index(_, filing) {
    last Books.filing(id) returned some(held) and held == filing
  }

  claim before reading.read_filed(_, _, extent) {
    if last reading.read_index returned index {
      index.pieces.get(reading.read_filed.calls.size - 1) == extent
    }
  }

  claim if succeeds and last reading.read_index returned index {
    reading.read_filed.calls.size == 1 + index.pieces.size
  }

  // Each piece that it reads is sent, once, before the next is read.
  claim before send_piece(_, piece) {
    last reading.read_filed returned read
      and read == piece
      and send_piece.calls.size == reading.read_filed.calls.size - 2
  }

  claim if succeeds and last reading.read_index returned index {
    send_piece.calls.size == index.pieces.size
  }

  filing = Books.filing(id) else return status(id)
  connection.reserve_memory(memory_budget.to_read(filing.plan))
  index = reading.read_index(reader, filing)
  for extent in index.pieces {
    connection.reserve_memory(extent.size)
    send_piece(edit connection, reading.read_filed(reader, filing, extent))
  }

  :receipt(filing.receipt)
}

pub fn send_piece(edit connection: listener.Connection, piece: [u8]) {
  claim if succeeds { listener.Connection.send.calls.size == 2 }
  claim before listener.Connection.send(_, sent) {
    if listener.Connection.send called { sent == piece } else { sent == "PIECE {piece.size}\n" }
  }

  connection.send(protocol.piece_header(piece.size))
  connection.send(piece)
}
