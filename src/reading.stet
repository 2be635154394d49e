// Reads bundles and their pieces from the pack, on behalf of a request.
import bytes
import sha256 { Sha256, sha256_of }
import tasks
import ./bundle { Digest, Extent, Index }
import ./ledger { Filing, Pieces }
import ./pack { Reader }
import ./protocol { Refusal }

pub type Condition = intact(Digest) | damaged(Pieces)

spec data Contents { each: List<List<u8>> }

spec fn joined(pieces: [[u8]]) -> [u8] { pieces.flat_map(piece => piece) }

spec fn are_pieces_of(index: Index, pieces: [[u8]]) -> Bool {
  pieces.size == index.pieces.size
    and every i, piece in pieces { sha256_of(piece) == index.pieces[i].digest }
}

// Reads a whole bundle from the pack.
pub fn read_back(reader: Reader, index: Index) -> Condition fails Refusal {
  // It's only intact if every piece is, and then the digest is that of all their bytes, in order.
  // SHA-256 is only specified below 2^60 bytes, which is far more than a bundle can have.
  claim if succeeds and result is :intact(digest) {
    any pieces: Contents {
      are_pieces_of(index, pieces.each)
        and (joined(pieces.each).size >= 1 << 60 or digest == sha256_of(joined(pieces.each)))
    }
  }

  // A piece is only called damaged if it didn't read back.
  claim if succeeds and result is :damaged(found) {
    every _, extent in found { Reader.read(_, extent) returned none }
  }

  var hash = Sha256.new(), damaged: Pieces = Map()
  spec var seen = Contents { each: [] }
  for number, extent in index.pieces {
    invariant if damaged.is_empty() {
      seen.each.size == number
        and (every i, piece in seen.each { sha256_of(piece) == index.pieces[i].digest })
        and (joined(seen.each).size >= 1 << 60 or hash.has_input(joined(seen.each)))
    }

    if read(reader, extent) is some(piece) {
      hash.add(piece)
      spec seen = Contents { each: seen.each + [piece] }
    } else {
      damaged[number] = extent
    }
  }

  if damaged.is_empty() { :intact(hash.digest()) } else { :damaged(damaged) }
}

pub fn read_index(reader: Reader, filing: Filing) -> Index fails Refusal {
  claim if succeeds {
    last read_filed(_, _, filing.index) returned saved and bytes.try_decode<Index>(saved) == result
  }

  bytes.try_decode<Index>(read_filed(reader, filing, filing.index))
    else panic("its digest shows that it's the index that `finish` wrote")
}

pub fn read_filed(reader: Reader, filing: Filing, extent: Extent) -> List<u8> fails Refusal {
  claim if succeeds { sha256_of(result) == extent.digest }

  read(reader, extent) else {
    Log.line("filing {filing.receipt} is damaged, at byte {extent.at} of the pack")
    fail Refusal.damaged
  }
}

// A bundle takes long to read, so other callers get a turn before each piece.
fn read(reader: Reader, extent: Extent) -> List<u8>? fails Refusal {
  if not tasks.yield_now() { fail Refusal.busy }
  reader.read(extent) catch e {
    Log.line("a read failed: {e}")
    fail Refusal.disk
  }
}
