// The words that the rest of the server uses for an upload.
must not panic

import bytes { Bytes }

pub const max_piece_size = 1 << 20
pub const max_piece_count = 1 << 14
pub const max_bundle_size = max_piece_size * max_piece_count

// The most that a disk writes as one. A torn write may spoil all of each block that it touches.
pub const block_size = 4096

const name_characters = ascii_set_where(c => c.is_letter() or c.is_digit() or c is '.' | '_' | '-')

pub type Name = Text where 1 <= it.size <= 128 and it.bytes.all(c => name_characters.has(c))
pub type BundleSize = Int where 1 <= it <= max_bundle_size
pub type PieceSize = Int where 1 <= it <= max_piece_size

// A SHA-256 digest.
pub type Digest = [u8; 32]

// Each accountant has their own names for uploads.
pub data UploadId { accountant: Text, name: Name }

// What an accountant says that they will send. The bundle is cut into pieces of `piece_size`, which
// are numbered from 0, and only the last may be shorter.
pub data Plan { size: BundleSize, piece_size: PieceSize, digest: Digest }
  where size <= piece_size * max_piece_count

pub fn Plan.piece_count(self) -> Size {
  claim (result - 1) * @piece_size < @size <= result * @piece_size

  @size.ceil_div(@piece_size)
}

// Returns none if the bundle has no such piece.
pub fn Plan.size_of_piece(self, number: Size) -> Int? {
  // The pieces follow each other with no gap, and end where the bundle does.
  claim (result is none) == (number * @piece_size >= @size)
  claim if result is some(size) {
    number * @piece_size + size == min((number + 1) * @piece_size, @size)
  }

  if number >= @piece_count() { return none }
  min(@piece_size, @size - number * @piece_size)
}

// What an accountant is shown of a piece.
pub data HeldPiece { number: Size, digest: Digest }

// Where some bytes are in the pack, and what they have to be.
pub data Extent { at: Size, size: Size, digest: Digest }

// The bytes that an Extent takes in memory, which is about what it takes on the disk.
pub const extent_size = 48

// Where each piece of a whole bundle is, in order.
pub data Index { pieces: List<Extent> }

pub Index is Bytes
