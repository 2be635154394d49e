// The one file that holds everyone's pieces, so that one flush covers them all. A blob goes at its
// end, or in room that was taken back, and the journal says what is where.
//
// Each blob has whole blocks to itself. So a torn write can't harm a blob that's already safe, and
// nothing builds on a block that a crash or a failed flush has left in doubt.
import io
import sha256 { sha256 }
import ./bundle { Digest, Extent, block_size }
import ./data_folder { DataFile, DataFolder }
import ./room { Stretch }

// Bytes and their digest.
pub type Blob { pub readonly bytes: List<u8>, pub readonly digest: Digest }
  claim @digest == sha256(@bytes)

pub fn Blob.new(take bytes: List<u8>) -> Blob { Blob { digest: sha256(bytes), bytes } }

pub fn Blob.block_count(self) -> Size { @bytes.size.ceil_div(block_size) }

pub unique type Pack {
  folder: read DataFolder,
  file: io.Appender,
  // The same file, for writing over its blocks. The appender's flushes cover that.
  in_place: io.File,
  has_unflushed_blobs: Bool = false,
  good_size: Size? = none,  // After a failure, the size to cut the file to before it's added to.
}

// The part of the file that won't be cut off.
spec fn Pack.kept_size(self) -> Size { @good_size else @file.size }

// What a start finds in the pack's place. A broken link, which leads nowhere, is no pack, but it
// shows that the folder isn't new.
pub type Presence = present | broken_link | absent

pub fn Pack.look_for(folder: DataFolder) -> Presence {
  claim if succeeds {
    last io.stat(folder.path_of(:pieces)) returned found
      and (result is :present) == (found is not none)
  }

  if io.stat(folder.path_of(:pieces)) is not none { return :present }
  if folder.handle.exists(DataFile.pieces.name) { :broken_link } else { :absent }
}

// Makes an empty file if there's none.
pub fn Pack.open(folder: DataFolder) -> Pack {
  place = folder.locate(:pieces)
  file = folder.handle.open_appender(place)
  Pack { folder, file, in_place: folder.handle.open_to_write(place, create: false) }
}

// Writes the blob, which isn't safe until the next `flush`.
pub fn Pack.add(edit self, blob: Blob) -> Extent {
  claim if succeeds or old @has_unflushed_blobs { @has_unflushed_blobs }

  // The extent says where those very bytes were written, in blocks that they have to themselves.
  claim if succeeds {
    result.digest == blob.digest
      and result.size == blob.bytes.size
      and any io.Appender.add(file, written) returned _ {
        written == blob.bytes and file.size == result.at + result.size
      }
  }

  claim if succeeds { result.at % block_size == 0 and @file.size % block_size == 0 }

  // Whether or not it fails, it cuts off no earlier blob, and a later call won't cut off this one.
  claim before io.Appender.cut_to(_, size) { size == (old self).kept_size() }
  claim before io.File.resize(_, size) { size == (old self).kept_size() }
  claim @kept_size() >= (old self).kept_size()
  claim if succeeds {
    (old self).kept_size() <= result.at <= @kept_size() - result.size
  }

  @tidy_end()
  at = @file.size
  @write(blob.bytes)
  @pad_last_block()
  @has_unflushed_blobs = true
  Extent { at, size: blob.bytes.size, digest: blob.digest }
}

// Writes the blob over the stretch, which has to be in the file and free. It isn't safe until the
// next `flush`.
pub fn Pack.overwrite(edit self, blob: Blob, stretch: Stretch) -> Extent {
  require stretch.end - stretch.start == blob.block_count()
  claim if succeeds or old @has_unflushed_blobs { @has_unflushed_blobs }

  // It writes those very bytes where the extent says, and nothing outside the stretch.
  claim before io.File.write_at(_, at, written) {
    at == stretch.start * block_size and at + written.size == stretch.end * block_size
  }

  claim if succeeds {
    result.digest == blob.digest
      and result.size == blob.bytes.size
      and room.blocks_of(result) == stretch
      and any io.File.write_at(_, at, written) returned _ {
        at == result.at and written.starts_with(blob.bytes)
      }
  }

  claim before io.Appender.cut_to(_, size) { size == (old self).kept_size() }
  claim before io.File.resize(_, size) { size == (old self).kept_size() }
  claim @kept_size() >= (old self).kept_size()

  @tidy_end()

  // This fails if the file has been moved or cut. It also has to come first, since an appender that
  // has yet to add anything takes any other write for another program's.
  @write([])

  at = stretch.start * block_size
  gap = blob.block_count() * block_size - blob.bytes.size
  if gap == 0 {
    @in_place.write_at(at, blob.bytes)
  } else {
    @in_place.write_at(at, blob.bytes + List.filled(gap, u8(0)))
  }

  @has_unflushed_blobs = true
  Extent { at, size: blob.bytes.size, digest: blob.digest }
}

// Cuts off what a failure has left, and fills the last block. It fails if the file isn't in place.
fn Pack.tidy_end(edit self) {
  @folder.check(:pieces, @in_place)
  if @good_size is some(size) {
    // To cut a file to the size that it has, the appender first adds a byte. If the cut then fails,
    // it takes that byte for another program's, and would refuse every later call.
    if @in_place.size() == size + 1 { @in_place.resize(size) }
    @file.cut_to(size)
  }

  @good_size = none
  @pad_last_block()
}

fn Pack.pad_last_block(edit self) {
  gap = @file.size.round_up(block_size) - @file.size
  if gap > 0 { @write(List.filled(gap, u8(0))) }
}

fn Pack.write(edit self, bytes: [u8]) {
  @file.add(bytes) catch e {
    @good_size = @file.size
    fail e
  }
}

// If this fails, all the blobs that were added since the last flush are gone.
pub fn Pack.flush(edit self) {
  claim if succeeds and old @has_unflushed_blobs { io.Appender.sync returned _ }

  // It only gives up on bytes if it fails, and never on any that were flushed.
  claim @kept_size() == if succeeds { (old self).kept_size() } else { @file.synced_size }

  if not @has_unflushed_blobs { return }
  @has_unflushed_blobs = false
  {
    @file.sync()
    @folder.check(:pieces, @in_place)
  } catch e {
    @good_size = @file.synced_size
    fail e
  }
}

// Reads the pack. Any number of tasks can share one.
pub type Reader { file: io.File }

pub fn Reader.open(folder: DataFolder) -> Reader {
  Reader { file: folder.handle.open(folder.locate(:pieces)) }
}

pub fn Reader.size(self) -> Size { @file.size() }

// Returns none if the bytes are torn, damaged or not there.
pub fn Reader.read(self, extent: Extent) -> List<u8>? {
  claim if succeeds and result is some(bytes) { sha256(bytes) == extent.digest }

  // Bytes that are intact are never refused.
  claim before io.File.read_exact(_, at, size) { at == extent.at and size == extent.size }
  claim if succeeds {
    last io.File.read_exact returned found
      and (result is not none) == (found is some(bytes) and sha256(bytes) == extent.digest)
  }

  bytes = try @file.read_exact(extent.at, extent.size)
  if sha256(bytes) == extent.digest { bytes } else { none }
}
