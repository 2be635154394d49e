// The folder that the server started on. It stays open, and its files are opened through `handle`,
// so a write can't land in another folder that has been put at its path.
import file_details
import io
import system
import server/config

pub type DataFolder { path: Path, pub readonly handle: io.Folder, lock: io.Lock }

// Makes the folder if it's missing, and keeps other servers out of it.
pub fn DataFolder.open(path: Path) -> DataFolder {
  io.make_folders(path)
  handle = io.Folder.open_to_edit(path)
  lock = handle.lock(0s) catch io.Error { reason: :busy, .. } {
    fail config.exit_error(3, "another server is using the data folder")
  }

  DataFolder { path, handle, lock }
}

pub type DataFile = journal | pieces

pub fn DataFolder.path_of(self, which: DataFile) -> Path {
  match which {
    :journal => "{@path}/journal"
    :pieces => "{@path}/pieces"
  }
}

// Returns what to ask `handle` for, since that follows no link, and a file here may be one.
pub fn DataFolder.locate(self, which: DataFile) -> Text {
  @check_place()
  if @handle.stat(which.name)?.kind != :link { return which.name }

  // The link may lead nowhere yet, and then only the folder that it leads into has a real path.
  link = @path_of(which)
  resolved = file_details.resolve_link(link).display()
  (above, name) = if resolved.cut_last('/') is (head, some(last)) {
    (head, last)
  } else {
    (".", resolved[..])
  }

  target = "{io.real_path(system.any_path(above))}/{name}"
  target.strip_prefix("{io.real_path(@path)}/") else fail io.error(link, :denied)
}

// Fails unless a new start would find this very file, in this very folder.
pub fn DataFolder.check(self, which: DataFile, file: io.File) {
  @check_place()
  expect_at(@path_of(which), file.stat())
}

fn DataFolder.check_place(self) {
  expect_at(@path, @handle.stat() else fail io.error(@path, :missing))
}

fn expect_at(path: Path, expected: io.Stat) {
  claim if succeeds {
    last io.stat(path) returned some(found) and found.is_same_file(expected)
  }

  found = io.stat(path) else fail io.error(path, :missing)
  if not found.is_same_file(expected) { fail io.error(path, :changed) }
}
