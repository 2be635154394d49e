// An upload server whose acknowledgments survive a power cut. README.md describes the protocol.
import cli
import io
import net
import system
import tasks
import server/config
import server/listener
import server/mailbox
import ./data_folder { DataFolder }
import ./doubts { Doubts }
import ./flush_policy { FlushPolicy }
import ./flusher { Writes }
import ./journal { Journal }
import ./ledger { Books, Ledger }
import ./memory_budget
import ./mismatches { Mismatches }
import ./pack { Pack, Reader }
import ./recovery
import ./saves { Saves }
import ./take_back_line { TakeBackLine }
import ./talk

// Nothing reaches the books but what the journal has flushed or replayed.
claim never uses Books.apply_all except [Journal.open]
claim never uses Books.apply_batch except [Journal.record]

// Bytes are only written over in room that the books gave out, and it's only reserved for that.
claim never uses Books.reserve_room except [flusher.place]
claim never uses Pack.overwrite except [flusher.place]

// No client is served until the journal has been replayed, and then the pack has been checked.
claim before recovery.check_pieces(_, _) { Journal.open returned _ }
claim before recovery.check_room(_, _) { Journal.open returned _ }

claim before serve(_, _, _) {
  recovery.check_pieces returned _ and recovery.check_room returned _
}

// An empty pack never stands in for one that holds a safe piece or a filing. Unless its file is
// there, it's only opened if the replayed books list nothing in it.
claim before Pack.open(_) {
  last Pack.look_for returned :present or Ledger.needs_pack returned false
}

claim never uses Books.needs_pack except [Journal.open]

// The journal is told whether the file is there, and no other step of a start could make it.
claim before Journal.open(_, _, pack_found) {
  last Pack.look_for returned found and found == pack_found
}

claim never uses files except [
  files.read,
  DataFolder.open,
  Pack.open,
  Journal.open,
  Journal.record,
  flusher.run,
]

// The server changes no folder but the one that it locked. That's the only thing that it opens by
// its path to write. It reaches all else through that open folder, or a file that it opened there.
claim before DataFolder.open(_) { DataFolder.open never called }

claim never uses files except [
  files.read,
  DataFolder.open,
  io.Folder.save_with,
  io.Folder.open_appender,
  io.Folder.open_to_write,
  io.Appender.add,
  io.Appender.sync,
  io.Appender.cut_to,
  io.File.write_at,
  io.File.resize,
]

// A longer wait could outlast the time that a shutdown gives to requests.
type FlushWait = Duration where 0s <= it <= 2s
type ByteCount = Int where it >= 1

data Options is cli.Cli {
  listen: net.Address,  // where clients connect
  data: cli.File,  // the folder that holds the uploads
  flush_after: FlushWait = 5ms,  // the longest that a write waits for others to share its flush
  flush_bytes: ByteCount = 4 << 20,  // flush sooner once this many bytes are waiting
  compact_bytes: ByteCount = 1 << 20,  // the least that the journal grows between compactions
}

fn serve(address: net.Address, tokens: config.Tokens, reader: Reader) {
  has_listened = listener.serve(
    address.host,
    address.port,
    talk.options,
    port => Console.line("listening on {address.line_with_port(port)}"),
    connection => talk.handle_connection(edit connection, tokens, reader),
    talk.send_goodbye,
  )
  if not has_listened { tasks.quit(1) }
}

// The exit code is 2 for a bad setting, 3 if the data is in use, 4 if the journal is damaged or a
// file that's needed is missing, and 1 for any other failure.
pub fn main() {
  system.private_file_modes()  // so that this machine's other users can't read what it saves
  options = cli.read<Options>("receipts")
  tokens = config.tokens_from_env("TOKENS")
  policy = FlushPolicy { max_wait: options.flush_after, max_bytes: options.flush_bytes }
  folder = DataFolder.open(options.data.path())
  with Books = Ledger.new(),
      Doubts = doubts.Unsettled.new(),
      Mismatches = mismatches.Found.new(),
      Saves = saves.Recent.new(memory: memory_budget.for_saves()),
      TakeBackLine = take_back_line.Waiting.new(),
      Writes = mailbox.new() {
    // A pack that's there is opened at once, so that no empty one is made if it goes meanwhile.
    pack_found = Pack.look_for(folder)
    saved_pack = if pack_found is :present { Pack.open(folder) } else { none }
    var journal = Journal.open(folder, options.compact_bytes, pack_found)
    var pack = saved_pack else Pack.open(folder)
    reader = Reader.open(folder)
    recovery.check_pieces(edit journal, reader)
    recovery.check_room(edit journal, reader)
    tasks.cancel_when(
      () => flusher.run(edit pack, edit journal, policy),
      () => serve(options.listen, tokens, reader),
    )
  }
}
