// Helpers that run the real main on a simulated network, disk and clock, and play its clients.
import codec
import file_details
import io
import sha256 { sha256 }
import server/scenarios {
  close, main_host, read_file_bytes, remove_file, start, start_command, write_file, write_bytes,
  write_bytes_until,
}
import ./main

pub const pack_file = "data/pieces"
const tokens: Text = "TOKENS=ann:secret-token-of-ann,bo:secret-token-of-bo"

// Starts the server, with Ann signed in on the connection "ann".
pub fn with_server(flags: [Text] = [], scene: fn()) {
  with_machine(autostart: true, flags, () => {
    expect sign_in("ann") == "WELCOME"
    scene()
  })
}

// Runs the scene on a machine that has the server installed, and an empty disk.
pub fn with_machine(autostart: Bool, flags: [Text] = [], scene: fn()) {
  settings = [tokens] + arguments("data", flags)
  scenarios.run(main.main, autostart: autostart, settings: settings.map(word => word[..]), scene)
}

pub fn command_line(folder: Str = "data", port: Int = 8090) -> Text {
  "--listen 127.0.0.1:{port} --data {folder}"
}

// The same as a list, which is what a scene's `start` takes.
pub fn arguments(folder: Str, flags: [Text]) -> List<Text> {
  command_line(folder).words().map(word => copy word) + flags
}

pub fn restart() {
  start([])
  expect sign_in("ann") == "WELCOME"
}

// Gives a start time to finish, kills the server, and returns what it has printed.
pub fn start_and_kill() -> Text {
  server = start_command(command_line())
  if server.wait_for_exit(1s) is none { server.signal(:kill) }
  _ = server.wait_for_exit(1s)
  server.stdout()
}

// Starts the server, which has to exit for lack of its pack, and make none.
pub fn expect_refusal_without_pack() {
  server = start_command(command_line())
  expect server.wait_for_exit(5s) == 4
  expect server.stdout() == ""
  expect server.stderr().contains("the pieces file is missing")
  expect read_file_bytes(pack_file) is none
}

pub fn pack_size() -> Int {
  read_file_bytes(pack_file)?.size else panic("there's no pack")
}

// Removes the pack, and returns what it held.
pub fn take_pack_away() -> List<u8> {
  contents = read_file_bytes(pack_file) else panic("there's no pack")
  remove_file(pack_file)
  contents
}

pub const linked_file = "data/new-disk/pieces"

// Puts a link that leads nowhere in the pack's place, and returns what the pack held.
pub fn leave_link_for_pack() -> List<u8> {
  pack = take_pack_away()
  main_host().run_function(() => {
    io.make_folders("data/new-disk")
    file_details.make_symlink("new-disk/pieces", pack_file)
  })

  pack
}

// Opens the named connection afresh. A name such as "bo" or "bo-2" signs in as Bo.
pub fn sign_in(connection: Str) -> Text {
  _ = write_bytes(connection, "", 1ms)  // A scene can only close a connection that is open.
  close(connection)
  ask(connection, "HELLO secret-token-of-{connection.cut('-').0}")
}

// Opens more connections for Ann, and returns their names.
pub fn sign_in_many(count: Size) -> List<Text> {
  connections = List.filled_by(count, i => "ann-{i}")
  for connection in connections { expect sign_in(connection) == "WELCOME" }
  connections
}

pub fn hex_digest(bytes: [u8]) -> Text { codec.hex(sha256(bytes)) }

// Sends a request on the named connection, and returns the reply without its line ending. It's
// empty if there was none.
pub fn ask(connection: Str, line: Str, body: Str = "") -> Text {
  reply =
    write_bytes_until(connection, "{line}\n{body}", 5s, so_far => so_far.bytes().ends_with("\n"))
  reply.bytes().utf8_lossy().trim_suffix("\n")
}

// Flips a bit of the first copy of these bytes in the pack.
pub fn damage(bytes: [u8]) {
  var contents = read_file_bytes(pack_file) else panic("there's no pack")
  at = contents.find_bytes(bytes) else panic("those bytes aren't in the pack")
  contents[at] ^= 1
  write_file(pack_file, contents)
}

// A bundle that a test uploads.
pub data Sample { name: Text, contents: Text, piece_size: Int }

// These two are README.md's bundle and its correction. Each has two pieces.
pub const acme = Sample { name: "acme", contents: "income-12", piece_size: 6 }
pub const fix = Sample { name: "fix", contents: "income-13", piece_size: 6 }

// These have five pieces and two.
pub const nova = Sample { name: "nova", contents: "income 12, costs 5", piece_size: 4 }
pub const globex = Sample { name: "globex", contents: "VAT due: 700", piece_size: 6 }

pub fn Sample.begin(self, connection: Str) -> Text {
  ask(connection, "BEGIN {@name} {@contents.size} {@piece_size} {hex_digest(@contents)}")
}

pub fn Sample.status(self, connection: Str) -> Text { ask(connection, "STATUS {@name}") }

pub fn Sample.finish(self, connection: Str) -> Text { ask(connection, "FINISH {@name}") }

pub fn Sample.show(self, connection: Str) -> List<Text> {
  write_bytes(connection, "SHOW {@name}\n", 5s).bytes().utf8_lossy().lines().map(line => copy line)
}

pub fn Sample.plan_line(self) -> Text {
  "PLAN {@contents.size} {@piece_size} {hex_digest(@contents)}"
}

pub fn held_line(number: Int, bytes: Str) -> Text { "HELD {number} {hex_digest(bytes)}" }

// Returns the bytes that FETCH sends, and its last line.
pub fn Sample.fetch(self, connection: Str) -> (Text, Text) {
  reply = write_bytes(connection, "FETCH {@name}\n", 5s).bytes().utf8_lossy()
  var contents = "", rest: Str = reply
  while rest.strip_prefix("PIECE ") is some(frame) {
    (size_word, after) = frame.cut('\n')
    size = size_word.to_int() else panic("a piece has a size")
    body = after else panic("a piece has bytes")
    contents.add(body[..size])
    rest = body[size..]
  }

  (contents, rest.trim_suffix("\n"))
}

pub fn Sample.piece_count(self) -> Size { @contents.size.ceil_div(@piece_size) }

pub fn Sample.piece(self, number: Int) -> Str {
  @contents[number * @piece_size..min((number + 1) * @piece_size, @contents.size)]
}

pub fn Sample.put(self, connection: Str, number: Int) -> Text {
  @put_bytes(connection, number, @piece(number))
}

// Sends something in place of a piece, with a digest that matches it.
pub fn Sample.put_bytes(self, connection: Str, number: Int, bytes: Str) -> Text {
  ask(connection, "PUT {@name} {number} {bytes.size} {hex_digest(bytes)}", bytes)
}

pub fn Sample.withdraw(self, connection: Str, number: Int) -> Text {
  @withdraw_bytes(connection, number, @piece(number))
}

pub fn Sample.withdraw_bytes(self, connection: Str, number: Int, bytes: Str) -> Text {
  ask(connection, "WITHDRAW {@name} {number} {hex_digest(bytes)}")
}

pub fn Sample.drop(self, connection: Str) -> Text {
  ask(connection, "DROP {@name} {hex_digest(@contents)}")
}

pub fn Sample.fill(self, connection: Str, source: Sample) -> Text {
  ask(connection, "FILL {@name} {source.name}")
}

// Begins the upload, and sends every piece.
pub fn Sample.upload(self, connection: Str) {
  expect @begin(connection).starts_with("MISSING")
  for number in 0..@piece_count() { expect @put(connection, number) == "SAFE {number}" }
}

// Finishes the upload, and fetches it.
pub fn Sample.expect_filed(self, connection: Str, receipt: Int) {
  expect @finish(connection) == "RECEIPT {receipt}"
  expect @fetch(connection) == (@contents, "RECEIPT {receipt}")
}

// Sends the whole bundle, and files it.
pub fn Sample.file(self, connection: Str, receipt: Int) {
  @upload(connection)
  @expect_filed(connection, receipt)
}
