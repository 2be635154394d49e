// Turns a line into a request, and a reply into a line.
import codec
import ./bundle { BundleSize, Digest, HeldPiece, Name, PieceSize, Plan }

pub type Request =
  | begin(Name, Plan)
  | status(Name)
  | finish(Name)
  | fetch(Name)
  | show(Name)
  | withdraw(Name, number: Size, Digest)
  | drop(Name, Digest)
  | fill(Name, source: Name)
  | put(Name, number: Size, size: PieceSize, Digest)  // The piece's bytes follow the line.

// README.md says what each of these means.
pub type Refusal =
  | bad_request
  | denied
  | busy
  | unknown
  | conflict
  | bad_piece
  | bad_digest
  | filed
  | mismatch
  | damaged
  | full
  | disk

pub type Reply =
  | welcome
  | missing(List<Size>)
  | safe(Size)
  | receipt(Int)
  | dropped
  | refused(Refusal)

pub const hello = "HELLO "

// Returns the token in a connection's first line.
pub fn parse_hello(line: [u8]) -> Str? { (try line.utf8()).strip_prefix(hello) }

pub fn parse_request(line: [u8]) -> Request? {
  match (try line.utf8()).words().list() {
    ["BEGIN", name, size, piece_size, digest] =>
      :begin(try Name.of(name), try parse_plan(size, piece_size, digest))
    ["STATUS", name] => :status(try Name.of(name))
    ["FINISH", name] => :finish(try Name.of(name))
    ["FETCH", name] => :fetch(try Name.of(name))
    ["SHOW", name] => :show(try Name.of(name))
    ["WITHDRAW", name, number, digest] =>
      :withdraw(try Name.of(name), try parse_number(number), try parse_digest(digest))
    ["DROP", name, digest] => :drop(try Name.of(name), try parse_digest(digest))
    ["FILL", name, source] => :fill(try Name.of(name), try Name.of(source))
    ["PUT", name, number, size, digest] => :put(
      try Name.of(name),
      try parse_number(number),
      try PieceSize.of(try size.parse_digits(10)),
      try parse_digest(digest),
    )
    else => none
  }
}

fn parse_number(word: Str) -> Size? { Size.of(try word.parse_digits(10)) }

fn parse_plan(size_word: Str, piece_size_word: Str, digest_word: Str) -> Plan? {
  size = try BundleSize.of(try size_word.parse_digits(10))
  piece_size = try PieceSize.of(try piece_size_word.parse_digits(10))
  if size > piece_size * bundle.max_piece_count { return none }
  Plan { size, piece_size, digest: try parse_digest(digest_word) }
}

fn parse_digest(word: Str) -> Digest? {
  bytes = try codec.from_hex(word)
  var digest: Digest = [0; 32]
  if bytes.size != digest.size { return none }
  for at, byte in bytes { digest[at] = byte }

  digest
}

pub fn Reply.line(self) -> Text {
  claim if self is :receipt(number) { result == "RECEIPT {number}\n" }
  claim if self is :safe(number) { result == "SAFE {number}\n" }
  claim if self is :missing(numbers) {
    result == "MISSING {numbers.size}{format_ranges(numbers)}\n"
  }

  match self {
    :welcome => "WELCOME\n"
    :missing(numbers) => "MISSING {numbers.size}{format_ranges(numbers)}\n"
    :safe(number) => "SAFE {number}\n"
    :receipt(number) => "RECEIPT {number}\n"
    :dropped => "DROPPED\n"
    :refused(refusal) => "ERR {refusal.name}\n"
  }
}

// The line before each piece that FETCH sends.
pub fn piece_header(size: Size) -> Text { "PIECE {size}\n" }

// The lines that SHOW sends before the status.
pub fn listing(plan: Plan, held: [HeldPiece]) -> Text {
  claim result == plan_line(plan).bytes + held.flat_map(piece => held_line(piece).bytes)

  var text = plan_line(plan)
  text.reserve(held.size * max_held_line_size)
  for piece in held { text.add(held_line(piece)) }

  text
}

fn plan_line(plan: Plan) -> Text {
  "PLAN {plan.size} {plan.piece_size} {codec.hex(plan.digest)}\n"
}

fn held_line(piece: HeldPiece) -> Text { "HELD {piece.number} {codec.hex(piece.digest)}\n" }

pub const max_held_line_size =
  held_line(HeldPiece { number: bundle.max_piece_count - 1, digest: [0; 32] }).size

// Writes rising numbers with a space before each run, as in " 0-2 5".
fn format_ranges(numbers: [Size]) -> Text {
  claim result == runs_of(numbers).flat_map(run => written(run))

  var text = ""
  for Run { first, last } in runs_of(numbers) {
    text.add(if first == last { " {first}" } else { " {first}-{last}" })
  }

  text
}

data Run { first: Size, last: Size }

spec fn written(run: Run) -> [u8] {
  " "
    + signed_decimal(run.first)
    + if run.first == run.last { "" } else { "-" + signed_decimal(run.last) }
}

fn runs_of(numbers: [Size]) -> List<Run> {
  // The runs cover every one of the numbers, and nothing else.
  claim every number: Size {
    numbers.has(number) == any run in result { run.first <= number <= run.last }
  }

  var runs = List<Run>()
  for number in numbers {
    invariant every run in runs { run.first <= run.last }

    if runs.last()?.last == number - 1 {
      runs[runs.size - 1].last = number
    } else {
      runs.push(Run { first: number, last: number })
    }
  }

  runs
}
