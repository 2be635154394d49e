// Compares the server with a plain model of README.md's protocol, over generated requests.
import server/scenarios { kill, power_loss, write_file }
import ./bundle { block_size }
import ./client {
  Sample, expect_refusal_without_pack, held_line, pack_file, pack_size, restart, sign_in,
  take_pack_away, with_server,
}

with scenarios

type Which = Int where 0 <= it <= 1
type Version = original | amended
type PieceNumber = Int where 0 <= it <= 1

// There are two uploads, and two versions of the bundle to mix up.
type Request =
  | begin(Version)
  | put(Version, PieceNumber)
  | send_all(Version)
  | finish
  | fetch
  | withdraw(Version, PieceNumber)
  | drop(Version)
  | fill(from: Which)

type Action = ask(Which, Request) | kill | power_cut | move_pack
type Actions = List<Action> where it.size <= 24

data Model {
  who: Text,
  name: Text,
  begun: Version? = none,
  pieces: [Version?; 2] = [none, none],
  blocks: [Int; 2] = [0, 0],  // The room that was taken for each piece.
  receipt: Int? = none,
}

fn Model.sample(self, version: Version) -> Sample {
  Sample { name: @name, contents: if version is :original { "abc" } else { "xyz" }, piece_size: 2 }
}

// What the accountants share. Each piece takes one block, and so does a filing's list of pieces.
data Common { filings: Int = 0, blocks: Int = 0, free_blocks: Int = 0 }

fn Model.status(self) -> Text {
  if @begun is none { return "ERR unknown" }
  if @receipt is some(receipt) { return "RECEIPT {receipt}" }
  match (@pieces[0] is none, @pieces[1] is none) {
    (true, true) => "MISSING 2 0-1"
    (true, false) => "MISSING 1 0"
    (false, true) => "MISSING 1 1"
    (false, false) => "MISSING 0"
  }
}

fn Model.show(self) -> List<Text> {
  version = @begun else return ["ERR unknown"]
  var lines: List<Text> = [@sample(version).plan_line()]
  for number, piece in @pieces {
    if piece is some(held) and @receipt is none {
      lines.push(held_line(number, @sample(held).piece(number)))
    }
  }

  lines + [@status()]
}

fn Model.begin(edit self, version: Version) -> Text {
  if @begun is none { @begun = version }
  if @begun == version { @status() } else { "ERR conflict" }
}

fn Model.put(edit self, version: Version, number: PieceNumber, edit common: Common) -> Text {
  if @begun is none { return "ERR unknown" }
  if @receipt is not none { return "ERR filed" }
  if @pieces[number] is none {
    @pieces[number] = version
    @blocks[number] = 1
    if common.free_blocks > 0 { common.free_blocks -= 1 } else { common.blocks += 1 }
  }

  if @pieces[number] == version { "SAFE {number}" } else { "ERR conflict" }
}

fn Model.withdraw(edit self, version: Version, number: PieceNumber, edit common: Common) -> Text {
  if @begun is none { return "ERR unknown" }
  if @receipt is not none { return "ERR filed" }
  if @pieces[number] is some(held) {
    if held != version { return "ERR conflict" }
    @pieces[number] = none
    common.free_blocks += replace(edit @blocks[number], 0)
  }

  @status()
}

fn Model.drop(edit self, version: Version, edit common: Common) -> Text {
  if @receipt is not none { return "ERR filed" }
  if @begun is some(begun) and begun != version { return "ERR conflict" }
  common.free_blocks += @blocks.sum()
  self = Model { who: @who, name: @name }
  "DROPPED"
}

// All the bundles have the same sizes.
fn Model.fill(edit self, source: Model) -> Text {
  if @begun is none or source.begun is none { return "ERR unknown" }
  if @receipt is not none { return "ERR filed" }
  if source.receipt is none { return "ERR conflict" }
  for number in 0..2 {
    if @pieces[number] is none { @pieces[number] = source.pieces[number] }
  }

  @status()
}

fn Model.finish(edit self, edit common: Common) -> Text {
  if @receipt is none and @pieces.all(piece => piece is not none) {
    if @pieces.any(piece => piece != @begun) { return "ERR mismatch" }
    common.filings += 1
    common.blocks += 1
    @receipt = common.filings
  }

  @status()
}

fn Model.has_bytes_saved(self) -> Bool {
  @receipt is not none or @pieces.any(piece => piece is not none)
}

// Stops the server, and tries to start it while its pack is away. It starts if nobody needs that.
fn start_without_pack(models: [Model], edit common: Common) {
  kill()
  pack = take_pack_away()
  if models.any(model => model.has_bytes_saved()) {
    expect_refusal_without_pack()
    write_file(pack_file, pack)
  } else {
    common = Common {}
  }

  restart()
}

fn compare(which: Which, request: Request, edit models: [Model; 2], edit common: Common) {
  var model = models[which]
  who = model.who
  match request {
    :begin(version) => expect model.sample(version).begin(who) == model.begin(version)
    :put(version, number) =>
      expect model.sample(version).put(who, number) == model.put(version, number, edit common)
    :send_all(version) => {
      for step in [Request.begin(version), :put(version, 1), :put(version, 0)] {
        compare(which, step, edit models, edit common)
      }

      return
    }
    :withdraw(version, number) => expect model.sample(version).withdraw(who, number)
      == model.withdraw(version, number, edit common)
    :drop(version) => expect model.sample(version).drop(who) == model.drop(version, edit common)
    :fill(from) => {
      name = models[from].name
      source = models.first_where(own => own.who == who and own.name == name)
        else Model { who, name }
      expect model.sample(:original).fill(who, source.sample(:original)) == model.fill(source)
    }
    :finish => expect model.sample(:original).finish(who) == model.finish(edit common)
    :fetch => {
      bundle = model.sample(model.begun else :original)
      contents = if model.receipt is none { "" } else { bundle.contents }
      expect bundle.fetch(who) == (contents, model.status())
    }
  }

  models[which] = model
}

fn compare_all(take models: [Model; 2], actions: [Action]) {
  with_server(flags: ["--compact-bytes", "1"], () => {
    var common = Common {}
    expect sign_in("bo") == "WELCOME"
    for action in actions {
      match action {
        :ask(which, request) => compare(which, request, edit models, edit common)
        :kill | :power_cut => {
          if action is :kill { kill() } else { power_loss() }
          restart()
          expect sign_in("bo") == "WELCOME"
        }
        :move_pack => {
          start_without_pack(models, edit common)
          expect sign_in("bo") == "WELCOME"
        }
      }

      for model in models {
        expect model.sample(:original).status(model.who) == model.status()
        expect model.sample(:original).show(model.who) == model.show()
      }

      expect pack_size() == common.blocks * block_size
    }

    // However far each has got, they end by finishing and fetching.
    for which in 0..2 {
      version = models[which].begun else :original
      for request in [Request.send_all(version), :finish, :finish, :fetch] {
        compare(which, request, edit models, edit common)
      }
    }
  })
}

test "the server agrees with a plain model" (actions: Actions) {
  compare_all([Model { who: "ann", name: "return" }, Model { who: "bo", name: "return" }], actions)
}

test "the server agrees with a plain model as a filing is corrected" (actions: Actions) {
  start: List<Action> = [
    :ask(0, :send_all(:original)),
    :ask(0, :finish),
    :ask(1, :begin(:original)),
    :ask(1, :put(:amended, 1)),
    :ask(1, :fill(0)),
  ]
  compare_all(
    [Model { who: "ann", name: "return" }, Model { who: "ann", name: "fix" }],
    start + actions,
  )
}
