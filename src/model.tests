// Compares the server with a plain model of README.md's protocol, over generated requests.
import server/scenarios { kill, power_loss, write_file }
import ./bundle { block_size }
import ./client {
  Sample, expect_refusal_without_pack, held_line, pack_file, pack_size, restart, sign_in,
  take_pack_away, with_server,
}

with scenarios

type Accountant = ann | bo
type Version = original | amended
type PieceNumber = Int where 0 <= it <= 1

// Each accountant has one upload, and two versions of the bundle to mix up.
type Request =
  | begin(Version)
  | put(Version, PieceNumber)
  | send_all(Version)
  | finish
  | fetch
  | withdraw(Version, PieceNumber)
  | drop(Version)

type Action = ask(Accountant, Request) | kill | power_cut | move_pack
type Actions = List<Action> where it.size <= 24

fn sample(version: Version) -> Sample {
  Sample {
    name: "return",
    contents: if version is :original { "abc" } else { "xyz" },
    piece_size: 2,
  }
}

data Model { begun: Version? = none, pieces: [Version?; 2] = [none, none], receipt: Int? = none }

// What the accountants share. Each piece takes one block, and so does a filing's list of pieces.
data Common { filings: Int = 0, blocks: Int = 0, free_blocks: Int = 0 }

fn Model.status(self) -> Text {
  if @begun is none { return "ERR unknown" }
  if @receipt is some(receipt) { return "RECEIPT {receipt}" }
  match (@pieces[0] is none, @pieces[1] is none) {
    (true, true) => "MISSING 2 0-1"
    (true, false) => "MISSING 1 0"
    (false, true) => "MISSING 1 1"
    (false, false) => "MISSING 0"
  }
}

fn Model.show(self) -> List<Text> {
  version = @begun else return ["ERR unknown"]
  var lines: List<Text> = [sample(version).plan_line()]
  for number, piece in @pieces {
    if piece is some(held) and @receipt is none {
      lines.push(held_line(number, sample(held).piece(number)))
    }
  }

  lines + [@status()]
}

fn Model.begin(edit self, version: Version) -> Text {
  if @begun is none { @begun = version }
  if @begun == version { @status() } else { "ERR conflict" }
}

fn Model.put(edit self, version: Version, number: PieceNumber, edit common: Common) -> Text {
  if @begun is none { return "ERR unknown" }
  if @receipt is not none { return "ERR filed" }
  if @pieces[number] is none {
    @pieces[number] = version
    if common.free_blocks > 0 { common.free_blocks -= 1 } else { common.blocks += 1 }
  }

  if @pieces[number] == version { "SAFE {number}" } else { "ERR conflict" }
}

fn Model.withdraw(edit self, version: Version, number: PieceNumber, edit common: Common) -> Text {
  if @begun is none { return "ERR unknown" }
  if @receipt is not none { return "ERR filed" }
  if @pieces[number] is some(held) {
    if held != version { return "ERR conflict" }
    @pieces[number] = none
    common.free_blocks += 1
  }

  @status()
}

fn Model.drop(edit self, version: Version, edit common: Common) -> Text {
  if @receipt is not none { return "ERR filed" }
  if @begun is some(begun) and begun != version { return "ERR conflict" }
  common.free_blocks += @pieces.count(piece => piece is not none)
  self = Model {}
  "DROPPED"
}

fn Model.finish(edit self, edit common: Common) -> Text {
  if @receipt is none and @pieces.all(piece => piece is not none) {
    if @pieces.any(piece => piece != @begun) { return "ERR mismatch" }
    common.filings += 1
    common.blocks += 1
    @receipt = common.filings
  }

  @status()
}

fn Model.has_bytes_saved(self) -> Bool {
  @receipt is not none or @pieces.any(piece => piece is not none)
}

// Stops the server, and tries to start it while its pack is away. It starts if nobody needs that.
fn start_without_pack(models: [Model], edit common: Common) {
  kill()
  pack = take_pack_away()
  if models.any(model => model.has_bytes_saved()) {
    expect_refusal_without_pack()
    write_file(pack_file, pack)
  } else {
    common = Common {}
  }

  restart()
}

fn compare(who: Str, request: Request, edit model: Model, edit common: Common) {
  match request {
    :begin(version) => expect sample(version).begin(who) == model.begin(version)
    :put(version, number) =>
      expect sample(version).put(who, number) == model.put(version, number, edit common)
    :send_all(version) => for step in [Request.begin(version), :put(version, 1), :put(version, 0)] {
      compare(who, step, edit model, edit common)
    }
    :withdraw(version, number) =>
      expect sample(version).withdraw(who, number) == model.withdraw(version, number, edit common)
    :drop(version) => expect sample(version).drop(who) == model.drop(version, edit common)
    :finish => expect sample(:original).finish(who) == model.finish(edit common)
    :fetch => {
      bundle = sample(model.begun else :original)
      contents = if model.receipt is none { "" } else { bundle.contents }
      expect bundle.fetch(who) == (contents, model.status())
    }
  }
}

test "the server agrees with a plain model" (actions: Actions) {
  with_server(flags: ["--compact-bytes", "1"], () => {
    var models = [Model {}, Model {}], common = Common {}
    expect sign_in("bo") == "WELCOME"
    for action in actions {
      match action {
        :ask(who, request) => compare(who.name, request, edit models[Int(who)], edit common)
        :kill | :power_cut => {
          if action is :kill { kill() } else { power_loss() }
          restart()
          expect sign_in("bo") == "WELCOME"
        }
        :move_pack => {
          start_without_pack(models, edit common)
          expect sign_in("bo") == "WELCOME"
        }
      }

      for who in Accountant.all {
        expect sample(:original).status(who.name) == models[Int(who)].status()
        expect sample(:original).show(who.name) == models[Int(who)].show()
      }

      expect pack_size() == common.blocks * block_size
    }

    // However far each has got, they end by finishing and fetching.
    for who in Accountant.all {
      version = models[Int(who)].begun else :original
      for request in [Request.send_all(version), :finish, :finish, :fetch] {
        compare(who.name, request, edit models[Int(who)], edit common)
      }
    }
  })
}
