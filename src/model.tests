// Compares the server with a plain model of README.md's protocol, over generated requests.
import server/scenarios { kill, power_loss, write_file }
import ./client {
  Sample, expect_refusal_without_pack, pack_file, restart, sign_in, take_pack_away, with_server,
}

with scenarios

type Accountant = ann | bo
type Version = original | amended
type PieceNumber = Int where 0 <= it <= 1

// Each accountant has one upload, and two versions of the bundle to mix up.
type Request = begin(Version) | put(Version, PieceNumber) | send_all(Version) | finish | fetch
type Action = ask(Accountant, Request) | kill | power_cut | move_pack
type Actions = List<Action> where it.size <= 24

fn sample(version: Version) -> Sample {
  Sample {
    name: "return",
    contents: if version is :original { "abc" } else { "xyz" },
    piece_size: 2,
  }
}

data Model { begun: Version? = none, pieces: [Version?; 2] = [none, none], receipt: Int? = none }

fn Model.status(self) -> Text {
  if @begun is none { return "ERR unknown" }
  if @receipt is some(receipt) { return "RECEIPT {receipt}" }
  match (@pieces[0] is none, @pieces[1] is none) {
    (true, true) => "MISSING 2 0-1"
    (true, false) => "MISSING 1 0"
    (false, true) => "MISSING 1 1"
    (false, false) => "MISSING 0"
  }
}

fn Model.begin(edit self, version: Version) -> Text {
  if @begun is none { @begun = version }
  if @begun == version { @status() } else { "ERR conflict" }
}

fn Model.put(edit self, version: Version, number: PieceNumber) -> Text {
  if @begun is none { return "ERR unknown" }
  if @receipt is not none { return "ERR filed" }
  if @pieces[number] is none { @pieces[number] = version }
  if @pieces[number] == version { "SAFE {number}" } else { "ERR conflict" }
}

fn Model.finish(edit self, edit filings: Int) -> Text {
  if @receipt is none and @pieces.all(piece => piece is not none) {
    if @pieces.any(piece => piece != @begun) { return "ERR mismatch" }
    filings += 1
    @receipt = filings
  }

  @status()
}

fn Model.has_bytes_saved(self) -> Bool {
  @receipt is not none or @pieces.any(piece => piece is not none)
}

// Stops the server, and tries to start it while its pack is away. It starts if nobody needs that.
fn start_without_pack(models: [Model]) {
  kill()
  pack = take_pack_away()
  if models.any(model => model.has_bytes_saved()) {
    expect_refusal_without_pack()
    write_file(pack_file, pack)
  }

  restart()
}

fn compare(who: Str, request: Request, edit model: Model, edit filings: Int) {
  match request {
    :begin(version) => expect sample(version).begin(who) == model.begin(version)
    :put(version, number) => expect sample(version).put(who, number) == model.put(version, number)
    :send_all(version) => for step in [Request.begin(version), :put(version, 1), :put(version, 0)] {
      compare(who, step, edit model, edit filings)
    }
    :finish => expect sample(:original).finish(who) == model.finish(edit filings)
    :fetch => {
      bundle = sample(model.begun else :original)
      contents = if model.receipt is none { "" } else { bundle.contents }
      expect bundle.fetch(who) == (contents, model.status())
    }
  }
}

test "the server agrees with a plain model" (actions: Actions) {
  with_server(flags: ["--compact-bytes", "1"], () => {
    var models = [Model {}, Model {}], filings = 0
    expect sign_in("bo") == "WELCOME"
    for action in actions {
      match action {
        :ask(who, request) => compare(who.name, request, edit models[Int(who)], edit filings)
        :kill | :power_cut => {
          if action is :kill { kill() } else { power_loss() }
          restart()
          expect sign_in("bo") == "WELCOME"
        }
        :move_pack => {
          start_without_pack(models)
          expect sign_in("bo") == "WELCOME"
        }
      }

      for who in Accountant.all {
        expect sample(:original).status(who.name) == models[Int(who)].status()
      }
    }

    // However far each has got, they end by finishing and fetching.
    for who in Accountant.all {
      version = models[Int(who)].begun else :original
      for request in [Request.send_all(version), :finish, :finish, :fetch] {
        compare(who.name, request, edit models[Int(who)], edit filings)
      }
    }
  })
}
