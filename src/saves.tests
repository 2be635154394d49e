// Compares the stamps with a plain log of everything that happened.
type Connection = Int where 0 <= it <= 2
type Upload = a | b
type PieceNumber = Int where 0 <= it <= 1
type Step = open(Connection) | close(Connection) | save(Connection, Upload, PieceNumber?)

data Save { by: Connection, upload: Upload, number: PieceNumber? }

fn Upload.id(self) -> UploadId { UploadId { accountant: "ann", name: @name } }

fn part_of(number: PieceNumber?) -> Part {
  if number is some(n) { :piece(n) } else { :upload }
}

// Calls `judge` with each answer, and the right one.
fn compare(steps: [Step], memory: Int, judge: fn(Bool, Bool)) {
  with Saves = Recent.new(memory) {
    var backlogs: [Backlog?; 3] = [none, none, none], starts = [0, 0, 0], log = List<Save>()
    for step in steps {
      match step {
        :open(i) => (backlogs[i], starts[i]) = (Saves.open("ann"), log.size)
        :close(i) => backlogs[i] = none
        :save(by, upload, number) => if backlogs[by] is some(backlog) {
          Saves.note(backlog, upload.id(), part_of(number))
          log.push(Save { by, upload, number })
        }
      }

      for i in 0..3 {
        backlog = backlogs[i] else continue
        for upload in Upload.all {
          for number in [none, some(0), some(1)] {
            is_saved = log[starts[i]..].any(save => {
              save.by != i and save.upload == upload and (number is none or save.number == number)
            })

            judge(Saves.is_overtaken(backlog, upload.id(), part_of(number)), is_saved)
          }
        }
      }
    }
  }
}

test "a backlog is overtaken by just what other connections saved after it began" (steps: [Step]) {
  compare(steps, memory: 1 << 20, (answer, is_saved) => { expect answer == is_saved })
}

test "with too little memory, a backlog is still overtaken by all that others saved" (
  steps: [Step],
) {
  compare(steps, memory_per_stamp * each(0..4), (answer, is_saved) => {
    expect answer or not is_saved
  })
}

test "stamps stay within their memory, and go with the last backlog" {
  var recent = Recent.new(memory: 100 * memory_per_stamp)
  with Saves = Recent.new(0) {
    (stuck, busy) = (recent.open("ann"), recent.open("ann"))
    for number in 0..1000 {
      recent.note(busy, UploadId { accountant: "ann", name: "{number}" }, :piece(0))
      expect recent.accounts["ann"].stamps.size <= 2 * 100 + 4
    }

    // A connection's own saves never count against it.
    expect not recent.is_overtaken(busy, Upload.a.id(), :upload)
    for number in [stuck.number, busy.number] { recent.close("ann", number) }
    expect recent.accounts.is_empty()
  }
}
