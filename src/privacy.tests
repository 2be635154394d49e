// What Ann has done makes no difference to what Bo is sent, apart from the count of receipts.
import server/scenarios { power_loss }
import ./client { Sample, damage, held_line, nova, restart, sign_in, with_server }

with scenarios

type Progress = nothing | begun | half_sent | sent | spoiled | filed

fn get_as_far_as(progress: Progress, sample: Sample) {
  if progress is :nothing { return }
  expect sample.begin("ann").starts_with("MISSING")
  if progress is :begun { return }
  expect sample.put("ann", 1) == "SAFE 1"
  if progress is :half_sent { return }
  sample.upload("ann")
  if progress is :spoiled { damage(sample.piece(0)) }
  if progress is :filed { expect sample.finish("ann") == "RECEIPT 1" }
}

// Bo tries every request at every stage of his own upload.
fn expect_replies_of_an_empty_server(hers: Sample, receipt: Str) {
  other = Sample { ..nova, name: "other" }
  expect other.begin("bo") == "MISSING 5 0-4"
  expect [other.fill("bo", hers), hers.fill("bo", other)] == ["ERR unknown", "ERR unknown"]

  expect [nova.status("bo"), nova.put("bo", 1), nova.finish("bo")] == List.filled(3, "ERR unknown")
  expect nova.fetch("bo") == ("", "ERR unknown")
  expect nova.show("bo") == ["ERR unknown"]
  expect [nova.withdraw("bo", 1), nova.drop("bo")] == ["ERR unknown", "DROPPED"]

  nova.upload("bo")
  expect [nova.withdraw("bo", 1), nova.drop("bo")] == ["MISSING 1 1", "DROPPED"]

  expect [nova.begin("bo"), nova.status("bo"), nova.finish("bo")] == List.filled(3, "MISSING 5 0-4")
  expect nova.put("bo", 1) == "SAFE 1"
  expect other.fill("bo", nova) == "ERR conflict"
  expect nova.fetch("bo") == ("", "MISSING 4 0 2-4")
  expect nova.show("bo") == [nova.plan_line(), held_line(1, nova.piece(1)), "MISSING 4 0 2-4"]

  nova.upload("bo")
  expect nova.status("bo") == "MISSING 0"
  expect [nova.finish("bo"), nova.begin("bo"), nova.status("bo")].all(reply => reply == receipt)
  expect [nova.put("bo", 1), nova.withdraw("bo", 1), nova.drop("bo")] == List.filled(3, "ERR filed")
  expect nova.fetch("bo") == (nova.contents, receipt)
  expect other.fill("bo", nova) == "MISSING 0"
  expect other.show("bo").has(held_line(0, nova.piece(0)))
}

test "Bo can't tell what Ann has uploaded, and can't change it" {
  progress = each(Progress.all)

  // Hers shares his name, his bytes or both.
  hers = each(nova, Sample { ..nova, contents: "loss of 9000" }, Sample { ..nova, name: "hers" })
  with_server(() => {
    get_as_far_as(progress, hers)
    if each(false, true) {
      power_loss()
      restart()
    }

    before = hers.fetch("ann")
    expect sign_in("bo") == "WELCOME"
    expect_replies_of_an_empty_server(
      hers,
      if progress is :filed { "RECEIPT 2" } else { "RECEIPT 1" },
    )
    expect sign_in("ann") == "WELCOME"
    expect hers.fetch("ann") == before
  })
}
