// What Ann has done makes no difference to what Bo is sent, apart from the count of receipts.
import server/scenarios { power_loss }
import ./client { Sample, acme, damage, held_line, restart, sign_in, with_server }

with scenarios

type Progress = nothing | begun | half_sent | sent | spoiled | filed

fn get_as_far_as(progress: Progress, sample: Sample) {
  if progress is :nothing { return }
  expect sample.begin("ann").starts_with("MISSING")
  if progress is :begun { return }
  expect sample.put("ann", 1) == "SAFE 1"
  if progress is :half_sent { return }
  sample.upload("ann")
  if progress is :spoiled { damage(sample.piece(0)) }
  if progress is :filed { expect sample.finish("ann") == "RECEIPT 1" }
}

// Bo tries every request at every stage of his own upload.
fn expect_replies_of_an_empty_server(hers: Sample, receipt: Str) {
  other = Sample { ..acme, name: "other" }
  expect other.begin("bo") == "MISSING 5 0-4"
  expect [other.fill("bo", hers), hers.fill("bo", other)] == ["ERR unknown", "ERR unknown"]

  expect [acme.status("bo"), acme.put("bo", 1), acme.finish("bo")] == List.filled(3, "ERR unknown")
  expect acme.fetch("bo") == ("", "ERR unknown")
  expect acme.show("bo") == ["ERR unknown"]
  expect [acme.withdraw("bo", 1), acme.drop("bo")] == ["ERR unknown", "DROPPED"]

  acme.upload("bo")
  expect [acme.withdraw("bo", 1), acme.drop("bo")] == ["MISSING 1 1", "DROPPED"]

  expect [acme.begin("bo"), acme.status("bo"), acme.finish("bo")] == List.filled(3, "MISSING 5 0-4")
  expect acme.put("bo", 1) == "SAFE 1"
  expect other.fill("bo", acme) == "ERR conflict"
  expect acme.fetch("bo") == ("", "MISSING 4 0 2-4")
  expect acme.show("bo") == [acme.plan_line(), held_line(1, acme.piece(1)), "MISSING 4 0 2-4"]

  acme.upload("bo")
  expect acme.status("bo") == "MISSING 0"
  expect [acme.finish("bo"), acme.begin("bo"), acme.status("bo")].all(reply => reply == receipt)
  expect [acme.put("bo", 1), acme.withdraw("bo", 1), acme.drop("bo")] == List.filled(3, "ERR filed")
  expect acme.fetch("bo") == (acme.contents, receipt)
  expect other.fill("bo", acme) == "MISSING 0"
  expect other.show("bo").has(held_line(0, acme.piece(0)))
}

test "Bo can't tell what Ann has uploaded, and can't change it" {
  progress = each(Progress.all)

  // Hers shares his name, his bytes or both.
  hers = each(acme, Sample { ..acme, contents: "loss of 9000" }, Sample { ..acme, name: "hers" })
  with_server(() => {
    get_as_far_as(progress, hers)
    if each(false, true) {
      power_loss()
      restart()
    }

    before = hers.fetch("ann")
    expect sign_in("bo") == "WELCOME"
    expect_replies_of_an_empty_server(
      hers,
      if progress is :filed { "RECEIPT 2" } else { "RECEIPT 1" },
    )
    expect sign_in("ann") == "WELCOME"
    expect hers.fetch("ann") == before
  })
}
