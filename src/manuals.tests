import keys
import tasks
import server/scenarios
import ./jobs { add_agency, add_reviewer, add_writer, write_manual }
import ./scenes { with_server }

with scenarios
with Keys, keys.KeyChecks = scenes.test_keys()

test "a revision replaces a manual's passages, in their order" {
  with_server(() => {
    wanda = add_writer("wanda")
    id = write_manual(wanda, ["a: Open the valve.", "b: Wait."])
    expect jobs.revise(wanda, id, ["c: Wait.", "a: Shut the valve."]).int_at("revision") == 2
    expect wanda.get("/manuals/{id}").json_at("passages")
      == `[{"key":"c","text":"Wait."},{"key":"a","text":"Shut the valve."}]`

    // Nothing has changed, since a text is trimmed.
    expect jobs.revise(wanda, id, ["c: Wait. ", "a: Shut the valve."]).int_at("revision") == 2
    expect wanda.get("/manuals").int_at("items.0.revision") == 2
  })
}

test "of two writers who edit one revision at once, the second is refused" {
  with_server(() => {
    writers = [add_writer("wanda"), add_writer("will")]
    id = write_manual(writers[0], ["a: Wait."])
    statuses = tasks.map_index(2, i => {
      body = json.object().int("based_on", 1).put("passages", jobs.passages(["a: Wait {i} s."]))
      writers[i].put("/manuals/{id}/passages", body.finish()).status()
    })

    expect statuses.sorted() == [200, 409]
  })
}

test "a manual needs passages, each with text and a key of its own" {
  with_server(() => {
    wanda = add_writer("wanda")
    id = write_manual(wanda, ["a: Wait."])
    expect jobs.revise(wanda, id, []).status() == 400
    expect jobs.revise(wanda, id, ["a:  "]).status() == 400
    expect jobs.revise(wanda, id, ["a: Wait\u{0}."]).status() == 400
    expect jobs.revise(wanda, id, ["a: Wait.", "a: Go."]).text_at("code") == "duplicate_key"
    expect wanda.get("/manuals/{id}").int_at("revision") == 1
  })
}

test "reviewers only read manuals, and agencies don't see them" {
  with_server(() => {
    id = write_manual(add_writer("wanda"), ["a: Wait."])
    expect jobs.revise(add_reviewer("rolf", "de"), id, ["a: Go."]).status() == 403
    expect add_agency("lingua").client.get("/manuals/{id}").status() == 403
  })
}

test "a manual may be far larger than other requests" {
  with_server(() => {
    wanda = add_writer("wanda")
    id = write_manual(wanda, List.filled_by(200, at => "{at}: {"Wait. ".repeat(800)}"))
    expect wanda.get("/manuals/{id}").int_at("passages.size") == 200
  })
}
