import keys
import server/scenarios
import ./jobs { Team, blockers, close, revise }
import ./scenes { describe, with_server }

with scenarios
with Keys, keys.KeyChecks = scenes.test_keys()

test "each passage that holds a language up is listed, with the reason" {
  with_server(() => {
    team = Team()
    job = team.start(["a: Wait.", "b: Go.", "c: Stop.", "d: Wait."])
    _ = team.agency.deliver(job.order, [1, 2, 3])
    team.accept([1])
    team.reject([2])
    expect blockers(job) == ["b rejected", "c awaiting_review", "d awaiting_delivery"]
    expect blockers(job, "fr")
      == ["a not_ordered", "b not_ordered", "c not_ordered", "d not_ordered"]
    expect team.reviewer.get("/manuals/{job.manual}/readiness").body
      == `{"revision":1,"passages":4,"languages":[{"language":"de","is_ready":false,"blocked":3}]}`
    expect team.agency.client.get("/manuals/{job.manual}/readiness").status() == 403
  })
}

test "a manual ships only while its exact wording has been accepted" {
  with_server(() => {
    team = Team()
    job = team.start(["a: Wait.", "b: Go."])
    translation = "/manuals/{job.manual}/translations/de"
    _ = team.agency.deliver(job.order, [1, 2])
    team.accept([1, 2])
    expect team.writer.get("/manuals/{job.manual}/readiness/de").json_at("is_ready") == "true"

    _ = revise(team.writer, job.manual, ["b: Go.", "a: Wait!"])
    expect blockers(job) == ["a awaiting_delivery"]
    expect team.writer.get(translation).text_at("code") == "not_ready"

    _ = team.agency.deliver(job.order, [3])
    team.accept([3])
    expect describe(team.writer.get(translation), "passages", ["key", "text"])
      == ["b Translation 2", "a Translation 3"]

    _ = revise(team.writer, job.manual, ["a: Wait."])
    expect describe(team.writer.get(translation), "passages", ["key", "text"])
      == ["a Translation 1"]

    // With no open order, an edit orders nothing.
    _ = close(team.writer, job.order)
    _ = revise(team.writer, job.manual, ["a: Wait there."])
    expect blockers(job) == ["a not_ordered"]
  })
}

test "each translated passage has the id that its reviewer accepted" {
  with_server(() => {
    team = Team()
    job = team.start(["a: Wait.", "b: Go."])
    _ = team.agency.deliver(job.order, [2, 1])
    team.reject([1])
    _ = team.agency.deliver(job.order, [1])
    expect describe(team.reviewer.get("/translations/pending"), "items", ["key", "id"])
      == ["b 1", "a 3"]

    team.accept([1, 2])
    shipped = team.reviewer.get("/manuals/{job.manual}/translations/de")
    expect describe(shipped, "passages", ["key", "translation_id"]) == ["a 3", "b 1"]
  })
}
