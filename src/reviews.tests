import keys
import tasks
import server/scenarios
import ./jobs { Team, add_reviewer, describe_lines }
import ./scenes { describe, with_server }

with scenarios
with Keys, keys.KeyChecks = scenes.test_keys()

test "a rejected passage is delivered again, and an accepted one isn't" {
  with_server(() => {
    team = Team()
    job = team.start(["a: Wait."])
    _ = team.agency.deliver(job.order, [1])
    expect describe(team.reviewer.get("/translations/pending"), "items", ["source", "translation"])
      == ["Wait. Translation 1"]

    expect team.reviewer.post("/translations/1/review", `{"verdict":"rejected"}`).status() == 400
    team.reject([1])
    lines = team.agency.client.get("/orders/{job.order}/lines")
    expect describe(lines, "items", ["status", "comment"]) == ["rejected Wrong term"]

    expect team.agency.deliver(job.order, [1]).text_at("translations.0.outcome") == "received"
    expect jobs.review(team.reviewer, 1, "accepted").text_at("code") == "already_reviewed"
    team.accept([1])
    expect team.agency.deliver(job.order, [1]).text_at("translations.0.outcome")
      == "already_accepted"
    expect team.writer.get("/orders/{job.order}").json_at("accepted") == "1.00"
    expect team.reviewer.get("/translations/pending").int_at("items.size") == 0
  })
}

test "only a reviewer of its language judges a translation" {
  with_server(() => {
    (team, french) = (Team(), add_reviewer("fleur", "fr"))
    job = team.start(["a: Wait."])
    _ = team.agency.deliver(job.order, [1])
    expect french.get("/translations/pending").int_at("items.size") == 0
    expect jobs.review(french, 1, "accepted").status() == 404
    for other in [team.agency.client, team.writer, scenes.admin()] {
      expect other.get("/translations/pending").status() == 403
      expect jobs.review(other, 1, "accepted").status() == 403
    }

    expect describe_lines(job.order) == ["a new 1.00 delivered"]
  })
}

test "of two verdicts at once, one stands" {
  with_server(() => {
    team = Team()
    job = team.start(["a: Wait."])
    _ = team.agency.deliver(job.order, [1])
    (reviewers, verdicts) = ([team.reviewer, add_reviewer("rita", "de")], ["accepted", "rejected"])
    statuses = tasks.map_index(2, i => jobs.review(reviewers[i], 1, verdicts[i]).status())
    expect statuses.sorted() == [204, 409]
    expect describe_lines(job.order)
      == ["a new 1.00 {verdicts[if statuses[0] == 204 { 0 } else { 1 }]}"]
  })
}

test "a cheaper line shows the translation that it can start from, once that's accepted" {
  with_server(() => {
    team = Team()
    job = team.start([
      "a: Open the red valve.",
      "b: Open the blue valve.",
      "c: Open the red valve.",
    ])
    path = "/orders/{job.order}/lines?status=ordered"
    fields = ["earlier_source", "earlier_translation"]
    _ = team.agency.deliver(job.order, [1])
    expect describe(team.agency.client.get(path), "items", fields) == ["null null", "null null"]
    team.accept([1])
    expect describe(team.agency.client.get(path), "items", fields)
      == ["Open the red valve. Translation 1", "Open the red valve. Translation 1"]
  })
}
