import keys
import tasks
import server/scenarios
import ./jobs { Team, add_agency, describe_lines }
import ./scenes { describe, with_server }

with scenarios
with Keys, keys.KeyChecks = scenes.test_keys()

test "a batch is matched to the order's lines, item by item" {
  with_server(() => {
    team = Team()
    job = team.start(["a: Wait.", "b: Go."])
    other = team.start(["c: Stop."])
    receipt = team.agency.deliver(job.order, [1, 1, 3, 99])
    expect describe(receipt, "translations", ["line_id", "outcome"])
      == ["1 received", "1 in_review", "3 not_ordered", "99 not_ordered"]
    expect describe_lines(job.order) == ["a new 1.00 delivered", "b new 1.00 ordered"]
    expect describe_lines(other.order) == ["c new 1.00 ordered"]

    waiting = team.agency.client.get("/orders/{job.order}/lines?status=delivered")
    expect describe(waiting, "items", ["source", "translation"]) == ["Wait. Translation 1"]
  })
}

test "only the order's agency delivers, and never a blank" {
  with_server(() => {
    team = Team()
    job = team.start(["a: Wait."])
    (path, blank) =
      ("/orders/{job.order}/deliveries", `{"translations":[{"line_id":1,"text":" "}]}`)
    expect add_agency("verba").deliver(job.order, [1]).status() == 404
    expect team.writer.post(path, blank).status() == 403
    expect team.agency.client.post(path, blank).status() == 400
    expect describe_lines(job.order) == ["a new 1.00 ordered"]
  })
}

test "a line that's delivered twice at once is received once" {
  with_server(() => {
    team = Team()
    job = team.start(["a: Wait."])
    outcomes = tasks.map_index(2, _ => {
      team.agency.deliver(job.order, [1]).text_at("translations.0.outcome")
    })

    expect outcomes.sorted() == ["in_review", "received"]
  })
}
