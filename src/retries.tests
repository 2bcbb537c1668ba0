// A write that's sent again with the same Idempotency-Key gets its first reply, and does nothing.
import json
import keys
import server/scenarios { TestClient }
import ./jobs {
  Team, TestAgency, TestTranslation, change_order_amounts, close, comment_on, lines_of, queue,
}
import ./samples { first_rates, manual_a }
import ./scenes { with_server }

with scenarios
with Keys, keys.KeyChecks = scenes.test_keys()

fn with_key(client: TestClient, key: Str) -> TestClient {
  client.with_header("idempotency-key", key)
}

test "a batch that's sent again under its key doesn't put a rejected text back in review" {
  with_server(() => {
    team = Team(first_rates)
    a = team.start(manual_a)
    keyed = TestAgency { ..team.agency, client: with_key(team.agency.client, "batch") }
    batch = [TestTranslation { line_id: 2, text: "TO" }]
    first = keyed.deliver_texts(a.order, batch)
    rejection = `{"verdict":"rejected","comment":"Wrong valve"}`
    expect team.reviewer.post("/translations/1/review", rejection).status() == 204

    again = keyed.deliver_texts(a.order, batch)
    expect first.status() == 201 and again.status() == 201 and again.body == first.body
    expect lines_of(a)[1] == "b new 0.80 rejected TO"
    expect comment_on(a, 1) == `"Wrong valve"` and queue(team) == []
  })
}

fn expect_same_reply_twice(send: fn() -> scenarios.Reply) {
  (first, again) = (send(), send())
  expect first.status() == 200 and again.status() == 200 and again.body == first.body
}

test "an edit or a closing that's sent again under its key issues one change order" {
  with_server(() => {
    team = Team(first_rates)
    a = team.start(manual_a)
    path = "/manuals/{a.manual}/passages"
    without_b = jobs.passages(manual_a[..1])
    body = json.object().int("based_on", 1).put("passages", without_b).finish()
    expect_same_reply_twice(() => with_key(team.writer, "edit").put(path, body))
    expect team.writer.put(path, body).text_at("code") == "stale_revision"

    expect_same_reply_twice(() => close(with_key(team.writer, "closing"), a.order))
    expect close(team.writer, a.order).text_at("code") == "already_closed"
    expect change_order_amounts(a) == ["-0.80", "-0.60"]
  })
}
