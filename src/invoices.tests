import keys
import tasks
import server/scenarios
import ./jobs { Team, TestAgency, add_agency, describe_lines, revise }
import ./scenes { describe, with_server }

with scenarios
with Keys, keys.KeyChecks = scenes.test_keys()

// Lines 1 and 2 cost 1.00 each, and the first has been accepted.
fn half_done(team: Team) -> jobs.Job {
  job = team.start(["a: Wait.", "b: Go."])
  _ = team.agency.deliver(job.order, [1, 2])
  team.accept([1])
  job
}

test "a disputed invoice bills nothing, and an approved one can't be sent again" {
  with_server(() => {
    team = Team()
    job = half_done(team)
    disputed = team.agency.invoice("N1", [(1, 1.00), (2, 1.00)])
    expect disputed.text_at("status") == "disputed" and disputed.json_at("payable") == "1.00"
    expect describe(disputed, "lines", ["finding"]) == ["ok", "not_accepted"]
    expect team.writer.get("/invoices/1").body == disputed.body
    expect team.writer.get("/orders/{job.order}").json_at("billed") == "0.00"

    expect describe(team.agency.invoice("N1", [(1, 1.01)]), "lines", ["finding", "price"])
      == ["wrong_amount 1.00"]
    expect team.agency.invoice("N1", [(1, 1.00)]).text_at("status") == "approved"
    expect team.agency.invoice("N1", [(1, 1.00)]).text_at("code") == "number_used"
    expect team.agency.invoice("N2", [(1, 1.00)]).text_at("lines.0.finding") == "already_billed"
    expect team.agency.invoice("N2", [(1, -1.00)]).status() == 400
    expect team.writer.get("/orders/{job.order}").json_at("billed") == "1.00"
    expect team.writer.get("/invoices?status=approved").int_at("items.size") == 1
  })
}

test "work that was delivered before its source changed is paid for" {
  with_server(() => {
    team = Team()
    job = team.start(["a: Wait.", "b: Go.", "c: Stop.", "d: Look."])
    _ = team.agency.deliver(job.order, [1, 2, 3])
    team.accept([1])
    team.reject([3])
    _ = revise(team.writer, job.manual, ["e: Listen."])

    _ = team.agency.deliver(job.order, [3])
    team.accept([2, 3])
    expect team.agency.invoice("N1", [(1, 1.00), (2, 1.00), (3, 1.00)]).text_at("status")
      == "approved"
    expect team.agency.invoice("N2", [(4, 1.00)]).text_at("lines.0.finding") == "cancelled"
  })
}

test "a line keeps its price once it's been billed" {
  with_server(() => {
    team = Team()
    job = team.start(["a: Wait.", "b: Wait."])
    _ = team.agency.deliver(job.order, [2])
    team.accept([2])
    expect team.agency.invoice("N1", [(2, 0.10)]).text_at("status") == "approved"
    _ = revise(team.writer, job.manual, ["b: Wait."])
    expect describe_lines(job.order) == ["a new 1.00 cancelled", "b repeat 0.10 accepted"]
  })
}

test "an agency can't bill another's work, or see its prices and invoices" {
  with_server(() => {
    (team, verba) = (Team(), add_agency("verba"))
    _ = half_done(team)
    expect verba.invoice("N1", [(1, 1.00)]).json_at("lines")
      == `[{"line_id":1,"amount":1.00,"finding":"not_ordered"}]`
    expect team.agency.client.get("/invoices/1").status() == 404
    expect team.reviewer.get("/invoices").status() == 403
  })
}

test "of two invoices for the same work at once, one is approved" {
  with_server(() => {
    team = Team()
    _ = half_done(team)
    statuses = tasks.map_index(2, i => team.agency.invoice("N{i}", [(1, 1.00)]).text_at("status"))
    expect statuses.sorted() == ["approved", "disputed"]
  })
}

test "an invoice that's sent again under its idempotency key is approved once, whatever fails" {
  set_time_limit(120s)
  with_server(() => {
    team = Team()
    job = half_done(team)
    keyed = TestAgency {
      ..team.agency,
      client: team.agency.client.with_header("idempotency-key", "k"),
    }

    _ = simulate(() => keyed.invoice("N1", [(1, 1.00)]))
    expect keyed.invoice("N1", [(1, 1.00)]).text_at("status") == "approved"
    expect team.writer.get("/invoices").int_at("items.size") == 1
    expect team.writer.get("/orders/{job.order}").json_at("billed") == "1.00"
  })
}
