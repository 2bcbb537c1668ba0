import keys
import tasks
import server/scenarios
import ./jobs { Team, add_agency, add_german_agency, close, describe_lines, write_manual }
import ./scenes { with_server }

with scenarios
with Keys, keys.KeyChecks = scenes.test_keys()

test "an order prices each passage as new, similar or a repeat" {
  with_server(() => {
    team = Team()
    job = team.start([
      "a: Open the red valve.",
      "b: Open the blue valve.",
      "c: Open the red valve.",
    ])
    expect describe_lines(job.order)
      == ["a new 4.00 ordered", "b similar 2.00 ordered", "c repeat 0.40 ordered"]
    expect team.agency.client.get("/orders/{job.order}").json_at("total") == "6.40"
  })
}

test "the full rate is paid once in each language, across manuals and agencies" {
  with_server(() => {
    (team, verba) = (Team(), add_german_agency("verba"))
    verba.set_rates("fr")
    _ = team.start(["a: Open the red valve."])
    other = write_manual(team.writer, ["x: Open the red valve.", "y: Open the red valve slowly."])
    expect describe_lines(team.order(other, "DE", verba).int_at("id"))
      == ["x repeat 0.40 ordered", "y similar 2.50 ordered"]
    expect describe_lines(team.order(other, "fr", verba).int_at("id"))
      == ["x new 4.00 ordered", "y similar 2.50 ordered"]
  })
}

test "when one text is ordered twice at once, only one order pays the full rate" {
  with_server(() => {
    team = Team()
    ids = List.filled_by(2, _ => write_manual(team.writer, ["a: Open the red valve."]))
    totals = tasks.map(ids, id => team.order(id, "de", team.agency).json_at("total"))
    expect totals.sorted() == ["0.40", "4.00"]
  })
}

test "an order needs a manual, rates, and no other open order for its language" {
  with_server(() => {
    team = Team()
    job = team.start(["a: Wait."])
    expect team.order(job.manual, "de", team.agency).text_at("code") == "already_ordered"
    expect team.order(job.manual, "fr", team.agency).text_at("code") == "no_rates"
    expect team.order(99, "de", team.agency).status() == 404
    expect team.writer.get("/orders?manual_id={job.manual}").int_at("items.size") == 1
    expect team.writer.get("/orders?manual_id=99").int_at("items.size") == 0
  })
}

test "other agencies and reviewers don't see an order" {
  with_server(() => {
    (team, verba) = (Team(), add_agency("verba"))
    job = team.start(["a: Wait."])
    expect verba.client.get("/orders").int_at("items.size") == 0
    for path in ["/orders/{job.order}", "/orders/{job.order}/lines"] {
      expect verba.client.get(path).status() == 404 and team.reviewer.get(path).status() == 403
    }
  })
}

test "closing an order cancels what wasn't accepted, and another agency can take that over" {
  with_server(() => {
    (team, verba) = (Team(), add_german_agency("verba"))
    job = team.start(["a: Wait.", "b: Go.", "c: Stop."])
    _ = team.agency.deliver(job.order, [1, 2])
    team.accept([1])
    expect close(team.writer, job.order).text_at("code") == "review_pending"
    expect close(team.agency.client, job.order).status() == 403

    team.reject([2])
    expect close(team.writer, job.order).json_at("change_orders.0.amount") == "-2.00"
    expect close(team.writer, job.order).text_at("code") == "already_closed"
    expect team.agency.deliver(job.order, [2]).text_at("translations.0.outcome") == "cancelled"

    next = team.order(job.manual, "de", verba).int_at("id")
    expect describe_lines(next) == ["b new 1.00 ordered", "c new 1.00 ordered"]

    // Only the open order follows an edit.
    revised = jobs.revise(team.writer, job.manual, ["a: Wait here.", "b: Go.", "c: Stop."])
    expect jobs.issued(revised) == ["{next} 2.00"]
  })
}

test "a manual that's been translated isn't ordered again" {
  with_server(() => {
    team = Team()
    job = team.start(["a: Wait."])
    _ = team.agency.deliver(job.order, [1])
    team.accept([1])
    expect close(team.writer, job.order).json_at("change_orders") == "[]"
    expect team.order(job.manual, "de", team.agency).text_at("code") == "nothing_to_order"
    expect team.writer.get("/orders").int_at("items.size") == 1
  })
}
