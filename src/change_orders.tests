import keys
import tasks
import server/scenarios
import ./jobs { Team, TestRates, add_agency, change_order, close, describe_lines, issued, revise }
import ./scenes { describe, with_server }

with scenarios
with Keys, keys.KeyChecks = scenes.test_keys()

test "an edit cancels what hasn't been delivered, and keeps what has" {
  with_server(() => {
    team = Team()
    job = team.start(["a: Open the red valve.", "b: Drain the oil tank.", "c: Wait.", "d: Stop."])
    _ = team.agency.deliver(job.order, [1])
    revised = revise(team.writer, job.manual, [
      "a: Open the blue valve.",
      "b: Drain the water tank.",
      "d: Stop.",
      "e: Stop.",
    ])

    // The old b was never translated, so the new one isn't priced as similar to it.
    expect issued(revised) == ["1 1.10"]
    expect change_order(job, 1) == [
      "1.10", "a kept 0.00", "b cancelled -4.00", "c cancelled -1.00",
      "a added 2.00", "b added 4.00", "e added 0.10",
    ]

    listed = team.agency.client.get("/orders/{job.order}/change-orders")
    expect describe(listed, "items", ["number", "amount"]) == ["1 1.10"]
    order = team.writer.get("/orders/{job.order}")
    expect order.json_at("first_total") == "10.00" and order.json_at("total") == "11.10"

    late = team.agency.deliver(job.order, [2, 4])
    expect describe(late, "translations", ["outcome"]) == ["cancelled", "received"]
    lines = team.agency.client.get("/orders/{job.order}/lines?status=delivered")
    expect describe(lines, "items", ["key", "is_current"]) == ["a false", "d true"]
    expect add_agency("verba").client.get("/change-orders/1").status() == 404
  })
}

test "going back to a wording that was delivered costs nothing" {
  with_server(() => {
    team = Team()
    job = team.start(["a: Wait."])
    _ = team.agency.deliver(job.order, [1])
    expect issued(revise(team.writer, job.manual, ["a: Go."])) == ["1 1.00"]
    expect change_order(job, 1) == ["1.00", "a kept 0.00", "a added 1.00"]
    expect issued(revise(team.writer, job.manual, ["a: Wait."])) == ["1 -1.00"]
    expect change_order(job, 2) == ["-1.00", "a restored 0.00", "a cancelled -1.00"]
  })
}

test "each language gets a change order at its order's rates, and a move gets none" {
  with_server(() => {
    team = Team()
    job = team.start(["a: Wait."])
    rates = TestRates { new: 3, similar: 2, repeat: 1 }
    for language in ["de", "fr"] { team.agency.set_rates(language, rates) }
    _ = team.order(job.manual, "fr", team.agency)

    revised = revise(team.writer, job.manual, ["a: Wait.", "b: Go."])
    expect issued(revised) == ["1 1.00", "2 3.00"]
    expect revise(team.writer, job.manual, ["b: Go.", "a: Wait."]).json_at("change_orders") == "[]"
  })
}

test "a delivery that races an edit is either kept or refused" {
  with_server(() => {
    team = Team()
    job = team.start(["a: Wait."])
    replies = simulate(only: [], () => tasks.map_index(2, i => {
      if i == 0 {
        team.agency.deliver(job.order, [1])
      } else {
        revise(team.writer, job.manual, ["a: Go."])
      }
    }))

    outcome = replies[0].text_at("translations.0.outcome")
    status = if outcome == "received" { "delivered" } else { outcome }
    expect describe_lines(job.order) == ["a new 1.00 {status}", "a new 1.00 ordered"]
  })
}

test "when the passage with the full rate is cancelled, its first repeat takes that over" {
  with_server(() => {
    team = Team()
    first = team.start(["a: Open the red valve.", "z: Stop."])
    second = team.start(["b: Open the red valve.", "c: Open the red valve."])
    _ = team.agency.deliver(second.order, [3])

    revised = revise(team.writer, first.manual, ["z: Stop."])
    expect issued(revised) == ["1 -4.00", "2 3.60"]
    expect change_order(first, 1) == ["-4.00", "a cancelled -4.00"]
    expect change_order(second, 1) == ["3.60", "b repriced 3.60"]
    expect describe_lines(second.order) == ["b new 4.00 delivered", "c repeat 0.40 ordered"]
  })
}

test "passages that are only similar to each other don't both keep their discounts" {
  with_server(() => {
    team = Team()
    rest: List<Text> = ["b: Open the blue valve.", "c: Open the green valve."]
    job = team.start(["a: Open the red valve.", rest[0], rest[1]])
    expect issued(revise(team.writer, job.manual, rest)) == ["1 -2.00"]
    expect change_order(job, 1) == ["-2.00", "a cancelled -4.00", "b repriced 2.00"]

    // c's discount now rests on b.
    expect issued(revise(team.writer, job.manual, rest[1..])) == ["1 -2.00"]
    expect change_order(job, 2) == ["-2.00", "b cancelled -4.00", "c repriced 2.00"]
  })
}

test "one edit can both reprice a line and keep it" {
  with_server(() => {
    team = Team()
    job = team.start(["a: Wait.", "b: Wait.", "z: Stop."])
    _ = team.agency.deliver(job.order, [2])
    expect issued(revise(team.writer, job.manual, ["z: Stop."])) == ["1 -0.10"]
    expect change_order(job, 1) == ["-0.10", "a cancelled -1.00", "b kept 0.00", "b repriced 0.90"]
  })
}

test "one edit can both reprice a line and restore it" {
  with_server(() => {
    team = Team()
    job = team.start(["a: Wait.", "b: Wait."])
    _ = team.agency.deliver(job.order, [2])
    _ = revise(team.writer, job.manual, ["a: Wait."])
    expect issued(revise(team.writer, job.manual, ["b: Wait."])) == ["1 -0.10"]
    expect change_order(job, 2)
      == ["-0.10", "a cancelled -1.00", "b repriced 0.90", "b restored 0.00"]
  })
}

test "a cancellation on another agency's order reprices a line at its own order's rates" {
  with_server(() => {
    (team, verba) = (Team(), add_agency("verba"))
    first = team.start(["a: Open the red valve."])
    manual = jobs.write_manual(team.writer, ["b: Open the red valve."])
    verba.set_rates("de", TestRates { new: 3, similar: 2, repeat: 1 })
    second = team.order(manual, "de", verba).int_at("id")
    verba.set_rates("de", TestRates { new: 9, similar: 8, repeat: 7 })

    closed = close(team.writer, first.order)
    expect issued(closed) == ["1 -4.00", "2 8.00"]
    expect describe_lines(second) == ["b new 12.00 ordered"]
  })
}
