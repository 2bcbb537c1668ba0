import keys
import server/access_test { Customer }
import server/scenarios
import ./scenes { Team, admin, with_server }

with scenarios
with Keys, keys.KeyChecks = scenes.test_keys()

// Each agency has a job with an accepted line, one in review, a change order and an invoice.
fn set_up_agency(name: Str) -> Customer {
  // A reviewer's queue rightly has every agency's work in their language, which the test would take
  // for a leak when the set-up reads it. So each agency has a language of its own.
  language = name.first_bytes(2)
  agency = scenes.add_agency(name)
  agency.set_rates(language)
  team = Team {
    writer: scenes.add_writer("{name} writer"),
    reviewer: scenes.add_reviewer_of("{name} reviewer", [language, "{language}-ch"]),
    lingua: agency,
  }

  manual = scenes.write_manual(team.writer, ["a: {name} one", "b: {name} two", "c: {name} three"])
  order = team.order(manual, language, agency).int_at("id")
  first = agency.client.get("/orders/{order}/lines").int_at("items.0.id")
  _ = agency.deliver(order, [first, first + 1])
  _ = scenes.revise(team.writer, manual, ["a: {name} one", "c: {name} four"])
  _ = agency.invoice("{name} 1", [(first, 2.00)])
  team.accept([first])

  Customer {
    people: [agency.client],
    staff: [admin(), team.writer, team.reviewer],
    staff_only: [
      "/accounts/*",
      "POST /agencies",
      "PUT /agencies/:id/rates/:language",
      "/manuals/*",
      "POST /orders",
      "POST /orders/:id/close",
      "/translations/*",
    ],
    refused: [
      (team.reviewer, "POST PUT DELETE /* except /translations/:id/review"),
      (team.writer, "POST PUT DELETE /* except /manuals/* /orders /orders/:id/close"),
    ],
  }
}

// This finds each route by itself, including any that's added later.
test "each route keeps agencies apart, and each role to its own writes" {
  set_time_limit(5m)
  access_test.run(with_server, set_up_agency)
}
