import keys
import server/access_test { Customer }
import server/scenarios
import ./jobs { Team }
import ./scenes { admin, with_server }

with scenarios
with Keys, keys.KeyChecks = scenes.test_keys()

// Each agency has a job with an accepted line, one in review, a change order and an invoice.
fn set_up_agency(name: Str) -> Customer {
  // A reviewer's queue rightly has every agency's work in their language, which the test would take
  // for a leak when the set-up reads it. So each agency has a language of its own.
  language = name.first_bytes(2)
  agency = jobs.add_agency(name)
  agency.set_rates(language)
  team = Team {
    writer: jobs.add_writer("{name} writer"),
    reviewer: jobs.add_reviewer_of("{name} reviewer", [language, "{language}-ch"]),
    agency,
  }

  manual = jobs.write_manual(team.writer, ["a: {name} one", "b: {name} two", "c: {name} three"])
  order = team.order(manual, language, agency).int_at("id")
  first = agency.client.get("/orders/{order}/lines").int_at("items.0.id")
  _ = agency.deliver(order, [first, first + 1])
  _ = jobs.revise(team.writer, manual, ["a: {name} one", "c: {name} four"])
  _ = agency.invoice("{name} 1", [(first, 2.00)])
  team.accept([first])

  Customer {
    people: [agency.client],
    staff: [admin(), team.writer, team.reviewer],
    staff_only: [
      "/accounts/*",
      "POST /agencies",
      "PUT /agencies/:id/rates/:language",
      "/manuals/*",
      "POST /orders",
      "POST /orders/:id/close",
      "/translations/*",
    ],
    refused: [
      (
        team.reviewer,
        "POST PUT DELETE /* except /translations/:id/review /translations/:id/take-back",
      ),
      (team.writer, "POST PUT DELETE /* except /manuals/* /orders /orders/:id/close"),
    ],
  }
}

// This finds each route by itself, including any that's added later.
test "each route keeps agencies apart, and each role to its own writes" {
  set_time_limit(5m)
  access_test.run(with_server, set_up_agency)
}

// The test above can't try every role on a write that only works once, and leaves out staff's
// reads.
test "each role is let in to just the routes that README.md gives it" {
  with_server(() => {
    team = Team()
    _ = team.start(["a: Wait."])
    callers = [admin(), team.writer, team.reviewer, team.agency.client]
    for route in scenarios.served_routes() {
      let_in = callers.filter(caller => scenes.call_at_once(caller, [route]) != [403])
      expect let_in.map(caller => caller.name).join(" ") == who_may(route.0, route.1)
    }
  })
}

fn who_may(method: Str, pattern: Str) -> Text {
  area = pattern.split('/').get(1) else panic("a path starts with a slash")
  match (method, area) {
    ("GET", "healthz") => "admin wanda rolf lingua"
    ("GET", "manuals") => "admin wanda rolf"
    ("GET", "agencies" | "orders" | "change-orders" | "invoices") => "admin wanda lingua"
    (_, "accounts" | "agencies") => "admin"
    (_, "translations") => "rolf"
    (_, "invoices") => "lingua"
    (_, "orders") if pattern.ends_with("/deliveries") => "lingua"
    (_, "manuals" | "orders") => "admin wanda"
    else => "nobody"
  }
}
