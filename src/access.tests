import keys
import tasks
import server/access_test { Customer }
import server/scenarios { wait }
import ./scenes { Team, admin, with_server }

with scenarios
with Keys, keys.KeyChecks = scenes.test_keys()

// Each agency has a job with an accepted line, one in review, a change order and an invoice.
fn set_up_agency(name: Str) -> Customer {
  // A reviewer's queue rightly has every agency's work in their language, which the test would take
  // for a leak when the set-up reads it. So each agency has a language of its own.
  language = name.first_bytes(2)
  agency = scenes.add_agency(name)
  agency.set_rates(language)
  team = Team {
    writer: scenes.add_writer("{name} writer"),
    reviewer: scenes.add_reviewer_of("{name} reviewer", [language, "{language}-ch"]),
    lingua: agency,
  }

  manual = scenes.write_manual(team.writer, ["a: {name} one", "b: {name} two", "c: {name} three"])
  order = team.order(manual, language, agency).int_at("id")
  first = agency.client.get("/orders/{order}/lines").int_at("items.0.id")
  _ = agency.deliver(order, [first, first + 1])
  _ = scenes.revise(team.writer, manual, ["a: {name} one", "c: {name} four"])
  _ = agency.invoice("{name} 1", [(first, 2.00)])
  team.accept([first])

  Customer {
    people: [agency.client],
    staff: [admin(), team.writer, team.reviewer],
    staff_only: [
      "/accounts/*",
      "POST /agencies",
      "PUT /agencies/:id/rates/:language",
      "/manuals/*",
      "POST /orders",
      "POST /orders/:id/close",
      "/translations/*",
    ],
    refused: [
      (team.reviewer, "POST PUT DELETE /* except /translations/:id/review"),
      (team.writer, "POST PUT DELETE /* except /manuals/* /orders /orders/:id/close"),
    ],
  }
}

// This finds each route by itself, including any that's added later.
test "each route keeps agencies apart, and each role to its own writes" {
  set_time_limit(5m)
  access_test.run(with_server, set_up_agency)
}

test "a manual's readiness can be read while an agency's invoices wait for a slow write" {
  with_server(() => {
    team = Team()
    job = team.start(["a: Wait."])
    scenes.during_slow_write(() => {
      _ = tasks.all(
        () => tasks.map_index(20, at => team.lingua.invoice("N{at}", [(1, 1.00)])),
        () => {
          wait(2s)
          report = team.writer.with_timeout(2s).get("/manuals/{job.manual}/readiness")
          expect report.end is :status(200)
        },
      )
    })
  })
}

test "no read waits for writes, whichever route they pile up on" {
  with_server(() => {
    team = Team()
    callers = [admin(), team.lingua.client, team.reviewer]
    reads = scenarios.served_routes().filter(((method, _)) => method == "GET")
    _ = team.start(["a: Wait."])
    for route in scenes.write_routes() {
      usual = scenes.call_at_once(team.writer, reads)
      pile = List.filled(20, route)
      scenes.during_slow_write(() => {
        _ = tasks.all(
          () => tasks.map(callers, caller => scenes.call_at_once(caller, pile)),
          () => {
            wait(2s)
            began = Clock.monotonic()
            expect scenes.call_at_once(team.writer, reads) == usual
            expect Clock.monotonic() - began < 2s
          },
        )
      })
    }
  })
}
