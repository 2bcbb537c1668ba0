import keys
import tasks
import server/scenarios { wait }
import ./jobs { Team }
import ./scenes { admin, with_server }

with scenarios
with Keys, keys.KeyChecks = scenes.test_keys()

test "a manual's readiness can be read while an agency's invoices wait for a slow write" {
  with_server(() => {
    team = Team()
    job = team.start(["a: Wait."])
    scenes.during_slow_write(() => {
      _ = tasks.all(
        () => tasks.map_index(20, at => team.agency.invoice("N{at}", [(1, 1.00)])),
        () => {
          wait(2s)
          report = team.writer.with_timeout(2s).get("/manuals/{job.manual}/readiness")
          expect report.end is :status(200)
        },
      )
    })
  })
}

test "no read waits for writes, whichever route they pile up on" {
  with_server(() => {
    team = Team()
    callers = [admin(), team.agency.client, team.reviewer]
    reads = scenarios.served_routes().filter(((method, _)) => method == "GET")
    _ = team.start(["a: Wait."])
    for route in scenes.write_routes() {
      usual = scenes.call_at_once(team.writer, reads)
      pile = List.filled(20, route)
      scenes.during_slow_write(() => {
        _ = tasks.all(
          () => tasks.map(callers, caller => scenes.call_at_once(caller, pile)),
          () => {
            wait(2s)
            began = Clock.monotonic()
            expect scenes.call_at_once(team.writer, reads) == usual
            expect Clock.monotonic() - began < 2s
          },
        )
      })
    }
  })
}

test "an agency that floods the queue can't keep its token from being revoked" {
  with_server(() => {
    lingua = jobs.add_agency("lingua")
    invoice: (Text, Text) = ("POST", "/invoices")
    flood = List.filled(40, invoice)
    scenes.during_slow_write(() => {
      (statuses, revoked) = tasks.all(
        () => scenes.call_at_once(lingua.client, flood),
        () => {
          wait(2s)
          admin().delete("/accounts/2/token")
        },
      )

      expect revoked.status() == 204
      expect statuses.count(status => status == 401) >= 37
    })
  })
}
