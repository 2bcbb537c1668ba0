import keys
import tasks
import server/scenarios { Reply, wait }
import ./jobs { change_order, deliver }
import ./scenes { Job, Team, admin, during_slow_write, revise, with_server }

with scenarios
with Keys, keys.KeyChecks = scenes.test_keys()

const stop = "Stop the motor."

// During a slow write, the agency sends two batches, and then `write` is called. Both are received.
fn behind_two_batches(write: concurrent fn(Team, Job)) -> (Team, Job) {
  team = Team()
  _ = admin().put("/agencies/1/rates/de", `{"new":0.20,"similar":0.10,"repeat":0.02}`)
  job = team.start(["a: {stop}", "b: Open the red valve."])
  during_slow_write(() => {
    _ = tasks.all(
      () => deliver(team, job, 1, "TS"),
      () => {
        wait(100ms)
        deliver(team, job, 2, "TO")
      },
      () => {
        wait(3s)
        write(team, job)
      },
    )
  })

  (team, job)
}

test "an edit doesn't overtake the deliveries that are waiting" {
  with_server(() => {
    (team, a) = behind_two_batches((team, job) => {
      _ = revise(team.writer, job.manual, ["a: {stop}", "b: Open the blue valve."])
    })

    expect change_order(a, 1) == ["0.40", "b kept 0.00", "b added 0.40"]
    team.accept([2])
    expect team.lingua.invoice("N1", [(2, 0.80)]).text_at("status") == "approved"
  })
}

test "a closing doesn't overtake the deliveries that are waiting" {
  with_server(() => {
    _ = behind_two_batches((team, job) => {
      expect team.writer.post("/orders/{job.order}/close", "").status() == 409
    })
  })
}

test "a closing doesn't overtake a delivery that's behind its agency's invoice" {
  with_server(() => {
    team = Team()
    job = team.start(["a: {stop}"])
    during_slow_write(() => {
      _ = tasks.all(
        () => team.lingua.invoice("N1", [(1, 3.00)]),
        () => {
          wait(100ms)
          deliver(team, job, 1, "TS")
        },
        () => {
          wait(3s)
          expect team.writer.post("/orders/{job.order}/close", "").status() == 409
        },
      )
    })
  })
}
