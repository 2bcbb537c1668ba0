import json
import keys
import random
import sim
import tasks
import server/scenarios { Reply, TestClient, wait }
import server/test_db
import ./jobs { Job, Team, change_order, close, deliver, revise }
import ./samples { first_rates, manual_a, stop }
import ./scenes { admin, during_slow_write, with_server }

with scenarios
with Keys, keys.KeyChecks = scenes.test_keys()

// During a slow write, the agency sends two batches, and then `write` is called. Both are received.
fn behind_two_batches(write: concurrent fn(Team, Job)) -> (Team, Job) {
  team = Team(first_rates)
  job = team.start(manual_a)
  during_slow_write(() => {
    _ = tasks.all(
      () => deliver(job, 1, "TS"),
      () => {
        wait(100ms)
        deliver(job, 2, "TO")
      },
      () => {
        wait(3s)
        write(team, job)
      },
    )
  })

  (team, job)
}

test "an edit doesn't overtake the deliveries that are waiting" {
  with_server(() => {
    (team, a) = behind_two_batches((team, job) => {
      _ = revise(team.writer, job.manual, ["a: {stop}", "b: Open the blue valve."])
    })

    expect change_order(a, 1) == ["0.40", "b kept 0.00", "b added 0.40"]
    team.accept([2])
    expect team.agency.invoice("N1", [(2, 0.80)]).text_at("status") == "approved"
  })
}

test "a closing doesn't overtake the deliveries that are waiting" {
  with_server(() => {
    _ = behind_two_batches((team, job) => { expect close(team.writer, job.order).status() == 409 })
  })
}

test "a closing doesn't overtake a delivery that's behind its agency's invoice" {
  // The router takes each of these spellings.
  path = each("/orders/1/deliveries", "/orders/%31/deliveries?x=/", "/%6frders/+01/%64eliveries")
  with_server(() => {
    team = Team()
    job = team.start(["a: {stop}"])
    during_slow_write(() => {
      _ = tasks.all(
        () => team.agency.invoice("N1", [(1, 3.00)]),
        () => {
          wait(100ms)
          receipt = team.agency.client.post(path, `{"translations":[{"line_id":1,"text":"TS"}]}`)
          expect receipt.text_at("translations.0.outcome") == "received"
        },
        () => {
          wait(3s)
          expect close(team.writer, job.order).status() == 409
        },
      )
    })
  })
}

type Write = batch(Size) | invoice | rewrite | closing
data Sent { write: Write, job: Job, by: TestClient, at: Duration }

fn Sent.ends_at(self) -> Duration { @at + @by.send_duration }

const lines_per_job = 8

fn numbered(word: Str) -> List<Text> { List.filled_by(lines_per_job, at => "{at}: {word}{at}") }

// Each batch is for a line of its own, and some are padded to be more than the server reads at
// once.
fn Sent.send(self, number: Int) -> Reply {
  match @write {
    :batch(padding) => {
      item = jobs.TestTranslation {
        line_id: (@job.order - 1) * lines_per_job + number + 1,
        text: "T",
      }

      body = json.object().put("translations", [item]).finish() + " ".repeat(padding)
      @by.post("/orders/{@job.order}/deliveries", body)
    }
    :invoice => @by.post("/invoices", `{"number":"N","total":1,"lines":[{"line_id":1,"amount":1}]}`)
    :rewrite => {
      body = json.object().int("based_on", 1).put("passages", jobs.passages(numbered("New")))
      @by.put("/manuals/{@job.manual}/passages", body.finish())
    }
    :closing => close(@by, @job.order)
  }
}

fn draw_writes(edit rng: random.Rng, team: Team, ordered: [Job]) -> List<Sent> {
  List.filled_by(lines_per_job, number => {
    writer = if rng.below(2) == 0 { team.writer } else { admin() }
    (write, by) = match rng.below(number + 5) {
      0..=1 => (Write.batch(0), team.agency.client)
      2 => (Write.batch(100_000), team.agency.client)
      3 => (Write.batch(100_000 * rng.below(2)), team.agency.client.with_slow_body(2500ms))
      4 => (Write.invoice, team.agency.client)
      else => (if rng.below(2) == 0 { Write.rewrite } else { Write.closing }, writer)
    }

    Sent { write, job: ordered[rng.below(ordered.size)], by, at: 1s * number }
  })
}

test "whatever else is waiting, a batch is received if it arrived before its job's edits and closings" {
  seed = each(0..24)
  with_server(() => {
    var rng = random.new(seed)
    team = Team()
    writes = draw_writes(edit rng, team, List.filled_by(2, _ => team.start(numbered("Old"))))
    during_slow_write(() => {
      _ = tasks.map_index(writes.size, number => {
        own = writes[number]
        wait(own.at)
        reply = own.send(number)
        is_late = writes.any(other => {
          other.write is :rewrite | :closing
            and other.job.order == own.job.order
            and other.at <= own.ends_at()
        })

        expect reply.status() < 500
        if own.write is :batch(_) and not is_late {
          expect reply.text_at("translations.0.outcome") == "received"
        }
      })
    })
  })
}

test "a closing doesn't overtake a delivery whose token is still being looked up" {
  padding = each(0, 100_000)
  with_server(() => {
    team = Team()
    job = team.start(["a: {stop}"])
    sim.set_max_delay(1ms)
    (_, receipt, closed) = simulate(
      only: [],
      () => tasks.all(
        () => scenes.hold_lock("lock table account", 2500ms),
        () => {
          wait(1s)
          Sent { write: :batch(padding), job, by: team.agency.client, at: 1s }.send(0)
        },
        () => {
          wait(2s)
          close(admin(), job.order)
        },
      ),
    )

    expect receipt.text_at("translations.0.outcome") == "received" and closed.status() == 409
  })
}

fn time_to_edit_and_close(job: Job) -> Duration {
  began = Clock.monotonic()
  expect revise(admin(), job.manual, ["a: Go."]).status() == 200
    and close(admin(), job.order).status() == 200
  Clock.monotonic() - began
}

test "a stalled upload holds up no edit or closing" {
  padding = each(0, 100_000)
  with_server(() => {
    team = Team()
    job = team.start(["a: {stop}"])
    usual = time_to_edit_and_close(team.start(["a: {stop}"]))
    stalled = Sent {
      write: :batch(padding),
      job,
      by: team.agency.client.with_slow_body(40s),
      at: 0s,
    }

    (receipt, _) = tasks.all(
      () => stalled.send(0),
      () => {
        wait(1s)
        expect time_to_edit_and_close(job) <= usual
      },
    )

    expect receipt.text_at("translations.0.outcome") == "cancelled"
  })
}

// During a slow write, `client` sends 40 batches at once, and `others` runs beside them.
fn flood(client: TestClient, job: Job, after: Duration, others: concurrent fn()) {
  during_slow_write(() => {
    _ = tasks.all(others, () => {
      wait(after)
      tasks.map_index(40, _ => Sent { write: :batch(0), job, by: client, at: after }.send(0))
    })
  })
}

fn count_deliveries() -> Int { test_db.rows("select id from delivery").size }

test "a token can be revoked while a closing waits for that agency's flood of batches" {
  with_server(() => {
    team = Team()
    job = team.start(["a: {stop}"])
    flood(team.agency.client, job, 0s, () => {
      wait(1s)
      _ = tasks.all(
        () => tasks.map_index(3, _ => close(admin(), job.order)),
        () => {
          wait(1s)
          expect admin().delete("/accounts/2/token").status() == 204
        },
      )
    })

    expect count_deliveries() <= 3
  })
}

test "a closing waits for no batch that's later, for another order or from another agency" {
  with_server(() => {
    (team, verba) = (Team(), jobs.add_agency("verba"))
    (job, other) = (team.start(["a: {stop}"]), team.start(["a: {stop}"]))
    (client, flooded, after) = match each(0..3) {
      0 => (team.agency.client, job, 1500ms)
      1 => (team.agency.client, other, 0s)
      else => (verba.client, job, 0s)
    }

    // If the closing were behind the flood, its token would be gone by then.
    flood(client, flooded, after, () => {
      wait(1s)
      (closed, revoked) = tasks.all(
        () => close(team.writer, job.order),
        () => {
          wait(1s)
          admin().delete("/accounts/3/token")
        },
      )

      expect closed.status() == 200 and revoked.status() == 204
    })
  })
}
