// Two agencies work in one language, on the same texts, so that each one's discounts rest on the
// other's work. two_worlds plays that job twice, with a different secret of Lingua's, and fails if
// Verba or the reviewer is sent anything different.
import keys
import server/scenarios { TestClient }
import server/two_worlds
import ./rates { Money }
import ./jobs { Team, TestAgency, add_german_agency, close }
import ./scenes { admin, describe, with_server }

with scenarios
with Keys, keys.KeyChecks = scenes.test_keys()

data Rivals { team: Team, lingua: TestAgency, verba: TestAgency }

fn Rivals.new() -> Rivals {
  (team, verba) = (Team(), add_german_agency("verba"))
  Rivals { lingua: team.agency, team, verba }
}

fn Rivals.outsiders(self) -> List<TestClient> { [@verba.client, @team.reviewer] }

fn Rivals.order_from_verba(self, written: [Text]) {
  expect @team.order(jobs.write_manual(@team.writer, written), "de", @verba).status() == 201
}

// Lingua's order has lines 1 to 4, of which it finishes two. Verba's has 5 to 7, at a discount.
fn Rivals.share_texts(self) {
  _ = @team.start(["a: Wait.", "b: Wait.", "c: Open the red valve.", "d: Stop."])
  @order_from_verba(["x: Wait.", "y: Open the blue valve.", "z: Stop."])
  _ = @lingua.deliver(1, [1, 2])
  @team.accept([1, 2])
}

// An edit and then a closing cancel the rest of Lingua's work, and each reprices a line of Verba's.
fn Rivals.finish(self) {
  _ = jobs.revise(@team.writer, 1, ["a: Wait.", "b: Wait.", "d: Stop."])
  _ = close(@team.writer, 1)
  expect describe(@verba.client.get("/orders/2/change-orders"), "items", ["amount"])
    == ["2.00", "0.90"]
  expect @verba.client.get("/orders/2/lines").text_at("items.0.earlier_source") == "Wait."

  _ = @verba.deliver(2, [1, 3, 5, 6])
  @team.accept([5, 6])

  // It guesses at the prices of Lingua's lines, and at its invoice's number.
  _ = @verba.invoice("N1", [(1, 3.00), (2, 1.00), (3, 12.00)])
  expect @verba.invoice("N1", [(5, 0.10), (6, 4.00)]).text_at("status") == "approved"

  // Then an order of Verba's reuses its own work and Lingua's, and one of those is rejected.
  job = @team.start(["p: Wait.", "q: Wait.", "r: Go.", "s: Wait."], reuse: true, agency: @verba)
  @team.reject([11])
  expect describe(@verba.client.get("/orders/{job.order}/lines"), "items", ["translation"])
    == ["Translation 5", "Translation 2", "null", "Translation 5", "null"]

  // An acceptance of Lingua's is taken back, and Verba's copy goes with it.
  expect jobs.take_back(@team.reviewer, 2).status() == 204
  expect describe(@verba.client.get("/orders/{job.order}/change-orders"), "items", ["amount"])
    == ["0.10", "0.10"]
}

test "an agency learns nothing of another's rates and prices, though they share discounts" {
  set_time_limit(5m)
  two_worlds.run(with_server, worlds => {
    rivals = Rivals()
    _ = worlds.secretly_either(
      owner: rivals.lingua.client,
      outsiders: rivals.outsiders(),
      () => admin().put("/agencies/1/rates/de", `{"new":3,"similar":2,"repeat":1}`),
      () => admin().put("/agencies/1/rates/de", `{"new":0.07,"similar":0.03,"repeat":0}`),
    )
    rivals.share_texts()
    rivals.finish()
  })
}

test "an agency learns nothing of what another has billed, or whether that was approved" {
  set_time_limit(5m)

  // This tells a reviewer that a line has been billed. An agency gets 403 before any line is read.
  two_worlds.run(with_server, except: ["POST /translations/:id/take-back"], worlds => {
    rivals = Rivals()
    rivals.share_texts()
    _ = worlds.secretly_either(
      owner: rivals.lingua.client,
      outsiders: rivals.outsiders(),
      () => rivals.lingua.invoice("N1", [(1, 1.00)]),
      () => rivals.lingua.invoice("N2", [(2, 0.50), (3, 4.00)]),
    )
    rivals.finish()
  })
}

test "what an agency's discount comes to rest on doesn't show which lines another has billed" {
  billed: List<(Int, Money)> = if each(true, false) { [(5, 2.00), (6, 2.00)] } else { [(1, 4.00)] }
  with_server(() => {
    rivals = Rivals()

    // Verba's passage is similar to a, b, c and d, and rests on d, as e and f do. Which of the
    // others is found once d has gone depends on whether e and f are in the index, as they make
    // "Open the" common.
    _ = rivals.team.start([
      "a: Shut the red valve",
      "b: Oil the red valve",
      "c: Open the red door",
      "d: Open the blue valve",
      "e: Open the blue tap",
      "f: Open the blue lid",
    ])
    rivals.order_from_verba(["x: Open the red valve"])
    _ = rivals.lingua.deliver(1, [1, 2, 3, 5, 6])
    rivals.team.accept([1, 2, 3, 5, 6])
    expect rivals.lingua.invoice("N1", billed).text_at("status") == "approved"
    expect close(rivals.team.writer, 1).status() == 200
    expect rivals.verba.client.get("/orders/2/lines").text_at("items.0.earlier_source")
      == "Oil the red valve"
  })
}

test "an agency whose job was taken away isn't shown its successor's translations" {
  with_server(() => {
    Rivals { team, lingua, verba } = Rivals()
    job = team.start([
      "a: Open the red valve.",
      "b: Open the red valve.",
      "c: Open the blue valve.",
    ])
    _ = lingua.deliver(job.order, [3])
    team.accept([3])
    expect lingua.invoice("N1", [(3, 2.00)]).text_at("status") == "approved"
    expect close(team.writer, job.order).status() == 200

    _ = verba.deliver(team.order(job.manual, "de", verba).int_at("id"), [4, 5])
    team.accept([4, 5])
    lines = lingua.client.get("/orders/{job.order}/lines")
    expect describe(lines, "items", ["status", "earlier_translation"])
      == ["cancelled null", "cancelled null", "accepted null"]
  })
}
