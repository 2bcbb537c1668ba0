// Helpers for the tests that run the real server beside an empty database, on a simulated network
// and clock.
import json { Json }
import keys { FakeKeys }
import sql
import tasks
import server/db { Schema }
import server/scenarios { Reply, TestClient, as_user, wait }
import server/test_db
import ./database
import ./main
import ./rates { Money }

const admin_token: Str = "the admin's token for tests"

// The test database accepts any client, so its password is empty.
pub fn test_keys() -> FakeKeys {
  FakeKeys.with_keys([("DATABASE_URL", "".bytes), ("ADMIN_TOKEN", admin_token.bytes)])
}

pub fn with_server(scene: fn()) { test_db.run(main.main, database.Migrations.steps, scene) }

pub fn with_token(name: Str, token: Str) -> TestClient {
  as_user(name).with_header("authorization", "Bearer {token}")
}

pub fn admin() -> TestClient { with_token("admin", admin_token) }

fn add_account(name: Str, body: Str) -> TestClient {
  id = admin().post("/accounts", body).int_at("id")
  with_token(name, admin().post("/accounts/{id}/token", "").text_at("token"))
}

pub fn add_admin(name: Str) -> TestClient {
  add_account(name, json.object().text("name", name).text("role", "admin").finish())
}

pub fn add_writer(name: Str) -> TestClient {
  add_account(name, json.object().text("name", name).text("role", "writer").finish())
}

pub fn add_reviewer_of(name: Str, languages: [Text]) -> TestClient {
  account = json.object().text("name", name).text("role", "reviewer")
  add_account(name, account.put("languages", languages).finish())
}

pub fn add_reviewer(name: Str, language: Str) -> TestClient { add_reviewer_of(name, [language]) }

pub data TestAgency { id: Int, client: TestClient }

pub fn add_agency(name: Str) -> TestAgency {
  id = admin().post("/agencies", json.object().text("name", name).finish()).int_at("id")
  account = json.object().text("name", name).text("role", "agency").int("agency_id", id)
  TestAgency { id, client: add_account(name, account.finish()) }
}

pub data TestPassage is Json { key: Text, text: Text }

// Each is written as "key: text".
pub fn passages(written: [Text]) -> List<TestPassage> {
  written.map(each => {
    (key, text) = each.cut_text(": ")
    TestPassage { key, text: text else panic("a passage has a key") }
  })
}

pub fn write_manual(writer: TestClient, written: [Text]) -> Int {
  body = json.object().text("title", "Press").put("passages", passages(written))
  writer.post("/manuals", body.finish()).int_at("id")
}

pub fn revise(writer: TestClient, manual: Int, written: [Text]) -> Reply {
  body = json.object().int("based_on", writer.get("/manuals/{manual}").int_at("revision"))
  writer.put("/manuals/{manual}/passages", body.put("passages", passages(written)).finish())
}

// A word costs 1.00 if it's new, 0.50 if it's similar and 0.10 if it's a repeat.
pub fn TestAgency.set_rates(self, language: Str) {
  rates = `{"new":1,"similar":0.5,"repeat":0.1}`
  expect admin().put("/agencies/{@id}/rates/{language}", rates).status() == 204
}

// Everyone that a job in German needs.
pub data Team { writer: TestClient, reviewer: TestClient, lingua: TestAgency }

pub fn Team.new() -> Team {
  lingua = add_agency("lingua")
  lingua.set_rates("de")
  Team { writer: add_writer("wanda"), reviewer: add_reviewer("rolf", "de"), lingua }
}

pub fn Team.order(
  self,
  manual: Int,
  language: Str,
  agency: TestAgency,
  reuse: Bool = false,
) -> Reply {
  var body = json.object().int("manual_id", manual).text("language", language)
  if reuse { body = body.put("reuse", true) }
  @writer.post("/orders", body.int("agency_id", agency.id).finish())
}

pub data Job { manual: Int, order: Int }

// Writes a manual, and orders it in German.
pub fn Team.start(self, written: [Text], reuse: Bool = false) -> Job {
  manual = write_manual(@writer, written)
  Job { manual, order: @order(manual, "de", @lingua, reuse).int_at("id") }
}

// Has a text for each item of a list in the reply, with these fields' values.
pub fn describe(reply: Reply, list: Str, fields: [Str]) -> List<Text> {
  List.filled_by(reply.int_at("{list}.size"), at => {
    fields.map(field => reply.json_at("{list}.{at}.{field}").replace(`"`, "")).join(" ")
  })
}

pub fn describe_lines(order: Int) -> List<Text> {
  describe(admin().get("/orders/{order}/lines"), "items", ["key", "kind", "price", "status"])
}

pub data TestTranslation is Json { line_id: Int, text: Text }

pub fn TestAgency.deliver(self, order: Int, line_ids: [Int]) -> Reply {
  batch = line_ids.map(line_id => TestTranslation { line_id, text: "Translation {line_id}" })
  @deliver_texts(order, batch)
}

pub fn TestAgency.deliver_texts(self, order: Int, batch: [TestTranslation]) -> Reply {
  @client.post("/orders/{order}/deliveries", json.object().put("translations", batch).finish())
}

pub fn review(reviewer: TestClient, translation: Int, verdict: Str) -> Reply {
  comment = if verdict == "rejected" { "Wrong term" } else { "" }
  body = json.object().text("verdict", verdict).text("comment", comment)
  reviewer.post("/translations/{translation}/review", body.finish())
}

pub fn take_back(reviewer: TestClient, translation: Int, comment: Str = "Wrong valve") -> Reply {
  body = json.object().text("comment", comment)
  reviewer.post("/translations/{translation}/take-back", body.finish())
}

fn Team.judge(self, line_ids: [Int], verdict: Str) {
  pending = @reviewer.get("/translations/pending")
  waiting = List.filled_by(pending.int_at("items.size"), at => pending.int_at("items.{at}.line_id"))
  for line_id in line_ids {
    at = waiting.find(line_id) else panic("line {line_id} isn't waiting for a review")
    expect review(@reviewer, pending.int_at("items.{at}.id"), verdict).status() == 204
  }
}

pub fn Team.accept(self, line_ids: [Int]) { @judge(line_ids, "accepted") }
pub fn Team.reject(self, line_ids: [Int]) { @judge(line_ids, "rejected") }

data TestCharge is Json { line_id: Int, amount: Money }
data TestInvoice is Json { number: Text, total: Money, lines: List<TestCharge> }

pub fn TestAgency.invoice(self, number: Str, charges: [(Int, Money)]) -> Reply {
  lines = charges.map(((line_id, amount)) => TestCharge { line_id, amount })
  total = lines.sum(charge => charge.amount)
  @client.post("/invoices", json.encode(TestInvoice { number, total, lines }))
}

// Runs `scene` beside a write that has its turn for the next ten seconds, as a large edit would.
pub fn during_slow_write(scene: concurrent fn()) {
  _ = tasks.all(
    () => hold_lock("lock table manual in share mode", 12s),
    () => {
      wait(1s)
      _ = write_manual(admin(), ["a: Slowly."])
    },
    () => {
      wait(2s)
      scene()
    },
  )
}

pub fn hold_lock(lock: sql.Statement, time: Duration) {
  var connection = test_db.of_scene()
  connection.idle_transaction_timeout = none
  with db.Pool = db.new_pool(), db.Db = connection {
    db.transaction_no_retry(tx => {
      _ = tx.execute_and_count(lock)
      wait(time)
    })
  }
}

// Each is a method and a path's pattern.
pub fn write_routes() -> List<(Text, Text)> {
  scenarios.served_routes().filter(((method, _)) => method != "GET")
}

// Returns the routes' statuses. Each is sent an empty object, and asked about row 1, in German.
pub fn call_at_once(client: TestClient, routes: [(Text, Text)]) -> List<Int> {
  tasks.map(routes, ((method, pattern)) => {
    path = pattern.replace(":id", "1").replace(":language", "de")
    client.call(method, path, if method == "GET" { "" } else { `{}` }).status()
  })
}
