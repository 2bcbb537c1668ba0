// The people in a translation job, with one helper for each call that they make or read.
import json { Json }
import server/scenarios { Reply, TestClient }
import ./rates { Money, Rate }
import ./scenes { admin, describe, with_token }

// ## People

fn add_account(name: Str, body: Str) -> TestClient {
  id = admin().post("/accounts", body).int_at("id")
  with_token(name, admin().post("/accounts/{id}/token", "").text_at("token"))
}

pub fn add_admin(name: Str) -> TestClient {
  add_account(name, json.object().text("name", name).text("role", "admin").finish())
}

pub fn add_writer(name: Str) -> TestClient {
  add_account(name, json.object().text("name", name).text("role", "writer").finish())
}

pub fn add_reviewer_of(name: Str, languages: [Text]) -> TestClient {
  account = json.object().text("name", name).text("role", "reviewer")
  add_account(name, account.put("languages", languages).finish())
}

pub fn add_reviewer(name: Str, language: Str) -> TestClient { add_reviewer_of(name, [language]) }

pub data TestAgency { id: Int, client: TestClient }

pub fn add_agency(name: Str) -> TestAgency {
  id = admin().post("/agencies", json.object().text("name", name).finish()).int_at("id")
  account = json.object().text("name", name).text("role", "agency").int("agency_id", id)
  TestAgency { id, client: add_account(name, account.finish()) }
}

pub data TestRates is Json { new: Rate, similar: Rate, repeat: Rate }

// A new line's price is then its number of words.
const round_rates = TestRates { new: 1, similar: 0.5, repeat: 0.1 }

pub fn TestAgency.set_rates(self, language: Str, rates: TestRates = round_rates) {
  expect admin().put("/agencies/{@id}/rates/{language}", json.encode(rates)).status() == 204
}

pub fn add_german_agency(name: Str, rates: TestRates = round_rates) -> TestAgency {
  agency = add_agency(name)
  agency.set_rates("de", rates)
  agency
}

// Everyone that a job needs. It orders from `agency`, unless it's given another.
pub data Team { writer: TestClient, reviewer: TestClient, agency: TestAgency }

// Lingua, Wanda and Rolf work in German, and have the accounts 2, 3 and 4.
pub fn Team.new(rates: TestRates = round_rates) -> Team {
  agency = add_german_agency("lingua", rates)
  Team { writer: add_writer("wanda"), reviewer: add_reviewer("rolf", "de"), agency }
}

// ## Manuals and orders

pub data TestPassage is Json { key: Text, text: Text }

// Each is written as "key: text".
pub fn passages(written: [Text]) -> List<TestPassage> {
  written.map(each => {
    (key, text) = each.cut_text(": ")
    TestPassage { key, text: text else panic("a passage has a key") }
  })
}

pub fn write_manual(writer: TestClient, written: [Text]) -> Int {
  body = json.object().text("title", "Press").put("passages", passages(written))
  writer.post("/manuals", body.finish()).int_at("id")
}

pub fn revise(writer: TestClient, manual: Int, written: [Text]) -> Reply {
  body = json.object().int("based_on", writer.get("/manuals/{manual}").int_at("revision"))
  writer.put("/manuals/{manual}/passages", body.put("passages", passages(written)).finish())
}

pub fn Team.order(
  self,
  manual: Int,
  language: Str,
  agency: TestAgency,
  reuse: Bool = false,
) -> Reply {
  var body = json.object().int("manual_id", manual).text("language", language)
  if reuse { body = body.put("reuse", true) }
  @writer.post("/orders", body.int("agency_id", agency.id).finish())
}

pub data Job { manual: Int, order: Int, agency: TestAgency }

// Like `order`, for one that has to succeed.
pub fn Team.place(
  self,
  manual: Int,
  language: Str,
  agency: TestAgency,
  reuse: Bool = false,
) -> Job {
  Job { manual, order: @order(manual, language, agency, reuse).int_at("id"), agency }
}

// Writes a manual, and orders it in German.
pub fn Team.start(self, written: [Text], reuse: Bool = false, agency: TestAgency? = none) -> Job {
  @place(write_manual(@writer, written), "de", agency else @agency, reuse)
}

pub fn close(by: TestClient, order: Int) -> Reply { by.post("/orders/{order}/close", "") }

// ## Deliveries, reviews and invoices

pub data TestTranslation is Json { line_id: Int, text: Text }

pub fn TestAgency.deliver(self, order: Int, line_ids: [Int]) -> Reply {
  batch = line_ids.map(line_id => TestTranslation { line_id, text: "Translation {line_id}" })
  @deliver_texts(order, batch)
}

pub fn TestAgency.deliver_texts(self, order: Int, batch: [TestTranslation]) -> Reply {
  @client.post("/orders/{order}/deliveries", json.object().put("translations", batch).finish())
}

pub fn deliver(job: Job, line_id: Int, text: Str) {
  receipt = job.agency.deliver_texts(job.order, [TestTranslation { line_id, text }])
  expect receipt.text_at("translations.0.outcome") == "received"
}

pub fn review(reviewer: TestClient, translation: Int, verdict: Str) -> Reply {
  comment = if verdict == "rejected" { "Wrong term" } else { "" }
  body = json.object().text("verdict", verdict).text("comment", comment)
  reviewer.post("/translations/{translation}/review", body.finish())
}

pub fn take_back(reviewer: TestClient, translation: Int, comment: Str = "Wrong valve") -> Reply {
  body = json.object().text("comment", comment)
  reviewer.post("/translations/{translation}/take-back", body.finish())
}

fn Team.judge(self, line_ids: [Int], verdict: Str) {
  pending = @reviewer.get("/translations/pending")
  waiting = List.filled_by(pending.int_at("items.size"), at => pending.int_at("items.{at}.line_id"))
  for line_id in line_ids {
    at = waiting.find(line_id) else panic("line {line_id} isn't waiting for a review")
    expect review(@reviewer, pending.int_at("items.{at}.id"), verdict).status() == 204
  }
}

pub fn Team.accept(self, line_ids: [Int]) { @judge(line_ids, "accepted") }
pub fn Team.reject(self, line_ids: [Int]) { @judge(line_ids, "rejected") }

data TestCharge is Json { line_id: Int, amount: Money }
data TestInvoice is Json { number: Text, total: Money, lines: List<TestCharge> }

// Each charge is a line's id and an amount. A `surcharge` makes the total more than their sum.
pub fn TestAgency.invoice(
  self,
  number: Str,
  charges: [(Int, Money)],
  surcharge: Money = 0,
) -> Reply {
  lines = charges.map(((line_id, amount)) => TestCharge { line_id, amount })
  total = lines.sum(charge => charge.amount) + surcharge
  @client.post("/invoices", json.encode(TestInvoice { number, total, lines }))
}

// ## What they see

pub fn amount_in(text: Str) -> Money { Money.read(text) else panic("that's an amount") }

pub fn describe_lines(order: Int) -> List<Text> {
  describe(admin().get("/orders/{order}/lines"), "items", ["key", "kind", "price", "status"])
}

pub fn totals(job: Job) -> Text {
  order = admin().get("/orders/{job.order}")
  "total {order.json_at("total")}, saved {order.json_at("saved")}"
}

// As its agency sees them, with their translations.
pub fn lines_of(job: Job) -> List<Text> {
  reply = job.agency.client.get("/orders/{job.order}/lines")
  describe(reply, "items", ["key", "kind", "price", "status", "translation"])
}

pub fn comment_on(job: Job, at: Int) -> Text {
  job.agency.client.get("/orders/{job.order}/lines").json_at("items.{at}.comment")
}

pub fn queue(team: Team) -> List<Text> {
  describe(team.reviewer.get("/translations/pending"), "items", ["key", "translation", "reused"])
}

pub fn blockers(job: Job, language: Str = "de") -> List<Text> {
  describe(admin().get("/manuals/{job.manual}/readiness/{language}"), "blockers", ["key", "reason"])
}

pub fn shipped(job: Job) -> List<Text> {
  describe(admin().get("/manuals/{job.manual}/translations/de"), "passages", ["text"])
}

pub fn shipped_id(job: Job, at: Int) -> Int {
  admin().get("/manuals/{job.manual}/translations/de").int_at("passages.{at}.translation_id")
}

// The order and amount of each change order that an edit's or a closing's reply names.
pub fn issued(reply: Reply) -> List<Text> {
  for at, id in describe(reply, "change_orders", ["id"]) {
    shown = admin().get("/change-orders/{id}")
    for field in ["order_id", "number", "amount"] {
      expect shown.json_at(field) == reply.json_at("change_orders.{at}.{field}")
    }
  }

  describe(reply, "change_orders", ["order_id", "amount"])
}

pub fn change_order_amounts(job: Job) -> List<Text> {
  describe(admin().get("/orders/{job.order}/change-orders"), "items", ["amount"])
}

// Its amount, and then its items.
pub fn change_order(job: Job, number: Int) -> List<Text> {
  id = admin().get("/orders/{job.order}/change-orders").int_at("items.{number - 1}.id")
  shown = admin().get("/change-orders/{id}")
  expect shown.int_at("number") == number
  [shown.json_at("amount")] + describe(shown, "items", ["key", "action", "amount"])
}
