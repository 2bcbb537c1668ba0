// Helpers for the scenes that follow a job in German.
import ./scenes { Job, Team, TestAgency, admin, describe }

pub fn add_dearer_agency() -> TestAgency {
  verba = scenes.add_agency("verba")
  rates = `{"new":0.50,"similar":0.25,"repeat":0.02}`
  expect admin().put("/agencies/{verba.id}/rates/de", rates).status() == 204
  verba
}

pub fn deliver(team: Team, job: Job, line_id: Int, text: Str) {
  receipt = team.lingua.deliver_texts(job.order, [scenes.TestTranslation { line_id, text }])
  expect receipt.text_at("translations.0.outcome") == "received"
}

pub fn totals(job: Job) -> Text {
  order = admin().get("/orders/{job.order}")
  "total {order.json_at("total")}, saved {order.json_at("saved")}"
}

// As its agency sees them.
pub fn lines_of(team: Team, job: Job) -> List<Text> {
  reply = team.lingua.client.get("/orders/{job.order}/lines")
  describe(reply, "items", ["key", "kind", "price", "status", "translation"])
}

pub fn comment_on(team: Team, job: Job, at: Int) -> Text {
  team.lingua.client.get("/orders/{job.order}/lines").json_at("items.{at}.comment")
}

pub fn queue(team: Team) -> List<Text> {
  describe(team.reviewer.get("/translations/pending"), "items", ["key", "translation", "reused"])
}

pub fn blockers(job: Job) -> List<Text> {
  describe(admin().get("/manuals/{job.manual}/readiness/de"), "blockers", ["key", "reason"])
}

pub fn shipped(job: Job) -> List<Text> {
  describe(admin().get("/manuals/{job.manual}/translations/de"), "passages", ["text"])
}

// Its amount, and then its items.
pub fn change_order(job: Job, number: Int) -> List<Text> {
  id = admin().get("/orders/{job.order}/change-orders").int_at("items.{number - 1}.id")
  shown = admin().get("/change-orders/{id}")
  expect shown.int_at("number") == number
  [shown.json_at("amount")] + describe(shown, "items", ["key", "action", "amount"])
}
