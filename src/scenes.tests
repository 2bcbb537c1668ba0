// Helpers for the tests that run the real server beside an empty database, on a simulated network
// and clock.
import json { Json }
import keys { FakeKeys }
import server/db { Schema }
import server/scenarios { Reply, TestClient, as_user }
import server/test_db
import ./database
import ./main

const admin_token: Str = "the admin's token for tests"

// The test database accepts any client, so its password is empty.
pub fn test_keys() -> FakeKeys {
  FakeKeys.with_keys([("DATABASE_URL", "".bytes), ("ADMIN_TOKEN", admin_token.bytes)])
}

pub fn with_server(scene: fn()) { test_db.run(main.main, database.Migrations.steps, scene) }

pub fn with_token(name: Str, token: Str) -> TestClient {
  as_user(name).with_header("authorization", "Bearer {token}")
}

pub fn admin() -> TestClient { with_token("admin", admin_token) }

fn add_account(name: Str, body: Str) -> TestClient {
  id = admin().post("/accounts", body).int_at("id")
  with_token(name, admin().post("/accounts/{id}/token", "").text_at("token"))
}

pub fn add_writer(name: Str) -> TestClient {
  add_account(name, json.object().text("name", name).text("role", "writer").finish())
}

pub fn add_reviewer(name: Str, language: Str) -> TestClient {
  account = json.object().text("name", name).text("role", "reviewer")
  add_account(name, account.put("languages", [language]).finish())
}

pub data TestAgency { id: Int, client: TestClient }

pub fn add_agency(name: Str) -> TestAgency {
  id = admin().post("/agencies", json.object().text("name", name).finish()).int_at("id")
  account = json.object().text("name", name).text("role", "agency").int("agency_id", id)
  TestAgency { id, client: add_account(name, account.finish()) }
}

pub data TestPassage is Json { key: Text, text: Text }

// Each is written as "key: text".
pub fn passages(written: [Text]) -> List<TestPassage> {
  written.map(each => {
    (key, text) = each.cut_text(": ")
    TestPassage { key, text: text else panic("a passage has a key") }
  })
}

pub fn write_manual(writer: TestClient, written: [Text]) -> Int {
  body = json.object().text("title", "Press").put("passages", passages(written))
  writer.post("/manuals", body.finish()).int_at("id")
}

pub fn revise(writer: TestClient, manual: Int, written: [Text]) -> Reply {
  body = json.object().int("based_on", writer.get("/manuals/{manual}").int_at("revision"))
  writer.put("/manuals/{manual}/passages", body.put("passages", passages(written)).finish())
}
