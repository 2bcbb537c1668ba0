// Runs the real server beside an empty database, on a simulated network and clock, and makes its
// requests wait or race. A helper that knows about translating belongs in jobs.tests.
import keys { FakeKeys }
import sql
import tasks
import server/db { Schema }
import server/scenarios { Reply, TestClient, as_user, wait }
import server/test_db
import ./database
import ./main

const admin_token: Str = "the admin's token for tests"

// The test database accepts any client, so its password is empty.
pub fn test_keys() -> FakeKeys {
  FakeKeys.with_keys([("DATABASE_URL", "".bytes), ("ADMIN_TOKEN", admin_token.bytes)])
}

pub fn with_server(scene: fn()) { test_db.run(main.main, database.Migrations.steps, scene) }

pub fn with_token(name: Str, token: Str) -> TestClient {
  as_user(name).with_header("authorization", "Bearer {token}")
}

pub fn admin() -> TestClient { with_token("admin", admin_token) }

// Has a text for each item of a list in the reply, with these fields' values.
pub fn describe(reply: Reply, list: Str, fields: [Str]) -> List<Text> {
  List.filled_by(reply.int_at("{list}.size"), at => {
    fields.map(field => reply.json_at("{list}.{at}.{field}").replace(`"`, "")).join(" ")
  })
}

// Runs `scene` beside a write that has its turn for the next ten seconds, as a large edit would.
pub fn during_slow_write(scene: concurrent fn()) {
  _ = tasks.all(
    () => hold_lock("lock table manual in share mode", 12s),
    () => {
      wait(1s)
      manual = `{"title":"Press","passages":[{"key":"a","text":"Slowly."}]}`
      expect admin().post("/manuals", manual).status() == 201
    },
    () => {
      wait(2s)
      scene()
    },
  )
}

pub fn hold_lock(lock: sql.Statement, time: Duration) {
  var connection = test_db.of_scene()
  connection.idle_transaction_timeout = none
  with db.Pool = db.new_pool(), db.Db = connection {
    db.transaction_no_retry(tx => {
      _ = tx.execute_and_count(lock)
      wait(time)
    })
  }
}

// Each is a method and a path's pattern.
pub fn write_routes() -> List<(Text, Text)> {
  scenarios.served_routes().filter(((method, _)) => method != "GET")
}

// Returns the routes' statuses. Each is sent an empty object, and asked about row 1, in German.
pub fn call_at_once(client: TestClient, routes: [(Text, Text)]) -> List<Int> {
  tasks.map(routes, ((method, pattern)) => {
    path = pattern.replace(":id", "1").replace(":language", "de")
    client.call(method, path, if method == "GET" { "" } else { `{}` }).status()
  })
}
