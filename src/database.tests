// No route should be able to make these writes, so the tests send them to the database themselves.
import keys
import sql
import server/scenarios
import server/test_db
import ./scenes { Team, with_server }

with scenarios
with Keys, keys.KeyChecks = scenes.test_keys()

// Line 1 has been billed, 2 is its repeat, 3 is waiting for a review and 4 has been accepted.
fn set_up_lines() {
  team = Team()
  job = team.start(["a: Wait.", "b: Wait.", "c: Go.", "d: Stop."])
  _ = team.lingua.deliver(job.order, [1, 3, 4])
  team.accept([1, 4])
  expect team.lingua.invoice("N1", [(1, 1.00)]).text_at("status") == "approved"
}

fn refusal_of(statement: sql.Statement) -> Text {
  with db.Pool = db.new_pool(), db.Db = test_db.of_scene() {
    _ = db.execute(statement) catch e { return "{e.detail()}" }
  }

  "allowed"
}

test "the database refuses a write that would break a rule about money" {
  with_server(() => {
    set_up_lines()
    expect refusal_of("update line set kind = 'new' where id = 2").contains("full_rate_once")
    expect refusal_of("update line set status = 'cancelled' where id = 3")
      .contains("delivered_is_kept")
    expect refusal_of("update line set status = 'cancelled' where id = 4")
      .contains("delivered_is_kept")
    expect refusal_of("update line set invoice_id = 1 where id = 3")
      .contains("only_accepted_is_billed")
    expect refusal_of("update line set invoice_id = null where id = 1").contains("billed_is_final")
    expect refusal_of("update line set price = 9 where id = 1").contains("billed_is_final")
    expect refusal_of("update line set status = 'cancelled' where id = 2") == "allowed"
  })
}
