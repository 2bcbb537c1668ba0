// No route should be able to make these writes, so the tests send them to the database themselves.
import keys
import sql
import server/scenarios
import server/test_db
import ./rates { Money }
import ./scenes { Team, with_server }

with scenarios
with Keys, keys.KeyChecks = scenes.test_keys()

// Line 1 has been billed, 2 is its repeat, 3 is waiting for a review and 4 has been accepted. On
// a second order, 5 has been rejected and 6 cancelled.
fn set_up_lines() {
  team = Team()
  job = team.start(["a: Wait.", "b: Wait.", "c: Go.", "d: Stop."])
  _ = team.lingua.deliver(job.order, [1, 3, 4])
  team.accept([1, 4])
  expect team.lingua.invoice("N1", [(1, 1.00)]).text_at("status") == "approved"

  second = team.start(["e: Look.", "f: Listen."])
  _ = team.lingua.deliver(second.order, [5])
  team.reject([5])
  expect scenes.revise(team.writer, second.manual, ["e: Look."]).status() == 200
}

fn refusal_of(statement: sql.Statement) -> Text { refusal_of_all([statement]) }

fn refusal_of_all(statements: [sql.Statement]) -> Text {
  with db.Pool = db.new_pool(), db.Db = test_db.of_scene() {
    db.transaction(tx => {
      for statement in statements { tx.execute(statement) }
    }) catch e {
      return "{e.detail()}"
    }
  }

  "allowed"
}

test "the database refuses a write that would break a rule about money" {
  with_server(() => {
    set_up_lines()
    expect refusal_of("update line set kind = 'new' where id = 2").contains("full_rate_once")
    for id in [3, 4] {
      cancel: sql.Statement = "update line set status = 'cancelled' where id = {id}"
      expect refusal_of(cancel).contains("verdict_has_its_status")
      expect refusal_of_all([cancel, "delete from translation where line_id = {id}"])
        .contains("status_moves_forward")
    }

    expect refusal_of("update line set invoice_id = 1 where id = 3")
      .contains("only_accepted_is_billed")
    expect refusal_of("update line set invoice_id = null where id = 1").contains("billed_is_final")
    expect refusal_of("update line set price = 9 where id = 1").contains("billed_is_final")
    expect refusal_of("update line set status = 'cancelled' where id = 2") == "allowed"
  })
}

fn expect_refusal(rule: Str, statement: sql.Statement) {
  expect refusal_of(statement).contains(rule)
}

test "the database keeps a line's status and its translations' verdicts in step" {
  with_server(() => {
    set_up_lines()
    expect_refusal("status_has_its_verdict", "update line set status = 'delivered' where id = 2")
    expect_refusal("status_has_its_verdict", "delete from translation where line_id = 4")
    expect_refusal("verdict_has_its_status", "update line set status = 'rejected' where id = 3")
    expect_refusal(
      "verdict_has_its_status",
      "insert into translation (delivery_id, line_id, text) values (1, 2, 'Halt.')",
    )
    expect_refusal("verdict_is_known", "update translation set verdict = 'good' where line_id = 3")
    expect_refusal("verdict_is_final", "update translation set text = 'Halt.' where line_id = 3")
    expect_refusal("verdict_is_final", "update translation set comment = 'No' where line_id = 4")

    status: sql.Statement = "update line set status = 'accepted' where id = 3"
    verdict: sql.Statement =
      "update translation set verdict = 'accepted', reviewer_id = 4 where line_id = 3"
    expect_refusal("_has_its_", status)
    expect_refusal("_has_its_", verdict)
    expect refusal_of_all([status, verdict]) == "allowed"
  })
}

test "the database lets no line go back, even if its translation goes with it" {
  (id, status) = each(
    (3, "ordered"),
    (4, "ordered"),
    (4, "rejected"),
    (5, "ordered"),
    (6, "ordered"),
    (6, "rejected"),
    (2, "rejected"),
  )
  with_server(() => {
    set_up_lines()
    expect refusal_of_all([
      "update line set status = {status} where id = {id}",
      "delete from translation where line_id = {id}",
    ]).contains("status_moves_forward")
  })
}

test "the database lets only the closing of its order cancel a rejected line" {
  with_server(() => {
    set_up_lines()
    expect_refusal(
      "rejected_is_kept_while_open",
      "update line set status = 'cancelled' where id = 5",
    )
    expect_refusal("line_is_kept", "delete from line where id = 2")

    expect scenes.admin().post("/orders/2/close", "").status() == 200
    expect scenes.describe_lines(2) == ["e new 1.00 cancelled", "f new 1.00 cancelled"]
    expect_refusal("closed_is_final", "update translation_order set is_open = true where id = 2")
  })
}

// Adds an invoice, and has it bill these lines.
fn refusal_of_invoice(agency_id: Int, status: Str, total: Money, line_ids: [Int]) -> Text {
  refusal_of_all([
    """
      insert into invoice (id, agency_id, number, status, total, payable)
      values (9, {agency_id}, 'N9', {status}, {total}, {total})
      """,
    "update line set invoice_id = 9 where id = any({line_ids})",
  ])
}

test "the database bills a line only by its own agency's approved invoice, at its price" {
  with_server(() => {
    set_up_lines()
    (rule, verba) = ("invoice_matches_its_lines", scenes.add_agency("verba"))
    expect refusal_of_invoice(verba.id, "approved", 1.00, [4]).contains(rule)
    expect refusal_of_invoice(1, "disputed", 1.00, [4]).contains(rule)
    expect refusal_of_invoice(1, "approved", 1.01, [4]).contains(rule)
    expect refusal_of_invoice(1, "approved", 0.99, [4]).contains(rule)
    expect refusal_of_invoice(1, "approved", 1.00, []).contains(rule)
    expect_refusal(rule, "update line set invoice_id = 1 where id = 4")
    expect_refusal("invoice_is_final", "update invoice set payable = 9")
    expect refusal_of_invoice(1, "approved", 1.00, [4]) == "allowed"
  })
}
