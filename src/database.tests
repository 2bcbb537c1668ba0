// No route should be able to make these writes, so the tests send them to the database themselves.
import keys
import sql
import server/scenarios
import server/test_db
import ./main
import ./rates { Money }
import ./jobs { Team, TestRates, add_german_agency, close }
import ./scenes { with_server }

with scenarios
with Keys, keys.KeyChecks = scenes.test_keys()

// Line 1 has been billed, 2 is its repeat, 3 is waiting for a review and 4 has been accepted. On
// a second order, 5 has been rejected and 6 cancelled.
fn set_up_lines() {
  team = Team()
  job = team.start(["a: Wait.", "b: Wait.", "c: Go.", "d: Stop."])
  _ = team.agency.deliver(job.order, [1, 3, 4])
  team.accept([1, 4])
  expect team.agency.invoice("N1", [(1, 1.00)]).text_at("status") == "approved"

  second = team.start(["e: Look.", "f: Listen."])
  _ = team.agency.deliver(second.order, [5])
  team.reject([5])
  expect jobs.revise(team.writer, second.manual, ["e: Look."]).status() == 200
}

fn refusal_of(statement: sql.Statement) -> Text { refusal_of_all([statement]) }

fn refusal_of_all(statements: [sql.Statement]) -> Text {
  with db.Pool = db.new_pool(), db.Db = test_db.of_scene() {
    db.transaction(tx => {
      for statement in statements { tx.execute(statement) }
    }) catch e {
      return "{e.detail()}"
    }
  }

  "allowed"
}

// The line's translations go, and its order still adds up, so only the move itself can be wrong.
fn refusal_of_moving(id: Int, status: Str) -> Text {
  refusal_of_all([
    """
      insert into change_order (id, order_id, number, amount)
      select 9, order_id, 9, price * ((status = 'cancelled')::int - ({status} = 'cancelled')::int)
      from line where id = {id}
      """,
    "insert into change_item select id, {id}, 'repriced', amount from change_order where id = 9",
    "update line set status = {status} where id = {id}",
    "delete from translation where line_id = {id}",
  ])
}

test "the database refuses a write that would break a rule about money" {
  with_server(() => {
    set_up_lines()
    expect refusal_of("update line set kind = 'new' where id = 2").contains("full_rate_once")
    for id in [3, 4] {
      cancel: sql.Statement = "update line set status = 'cancelled' where id = {id}"
      expect refusal_of(cancel).contains("verdict_has_its_status")
      expect refusal_of_moving(id, "cancelled").contains("status_moves_forward")
    }

    expect refusal_of("update line set invoice_id = 1 where id = 3")
      .contains("only_accepted_is_billed")
    expect refusal_of("update line set invoice_id = null where id = 1").contains("billed_is_final")
    expect refusal_of("update line set price = 9 where id = 1").contains("billed_is_final")
  })
}

fn expect_refusal(rule: Str, statement: sql.Statement) {
  expect refusal_of(statement).contains(rule)
}

test "the database keeps a line's status and its translations' verdicts in step" {
  with_server(() => {
    set_up_lines()
    expect_refusal("status_has_its_verdict", "update line set status = 'delivered' where id = 2")
    expect_refusal("status_has_its_verdict", "delete from translation where line_id = 4")
    expect_refusal("verdict_has_its_status", "update line set status = 'rejected' where id = 3")
    expect_refusal(
      "verdict_has_its_status",
      "insert into translation (delivery_id, line_id, text) values (1, 2, 'Halt.')",
    )
    expect_refusal("verdict_is_known", "update translation set verdict = 'good' where line_id = 3")
    expect_refusal("verdict_is_final", "update translation set text = 'Halt.' where line_id = 3")
    expect_refusal("verdict_is_final", "update translation set comment = 'No' where line_id = 4")

    status: sql.Statement = "update line set status = 'accepted' where id = 3"
    verdict: sql.Statement =
      "update translation set verdict = 'accepted', reviewer_id = 4 where line_id = 3"
    expect_refusal("_has_its_", status)
    expect_refusal("_has_its_", verdict)
    expect refusal_of_all([status, verdict]) == "allowed"
  })
}

test "the database lets no line go back, even if its translation goes with it" {
  (id, status) = each(
    (3, "ordered"),
    (4, "ordered"),
    (4, "rejected"),
    (5, "ordered"),
    (6, "ordered"),
    (6, "rejected"),
    (2, "rejected"),
  )
  with_server(() => {
    set_up_lines()
    rule = if id == 4 and status == "rejected" {
      "acceptance_is_kept"
    } else {
      "status_moves_forward"
    }

    expect refusal_of_moving(id, status).contains(rule)
  })
}

test "the database lets only the closing of its order cancel a rejected line" {
  with_server(() => {
    set_up_lines()
    expect_refusal(
      "rejected_is_kept_while_open",
      "update line set status = 'cancelled' where id = 5",
    )
    expect_refusal("line_is_kept", "delete from line where id = 2")

    expect close(scenes.admin(), 2).status() == 200
    expect jobs.describe_lines(2) == ["e new 1.00 cancelled", "f new 1.00 cancelled"]
    expect_refusal("closed_is_final", "update translation_order set is_open = true where id = 2")
  })
}

// Adds an invoice, and has it bill these lines.
fn refusal_of_invoice(agency_id: Int, status: Str, total: Money, line_ids: [Int]) -> Text {
  refusal_of_all([
    """
      insert into invoice (id, agency_id, number, status, total, payable)
      values (9, {agency_id}, 'N9', {status}, {total}, {total})
      """,
    "update line set invoice_id = 9 where id = any({line_ids})",
  ])
}

test "the database bills a line only by its own agency's approved invoice, at its price" {
  with_server(() => {
    set_up_lines()
    (rule, verba) = ("invoice_matches_its_lines", jobs.add_agency("verba"))
    expect refusal_of_invoice(verba.id, "approved", 1.00, [4]).contains(rule)
    expect refusal_of_invoice(1, "disputed", 1.00, [4]).contains(rule)
    expect refusal_of_invoice(1, "approved", 1.01, [4]).contains(rule)
    expect refusal_of_invoice(1, "approved", 0.99, [4]).contains(rule)
    expect refusal_of_invoice(1, "approved", 1.00, []).contains(rule)
    expect_refusal(rule, "update line set invoice_id = 1 where id = 4")
    expect_refusal("invoice_is_final", "update invoice set payable = 9")
    expect refusal_of_invoice(1, "approved", 1.00, [4]) == "allowed"
  })
}

// Cancels line 2, which costs 0.10, with a change order of one item.
fn refusal_of_cancelling(amount: Money, item_amount: Money, order_id: Int = 1) -> Text {
  refusal_of_all([
    "update line set status = 'cancelled' where id = 2",
    "insert into change_order (id, order_id, number, amount) values (9, {order_id}, 9, {amount})",
    "insert into change_item values (9, 2, 'cancelled', {item_amount})",
  ])
}

test "the database lets an order's total move only by a change order that adds up" {
  with_server(() => {
    set_up_lines()
    rule = " order_adds_up"
    expect_refusal(rule, "update line set status = 'cancelled' where id = 2")
    expect_refusal(rule, "update line set price = 9 where id = 2")
    expect_refusal(rule, """
      insert into line (order_id, manual_id, language, key, wording_id, kind, price)
      values (1, 1, 'de', 'z', 1, 'repeat', 0.10)
      """)
    expect refusal_of_cancelling(-0.09, -0.09).contains(rule)
    expect refusal_of_cancelling(-0.10, -0.10, order_id: 2).contains(rule)
    expect refusal_of_cancelling(-0.10, -0.09).contains("change_order_adds_up")
    expect_refusal("change_order_adds_up", "insert into change_item values (1, 5, 'repriced', 1)")
    expect refusal_of_cancelling(-0.10, -0.10) == "allowed"
  })
}

test "the database doesn't let an order's history be rewritten" {
  with_server(() => {
    set_up_lines()
    expect_refusal("agency_and_rates_are_final", "update translation_order set new_rate = 9")
    expect refusal_of_all([
      "update line set price = price + 1 where id = 2",
      "update translation_order set first_total = first_total + 1 where id = 1",
    ]).contains("first_total_is_final")
    expect_refusal("context_is_final", "update line set context = 0 where id = 4")
    expect_refusal("change_order_is_final", "update change_order set number = 9")
    expect_refusal("change_item_is_final", "update change_item set action = 'kept'")
    expect_refusal("change_item_is_kept", "delete from change_item")
  })
}

test "the database guards a first total of 0.00 like any other" {
  with_server(() => {
    team = Team()
    _ = team.start(["a: Wait."])
    team.agency.set_rates("de", TestRates { new: 1, similar: 0.5, repeat: 0 })
    free = team.start(["a: Wait."])
    expect team.writer.get("/orders/{free.order}").json_at("first_total") == "0.00"

    reprice: sql.Statement = "update line set price = 1 where id = 2"
    unset: sql.Statement = "update translation_order set first_total = null where id = 2"
    raise: sql.Statement = "update translation_order set first_total = 1 where id = 2"
    expect refusal_of_all([reprice, raise]).contains("first_total_is_final")
    expect refusal_of_all([reprice, unset, raise]).contains("first_total_is_final")
    expect_refusal(
      " order_adds_up",
      """
        insert into translation_order
          (manual_id, language, agency_id, new_rate, similar_rate, repeat_rate)
        values (1, 'fr', 1, 1, 0.5, 0.1)
        """,
    )
  })
}

// What the first release saved for a job with one line billed, one cancelled and one undelivered.
const old_job: Sql = """
  insert into agency (name) values ('lingua');
  insert into manual (title, revision) values ('Press', 2);
  insert into wording (hash, text, words) values ('1', 'Wait.', 1), ('2', 'Go.', 1), ('3', 'Stop.', 1);
  insert into passage values (1, 'a', 0, 1), (1, 'c', 1, 3);
  insert into translation_order
    (manual_id, language, agency_id, new_rate, similar_rate, repeat_rate, first_total)
    values (1, 'de', 1, 1, 0.5, 0.1, 3);
  insert into invoice (agency_id, number, total, payable, status) values (1, 'N1', 1, 1, 'approved');
  insert into line (order_id, manual_id, language, key, wording_id, kind, price, status, invoice_id)
    values (1, 1, 'de', 'a', 1, 'new', 1, 'accepted', 1),
      (1, 1, 'de', 'b', 2, 'new', 1, 'cancelled', null),
      (1, 1, 'de', 'c', 3, 'new', 1, 'ordered', null);
  insert into delivery (order_id) values (1);
  insert into translation (delivery_id, line_id, text, verdict)
    values (1, 1, 'Los.', 'rejected'), (1, 1, 'Warten.', 'accepted');
  insert into change_order (order_id, number, amount) values (1, 1, -1);
  insert into change_item values (1, 2, 'cancelled', -1)
  """

test "a job that began before these rules goes on under them" {
  test_db.run(main.main, Migrations.steps[..16], inserts: [old_job], () => {
    expect close(scenes.admin(), 1).json_at("change_orders.0.amount") == "-1.00"
    expect test_db.rows("select line_total from translation_order") == [["1.00"]]
    expect test_db.rows("select item_total from change_order") == [["-1.00"], ["-1.00"]]
  })
}

const old_hashes: Sql = "update wording set hash = sha256(convert_to(text, 'UTF8'))"

test "a line that's older than contexts is reused, but never without a review" {
  test_db.run(main.main, Migrations.steps[..16], inserts: [old_job, old_hashes], () => {
    verba = add_german_agency("verba")
    team = Team { writer: scenes.admin(), reviewer: jobs.add_reviewer("rolf", "de"), agency: verba }

    old_order = team.writer.get("/orders/1")
    expect old_order.json_at("reuse") == "false" and old_order.json_at("saved") == "0.00"

    job = team.start(["a: Wait."], reuse: true)
    expect jobs.describe_lines(job.order) == ["a reused 0.00 delivered"]
    expect team.reviewer.get("/translations/pending").text_at("items.0.translation") == "Warten."
  })
}

fn refusal_of_accepting_by(name: Str) -> Text {
  refusal_of_all([
    "update line set status = 'accepted' where id = 3",
    """
      update translation
      set verdict = 'accepted', reviewer_id = (select id from account where name = {name})
      where line_id = 3
      """,
  ])
}

test "the database takes a verdict only from a reviewer of the line's language" {
  with_server(() => {
    set_up_lines()
    _ = jobs.add_reviewer("fleur", "fr")
    for name in ["fleur", "lingua", "wanda", "admin", "nobody"] {
      expect refusal_of_accepting_by(name).contains("judged_by_own_reviewer")
    }

    expect_refusal(
      "delivered_or_truly_copied",
      "insert into translation (delivery_id, line_id, text, verdict) values (1, 2, 'Halt.', 'rejected')",
    )
    expect refusal_of_accepting_by("rolf") == "allowed"
  })
}

// Reuses a line of `set_up_lines`. By default that's line 4, "Stop.", which came after "Go.".
data Copied {
  order_id: Int = 1,
  of_line: Int = 4,
  wording: Text = "Stop.",
  after: Text = "Go.",
  text: Text = "Translation 4",
  status: Text = "accepted",
  delivery_id: Int? = none,
}

fn Copied.refusal(self) -> Text {
  refusal_of_all([
    """
      insert into line
        (id, order_id, manual_id, language, key, wording_id, context, kind, price, status, reused_from)
      select 99, id, manual_id, language, 'z', (select id from wording where text = {@wording}),
        (select id from wording where text = {@after}), 'reused', 0, {@status}, {@of_line}
      from translation_order where id = {@order_id}
      """,
    """
      insert into translation (delivery_id, line_id, text, verdict)
      values ({@delivery_id}, 99, {@text}, nullif({@status}, 'delivered'))
      """,
  ])
}

test "the database lets a line reuse only what was accepted, and unreviewed only in its context" {
  with_server(() => {
    set_up_lines()
    _ = scenes.admin().put("/agencies/1/rates/fr", `{"new":1,"similar":0.5,"repeat":0}`)
    french = scenes.admin().post("/orders", `{"manual_id":1,"language":"fr","agency_id":1}`)
    for wrong in [
      Copied { text: "Halt." },
      Copied { wording: "Wait." },
      Copied { after: "Wait." },
      Copied { after: "no such wording, so no context" },
      Copied { order_id: french.int_at("id") },
      Copied { status: "delivered", delivery_id: 1 },
      Copied { status: "delivered", of_line: 3, wording: "Go.", text: "Translation 3" },
      Copied { status: "delivered", of_line: 5, wording: "Look.", text: "Translation 5" },
    ] {
      expect wrong.refusal().contains("delivered_or_truly_copied")
    }

    expect Copied { of_line: 99 }.refusal().contains("reused_names_earlier_line")
    expect Copied {}.refusal() == "allowed"
    expect_refusal("origin_is_final", "update line set wording_id = 1 where id = 99")
    expect_refusal("reused_names_earlier_line", "update line set kind = 'repeat' where id = 99")
    expect_refusal(
      "origin_is_final",
      "update line set kind = 'repeat', reused_from = null where id = 99",
    )
    expect_refusal("reused_is_free", "update line set price = 1 where id = 99")
    expect refusal_of_invoice(1, "approved", 0.00, [99]).contains("reused_is_free")
    expect_refusal("reuse_is_final", "update translation_order set reuse = true")
  })
}

test "the database lets only a reused line that's in review be withdrawn" {
  with_server(() => {
    set_up_lines()
    status = each("delivered", "accepted")
    expect Copied { status }.refusal() == "allowed"
    rule = "only_unreviewed_copy_is_withdrawn"
    expect_refusal(rule, "update translation set is_withdrawn = true where line_id = 3")

    cancel: sql.Statement = "update line set status = 'cancelled' where id = 99"
    withdraw: sql.Statement = "update translation set is_withdrawn = true where line_id = 99"
    expect_refusal("verdict_has_its_status", cancel)
    expect refusal_of_moving(99, "rejected").contains("status_moves_forward")
    if status == "accepted" {
      expect_refusal(rule, withdraw)
      expect refusal_of_moving(99, "cancelled").contains("acceptance_is_kept")
    } else {
      expect_refusal("status_has_its_verdict", withdraw)
      expect refusal_of_all([cancel, withdraw]) == "allowed"
    }
  })
}

fn refusal_of_taking_back(id: Int, status: Str = "rejected", by: Str = "rolf") -> Text {
  refusal_of_all([
    """
      update translation
      set verdict = 'rejected', reviewer_id = (select id from account where name = {by})
      where line_id = {id}
      """,
    "update line set status = {status} where id = {id}",
  ])
}

test "the database lets an unbilled acceptance be taken back by its own reviewers, for good" {
  with_server(() => {
    set_up_lines()
    _ = jobs.add_reviewer("fleur", "fr")
    for name in ["fleur", "lingua", "wanda", "admin", "nobody"] {
      expect refusal_of_taking_back(4, by: name).contains("judged_by_own_reviewer")
    }

    expect refusal_of_taking_back(1).contains("only_accepted_is_billed")
    expect refusal_of_taking_back(4, "accepted").contains("status_has_its_verdict")
    expect refusal_of_taking_back(4, "ordered").contains("status_moves_forward")

    expect Copied {}.refusal() == "allowed"
    expect refusal_of_taking_back(4).contains("copies_go_with_acceptance")
    expect refusal_of_taking_back(99).contains("status_moves_forward")
    expect refusal_of_taking_back(99, "cancelled") == "allowed"
    expect refusal_of_taking_back(4) == "allowed"

    // Each of these moves of the line would be allowed for a new translation.
    for status in ["delivered", "accepted"] {
      expect refusal_of_all([
        "update translation set verdict = nullif({status}, 'delivered') where line_id = 4",
        "update line set status = 'delivered' where id = 4",
        "update line set status = {status} where id = 4",
      ]).contains("verdict_is_final")
    }

    expect_refusal("status_has_its_verdict", "update line set status = 'accepted' where id = 4")
  })
}
