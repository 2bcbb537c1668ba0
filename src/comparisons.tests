// Compares all that the server shows of a random job with what the model expects.
import ./jobs { amount_in }
import ./model { ModelLine, ModelOrder, languages, reason_for }
import ./scenes { describe }
import ./steps { Run }

pub fn compare(run: Run) {
  expect run.model.has_all_been_read()
  compare_queue(run)
  for order in run.model.orders {
    compare_order(run, order)
    compare_earlier_work(run, order)
  }

  for manual in 0..2 {
    for language in 0..2 { compare_manual(run, manual, language) }
  }
}

fn compare_order(run: Run, order: ModelOrder) {
  lines = run.model.lines.filter(line => line.order.id == order.id)
  listed = run.team.writer.get("/orders/{order.id}/lines")
  expect describe(listed, "items", ["key", "kind", "price", "status"])
    == lines.map(line => "{line.passage.key} {line.kind} {line.price()} {line.status}")
  expect describe(listed, "items", ["translation", "comment"])
    == lines.map(line => "{line.translation} {line.comment}")

  shown = run.team.writer.get("/orders/{order.id}")
  changes = describe(run.team.writer.get("/orders/{order.id}/change-orders"), "items", ["amount"])
  total = lines.filter(line => line.status != "cancelled").sum(line => line.price())
  expect amount_in(shown.json_at("total")) == total
  expect amount_in(shown.json_at("first_total")) + changes.sum(each => amount_in(each)) == total
  expect amount_in(shown.json_at("accepted"))
    == lines.filter(line => line.status == "accepted").sum(line => line.price())
  expect amount_in(shown.json_at("billed"))
    == lines.filter(line => line.is_billed).sum(line => line.price())
  reused = lines.filter(line => line.kind == "reused" and line.status != "cancelled")
  expect amount_in(shown.json_at("saved"))
    == reused.sum(line => ModelLine { ..line, kind: "repeat" }.price())
}

fn compare_earlier_work(run: Run, order: ModelOrder) {
  reply = run.agencies[order.agency].client.get("/orders/{order.id}/lines")
  for at, shown in describe(reply, "items", ["earlier_source", "earlier_translation"]) {
    expect run.model.may_show_beside(reply.int_at("items.{at}.id") - 1).has(shown)
  }
}

fn compare_manual(run: Run, manual: Int, language: Int) {
  var translated = List<Text>(), blockers = List<Text>()
  for passage in run.model.manuals[manual] {
    line = run.model.line_for(manual, language, passage)
    if line is some(found) and found.status == "accepted" {
      translated.push("{passage.key} {found.translation}")
    } else {
      blockers.push("{passage.key} {reason_for(line?.status else "")}")
    }
  }

  report = run.team.writer.get("/manuals/{manual + 1}/readiness/{languages[language]}")

  // While there's an open order no other can be placed, so a passage that it lacked would be stuck.
  if run.model.has_open_order(manual, language) {
    expect not describe(report, "blockers", ["reason"]).has("not_ordered")
  }

  expect describe(report, "blockers", ["key", "reason"]) == blockers
  expect report.json_at("is_ready") == "{blockers.is_empty()}"

  shipped = run.team.writer.get("/manuals/{manual + 1}/translations/{languages[language]}")
  if blockers.is_empty() {
    expect describe(shipped, "passages", ["key", "text"]) == translated
  } else {
    expect shipped.status() == 409
  }
}

fn compare_queue(run: Run) {
  var waiting = List<Text>()
  for at, line in run.model.lines {
    is_reused = line.kind == "reused"
    if line.status == "delivered" { waiting.push("{at + 1} {line.translation} {is_reused}") }
  }

  queue = run.team.reviewer.get("/translations/pending")
  expect describe(queue, "items", ["line_id", "translation", "reused"]).sorted() == waiting.sorted()
}
