// Runs random jobs on the server and on a plain model of SPEC.md, which calls none of the server's
// rules, and compares them after every step.
import keys
import random
import server/scenarios
import server/test_db
import ./rates { Money, Rate }
import ./jobs { Team, TestAgency, TestRates, TestTranslation, close, revise }
import ./model { Model, ModelLine, ModelOrder, ModelRates, Passage, languages, reason_for, texts }
import ./scenes { describe, with_server }

with scenarios
with Keys, keys.KeyChecks = scenes.test_keys()

fn written(passages: [Passage]) -> List<Text> {
  passages.map(passage => "{passage.key}: {texts[passage.text]}")
}

data Run {
  team: Team,
  agencies: List<TestAgency>,
  model: Model,
  rng: random.Rng,
  may_reuse: Bool,

  // It's all in one language, and agencies have just two translations, so texts keep coming back.
  is_narrow: Bool,
  last_number: Int = 0,
}

fn Run.next_number(edit self) -> Int {
  @last_number += 1
  @last_number
}

fn Run.change_rates(edit self, agency: Int, language: Int) {
  repeat = @rng.below(1_000)
  similar = repeat + @rng.below(3_000)
  new = similar + 1 + @rng.below(6_000)
  @model.rates[(agency, language)] = ModelRates { new, similar, repeat }
  rates = TestRates {
    new: Rate.units(new),
    similar: Rate.units(similar),
    repeat: Rate.units(repeat),
  }

  @agencies[agency].set_rates(languages[language], rates)
}

fn Run.revise(edit self, manual: Int, passages: [Passage]) {
  expect revise(@team.writer, manual + 1, written(passages)).status() == 200
  @model.revise(manual, passages)
}

fn Run.edit_manual(edit self) {
  manual = @rng.below(2)
  var passages = copy @model.manuals[manual]
  for _ in 0..=@rng.below(3) {
    key = @rng.below(3)
    passages.retain(passage => passage.key != key)
    if passages.is_empty() or @rng.below(4) > 0 {
      passages.insert(@rng.below(passages.size + 1), Passage { key, text: @rng.below(texts.size) })
    }
  }

  @revise(manual, passages)
}

// Random edits seldom bring back a passage whose reuse was rejected.
fn Run.renumber_and_undo(edit self) {
  manual = @rng.below(2)
  before = copy @model.manuals[manual]
  for passages in [before.map(each => Passage { ..each, key: each.key + 3 }), before] {
    @revise(manual, passages)
  }
}

// Gives about half of a manual's passages keys that it doesn't have now, though it may have had
// them.
fn Run.renumber(edit self) {
  manual = @rng.below(2)
  before = copy @model.manuals[manual]
  var passages = copy before
  var unused = List
    .filled_by(2 * passages.size, key => Int(key))
    .filter(key => passages.all(passage => passage.key != key))
  @rng.shuffle(edit unused)
  for at in 0..passages.size {
    if @rng.below(2) == 0 { passages[at].key = unused[at] }
  }

  totals = @totals()
  were_undelivered = @model.are_undelivered(manual, before.filter(each => not passages.has(each)))
  @revise(manual, passages)

  // However lines are priced, the same work under other keys costs the same, on every order.
  if were_undelivered
      and @model.are_undelivered(manual, passages.filter(each => not before.has(each))) {
    expect @totals() == totals
  }
}

fn Run.totals(self) -> List<Text> { describe(@team.writer.get("/orders"), "items", ["total"]) }

fn Run.place_order(edit self) {
  manual = @rng.below(2)
  language = if @is_narrow { 0 } else { @rng.below(2) }
  agency = @rng.below(2)
  reuse = @may_reuse and @rng.below(4) > 0
  reply = @team.order(manual + 1, languages[language], @agencies[agency], reuse)
  expect reply.status() == if @model.can_order(manual, language) { 201 } else { 409 }
  if reply.status() == 201 {
    rates = @model.rates[(agency, language)]
    @model.place_order(ModelOrder {
      id: reply.int_at("id"),
      manual,
      language,
      agency,
      rates,
      reuse,
    })
  }
}

fn Run.close_order(edit self) {
  if @model.orders.is_empty() { return }
  @close(copy @model.orders[@rng.below(@model.orders.size)])
}

// Closes again each order that has had a line taken back since it was closed.
fn Run.close_again(edit self) {
  for order in copy @model.orders {
    if @model.has_work(order) and not order.is_open { @close(order) }
  }
}

fn Run.close(edit self, order: ModelOrder) {
  status = close(@team.writer, order.id).status()
  expect status == if @model.can_close(order) { 200 } else { 409 }
  if status == 200 { @model.close(order.id) }
}

// Picks up to four lines' ids. Most are of lines that suit, but one may be of any line, or of none,
// and may come twice.
fn Run.pick_lines(edit self, suits: fn(ModelLine) -> Bool) -> List<Int> {
  var suited =
    List.filled_by(@model.lines.size, at => at + 1).filter(id => suits(@model.lines[id - 1]))
  @rng.shuffle(edit suited)
  var ids: List<Int> = copy suited.first_items(@rng.below(3) + 1)
  if ids.is_empty() or @rng.below(3) == 0 { ids.push(@rng.below(@model.lines.size + 1) + 1) }
  ids
}

fn Run.deliver(edit self) {
  if @model.orders.is_empty() { return }
  order = copy @model.orders[@rng.below(@model.orders.size)]
  var batch = List<TestTranslation>(), outcomes = List<Text>()
  for id in @pick_lines(line => line.order.id == order.id and line.is_wanted()) {
    text = "Translation {if @is_narrow { @rng.below(2) } else { @next_number() }}"
    outcome = @model.outcome_for(order.id, id)
    if outcome == "received" { @model.receive(id, text) }
    batch.push(TestTranslation { line_id: id, text })
    outcomes.push(outcome)
  }

  receipt = @agencies[order.agency].deliver_texts(order.id, batch)
  expect describe(receipt, "translations", ["outcome"]) == outcomes
}

fn Run.review(edit self) {
  for id in 1..=@model.lines.size {
    if @model.lines[id - 1].status != "delivered" or @rng.below(3) == 0 { continue }
    if @rng.below(4) > 0 {
      @team.accept([id])
      @model.accept(id)
    } else {
      @team.reject([id])
      @model.reject([id], "Wrong term")
    }
  }
}

// A manual only shows its translations' ids while it's ready.
fn latest_translation(line_id: Int) -> Int? {
  rows = test_db.rows("select line_id, id from translation order by id")
  found = try rows.last_where(row => row[0] == "{line_id}")
  found[1]?.to_int()
}

fn Run.take_back(edit self) {
  for id in @pick_lines(line => line.status == "accepted") {
    translation = latest_translation(id) else continue
    reply = jobs.take_back(@team.reviewer, translation)
    if @model.refusal_to_take_back(id) is some(code) {
      expect reply.status() == 409 and reply.text_at("code") == code
    } else {
      expect reply.status() == 204
      @model.take_back(id, "Wrong valve")
    }
  }
}

fn Run.rare_slip(edit self) -> Money {
  if @rng.below(10) == 0 { 0.01 } else { 0 }
}

fn Run.send_invoice(edit self) {
  agency = @rng.below(2)
  ids = @pick_lines(
    line => line.order.agency == agency and line.status == "accepted" and not line.is_billed
  )
  var charges = List<(Int, Money)>(), findings = List<Text>(), payable: Money = 0
  for at, id in ids {
    amount = (@model.lines.get(id - 1)?.price() else 0) + @rare_slip()
    finding = if ids[..at].has(id) {
      "listed_twice"
    } else {
      @model.finding_for(agency, id, amount)
    }

    if finding == "ok" { payable += amount }
    charges.push((id, amount))
    findings.push(finding)
  }

  surcharge = @rare_slip()
  number = "N{@next_number()}"
  reply = @agencies[agency].invoice(number, charges, surcharge)
  total = charges.sum(((_, amount)) => amount) + surcharge
  is_approved = findings.all(finding => finding == "ok") and total == payable
  expect describe(reply, "lines", ["finding"]) == findings
  expect amount_in(reply.json_at("payable")) == payable
  expect (reply.text_at("status") == "approved") == is_approved
  if is_approved { @model.bill(ids) }
}

fn amount_in(text: Str) -> Money { Money.read(text) else panic("that's an amount") }

fn Run.compare_order(self, order: ModelOrder) {
  lines = @model.lines.filter(line => line.order.id == order.id)
  listed = @team.writer.get("/orders/{order.id}/lines")
  expect describe(listed, "items", ["key", "kind", "price", "status"])
    == lines.map(line => "{line.passage.key} {line.kind} {line.price()} {line.status}")
  expect describe(listed, "items", ["translation", "comment"])
    == lines.map(line => "{line.translation} {line.comment}")

  shown = @team.writer.get("/orders/{order.id}")
  changes = describe(@team.writer.get("/orders/{order.id}/change-orders"), "items", ["amount"])
  total = lines.filter(line => line.status != "cancelled").sum(line => line.price())
  expect amount_in(shown.json_at("total")) == total
  expect amount_in(shown.json_at("first_total")) + changes.sum(each => amount_in(each)) == total
  expect amount_in(shown.json_at("accepted"))
    == lines.filter(line => line.status == "accepted").sum(line => line.price())
  expect amount_in(shown.json_at("billed"))
    == lines.filter(line => line.is_billed).sum(line => line.price())
  reused = lines.filter(line => line.kind == "reused" and line.status != "cancelled")
  expect amount_in(shown.json_at("saved"))
    == reused.sum(line => ModelLine { ..line, kind: "repeat" }.price())
}

fn Run.compare_earlier_work(self, order: ModelOrder) {
  reply = @agencies[order.agency].client.get("/orders/{order.id}/lines")
  for at, shown in describe(reply, "items", ["earlier_source", "earlier_translation"]) {
    expect @model.may_show_beside(reply.int_at("items.{at}.id") - 1).has(shown)
  }
}

fn Run.compare_manual(self, manual: Int, language: Int) {
  var translated = List<Text>(), blockers = List<Text>()
  for passage in @model.manuals[manual] {
    line = @model.line_for(manual, language, passage)
    if line is some(found) and found.status == "accepted" {
      translated.push("{passage.key} {found.translation}")
    } else {
      blockers.push("{passage.key} {reason_for(line?.status else "")}")
    }
  }

  report = @team.writer.get("/manuals/{manual + 1}/readiness/{languages[language]}")

  // While there's an open order no other can be placed, so a passage that it lacked would be stuck.
  if @model.has_open_order(manual, language) {
    expect not describe(report, "blockers", ["reason"]).has("not_ordered")
  }

  expect describe(report, "blockers", ["key", "reason"]) == blockers
  expect report.json_at("is_ready") == "{blockers.is_empty()}"

  shipped = @team.writer.get("/manuals/{manual + 1}/translations/{languages[language]}")
  if blockers.is_empty() {
    expect describe(shipped, "passages", ["key", "text"]) == translated
  } else {
    expect shipped.status() == 409
  }
}

fn Run.compare_queue(self) {
  var waiting = List<Text>()
  for at, line in @model.lines {
    is_reused = line.kind == "reused"
    if line.status == "delivered" { waiting.push("{at + 1} {line.translation} {is_reused}") }
  }

  queue = @team.reviewer.get("/translations/pending")
  expect describe(queue, "items", ["line_id", "translation", "reused"]).sorted() == waiting.sorted()
}

fn Run.compare(self) {
  expect @model.has_all_been_read()
  @compare_queue()
  for order in @model.orders {
    @compare_order(order)
    @compare_earlier_work(order)
  }

  for manual in 0..2 {
    for language in 0..2 { @compare_manual(manual, language) }
  }
}

test "the server agrees with a plain model" {
  set_time_limit(120s)
  play(seed: each(0..12), may_reuse: false)
}

test "the server agrees with the model when most orders ask for reuse" {
  set_time_limit(120s)
  play(seed: each(12..24), may_reuse: true)
}

test "the server agrees with the model when reviewers take acceptances back" {
  set_time_limit(120s)
  play(seed: each(24..40), may_reuse: true, may_take_back: true)
}

test "the server agrees with the model when the same texts keep coming back" {
  set_time_limit(120s)
  take_steps(seed: each(40..56), may_reuse: true, is_narrow: true, run => match run.rng.below(16) {
    0..=2 => run.renumber()
    3 => run.edit_manual()
    4..=6 => run.place_order()
    7..=9 => run.close_order()
    10..=11 => run.take_back()
    else => run.translate(invoice_odds: 8)
  })
}

test "the server agrees with the model when orders are closed again behind later ones" {
  set_time_limit(120s)
  take_steps(seed: each(56..64), may_reuse: true, is_narrow: true, run => match run.rng.below(8) {
    0..=2 => {
      run.close_order()
      run.edit_manual()
      run.place_order()
    }
    3 => {
      run.take_back()
      run.close_again()
    }
    else => run.translate(invoice_odds: 8)
  })
}

fn Run.translate(edit self, invoice_odds: Int) {
  if @rng.below(4) > 0 { @deliver() }
  @review()
  if @rng.below(invoice_odds) == 1 { @send_invoice() }
}

fn play(seed: Int, may_reuse: Bool, may_take_back: Bool = false) {
  take_steps(seed, may_reuse, is_narrow: false, run => match run.rng.below(14) {
    0 if may_reuse => run.renumber_and_undo()
    0..=3 => run.edit_manual()
    4..=5 => run.place_order()
    6 => run.close_order()
    7 => run.change_rates(run.rng.below(2), run.rng.below(2))
    8..=9 if may_take_back => run.take_back()

    // Invoices are rarer if they'd leave little that can be taken back.
    else => run.translate(invoice_odds: if may_take_back { 8 } else { 2 })
  })
}

fn take_steps(seed: Int, may_reuse: Bool, is_narrow: Bool, step: fn(edit Run)) {
  rng = random.new(seed)
  with_server(() => {
    team = Team { ..Team(), reviewer: jobs.add_reviewer_of("rita", languages) }
    agencies: List<TestAgency> = [team.agency, jobs.add_agency("verba")]
    first = List.filled_by(3, key => Passage { key, text: key })
    for _ in 0..2 { _ = jobs.write_manual(team.writer, written(first)) }

    model = Model { manuals: [first, first] }
    var run = Run { team, agencies, model, rng, may_reuse, is_narrow }
    for agency in 0..2 {
      for language in 0..2 { run.change_rates(agency, language) }
    }

    for _ in 0..55 {
      step(edit run)
      run.compare()
    }
  })
}
