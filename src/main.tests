// Runs random jobs on the server and on a plain model of SPEC.md, which calls none of the server's
// rules, and compares them after every step.
import json { Json }
import keys
import random
import server/scenarios
import server/test_db
import ./rates { Money, Rate }
import ./jobs { Team, TestAgency, close, deliver, review, totals }
import ./scenes { describe, with_server }

with scenarios
with Keys, keys.KeyChecks = scenes.test_keys()

// The first three are a chain, whose ends aren't similar to each other.
const texts: List<Text> = [
  "Open the red valve",
  "Open the blue valve",
  "Shut the blue valve",
  "Drain all the old oil",
]

fn are_similar(a: Int, b: Int) -> Bool { a < 3 and b < 3 and (a - b).abs() == 1 }

const languages: List<Text> = ["de", "fr"]

data Passage { key: Int, text: Int }

// In hundredths of a cent for each word.
data ModelRates { new: Int, similar: Int, repeat: Int }

data ModelOrder {
  id: Int,
  manual: Int,
  language: Int,
  agency: Int,
  rates: ModelRates,
  reuse: Bool,
  is_open: Bool = true,
}

// Its id is one more than its position.
data ModelLine {
  order: ModelOrder,
  passage: Passage,
  context: Text,
  rank: Int,  // An earlier line has a lower one.
  status: Text = "ordered",
  kind: Text = "",
  translation: Text = "null",  // the latest that was received, or the one that was reused
  comment: Text = "null",
  verdict: Text = "",  // the latest that a reviewer gave
  is_billed: Bool = false,
}

fn ModelLine.is_wanted(self) -> Bool { @status == "ordered" or @status == "rejected" }

fn ModelLine.price(self) -> Money {
  if @kind == "reused" { return 0 }
  ModelRates { new, similar, repeat } = @order.rates
  rate = if @kind == "new" { new } else if @kind == "similar" { similar } else { repeat }
  exact = rate * texts[@passage.text].words().count()
  Money.units(exact / 100 + if exact % 100 >= 50 { 1 } else { 0 })
}

data Model {
  manuals: List<List<Passage>>,
  rates: Map<(Int, Int), ModelRates> = Map(),  // by agency and language
  orders: List<ModelOrder> = [],
  lines: List<ModelLine> = [],
  rejections: List<ModelLine> = [],  // each line as it was when it was rejected or taken back
}

fn Model.line_for(self, manual: Int, language: Int, passage: Passage) -> ModelLine? {
  @lines.first_where(line => {
    line.order.manual == manual
      and line.order.language == language
      and line.passage == passage
      and line.status != "cancelled"
  })
}

fn Model.outcome_for(self, order_id: Int, line_id: Int) -> Text {
  line = @lines.get(line_id - 1) else return "not_ordered"
  if line.order.id != order_id { return "not_ordered" }
  if line.is_wanted() { return "received" }
  if line.status == "delivered" { return "in_review" }
  if line.status == "accepted" { "already_accepted" } else { "cancelled" }
}

fn Model.finding_for(self, agency: Int, line_id: Int, amount: Money) -> Text {
  line = @lines.get(line_id - 1) else return "not_ordered"
  if line.order.agency != agency or line.kind == "reused" { return "not_ordered" }
  if line.status == "cancelled" { return "cancelled" }
  if line.status != "accepted" { return "not_accepted" }
  if line.is_billed { return "already_billed" }
  if amount == line.price() { "ok" } else { "wrong_amount" }
}

fn ModelLine.is_twin_of(self, other: ModelLine) -> Bool {
  @order.language == other.order.language
    and @passage.text == other.passage.text
    and @translation == other.translation
}

// `before` are the lines that there were before this order, edit or rejection.
fn Model.new_line(
  self,
  order: ModelOrder,
  passage: Passage,
  context: Str,
  before: [ModelLine],
) -> ModelLine {
  plain = ModelLine { order, passage, context, rank: @lines.size }
  same_text = before.filter(
    line => line.order.language == order.language and line.passage.text == passage.text
  )
  was_rejected = @rejections.any(line => {
    line.order.manual == order.manual
      and line.order.language == order.language
      and line.passage == passage
  })

  if not order.reuse or was_rejected { return plain }
  accepted = same_text.filter(line => line.status == "accepted")
  if accepted.last_where(line => line.context == context) is some(same) {
    is_suspect = @rejections.any(line => line.is_twin_of(same) and line.context == context)
    status = if is_suspect { "delivered" } else { "accepted" }
    return ModelLine { ..plain, kind: "reused", status, translation: same.translation }
  }

  latest = accepted.last() else return plain
  ModelLine { ..plain, kind: "reused", status: "delivered", translation: latest.translation }
}

// Those in its language that count as earlier, and aren't cancelled. The earliest comes first.
fn Model.lines_before(self, line: ModelLine) -> List<ModelLine> {
  @lines
    .filter(other => other.order.language == line.order.language and other.status != "cancelled")
    .filter(other => other.rank < line.rank)
    .sorted_by(other => other.rank)
}

// Makes the lines follow the manuals, and prices them all from scratch.
fn Model.settle(edit self) {
  var leaving = @lines
    .filter(line => line.status == "ordered" and not @manuals[line.order.manual].has(line.passage))
    .sorted_by(line => line.rank)
  for edit line in @lines {
    can_go = line.status == "ordered" or (line.kind == "reused" and line.status == "delivered")
    if can_go and not @manuals[line.order.manual].has(line.passage) { line.status = "cancelled" }
  }

  before = copy @lines
  for order in @orders.filter(order => order.is_open) {
    passages = copy @manuals[order.manual]
    for at, passage in passages {
      if @line_for(order.manual, order.language, passage) is none {
        context = if at == 0 { "first in the manual" } else { texts[passages[at - 1].text] }
        var added = @new_line(order, passage, context, before)
        place = leaving.find_where(
          line => line.order.id == order.id and line.passage.text == passage.text
        )
        if added.kind != "reused" and place is some(free) { added.rank = leaving.remove(free).rank }
        @lines.push(added)
      }
    }
  }

  for at in 0..@lines.size {
    line = copy @lines[at]
    if line.is_billed or line.status == "cancelled" or line.kind == "reused" { continue }
    earlier =
      @lines_before(line).filter(other => other.kind != "reused").map(other => other.passage.text)
    @lines[at].kind = if earlier.has(line.passage.text) {
      "repeat"
    } else if earlier.any(text => are_similar(text, line.passage.text)) {
      "similar"
    } else {
      "new"
    }
  }
}

fn written(passages: [Passage]) -> List<Text> {
  passages.map(passage => "{passage.key}: {texts[passage.text]}")
}

data Run {
  team: Team,
  agencies: List<TestAgency>,
  model: Model,
  rng: random.Rng,
  may_reuse: Bool,

  // It's all in one language, and agencies have just two translations, so texts keep coming back.
  is_narrow: Bool,
  last_number: Int = 0,
}

fn Run.next_number(edit self) -> Int {
  @last_number += 1
  @last_number
}

fn Run.change_rates(edit self, agency: Int, language: Int) {
  repeat = @rng.below(1_000)
  similar = repeat + @rng.below(3_000)
  new = similar + 1 + @rng.below(6_000)
  @model.rates[(agency, language)] = ModelRates { new, similar, repeat }

  body = json.object()
    .put("new", Rate.units(new))
    .put("similar", Rate.units(similar))
    .put("repeat", Rate.units(repeat))
  path = "/agencies/{@agencies[agency].id}/rates/{languages[language]}"
  expect scenes.admin().put(path, body.finish()).status() == 204
}

fn Run.edit_manual(edit self) {
  manual = @rng.below(2)
  edit passages = @model.manuals[manual]
  for _ in 0..=@rng.below(3) {
    key = @rng.below(3)
    passages.retain(passage => passage.key != key)
    if passages.is_empty() or @rng.below(4) > 0 {
      passages.insert(@rng.below(passages.size + 1), Passage { key, text: @rng.below(texts.size) })
    }
  }

  expect jobs.revise(@team.writer, manual + 1, written(passages)).status() == 200
}

// Random edits seldom bring back a passage whose reuse was rejected.
fn Run.renumber_and_undo(edit self) {
  manual = @rng.below(2)
  before = copy @model.manuals[manual]
  for passages in [before.map(each => Passage { ..each, key: each.key + 3 }), before] {
    expect jobs.revise(@team.writer, manual + 1, written(passages)).status() == 200
    @model.manuals[manual] = passages
    @model.settle()
  }
}

// Gives about half of a manual's passages keys that it doesn't have now, though it may have had
// them.
fn Run.renumber(edit self) {
  manual = @rng.below(2)
  before = copy @model.manuals[manual]
  var passages = copy before
  var unused = List
    .filled_by(2 * passages.size, key => Int(key))
    .filter(key => passages.all(passage => passage.key != key))
  @rng.shuffle(edit unused)
  for at in 0..passages.size {
    if @rng.below(2) == 0 { passages[at].key = unused[at] }
  }

  totals = @totals()
  were_undelivered = @model.are_undelivered(manual, before.filter(each => not passages.has(each)))
  expect jobs.revise(@team.writer, manual + 1, written(passages)).status() == 200
  @model.manuals[manual] = passages
  @model.settle()

  // However lines are priced, the same work under other keys costs the same, on every order.
  if were_undelivered
      and @model.are_undelivered(manual, passages.filter(each => not before.has(each))) {
    expect @totals() == totals
  }
}

fn Run.totals(self) -> List<Text> { describe(@team.writer.get("/orders"), "items", ["total"]) }

fn Model.are_undelivered(self, manual: Int, passages: [Passage]) -> Bool {
  @orders.filter(order => order.is_open and order.manual == manual).all(order => {
    passages.all(passage => @line_for(manual, order.language, passage)?.status == "ordered")
  })
}

fn Run.place_order(edit self) {
  manual = @rng.below(2)
  language = if @is_narrow { 0 } else { @rng.below(2) }
  agency = @rng.below(2)
  reuse = @may_reuse and @rng.below(4) > 0
  reply = @team.order(manual + 1, languages[language], @agencies[agency], reuse)
  is_taken = @model.orders.any(
    order => order.is_open and order.manual == manual and order.language == language
  )
  has_work =
    @model.manuals[manual].any(passage => @model.line_for(manual, language, passage) is none)
  expect reply.status() == if has_work and not is_taken { 201 } else { 409 }
  if reply.status() == 201 {
    rates = @model.rates[(agency, language)]
    @model.orders.push(ModelOrder {
      id: reply.int_at("id"),
      manual,
      language,
      agency,
      rates,
      reuse,
    })
  }
}

fn Run.close_order(edit self) {
  if @model.orders.is_empty() { return }
  @close(@rng.below(@model.orders.size))
}

// Closes again each order that has had a line taken back since it was closed.
fn Run.close_again(edit self) {
  for at, order in copy @model.orders {
    has_work = @model.lines.any(line => line.order.id == order.id and line.is_wanted())
    if has_work and not order.is_open { @close(at) }
    @model.settle()
  }
}

fn Run.close(edit self, at: Int) {
  edit order = @model.orders[at]
  is_waiting = @model.lines.any(line => line.order.id == order.id and line.status == "delivered")
  has_work = @model.lines.any(line => line.order.id == order.id and line.is_wanted())
  status = close(@team.writer, order.id).status()
  expect status == if (order.is_open or has_work) and not is_waiting { 200 } else { 409 }
  if status != 200 { return }

  order.is_open = false
  for edit line in @model.lines {
    if line.order.id == order.id and line.status != "accepted" { line.status = "cancelled" }
  }
}

// Picks up to four lines' ids. Most are of lines that suit, but one may be of any line, or of none,
// and may come twice.
fn Run.pick_lines(edit self, suits: fn(ModelLine) -> Bool) -> List<Int> {
  var suited =
    List.filled_by(@model.lines.size, at => at + 1).filter(id => suits(@model.lines[id - 1]))
  @rng.shuffle(edit suited)
  var ids: List<Int> = copy suited.first_items(@rng.below(3) + 1)
  if ids.is_empty() or @rng.below(3) == 0 { ids.push(@rng.below(@model.lines.size + 1) + 1) }
  ids
}

data Delivered is Json { line_id: Int, text: Text }

fn Run.deliver(edit self) {
  if @model.orders.is_empty() { return }
  order = copy @model.orders[@rng.below(@model.orders.size)]
  var batch = List<Delivered>(), outcomes = List<Text>()
  for id in @pick_lines(line => line.order.id == order.id and line.is_wanted()) {
    text = "Translation {if @is_narrow { @rng.below(2) } else { @next_number() }}"
    outcome = @model.outcome_for(order.id, id)
    if outcome == "received" {
      @model.lines[id - 1].status = "delivered"
      @model.lines[id - 1].translation = text
      @model.lines[id - 1].comment = "null"
    }

    batch.push(Delivered { line_id: id, text })
    outcomes.push(outcome)
  }

  body = json.object().put("translations", batch).finish()
  receipt = @agencies[order.agency].client.post("/orders/{order.id}/deliveries", body)
  expect describe(receipt, "translations", ["outcome"]) == outcomes
}

fn Run.review(edit self) {
  for at in 0..@model.lines.size {
    edit line = @model.lines[at]
    if line.status != "delivered" or @rng.below(3) == 0 { continue }
    line.verdict = if @rng.below(4) > 0 { "accepted" } else { "rejected" }
    line.status = line.verdict
    line.comment = if line.verdict == "accepted" { "" } else { "Wrong term" }
    if line.status == "accepted" { @team.accept([at + 1]) } else { @team.reject([at + 1]) }
    if line.status == "rejected" { @model.rejections.push(line) }

    if line.status == "rejected" and line.kind == "reused" {
      line.status = "cancelled"
      replacement = @model.lines.size
      @model.settle()
      @model.lines[replacement].comment = "Wrong term"
    }
  }
}

// A manual only shows its translations' ids while it's ready.
fn latest_translation(line_id: Int) -> Int? {
  rows = test_db.rows("select line_id, id from translation order by id")
  found = try rows.last_where(row => row[0] == "{line_id}")
  found[1]?.to_int()
}

fn ModelLine.reject(edit self) {
  @verdict = "rejected"
  @comment = "Wrong valve"
  @status = if @kind == "reused" { "cancelled" } else { "rejected" }
}

fn Model.take_back(edit self, at: Int) {
  @lines[at].reject()
  @rejections.push(@lines[at])
  judged = @lines.filter(line => line.verdict == "accepted")
  for edit line in @lines {
    is_backed = judged.any(other => {
      other.is_twin_of(line) and (line.status == "delivered" or other.context == line.context)
    })

    if line.kind == "reused" and line.status != "cancelled" and not is_backed {
      line.reject()
      @rejections.push(line)
    }
  }

  first_replacement = @lines.size
  @settle()
  for edit line in @lines[first_replacement..] { line.comment = "Wrong valve" }
}

fn Run.take_back(edit self) {
  for id in @pick_lines(line => line.status == "accepted") {
    translation = latest_translation(id) else continue
    reply = jobs.take_back(@team.reviewer, translation)
    if @model.lines[id - 1].status != "accepted" {
      expect reply.status() == 409 and reply.text_at("code") == "not_accepted"
    } else if @model.lines[id - 1].is_billed {
      expect reply.status() == 409 and reply.text_at("code") == "already_billed"
    } else {
      expect reply.status() == 204
      @model.take_back(id - 1)
    }
  }
}

data Charged is Json { line_id: Int, amount: Money }

fn Run.rare_slip(edit self) -> Money {
  if @rng.below(10) == 0 { 0.01 } else { 0 }
}

fn Run.send_invoice(edit self) {
  agency = @rng.below(2)
  ids = @pick_lines(
    line => line.order.agency == agency and line.status == "accepted" and not line.is_billed
  )
  var charges = List<Charged>(), findings = List<Text>(), payable: Money = 0
  for at, id in ids {
    amount = (@model.lines.get(id - 1)?.price() else 0) + @rare_slip()
    finding = if ids[..at].has(id) {
      "listed_twice"
    } else {
      @model.finding_for(agency, id, amount)
    }

    if finding == "ok" { payable += amount }
    charges.push(Charged { line_id: id, amount })
    findings.push(finding)
  }

  total = charges.sum(charge => charge.amount) + @rare_slip()
  body = json.object().put("number", "N{@next_number()}").put("total", total).put("lines", charges)
  reply = @agencies[agency].client.post("/invoices", body.finish())
  is_approved = findings.all(finding => finding == "ok") and total == payable
  expect describe(reply, "lines", ["finding"]) == findings
  expect amount_in(reply.json_at("payable")) == payable
  expect (reply.text_at("status") == "approved") == is_approved
  if is_approved {
    for id in ids { @model.lines[id - 1].is_billed = true }
  }
}

fn amount_in(text: Str) -> Money { Money.read(text) else panic("that's an amount") }

fn Run.compare_order(self, order: ModelOrder) {
  lines = @model.lines.filter(line => line.order.id == order.id)
  listed = @team.writer.get("/orders/{order.id}/lines")
  expect describe(listed, "items", ["key", "kind", "price", "status"])
    == lines.map(line => "{line.passage.key} {line.kind} {line.price()} {line.status}")
  expect describe(listed, "items", ["translation", "comment"])
    == lines.map(line => "{line.translation} {line.comment}")

  shown = @team.writer.get("/orders/{order.id}")
  changes = describe(@team.writer.get("/orders/{order.id}/change-orders"), "items", ["amount"])
  total = lines.filter(line => line.status != "cancelled").sum(line => line.price())
  expect amount_in(shown.json_at("total")) == total
  expect amount_in(shown.json_at("first_total")) + changes.sum(each => amount_in(each)) == total
  expect amount_in(shown.json_at("accepted"))
    == lines.filter(line => line.status == "accepted").sum(line => line.price())
  expect amount_in(shown.json_at("billed"))
    == lines.filter(line => line.is_billed).sum(line => line.price())
  reused = lines.filter(line => line.kind == "reused" and line.status != "cancelled")
  expect amount_in(shown.json_at("saved"))
    == reused.sum(line => ModelLine { ..line, kind: "repeat" }.price())
}

// A line may show only work that came before it and earns it a discount. It shows nothing while the
// text that its discount rests on isn't accepted, or if that was cancelled after it was billed.
fn Model.may_show_beside(self, at: Int) -> List<Text> {
  (line, nothing) = (@lines[at], "null null")
  if line.status == "cancelled" or line.kind == "new" or line.kind == "reused" { return [nothing] }

  earning = @lines_before(line).filter(other => {
    if line.kind == "repeat" {
      other.passage.text == line.passage.text
    } else {
      are_similar(other.passage.text, line.passage.text)
    }
  })

  var allowed = earning.map(basis => {
    first = earning.first_where(
      other => other.passage.text == basis.passage.text and other.status == "accepted"
    ) else return nothing
    "{texts[first.passage.text]} {first.translation}"
  })

  if line.is_billed { allowed.push(nothing) }
  allowed
}

fn Run.compare_earlier_work(self, order: ModelOrder) {
  reply = @agencies[order.agency].client.get("/orders/{order.id}/lines")
  for at, shown in describe(reply, "items", ["earlier_source", "earlier_translation"]) {
    expect @model.may_show_beside(reply.int_at("items.{at}.id") - 1).has(shown)
  }
}

table reason_for(status: Str) -> Str {
  "ordered"   => "awaiting_delivery"
  "delivered" => "awaiting_review"
  "rejected"  => "rejected"
  else        => "not_ordered"
}

fn Run.compare_manual(self, manual: Int, language: Int) {
  var translated = List<Text>(), blockers = List<Text>()
  for passage in @model.manuals[manual] {
    line = @model.line_for(manual, language, passage)
    if line is some(found) and found.status == "accepted" {
      translated.push("{passage.key} {found.translation}")
    } else {
      blockers.push("{passage.key} {reason_for(line?.status else "")}")
    }
  }

  report = @team.writer.get("/manuals/{manual + 1}/readiness/{languages[language]}")

  // While there's an open order no other can be placed, so a passage that it lacked would be stuck.
  if @model.orders.any(
    each => each.is_open and each.manual == manual and each.language == language
  ) {
    expect not describe(report, "blockers", ["reason"]).has("not_ordered")
  }

  expect describe(report, "blockers", ["key", "reason"]) == blockers
  expect report.json_at("is_ready") == "{blockers.is_empty()}"

  shipped = @team.writer.get("/manuals/{manual + 1}/translations/{languages[language]}")
  if blockers.is_empty() {
    expect describe(shipped, "passages", ["key", "text"]) == translated
  } else {
    expect shipped.status() == 409
  }
}

fn Run.compare_queue(self) {
  var waiting = List<Text>()
  for at, line in @model.lines {
    is_reused = line.kind == "reused"
    if line.status == "delivered" { waiting.push("{at + 1} {line.translation} {is_reused}") }
  }

  queue = @team.reviewer.get("/translations/pending")
  expect describe(queue, "items", ["line_id", "translation", "reused"]).sorted() == waiting.sorted()
}

// However often a translation has been copied, a reviewer has accepted it in the place where it
// ships.
fn Model.has_all_been_read(self) -> Bool {
  @lines.filter(line => line.status == "accepted").all(line => @lines.any(judged => {
    judged.verdict == "accepted" and judged.is_twin_of(line) and judged.context == line.context
  }))
}

fn Run.compare(self) {
  expect @model.has_all_been_read()
  @compare_queue()
  for order in @model.orders {
    @compare_order(order)
    @compare_earlier_work(order)
  }

  for manual in 0..2 {
    for language in 0..2 { @compare_manual(manual, language) }
  }
}

test "the server agrees with a plain model" {
  set_time_limit(120s)
  play(seed: each(0..12), may_reuse: false)
}

test "the server agrees with the model when most orders ask for reuse" {
  set_time_limit(120s)
  play(seed: each(12..24), may_reuse: true)
}

test "the server agrees with the model when reviewers take acceptances back" {
  set_time_limit(120s)
  play(seed: each(24..40), may_reuse: true, may_take_back: true)
}

test "the server agrees with the model when the same texts keep coming back" {
  set_time_limit(120s)
  take_steps(seed: each(40..56), may_reuse: true, is_narrow: true, run => match run.rng.below(16) {
    0..=2 => run.renumber()
    3 => run.edit_manual()
    4..=6 => run.place_order()
    7..=9 => run.close_order()
    10..=11 => run.take_back()
    else => run.translate(invoice_odds: 8)
  })
}

test "the server agrees with the model when orders are closed again behind later ones" {
  set_time_limit(120s)
  take_steps(seed: each(56..64), may_reuse: true, is_narrow: true, run => match run.rng.below(8) {
    0..=2 => {
      run.close_order()
      run.model.settle()
      run.edit_manual()
      run.model.settle()
      run.place_order()
    }
    3 => {
      run.take_back()
      run.close_again()
    }
    else => run.translate(invoice_odds: 8)
  })
}

fn Run.translate(edit self, invoice_odds: Int) {
  if @rng.below(4) > 0 { @deliver() }
  @review()
  if @rng.below(invoice_odds) == 1 { @send_invoice() }
}

fn play(seed: Int, may_reuse: Bool, may_take_back: Bool = false) {
  take_steps(seed, may_reuse, is_narrow: false, run => match run.rng.below(14) {
    0 if may_reuse => run.renumber_and_undo()
    0..=3 => run.edit_manual()
    4..=5 => run.place_order()
    6 => run.close_order()
    7 => run.change_rates(run.rng.below(2), run.rng.below(2))
    8..=9 if may_take_back => run.take_back()

    // Invoices are rarer if they'd leave little that can be taken back.
    else => run.translate(invoice_odds: if may_take_back { 8 } else { 2 })
  })
}

fn take_steps(seed: Int, may_reuse: Bool, is_narrow: Bool, step: fn(edit Run)) {
  rng = random.new(seed)
  with_server(() => {
    team = Team { ..Team(), reviewer: jobs.add_reviewer_of("rita", languages) }
    agencies: List<TestAgency> = [team.agency, jobs.add_agency("verba")]
    first = List.filled_by(3, key => Passage { key, text: key })
    for _ in 0..2 { _ = jobs.write_manual(team.writer, written(first)) }

    model = Model { manuals: [first, first] }
    var run = Run { team, agencies, model, rng, may_reuse, is_narrow }
    for agency in 0..2 {
      for language in 0..2 { run.change_rates(agency, language) }
    }

    for _ in 0..55 {
      step(edit run)
      run.model.settle()
      run.compare()
    }
  })
}
