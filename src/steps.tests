// The steps of a random job. Each is taken on the server and on the model, and checks its reply.
import random
import server/test_db
import ./jobs { Team, TestAgency, TestRates, TestTranslation, amount_in, close, revise }
import ./model { Model, ModelLine, ModelOrder, ModelRates, Passage, languages, texts }
import ./rates { Money, Rate }
import ./scenes { describe }

pub type Step =
  | edit_manual
  | renumber
  | renumber_and_undo
  | place_order
  | close_order
  | change_hands
  | change_rates
  | translate
  | take_back
  | take_back_and_close_again

// One kind of random job.
pub data Mix {
  weights: List<(Step, Int)>,  // how often each step is drawn
  may_reuse: Bool,

  // It's all in one language, and agencies have just two translations, so texts keep coming back.
  is_narrow: Bool = false,

  // How seldom `translate` ends with an invoice. Frequent ones leave little to take back.
  invoices_one_in: Int,
}

fn Mix.draw(self, edit rng: random.Rng) -> Step {
  steps = @weights.flat_map(((step, weight)) => List.filled(weight, step))
  steps[rng.below(steps.size)]
}

pub type Run {
  pub readonly team: Team,
  pub readonly agencies: List<TestAgency>,
  pub readonly model: Model,
  mix: Mix,
  rng: random.Rng,
  last_number: Int = 0,
}

// It starts with two agencies and two identical manuals.
pub fn Run.new(seed: Int, mix: Mix) -> Run {
  team = Team { ..Team(), reviewer: jobs.add_reviewer_of("rita", languages) }
  agencies: List<TestAgency> = [team.agency, jobs.add_agency("verba")]
  first = List.filled_by(3, key => Passage { key, text: key })
  for _ in 0..2 { _ = jobs.write_manual(team.writer, written(first)) }

  var run = Run {
    team,
    agencies,
    model: Model { manuals: [first, first] },
    mix,
    rng: random.new(seed),
  }

  for agency in 0..2 {
    for language in 0..2 { run.change_rates(agency, language) }
  }

  run
}

pub fn Run.take_step(edit self) {
  match @mix.draw(edit @rng) {
    :edit_manual => @edit_manual()
    :renumber => @renumber()
    :renumber_and_undo => @renumber_and_undo()
    :place_order => @place_order()
    :close_order => @close_order()
    :change_hands => {
      @close_order()
      @edit_manual()
      @place_order()
    }
    :change_rates => @change_rates(@rng.below(2), @rng.below(2))
    :translate => @translate()
    :take_back => @take_back()
    :take_back_and_close_again => {
      @take_back()
      @close_again()
    }
  }
}

fn Run.next_number(edit self) -> Int {
  @last_number += 1
  @last_number
}

// ## Rates, manuals and orders

fn Run.change_rates(edit self, agency: Int, language: Int) {
  repeat = @rng.below(1_000)
  similar = repeat + @rng.below(3_000)
  new = similar + 1 + @rng.below(6_000)
  @model.rates[(agency, language)] = ModelRates { new, similar, repeat }
  rates = TestRates {
    new: Rate.units(new),
    similar: Rate.units(similar),
    repeat: Rate.units(repeat),
  }

  @agencies[agency].set_rates(languages[language], rates)
}

fn written(passages: [Passage]) -> List<Text> {
  passages.map(passage => "{passage.key}: {texts[passage.text]}")
}

fn Run.revise(edit self, manual: Int, passages: [Passage]) {
  expect revise(@team.writer, manual + 1, written(passages)).status() == 200
  @model.revise(manual, passages)
}

fn Run.edit_manual(edit self) {
  manual = @rng.below(2)
  var passages = copy @model.manuals[manual]
  for _ in 0..=@rng.below(3) {
    key = @rng.below(3)
    passages.retain(passage => passage.key != key)
    if passages.is_empty() or @rng.below(4) > 0 {
      passages.insert(@rng.below(passages.size + 1), Passage { key, text: @rng.below(texts.size) })
    }
  }

  @revise(manual, passages)
}

// Random edits seldom bring back a passage whose reuse was rejected.
fn Run.renumber_and_undo(edit self) {
  manual = @rng.below(2)
  before = copy @model.manuals[manual]
  for passages in [before.map(each => Passage { ..each, key: each.key + 3 }), before] {
    @revise(manual, passages)
  }
}

// Gives about half of a manual's passages keys that it doesn't have now, though it may have had
// them.
fn Run.renumber(edit self) {
  manual = @rng.below(2)
  before = copy @model.manuals[manual]
  var passages = copy before
  var unused = List
    .filled_by(2 * passages.size, key => Int(key))
    .filter(key => passages.all(passage => passage.key != key))
  @rng.shuffle(edit unused)
  for at in 0..passages.size {
    if @rng.below(2) == 0 { passages[at].key = unused[at] }
  }

  totals = @totals()
  were_undelivered = @model.are_undelivered(manual, before.filter(each => not passages.has(each)))
  @revise(manual, passages)

  // However lines are priced, the same work under other keys costs the same, on every order.
  if were_undelivered
      and @model.are_undelivered(manual, passages.filter(each => not before.has(each))) {
    expect @totals() == totals
  }
}

fn Run.totals(self) -> List<Text> { describe(@team.writer.get("/orders"), "items", ["total"]) }

fn Run.place_order(edit self) {
  manual = @rng.below(2)
  language = if @mix.is_narrow { 0 } else { @rng.below(2) }
  agency = @rng.below(2)
  reuse = @mix.may_reuse and @rng.below(4) > 0
  reply = @team.order(manual + 1, languages[language], @agencies[agency], reuse)
  expect reply.status() == if @model.can_order(manual, language) { 201 } else { 409 }
  if reply.status() == 201 {
    rates = @model.rates[(agency, language)]
    @model.place_order(ModelOrder {
      id: reply.int_at("id"),
      manual,
      language,
      agency,
      rates,
      reuse,
    })
  }
}

fn Run.close_order(edit self) {
  if @model.orders.is_empty() { return }
  @close(copy @model.orders[@rng.below(@model.orders.size)])
}

// Closes again each order that has had a line taken back since it was closed.
fn Run.close_again(edit self) {
  for order in copy @model.orders {
    if @model.has_work(order) and not order.is_open { @close(order) }
  }
}

fn Run.close(edit self, order: ModelOrder) {
  status = close(@team.writer, order.id).status()
  expect status == if @model.can_close(order) { 200 } else { 409 }
  if status == 200 { @model.close(order.id) }
}

// ## Deliveries, reviews and invoices

// Picks up to four lines' ids. Most are of lines that suit, but one may be of any line, or of none,
// and may come twice.
fn Run.pick_lines(edit self, suits: fn(ModelLine) -> Bool) -> List<Int> {
  var suited =
    List.filled_by(@model.lines.size, at => at + 1).filter(id => suits(@model.lines[id - 1]))
  @rng.shuffle(edit suited)
  var ids: List<Int> = copy suited.first_items(@rng.below(3) + 1)
  if ids.is_empty() or @rng.below(3) == 0 { ids.push(@rng.below(@model.lines.size + 1) + 1) }
  ids
}

fn Run.translate(edit self) {
  if @rng.below(4) > 0 { @deliver() }
  @review()
  if @rng.below(@mix.invoices_one_in) == 1 { @send_invoice() }
}

fn Run.deliver(edit self) {
  if @model.orders.is_empty() { return }
  order = copy @model.orders[@rng.below(@model.orders.size)]
  var batch = List<TestTranslation>(), outcomes = List<Text>()
  for id in @pick_lines(line => line.order.id == order.id and line.is_wanted()) {
    text = "Translation {if @mix.is_narrow { @rng.below(2) } else { @next_number() }}"
    outcome = @model.outcome_for(order.id, id)
    if outcome == "received" { @model.receive(id, text) }
    batch.push(TestTranslation { line_id: id, text })
    outcomes.push(outcome)
  }

  receipt = @agencies[order.agency].deliver_texts(order.id, batch)
  expect describe(receipt, "translations", ["outcome"]) == outcomes
}

fn Run.review(edit self) {
  for id in 1..=@model.lines.size {
    if @model.lines[id - 1].status != "delivered" or @rng.below(3) == 0 { continue }
    if @rng.below(4) > 0 {
      @team.accept([id])
      @model.accept(id)
    } else {
      @team.reject([id])
      @model.reject([id], "Wrong term")
    }
  }
}

// A manual only shows its translations' ids while it's ready.
fn latest_translation(line_id: Int) -> Int? {
  rows = test_db.rows("select line_id, id from translation order by id")
  found = try rows.last_where(row => row[0] == "{line_id}")
  found[1]?.to_int()
}

fn Run.take_back(edit self) {
  for id in @pick_lines(line => line.status == "accepted") {
    translation = latest_translation(id) else continue
    reply = jobs.take_back(@team.reviewer, translation)
    if @model.refusal_to_take_back(id) is some(code) {
      expect reply.status() == 409 and reply.text_at("code") == code
    } else {
      expect reply.status() == 204
      @model.take_back(id, "Wrong valve")
    }
  }
}

fn Run.rare_slip(edit self) -> Money {
  if @rng.below(10) == 0 { 0.01 } else { 0 }
}

fn Run.send_invoice(edit self) {
  agency = @rng.below(2)
  ids = @pick_lines(
    line => line.order.agency == agency and line.status == "accepted" and not line.is_billed
  )
  var charges = List<(Int, Money)>(), findings = List<Text>(), payable: Money = 0
  for at, id in ids {
    amount = (@model.lines.get(id - 1)?.price() else 0) + @rare_slip()
    finding = if ids[..at].has(id) {
      "listed_twice"
    } else {
      @model.finding_for(agency, id, amount)
    }

    if finding == "ok" { payable += amount }
    charges.push((id, amount))
    findings.push(finding)
  }

  surcharge = @rare_slip()
  number = "N{@next_number()}"
  reply = @agencies[agency].invoice(number, charges, surcharge)
  total = charges.sum(((_, amount)) => amount) + surcharge
  is_approved = findings.all(finding => finding == "ok") and total == payable
  expect describe(reply, "lines", ["finding"]) == findings
  expect amount_in(reply.json_at("payable")) == payable
  expect (reply.text_at("status") == "approved") == is_approved
  if is_approved { @model.bill(ids) }
}
