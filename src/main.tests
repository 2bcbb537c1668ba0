// Runs random jobs on the server and on a plain model of SPEC.md, which calls none of the server's
// rules, and compares them after every step.
import json
import keys
import random
import server/scenarios
import ./rates { Money, Rate }
import ./scenes { Team, TestAgency, describe, with_server }

with scenarios
with Keys, keys.KeyChecks = scenes.test_keys()

// The first three are a chain, whose ends aren't similar to each other.
const texts: List<Text> = [
  "Open the red valve",
  "Open the blue valve",
  "Shut the blue valve",
  "Drain all the old oil",
]

fn are_similar(a: Int, b: Int) -> Bool { a < 3 and b < 3 and (a - b).abs() == 1 }

const languages: List<Text> = ["de", "fr"]

data Passage { key: Int, text: Int }

// In hundredths of a cent for each word.
data ModelRates { new: Int, similar: Int, repeat: Int }

data ModelOrder {
  id: Int,
  manual: Int,
  language: Int,
  agency: Int,
  rates: ModelRates,
  is_open: Bool = true,
}

// Its id is one more than its position.
data ModelLine {
  order: ModelOrder,
  passage: Passage,
  status: Text = "ordered",
  kind: Text = "",
  is_billed: Bool = false,
}

fn ModelLine.price(self) -> Money {
  ModelRates { new, similar, repeat } = @order.rates
  rate = if @kind == "new" { new } else if @kind == "similar" { similar } else { repeat }
  exact = rate * texts[@passage.text].words().count()
  Money.units(exact / 100 + if exact % 100 >= 50 { 1 } else { 0 })
}

data Model {
  manuals: List<List<Passage>>,
  rates: Map<(Int, Int), ModelRates> = Map(),  // by agency and language
  orders: List<ModelOrder> = [],
  lines: List<ModelLine> = [],
}

fn Model.status_of(self, manual: Int, language: Int, passage: Passage) -> Text? {
  @lines.first_where(line => {
    line.order.manual == manual
      and line.order.language == language
      and line.passage == passage
      and line.status != "cancelled"
  })?.status
}

// Makes the lines follow the manuals, and prices them all from scratch.
fn Model.settle(edit self) {
  for edit line in @lines {
    if line.status == "ordered" and not @manuals[line.order.manual].has(line.passage) {
      line.status = "cancelled"
    }
  }

  for order in @orders.filter(order => order.is_open) {
    for passage in copy @manuals[order.manual] {
      if @status_of(order.manual, order.language, passage) is none {
        @lines.push(ModelLine { order, passage })
      }
    }
  }

  for at in 0..@lines.size {
    line = copy @lines[at]
    if line.is_billed or line.status == "cancelled" { continue }
    earlier = @lines[..at]
      .filter(other => other.order.language == line.order.language and other.status != "cancelled")
      .map(other => other.passage.text)
    @lines[at].kind = if earlier.has(line.passage.text) {
      "repeat"
    } else if earlier.any(text => are_similar(text, line.passage.text)) {
      "similar"
    } else {
      "new"
    }
  }
}

fn written(passages: [Passage]) -> List<Text> {
  passages.map(passage => "{passage.key}: {texts[passage.text]}")
}

data Run {
  team: Team,
  agencies: List<TestAgency>,
  model: Model,
  rng: random.Rng,
  invoices: Int = 0,
}

fn Run.change_rates(edit self, agency: Int, language: Int) {
  repeat = @rng.below(1_000)
  similar = repeat + @rng.below(3_000)
  new = similar + 1 + @rng.below(6_000)
  @model.rates[(agency, language)] = ModelRates { new, similar, repeat }

  body = json.object()
    .put("new", Rate.units(new))
    .put("similar", Rate.units(similar))
    .put("repeat", Rate.units(repeat))
  path = "/agencies/{@agencies[agency].id}/rates/{languages[language]}"
  expect scenes.admin().put(path, body.finish()).status() == 204
}

fn Run.edit_manual(edit self) {
  manual = @rng.below(2)
  edit passages = @model.manuals[manual]
  for _ in 0..=@rng.below(3) {
    key = @rng.below(3)
    passages.retain(passage => passage.key != key)
    if passages.is_empty() or @rng.below(4) > 0 {
      passages.insert(@rng.below(passages.size + 1), Passage { key, text: @rng.below(texts.size) })
    }
  }

  expect scenes.revise(@team.writer, manual + 1, written(passages)).status() == 200
}

fn Run.place_order(edit self) {
  (manual, language, agency) = (@rng.below(2), @rng.below(2), @rng.below(2))
  reply = @team.order(manual + 1, languages[language], @agencies[agency])
  is_taken = @model.orders.any(
    order => order.is_open and order.manual == manual and order.language == language
  )
  has_work =
    @model.manuals[manual].any(passage => @model.status_of(manual, language, passage) is none)
  expect reply.status() == if has_work and not is_taken { 201 } else { 409 }
  if reply.status() == 201 {
    rates = @model.rates[(agency, language)]
    @model.orders.push(ModelOrder { id: reply.int_at("id"), manual, language, agency, rates })
  }
}

fn Run.close_order(edit self) {
  if @model.orders.is_empty() { return }
  edit order = @model.orders[@rng.below(@model.orders.size)]
  is_waiting = @model.lines.any(line => line.order.id == order.id and line.status == "delivered")
  status = @team.writer.post("/orders/{order.id}/close", "").status()
  expect status == if order.is_open and not is_waiting { 200 } else { 409 }
  if status != 200 { return }

  order.is_open = false
  for edit line in @model.lines {
    if line.order.id == order.id and line.status != "accepted" { line.status = "cancelled" }
  }
}

// Tries to deliver a line and to bill it, whatever its state, and reviews it if it's waiting.
fn Run.work_on_line(edit self) {
  if @model.lines.is_empty() { return }
  id = @rng.below(@model.lines.size) + 1
  edit line = @model.lines[id - 1]
  agency = @agencies[line.order.agency]

  if @rng.below(3) > 0 {
    outcome = agency.deliver(line.order.id, [id]).text_at("translations.0.outcome")
    expect (outcome == "received") == (line.status == "ordered" or line.status == "rejected")
    if outcome == "received" { line.status = "delivered" }
  }

  if line.status == "delivered" and @rng.below(3) > 0 {
    line.status = if @rng.below(3) > 0 { "accepted" } else { "rejected" }
    if line.status == "accepted" { @team.accept([id]) } else { @team.reject([id]) }
  }

  if @rng.below(2) > 0 {
    @invoices += 1
    status = agency.invoice("N{@invoices}", [(id, line.price())]).text_at("status")
    expect (status == "approved") == (line.status == "accepted" and not line.is_billed)
    if status == "approved" { line.is_billed = true }
  }
}

fn amount_in(text: Str) -> Money { Money.read(text) else panic("that's an amount") }

fn Run.compare(self) {
  for order in @model.orders {
    lines = @model.lines.filter(line => line.order.id == order.id)
    expect scenes.describe_lines(order.id)
      == lines.map(line => "{line.passage.key} {line.kind} {line.price()} {line.status}")

    shown = @team.writer.get("/orders/{order.id}")
    changes = describe(@team.writer.get("/orders/{order.id}/change-orders"), "items", ["amount"])
    total = lines.filter(line => line.status != "cancelled").sum(line => line.price())
    expect amount_in(shown.json_at("total")) == total
    expect amount_in(shown.json_at("first_total")) + changes.sum(each => amount_in(each)) == total

    report = @team.writer.get("/manuals/{order.manual + 1}/readiness/{languages[order.language]}")
    expect describe(report, "blockers", ["key"])
      == @model.manuals[order.manual]
        .filter(passage => @model.status_of(order.manual, order.language, passage) != "accepted")
        .map(passage => "{passage.key}")
  }
}

test "the server agrees with a plain model" {
  set_time_limit(120s)
  rng = random.new(each(0..12))
  with_server(() => {
    team = Team { ..Team(), reviewer: scenes.add_reviewer_of("rita", languages) }
    agencies: List<TestAgency> = [team.lingua, scenes.add_agency("verba")]
    first = List.filled_by(3, key => Passage { key, text: key })
    for _ in 0..2 { _ = scenes.write_manual(team.writer, written(first)) }

    var run = Run { team, agencies, model: Model { manuals: [first, first] }, rng }
    for agency in 0..2 {
      for language in 0..2 { run.change_rates(agency, language) }
    }

    for _ in 0..55 {
      match run.rng.below(13) {
        0..=3 => run.edit_manual()
        4..=5 => run.place_order()
        6 => run.close_order()
        7 => run.change_rates(run.rng.below(2), run.rng.below(2))
        else => run.work_on_line()
      }

      run.model.settle()
      run.compare()
    }
  })
}
