// A plain, slow model of the service's rules. It calls neither the server nor any of its code.
import ./rates { Money }

// The first three are a chain, whose ends aren't similar to each other.
pub const texts: List<Text> = [
  "Open the red valve",
  "Open the blue valve",
  "Shut the blue valve",
  "Drain all the old oil",
]

fn are_similar(a: Int, b: Int) -> Bool { a < 3 and b < 3 and (a - b).abs() == 1 }

pub const languages: List<Text> = ["de", "fr"]

pub data Passage { key: Int, text: Int }

// In hundredths of a cent for each word.
pub data ModelRates { new: Int, similar: Int, repeat: Int }

pub data ModelOrder {
  id: Int,
  manual: Int,
  language: Int,
  agency: Int,
  rates: ModelRates,
  reuse: Bool,
  is_open: Bool = true,
}

// Its id is one more than its position.
pub data ModelLine {
  order: ModelOrder,
  passage: Passage,
  context: Text,
  rank: Int,  // An earlier line has a lower one.
  status: Text = "ordered",
  kind: Text = "",
  translation: Text = "null",  // the latest that was received, or the one that was reused
  comment: Text = "null",
  verdict: Text = "",  // the latest that a reviewer gave
  is_billed: Bool = false,
}

pub fn ModelLine.is_wanted(self) -> Bool { @status == "ordered" or @status == "rejected" }

pub fn ModelLine.price(self) -> Money {
  if @kind == "reused" { return 0 }
  ModelRates { new, similar, repeat } = @order.rates
  rate = if @kind == "new" { new } else if @kind == "similar" { similar } else { repeat }
  exact = rate * texts[@passage.text].words().count()
  Money.units(exact / 100 + if exact % 100 >= 50 { 1 } else { 0 })
}

fn ModelLine.is_twin_of(self, other: ModelLine) -> Bool {
  @order.language == other.order.language
    and @passage.text == other.passage.text
    and @translation == other.translation
}

pub data Model {
  manuals: List<List<Passage>>,
  rates: Map<(Int, Int), ModelRates> = Map(),  // by agency and language
  orders: List<ModelOrder> = [],
  lines: List<ModelLine> = [],
  rejections: List<ModelLine> = [],  // each line as it was when it was rejected or taken back
}

// ## What the server should answer

pub fn Model.line_for(self, manual: Int, language: Int, passage: Passage) -> ModelLine? {
  @lines.first_where(line => {
    line.order.manual == manual
      and line.order.language == language
      and line.passage == passage
      and line.status != "cancelled"
  })
}

pub fn Model.has_open_order(self, manual: Int, language: Int) -> Bool {
  @orders.any(order => order.is_open and order.manual == manual and order.language == language)
}

pub fn Model.can_order(self, manual: Int, language: Int) -> Bool {
  not @has_open_order(manual, language)
    and @manuals[manual].any(passage => @line_for(manual, language, passage) is none)
}

pub fn Model.has_work(self, order: ModelOrder) -> Bool {
  @lines.any(line => line.order.id == order.id and line.is_wanted())
}

pub fn Model.can_close(self, order: ModelOrder) -> Bool {
  is_waiting = @lines.any(line => line.order.id == order.id and line.status == "delivered")
  (order.is_open or @has_work(order)) and not is_waiting
}

pub fn Model.outcome_for(self, order_id: Int, line_id: Int) -> Text {
  line = @lines.get(line_id - 1) else return "not_ordered"
  if line.order.id != order_id { return "not_ordered" }
  if line.is_wanted() { return "received" }
  if line.status == "delivered" { return "in_review" }
  if line.status == "accepted" { "already_accepted" } else { "cancelled" }
}

pub fn Model.finding_for(self, agency: Int, line_id: Int, amount: Money) -> Text {
  line = @lines.get(line_id - 1) else return "not_ordered"
  if line.order.agency != agency or line.kind == "reused" { return "not_ordered" }
  if line.status == "cancelled" { return "cancelled" }
  if line.status != "accepted" { return "not_accepted" }
  if line.is_billed { return "already_billed" }
  if amount == line.price() { "ok" } else { "wrong_amount" }
}

pub fn Model.refusal_to_take_back(self, line_id: Int) -> Text? {
  line = @lines[line_id - 1]
  if line.status != "accepted" { return "not_accepted" }
  if line.is_billed { "already_billed" } else { none }
}

pub table reason_for(status: Str) -> Str {
  "ordered"   => "awaiting_delivery"
  "delivered" => "awaiting_review"
  "rejected"  => "rejected"
  else        => "not_ordered"
}

// Those in its language that count as earlier, and aren't cancelled. The earliest comes first.
fn Model.lines_before(self, line: ModelLine) -> List<ModelLine> {
  @lines
    .filter(other => other.order.language == line.order.language and other.status != "cancelled")
    .filter(other => other.rank < line.rank)
    .sorted_by(other => other.rank)
}

// A line may show only work that came before it and earns it a discount. It shows nothing while the
// text that its discount rests on isn't accepted, or if that was cancelled after it was billed.
pub fn Model.may_show_beside(self, at: Int) -> List<Text> {
  (line, nothing) = (@lines[at], "null null")
  if line.status == "cancelled" or line.kind == "new" or line.kind == "reused" { return [nothing] }

  earning = @lines_before(line).filter(other => {
    if line.kind == "repeat" {
      other.passage.text == line.passage.text
    } else {
      are_similar(other.passage.text, line.passage.text)
    }
  })

  var allowed = earning.map(basis => {
    first = earning.first_where(
      other => other.passage.text == basis.passage.text and other.status == "accepted"
    ) else return nothing
    "{texts[first.passage.text]} {first.translation}"
  })

  if line.is_billed { allowed.push(nothing) }
  allowed
}

pub fn Model.are_undelivered(self, manual: Int, passages: [Passage]) -> Bool {
  @orders.filter(order => order.is_open and order.manual == manual).all(order => {
    passages.all(passage => @line_for(manual, order.language, passage)?.status == "ordered")
  })
}

// However often a translation has been copied, a reviewer has accepted it in the place where it
// ships.
pub fn Model.has_all_been_read(self) -> Bool {
  @lines.filter(line => line.status == "accepted").all(line => @lines.any(judged => {
    judged.verdict == "accepted" and judged.is_twin_of(line) and judged.context == line.context
  }))
}

// ## What can happen
// Each of these leaves the model settled.

pub fn Model.revise(edit self, manual: Int, passages: [Passage]) {
  @manuals[manual] = passages
  @settle()
}

pub fn Model.place_order(edit self, order: ModelOrder) {
  @orders.push(order)
  @settle()
}

pub fn Model.close(edit self, order_id: Int) {
  for edit order in @orders {
    if order.id == order_id { order.is_open = false }
  }

  for edit line in @lines {
    if line.order.id == order_id and line.status != "accepted" { line.status = "cancelled" }
  }

  @settle()
}

pub fn Model.receive(edit self, line_id: Int, translation: Str) {
  edit line = @lines[line_id - 1]
  line.status = "delivered"
  line.translation = translation
  line.comment = "null"
}

pub fn Model.accept(edit self, line_id: Int) {
  edit line = @lines[line_id - 1]
  line.verdict = "accepted"
  line.status = "accepted"
  line.comment = ""
}

pub fn Model.reject(edit self, line_ids: [Int], comment: Str) {
  for id in line_ids {
    edit line = @lines[id - 1]
    line.verdict = "rejected"
    line.status = if line.kind == "reused" { "cancelled" } else { "rejected" }
    line.comment = comment
    @rejections.push(line)
  }

  first_replacement = @lines.size
  @settle()
  for edit line in @lines[first_replacement..] { line.comment = comment }
}

pub fn Model.take_back(edit self, line_id: Int, comment: Str) {
  @lines[line_id - 1].verdict = ""
  judged = @lines.filter(line => line.verdict == "accepted")
  var going: List<Int> = [line_id]
  for at, line in @lines {
    is_backed = judged.any(other => {
      other.is_twin_of(line) and (line.status == "delivered" or other.context == line.context)
    })

    if line.kind == "reused" and line.status != "cancelled" and not is_backed {
      going.push_unique(at + 1)
    }
  }

  @reject(going, comment)
}

pub fn Model.bill(edit self, line_ids: [Int]) {
  for id in line_ids { @lines[id - 1].is_billed = true }
}

// ## Settling

fn Model.settle(edit self) {
  @follow_manuals()
  @price_from_scratch()
}

fn Model.follow_manuals(edit self) {
  var leaving = @lines
    .filter(line => line.status == "ordered" and not @manuals[line.order.manual].has(line.passage))
    .sorted_by(line => line.rank)
  for edit line in @lines {
    can_go = line.status == "ordered" or (line.kind == "reused" and line.status == "delivered")
    if can_go and not @manuals[line.order.manual].has(line.passage) { line.status = "cancelled" }
  }

  before = copy @lines
  for order in @orders.filter(order => order.is_open) {
    passages = copy @manuals[order.manual]
    for at, passage in passages {
      if @line_for(order.manual, order.language, passage) is none {
        context = if at == 0 { "first in the manual" } else { texts[passages[at - 1].text] }
        var added = @new_line(order, passage, context, before)
        place = leaving.find_where(
          line => line.order.id == order.id and line.passage.text == passage.text
        )
        if added.kind != "reused" and place is some(free) { added.rank = leaving.remove(free).rank }
        @lines.push(added)
      }
    }
  }
}

fn Model.price_from_scratch(edit self) {
  for at in 0..@lines.size {
    line = copy @lines[at]
    if line.is_billed or line.status == "cancelled" or line.kind == "reused" { continue }
    earlier =
      @lines_before(line).filter(other => other.kind != "reused").map(other => other.passage.text)
    @lines[at].kind = if earlier.has(line.passage.text) {
      "repeat"
    } else if earlier.any(text => are_similar(text, line.passage.text)) {
      "similar"
    } else {
      "new"
    }
  }
}

// `before` are the lines that there were before this order, edit or rejection.
fn Model.new_line(
  self,
  order: ModelOrder,
  passage: Passage,
  context: Str,
  before: [ModelLine],
) -> ModelLine {
  plain = ModelLine { order, passage, context, rank: @lines.size }
  same_text = before.filter(
    line => line.order.language == order.language and line.passage.text == passage.text
  )
  was_rejected = @rejections.any(line => {
    line.order.manual == order.manual
      and line.order.language == order.language
      and line.passage == passage
  })

  if not order.reuse or was_rejected { return plain }
  accepted = same_text.filter(line => line.status == "accepted")
  if accepted.last_where(line => line.context == context) is some(same) {
    is_suspect = @rejections.any(line => line.is_twin_of(same) and line.context == context)
    status = if is_suspect { "delivered" } else { "accepted" }
    return ModelLine { ..plain, kind: "reused", status, translation: same.translation }
  }

  latest = accepted.last() else return plain
  ModelLine { ..plain, kind: "reused", status: "delivered", translation: latest.translation }
}
