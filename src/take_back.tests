import keys
import tasks
import server/scenarios
import ./jobs {
  Job, Team, add_german_agency, blockers, change_order, change_order_amounts, close, comment_on,
  deliver, describe_lines, issued, lines_of, queue, shipped, take_back, totals,
}
import ./samples { add_second_agency, after_manual_a, b_translation, manual_a, open, stop }
import ./scenes { admin, describe }

with scenarios
with Keys, keys.KeyChecks = scenes.test_keys()

fn shipped_id(job: Job, at: Int) -> Int {
  admin().get("/manuals/{job.manual}/translations/de").int_at("passages.{at}.translation_id")
}

fn refusal_for(team: Team, translation: Int) -> Text {
  reply = take_back(team.reviewer, translation)
  "{reply.status()} {reply.text_at("code")}"
}

test "an agency's line that's taken back is rejected, at the same price" {
  after_manual_a((team, a) => {
    expect shipped_id(a, 1) == b_translation
    expect take_back(team.reviewer, b_translation).status() == 204
    expect lines_of(a) == ["a new 0.60 accepted TS", "b new 0.80 rejected TO"]
    expect comment_on(a, 1) == `"Wrong valve"`

    order = team.writer.get("/orders/{a.order}")
    expect order.json_at("total") == "1.40" and order.json_at("accepted") == "0.60"
    expect change_order_amounts(a) == []
    expect queue(team) == [] and blockers(a) == ["b rejected"]
    expect team.writer.get("/manuals/{a.manual}/translations/de").status() == 409
  })
}

test "a line that's taken back ships and is paid for once its correction is accepted" {
  after_manual_a((team, a) => {
    _ = take_back(team.reviewer, b_translation)
    early = team.agency.invoice("N1", [(2, 0.80)])
    expect early.text_at("status") == "disputed"
    expect early.text_at("lines.0.finding") == "not_accepted"

    deliver(a, 2, "TO2")
    correction = team.reviewer.get("/translations/pending").int_at("items.0.id")
    team.accept([2])
    expect shipped(a) == ["TS", "TO2"] and shipped_id(a, 1) == correction
    expect team.agency.invoice("N1", [(1, 0.60), (2, 0.80)]).text_at("status") == "approved"
  })
}

test "only a translation that stands accepted can be taken back" {
  after_manual_a((team, a) => {
    _ = take_back(team.reviewer, b_translation)
    expect refusal_for(team, b_translation) == "409 not_accepted"
    again = jobs.review(team.reviewer, b_translation, "accepted")
    expect again.status() == 409 and again.text_at("code") == "already_reviewed"

    deliver(a, 2, "TO2")
    expect refusal_for(team, 3) == "409 not_accepted"
    team.accept([2])
    expect refusal_for(team, b_translation) == "409 not_accepted"
    expect jobs.review(team.reviewer, 3, "rejected").text_at("code") == "already_reviewed"
    expect shipped(a) == ["TS", "TO2"]
  })
}

test "any reviewer of the language can take an acceptance back, with a comment, and nobody else" {
  after_manual_a((team, a) => {
    for body in [`{"comment":" "}`, `{}`] {
      blank = team.reviewer.post("/translations/{b_translation}/take-back", body)
      expect blank.status() == 400 and blank.text_at("code") == "comment_needed"
    }

    expect take_back(team.reviewer, b_translation, "é".repeat(2_001)).status() == 400
    expect take_back(jobs.add_reviewer("fleur", "fr"), b_translation).status() == 404
    expect take_back(team.reviewer, 99).status() == 404
    for other in [team.writer, admin(), team.agency.client] {
      expect take_back(other, b_translation).status() == 403
    }

    expect blockers(a) == []
    expect take_back(jobs.add_reviewer("rita", "de"), b_translation, "é".repeat(2_000)).status()
      == 204
  })
}

test "what's taken back is neither reused nor shown beside a repeat, but its correction is" {
  after_manual_a((team, a) => {
    _ = take_back(team.reviewer, b_translation)
    b = team.start(manual_a, reuse: true)
    lines = "/orders/{b.order}/lines"
    expect lines_of(b) == ["a reused 0.00 accepted TS", "b repeat 0.08 ordered null"]
    expect team.agency.client.get(lines).json_at("items.1.earlier_translation") == "null"
    expect totals(b) == "total 0.08, saved 0.06"

    deliver(a, 2, "TO2")
    team.accept([2])
    expect team.agency.client.get(lines).text_at("items.1.earlier_translation") == "TO2"
    expect shipped(team.start(manual_a, reuse: true)) == ["TS", "TO2"]
  })
}

test "a reused line that's taken back goes to the agency, and its original stands" {
  after_manual_a((team, a) => {
    b = team.start(manual_a, reuse: true)
    copied = shipped_id(b, 1)
    expect take_back(team.reviewer, copied, "Wrong for this model").status() == 204
    expect change_order(b, 1) == ["0.08", "b cancelled 0.00", "b added 0.08"]
    expect describe_lines(b.order)[1..] == ["b reused 0.00 cancelled", "b repeat 0.08 ordered"]
    expect comment_on(b, 2) == `"Wrong for this model"`
    expect totals(b) == "total 0.08, saved 0.06" and blockers(b) == ["b awaiting_delivery"]
    expect shipped(a) == ["TS", "TO"]
    expect refusal_for(team, copied) == "409 not_accepted"
  })
}

test "a billed acceptance can't be taken back, though a disputed one or a copy can" {
  after_manual_a((team, a) => {
    expect team.agency.invoice("N1", [(2, 0.80)]).text_at("status") == "approved"
    expect team.agency.invoice("N2", [(1, 0.61)]).text_at("status") == "disputed"
    expect refusal_for(team, b_translation) == "409 already_billed"
    expect take_back(jobs.add_reviewer("fleur", "fr"), b_translation).status() == 404
    expect take_back(jobs.add_agency("verba").client, b_translation).status() == 403
    expect shipped(a) == ["TS", "TO"]

    expect take_back(team.reviewer, shipped_id(team.start(manual_a, reuse: true), 1)).status()
      == 204
    expect take_back(team.reviewer, shipped_id(a, 0)).status() == 204
  })
}

test "an outdated reused line that's taken back isn't replaced, nor reused if its wording returns" {
  after_manual_a((team, _) => {
    b = team.start(manual_a, reuse: true)
    copied = shipped_id(b, 1)
    _ = jobs.revise(team.writer, b.manual, ["a: {stop}", "{each("b", "c")}: Drain it."])
    expect take_back(team.reviewer, copied).status() == 204
    expect change_order(b, 2) == ["0.00", "b cancelled 0.00"]

    _ = jobs.revise(team.writer, b.manual, manual_a)
    expect describe_lines(b.order)[3..] == ["b repeat 0.08 ordered"]
    expect blockers(b) == ["b awaiting_delivery"]
  })
}

test "a closed order gains no work when a reused line is taken back, and the next order does" {
  after_manual_a((team, _) => {
    b = team.start(manual_a, reuse: true)
    (first, second) = (shipped_id(b, 0), shipped_id(b, 1))
    expect close(admin(), b.order).status() == 200
    expect take_back(team.reviewer, second).status() == 204
    expect change_order(b, 1) == ["0.00", "b cancelled 0.00"] and blockers(b) == ["b not_ordered"]

    verba = add_german_agency("verba")
    next = team.place(b.manual, "de", verba, reuse: true)
    expect describe_lines(next.order) == ["b repeat 0.40 ordered"]

    expect take_back(team.reviewer, first).status() == 204
    expect change_order(b, 2) == ["0.00", "a cancelled 0.00"]
    expect change_order(next, 1) == ["0.30", "a added 0.30"]
  })
}

test "copies that nobody has reviewed go with the acceptance, and so do their copies" {
  after_manual_a((team, _) => {
    b = team.start(manual_a + ["c: {open}"], reuse: true)
    c = team.start(manual_a, reuse: true)
    expect close(admin(), c.order).status() == 200 and queue(team) == ["c TO true"]

    expect take_back(team.reviewer, b_translation).status() == 204
    expect change_order(b, 1)
      == ["0.16", "b cancelled 0.00", "c cancelled 0.00", "b added 0.08", "c added 0.08"]
    expect comment_on(b, 3) == `"Wrong valve"` and comment_on(b, 4) == `"Wrong valve"`
    expect blockers(b) == ["b awaiting_delivery", "c awaiting_delivery"] and queue(team) == []
    expect blockers(c) == ["b not_ordered"]
    expect describe_lines(team.start(manual_a, reuse: true).order)[1] == "b repeat 0.08 ordered"
  })
}

test "a copy of a copy rests on the original's acceptance, and not on the copy's" {
  after_manual_a((team, _) => {
    b = team.start(manual_a, reuse: true)
    c = team.start(manual_a, reuse: true)
    expect take_back(team.reviewer, shipped_id(b, 1)).status() == 204
    expect shipped(c) == ["TS", "TO"]
    expect take_back(team.reviewer, b_translation).status() == 204
    expect blockers(c) == ["b awaiting_delivery"]
  })
}

test "a copy that a reviewer accepted stands, with those that rest on it, until it's taken back" {
  after_manual_a((team, _) => {
    same_as_a = team.start(manual_a, reuse: true)
    reviewed = team.start(["x: {open}"], reuse: true)
    team.accept([5])
    later = team.start(["x: {open}", "y: {open}"], reuse: true)

    expect take_back(team.reviewer, b_translation).status() == 204
    expect blockers(same_as_a) == ["b awaiting_delivery"]
    expect shipped(reviewed) == ["TO"] and blockers(later) == ["y awaiting_review"]

    expect take_back(team.reviewer, shipped_id(reviewed, 0)).status() == 204
    expect blockers(later) == ["x awaiting_delivery", "y awaiting_delivery"]
  })
}

test "another acceptance keeps a copy only if its text, wording and language are the same" {
  (text, wording, language) =
    each(("TO", open, "de"), ("TO2", open, "de"), ("TO", "Drain it.", "de"), ("TO", open, "fr"))
  after_manual_a((german, _) => {
    team = Team { ..german, reviewer: jobs.add_reviewer_of("rita", ["de", "fr"]) }
    team.agency.set_rates("fr")
    b = team.start(manual_a, reuse: true)
    manual = jobs.write_manual(team.writer, ["a: {stop}", "b: {wording}"])
    other = team.place(manual, language, team.agency)
    deliver(other, 6, text)
    team.accept([6])

    expect take_back(team.reviewer, b_translation).status() == 204
    expect blockers(b).is_empty() == (text == "TO" and wording == open and language == "de")
    expect describe_lines(other.order)[1].ends_with("accepted")
  })
}

// Line 3 is a copy of TO that a reviewer has accepted.
fn review_a_copy(team: Team) -> Job {
  job = team.start(["x: {open}"], reuse: true)
  team.accept([3])
  job
}

test "the full rate passes over a copy that outlasts its original" {
  after_manual_a((team, a) => {
    copied = review_a_copy(team)
    repeat = team.start(["y: {open}"])
    _ = take_back(team.reviewer, b_translation)
    expect describe(close(admin(), a.order), "change_orders", ["amount"]) == ["-0.80", "0.72"]
    expect describe_lines(repeat.order) == ["y new 0.80 ordered"]

    _ = take_back(team.reviewer, shipped_id(copied, 0))
    expect describe_lines(copied.order)[1] == "x repeat 0.08 ordered"
  })
}

test "a copy's replacement is no repeat if no agency has its wording any more" {
  (other, expected) = each(("Drain it.", "new 0.80"), ("Open the blue valve.", "similar 0.40"))
  after_manual_a((team, a) => {
    copied = review_a_copy(team)
    _ = take_back(team.reviewer, b_translation)
    _ = close(admin(), a.order)
    _ = team.start(["w: {other}"])

    waiting = team.start(["a: {stop}", "y: {open}", "z: {open}"], reuse: true)
    team.reject([6])
    _ = take_back(team.reviewer, shipped_id(copied, 0))
    expect describe_lines(waiting.order)[3..] == ["y {expected} ordered", "z repeat 0.08 ordered"]
  })
}

test "a copy that outlasts its original earns no discount for a line that's added with it" {
  after_manual_a((team, a) => {
    _ = review_a_copy(team)
    _ = take_back(team.reviewer, b_translation)
    _ = close(admin(), a.order)
    job = team.start(["x: {open}", "y: Open the blue valve."], reuse: true)
    expect describe_lines(job.order) == ["x reused 0.00 accepted", "y new 0.80 ordered"]
  })
}

test "an agency corrects and bills a line that's taken back after its order was closed" {
  after_manual_a((team, a) => {
    expect close(admin(), a.order).status() == 200
    expect take_back(team.reviewer, b_translation).status() == 204
    expect blockers(a) == ["b rejected"]

    deliver(a, 2, "TO2")
    expect close(admin(), a.order).text_at("code") == "review_pending"
    team.accept([2])
    expect close(admin(), a.order).text_at("code") == "already_closed"
    expect shipped(a) == ["TS", "TO2"] and change_order_amounts(a) == []
    expect team.agency.invoice("N1", [(2, 0.80)]).text_at("status") == "approved"
  })
}

test "closing an order again frees a passage that its agency hasn't corrected" {
  after_manual_a((team, a) => {
    verba = add_german_agency("verba")
    _ = close(admin(), a.order)
    _ = take_back(team.reviewer, b_translation)
    expect team.order(a.manual, "de", verba).text_at("code") == "nothing_to_order"

    expect close(admin(), a.order).status() == 200
      and change_order(a, 1) == ["-0.80", "b cancelled -0.80"]
    expect describe_lines(team.order(a.manual, "de", verba).int_at("id")) == ["b new 4.00 ordered"]
  })
}

test "of two take-backs and an invoice at once, just one succeeds" {
  after_manual_a((team, a) => {
    reviewers = [team.reviewer, jobs.add_reviewer("rita", "de")]
    outcomes = simulate(only: [], () => tasks.map_index(3, at => {
      if at == 2 {
        return team.agency.invoice("N1", [(2, 0.80)]).text_at("status")
      }

      reply = take_back(reviewers[at], b_translation)
      if reply.status() == 204 { "taken" } else { reply.text_at("code") }
    }))

    if outcomes.has("approved") {
      expect outcomes == ["already_billed", "already_billed", "approved"] and blockers(a) == []
    } else {
      expect outcomes.sorted() == ["disputed", "not_accepted", "taken"]
      expect blockers(a) == ["b rejected"]
    }
  })
}

test "an order that races a take-back never keeps the translation" {
  after_manual_a((team, _) => {
    manual = jobs.write_manual(team.writer, manual_a)
    (placed, taken) = simulate(
      only: [],
      () => tasks.all(
        () => team.order(manual, "de", team.agency, reuse: true),
        () => take_back(team.reviewer, b_translation),
      ),
    )

    b = Job { manual, order: placed.int_at("id"), agency: team.agency }
    expect taken.status() == 204
    expect blockers(b) == ["b awaiting_delivery"] and totals(b) == "total 0.08, saved 0.06"
  })
}

fn rename_b(team: Team, job: Job, key: Str) {
  expect jobs.revise(team.writer, job.manual, ["a: {stop}", "{key}: {open}"]).status() == 200
}

// A's b becomes c, whose copy of TO is taken back. Line 4 replaces that, and the original stands.
fn take_back_renumbered(team: Team, a: Job) {
  rename_b(team, a, "c")
  expect take_back(team.reviewer, shipped_id(a, 1)).status() == 204
}

test "a text that was taken back never skips review there again, even once it's accepted" {
  after_manual_a(reuse: true, (team, a) => {
    take_back_renumbered(team, a)
    b = team.start(manual_a, reuse: true)
    expect lines_of(b) == ["a reused 0.00 accepted TS", "b reused 0.00 delivered TO"]
    expect blockers(b) == ["b awaiting_review"]
    team.accept([6])
    expect shipped(b) == ["TS", "TO"]

    rename_b(team, a, "d")
    expect lines_of(a)[4..] == ["d reused 0.00 delivered TO"]
    expect totals(a) == "total 1.40, saved 0.08"
    expect team.writer.get("/manuals/{a.manual}/translations/de").status() == 409

    // README.md gives this limit.
    rename_b(team, a, "b")
    expect shipped(a) == ["TS", "TO"]
  })
}

test "the correction of a text that was taken back skips review" {
  after_manual_a(reuse: true, (team, a) => {
    take_back_renumbered(team, a)
    deliver(a, 4, "TO2")
    team.accept([4])
    expect shipped(team.start(manual_a, reuse: true)) == ["TS", "TO2"]
  })
}

// Manual B's lines, 3 and 4, have been delivered as TS and TO too.
fn deliver_manual_b(team: Team) -> Job {
  b = team.start(manual_a)
  for at, text in ["TS", "TO"] { deliver(b, at + 3, text) }
  b
}

test "reuse never fills a passage whose agency's translation was taken back" {
  after_manual_a((team, a) => {
    b = deliver_manual_b(team)
    team.accept([3, 4])
    _ = take_back(team.reviewer, b_translation)
    _ = close(admin(), a.order)

    next = team.order(a.manual, "de", add_second_agency(), reuse: true).int_at("id")
    expect describe_lines(next) == ["b repeat 0.08 ordered"]
    expect blockers(a) == ["b awaiting_delivery"] and shipped(b) == ["TS", "TO"]
  })
}

test "reuse never fills a passage whose agency's translation was rejected" {
  after_manual_a((team, a) => {
    b = deliver_manual_b(team)
    team.accept([3])
    team.reject([4])
    _ = close(admin(), b.order)

    next = team.order(b.manual, "de", team.agency, reuse: true).int_at("id")
    expect describe_lines(next) == ["b repeat 0.08 ordered"] and shipped(a) == ["TS", "TO"]
  })
}

test "a rejection in another language makes no difference to reuse" {
  after_manual_a((german, _) => {
    team = Team { ..german, reviewer: jobs.add_reviewer("fleur", "fr") }
    team.agency.set_rates("fr")
    manual = jobs.write_manual(team.writer, manual_a)
    french = team.place(manual, "fr", team.agency)
    deliver(french, 4, "TO")
    team.reject([4])

    expect shipped(team.place(manual, "de", team.agency, reuse: true)) == ["TS", "TO"]
  })
}

const waiting_passage = "c: Wait for two full minutes."

// Closes A's order, rewrites A and orders it from a second agency. Then TO is taken back.
fn take_back_behind_next_order(team: Team, a: Job, written: [Text], reuse: Bool = false) -> Job {
  _ = close(admin(), a.order)
  _ = jobs.revise(team.writer, a.manual, written)
  next = team.place(a.manual, "de", add_second_agency(), reuse)
  expect take_back(team.reviewer, b_translation).status() == 204
  next
}

test "closing an order again adds its passage to the manual's open order" {
  after_manual_a((team, a) => {
    next = take_back_behind_next_order(team, a, manual_a + [waiting_passage])
    expect totals(next) == "total 2.50, saved 0.00"
    expect issued(close(admin(), a.order)) == ["1 -0.80", "2 2.00"]
    expect describe_lines(next.order) == ["c new 2.50 ordered", "b new 2.00 ordered"]
    expect totals(a) == "total 0.60, saved 0.00" and totals(next) == "total 4.50, saved 0.00"

    for at, text in ["TW", "TO2"] { deliver(next, at + 3, text) }
    team.accept([3, 4])
    expect shipped(a) == ["TS", "TO2", "TW"]

    // The new line has b's context.
    expect shipped(team.start(manual_a, reuse: true)) == ["TS", "TO2"]
  })
}

test "closing an order again adds no passage that the manual has lost" {
  after_manual_a((team, a) => {
    _ = take_back_behind_next_order(team, a, ["a: {stop}", each("b: Drain it.", waiting_passage)])
    expect issued(close(admin(), a.order)) == ["1 -0.80"]
  })
}

test "closing an order again can both reprice the open order and add to it, and reuses nothing" {
  after_manual_a((team, a) => {
    next = take_back_behind_next_order(team, a, manual_a + ["c: Open the blue valve."], reuse: true)
    other = team.start(["x: {open}"])
    deliver(other, 4, "TO2")
    team.accept([4])

    expect issued(close(admin(), a.order)) == ["1 -0.80", "2 1.08", "3 0.32"]
    expect change_order(next, 1) == ["1.08", "c repriced 1.00", "b added 0.08"]
  })
}

test "a copy that went with its acceptance counts as rejected in its own context" {
  after_manual_a((team, _) => {
    job = team.start(["x: {open}"], reuse: true)
    expect lines_of(job) == ["x reused 0.00 delivered TO"]
    _ = take_back(team.reviewer, b_translation)
    expect describe_lines(job.order) == ["x reused 0.00 cancelled", "x repeat 0.08 ordered"]

    deliver(job, 4, "TO")
    team.accept([4])
    later = team.start(["y: {open}"], reuse: true)
    expect lines_of(later) == ["y reused 0.00 delivered TO"]
  })
}

test "a correction that differs only in case is another text, and skips review" {
  after_manual_a((team, a) => {
    _ = take_back(team.reviewer, b_translation)
    deliver(a, 2, "To")
    team.accept([2])
    expect shipped(team.start(manual_a, reuse: true)) == ["TS", "To"]
  })
}

test "copies that are replaced together each have their own passage's context" {
  after_manual_a((team, _) => {
    written: List<Text> = ["p: Drain it.", "q: {open}", "r: Wait.", "s: Go.", "t: {open}"]
    job = team.start(written, reuse: true)
    _ = take_back(team.reviewer, b_translation)
    expect change_order(job, 1)
      == ["0.16", "q cancelled 0.00", "t cancelled 0.00", "q added 0.08", "t added 0.08"]

    deliver(job, 8, "TQ")
    deliver(job, 9, "TT")
    team.accept([8, 9])
    later = team.start(written, reuse: true)
    expect lines_of(later).filter(line => line.contains("reused"))
      == ["q reused 0.00 accepted TQ", "t reused 0.00 accepted TT"]
  })
}

test "a take-back may have no larger a body than a review" {
  after_manual_a((team, _) => {
    padded = `{"comment":"Wrong valve"}` + " ".repeat(65_536)
    expect team.reviewer.post("/translations/{b_translation}/take-back", padded).status() == 413
  })
}
