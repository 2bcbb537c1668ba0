import keys
import tasks
import server/scenarios
import ./jobs {
  Job, Team, add_german_agency, blockers, change_order, change_order_amounts, close, comment_on,
  deliver, describe_lines, lines_of, queue, shipped, shipped_id, take_back, totals,
}
import ./samples { after_manual_a, b_translation, manual_a, open, stop }
import ./scenes { admin, describe }

with scenarios
with Keys, keys.KeyChecks = scenes.test_keys()

fn refusal_for(team: Team, translation: Int) -> Text {
  reply = take_back(team.reviewer, translation)
  "{reply.status()} {reply.text_at("code")}"
}

test "an agency's line that's taken back is rejected, at the same price" {
  after_manual_a((team, a) => {
    expect shipped_id(a, 1) == b_translation
    expect take_back(team.reviewer, b_translation).status() == 204
    expect lines_of(a) == ["a new 0.60 accepted TS", "b new 0.80 rejected TO"]
    expect comment_on(a, 1) == `"Wrong valve"`

    order = team.writer.get("/orders/{a.order}")
    expect order.json_at("total") == "1.40" and order.json_at("accepted") == "0.60"
    expect change_order_amounts(a) == []
    expect queue(team) == [] and blockers(a) == ["b rejected"]
    expect team.writer.get("/manuals/{a.manual}/translations/de").status() == 409
  })
}

test "a line that's taken back ships and is paid for once its correction is accepted" {
  after_manual_a((team, a) => {
    _ = take_back(team.reviewer, b_translation)
    early = team.agency.invoice("N1", [(2, 0.80)])
    expect early.text_at("status") == "disputed"
    expect early.text_at("lines.0.finding") == "not_accepted"

    deliver(a, 2, "TO2")
    correction = team.reviewer.get("/translations/pending").int_at("items.0.id")
    team.accept([2])
    expect shipped(a) == ["TS", "TO2"] and shipped_id(a, 1) == correction
    expect team.agency.invoice("N1", [(1, 0.60), (2, 0.80)]).text_at("status") == "approved"
  })
}

test "only a translation that stands accepted can be taken back" {
  after_manual_a((team, a) => {
    _ = take_back(team.reviewer, b_translation)
    expect refusal_for(team, b_translation) == "409 not_accepted"
    again = jobs.review(team.reviewer, b_translation, "accepted")
    expect again.status() == 409 and again.text_at("code") == "already_reviewed"

    deliver(a, 2, "TO2")
    expect refusal_for(team, 3) == "409 not_accepted"
    team.accept([2])
    expect refusal_for(team, b_translation) == "409 not_accepted"
    expect jobs.review(team.reviewer, 3, "rejected").text_at("code") == "already_reviewed"
    expect shipped(a) == ["TS", "TO2"]
  })
}

test "any reviewer of the language can take an acceptance back, with a comment, and nobody else" {
  after_manual_a((team, a) => {
    for body in [`{"comment":" "}`, `{}`] {
      blank = team.reviewer.post("/translations/{b_translation}/take-back", body)
      expect blank.status() == 400 and blank.text_at("code") == "comment_needed"
    }

    expect take_back(team.reviewer, b_translation, "é".repeat(2_001)).status() == 400
    expect take_back(jobs.add_reviewer("fleur", "fr"), b_translation).status() == 404
    expect take_back(team.reviewer, 99).status() == 404
    for other in [team.writer, admin(), team.agency.client] {
      expect take_back(other, b_translation).status() == 403
    }

    expect blockers(a) == []
    expect take_back(jobs.add_reviewer("rita", "de"), b_translation, "é".repeat(2_000)).status()
      == 204
  })
}

test "what's taken back is neither reused nor shown beside a repeat, but its correction is" {
  after_manual_a((team, a) => {
    _ = take_back(team.reviewer, b_translation)
    b = team.start(manual_a, reuse: true)
    lines = "/orders/{b.order}/lines"
    expect lines_of(b) == ["a reused 0.00 accepted TS", "b repeat 0.08 ordered null"]
    expect team.agency.client.get(lines).json_at("items.1.earlier_translation") == "null"
    expect totals(b) == "total 0.08, saved 0.06"

    deliver(a, 2, "TO2")
    team.accept([2])
    expect team.agency.client.get(lines).text_at("items.1.earlier_translation") == "TO2"
    expect shipped(team.start(manual_a, reuse: true)) == ["TS", "TO2"]
  })
}

test "a reused line that's taken back goes to the agency, and its original stands" {
  after_manual_a((team, a) => {
    b = team.start(manual_a, reuse: true)
    copied = shipped_id(b, 1)
    expect take_back(team.reviewer, copied, "Wrong for this model").status() == 204
    expect change_order(b, 1) == ["0.08", "b cancelled 0.00", "b added 0.08"]
    expect describe_lines(b.order)[1..] == ["b reused 0.00 cancelled", "b repeat 0.08 ordered"]
    expect comment_on(b, 2) == `"Wrong for this model"`
    expect totals(b) == "total 0.08, saved 0.06" and blockers(b) == ["b awaiting_delivery"]
    expect shipped(a) == ["TS", "TO"]
    expect refusal_for(team, copied) == "409 not_accepted"
  })
}

test "a billed acceptance can't be taken back, though a disputed one or a copy can" {
  after_manual_a((team, a) => {
    expect team.agency.invoice("N1", [(2, 0.80)]).text_at("status") == "approved"
    expect team.agency.invoice("N2", [(1, 0.61)]).text_at("status") == "disputed"
    expect refusal_for(team, b_translation) == "409 already_billed"
    expect take_back(jobs.add_reviewer("fleur", "fr"), b_translation).status() == 404
    expect take_back(jobs.add_agency("verba").client, b_translation).status() == 403
    expect shipped(a) == ["TS", "TO"]

    expect take_back(team.reviewer, shipped_id(team.start(manual_a, reuse: true), 1)).status()
      == 204
    expect take_back(team.reviewer, shipped_id(a, 0)).status() == 204
  })
}

test "an outdated reused line that's taken back isn't replaced, nor reused if its wording returns" {
  after_manual_a((team, _) => {
    b = team.start(manual_a, reuse: true)
    copied = shipped_id(b, 1)
    _ = jobs.revise(team.writer, b.manual, ["a: {stop}", "{each("b", "c")}: Drain it."])
    expect take_back(team.reviewer, copied).status() == 204
    expect change_order(b, 2) == ["0.00", "b cancelled 0.00"]

    _ = jobs.revise(team.writer, b.manual, manual_a)
    expect describe_lines(b.order)[3..] == ["b repeat 0.08 ordered"]
    expect blockers(b) == ["b awaiting_delivery"]
  })
}

test "a closed order gains no work when a reused line is taken back, and the next order does" {
  after_manual_a((team, _) => {
    b = team.start(manual_a, reuse: true)
    (first, second) = (shipped_id(b, 0), shipped_id(b, 1))
    expect close(admin(), b.order).status() == 200
    expect take_back(team.reviewer, second).status() == 204
    expect change_order(b, 1) == ["0.00", "b cancelled 0.00"] and blockers(b) == ["b not_ordered"]

    verba = add_german_agency("verba")
    next = team.place(b.manual, "de", verba, reuse: true)
    expect describe_lines(next.order) == ["b repeat 0.40 ordered"]

    expect take_back(team.reviewer, first).status() == 204
    expect change_order(b, 2) == ["0.00", "a cancelled 0.00"]
    expect change_order(next, 1) == ["0.30", "a added 0.30"]
  })
}

test "copies that nobody has reviewed go with the acceptance, and so do their copies" {
  after_manual_a((team, _) => {
    b = team.start(manual_a + ["c: {open}"], reuse: true)
    c = team.start(manual_a, reuse: true)
    expect close(admin(), c.order).status() == 200 and queue(team) == ["c TO true"]

    expect take_back(team.reviewer, b_translation).status() == 204
    expect change_order(b, 1)
      == ["0.16", "b cancelled 0.00", "c cancelled 0.00", "b added 0.08", "c added 0.08"]
    expect comment_on(b, 3) == `"Wrong valve"` and comment_on(b, 4) == `"Wrong valve"`
    expect blockers(b) == ["b awaiting_delivery", "c awaiting_delivery"] and queue(team) == []
    expect blockers(c) == ["b not_ordered"]
    expect describe_lines(team.start(manual_a, reuse: true).order)[1] == "b repeat 0.08 ordered"
  })
}

test "a copy of a copy rests on the original's acceptance, and not on the copy's" {
  after_manual_a((team, _) => {
    b = team.start(manual_a, reuse: true)
    c = team.start(manual_a, reuse: true)
    expect take_back(team.reviewer, shipped_id(b, 1)).status() == 204
    expect shipped(c) == ["TS", "TO"]
    expect take_back(team.reviewer, b_translation).status() == 204
    expect blockers(c) == ["b awaiting_delivery"]
  })
}

test "a copy that a reviewer accepted stands, with those that rest on it, until it's taken back" {
  after_manual_a((team, _) => {
    same_as_a = team.start(manual_a, reuse: true)
    reviewed = team.start(["x: {open}"], reuse: true)
    team.accept([5])
    later = team.start(["x: {open}", "y: {open}"], reuse: true)

    expect take_back(team.reviewer, b_translation).status() == 204
    expect blockers(same_as_a) == ["b awaiting_delivery"]
    expect shipped(reviewed) == ["TO"] and blockers(later) == ["y awaiting_review"]

    expect take_back(team.reviewer, shipped_id(reviewed, 0)).status() == 204
    expect blockers(later) == ["x awaiting_delivery", "y awaiting_delivery"]
  })
}

test "another acceptance keeps a copy only if its text, wording and language are the same" {
  (text, wording, language) =
    each(("TO", open, "de"), ("TO2", open, "de"), ("TO", "Drain it.", "de"), ("TO", open, "fr"))
  after_manual_a((german, _) => {
    team = Team { ..german, reviewer: jobs.add_reviewer_of("rita", ["de", "fr"]) }
    team.agency.set_rates("fr")
    b = team.start(manual_a, reuse: true)
    manual = jobs.write_manual(team.writer, ["a: {stop}", "b: {wording}"])
    other = team.place(manual, language, team.agency)
    deliver(other, 6, text)
    team.accept([6])

    expect take_back(team.reviewer, b_translation).status() == 204
    expect blockers(b).is_empty() == (text == "TO" and wording == open and language == "de")
    expect describe_lines(other.order)[1].ends_with("accepted")
  })
}

// Line 3 is a copy of TO that a reviewer has accepted.
fn review_a_copy(team: Team) -> Job {
  job = team.start(["x: {open}"], reuse: true)
  team.accept([3])
  job
}

test "the full rate passes over a copy that outlasts its original" {
  after_manual_a((team, a) => {
    copied = review_a_copy(team)
    repeat = team.start(["y: {open}"])
    _ = take_back(team.reviewer, b_translation)
    expect describe(close(admin(), a.order), "change_orders", ["amount"]) == ["-0.80", "0.72"]
    expect describe_lines(repeat.order) == ["y new 0.80 ordered"]

    _ = take_back(team.reviewer, shipped_id(copied, 0))
    expect describe_lines(copied.order)[1] == "x repeat 0.08 ordered"
  })
}

test "a copy's replacement is no repeat if no agency has its wording any more" {
  (other, expected) = each(("Drain it.", "new 0.80"), ("Open the blue valve.", "similar 0.40"))
  after_manual_a((team, a) => {
    copied = review_a_copy(team)
    _ = take_back(team.reviewer, b_translation)
    _ = close(admin(), a.order)
    _ = team.start(["w: {other}"])

    waiting = team.start(["a: {stop}", "y: {open}", "z: {open}"], reuse: true)
    team.reject([6])
    _ = take_back(team.reviewer, shipped_id(copied, 0))
    expect describe_lines(waiting.order)[3..] == ["y {expected} ordered", "z repeat 0.08 ordered"]
  })
}

test "a copy that outlasts its original earns no discount for a line that's added with it" {
  after_manual_a((team, a) => {
    _ = review_a_copy(team)
    _ = take_back(team.reviewer, b_translation)
    _ = close(admin(), a.order)
    job = team.start(["x: {open}", "y: Open the blue valve."], reuse: true)
    expect describe_lines(job.order) == ["x reused 0.00 accepted", "y new 0.80 ordered"]
  })
}

test "an agency corrects and bills a line that's taken back after its order was closed" {
  after_manual_a((team, a) => {
    expect close(admin(), a.order).status() == 200
    expect take_back(team.reviewer, b_translation).status() == 204
    expect blockers(a) == ["b rejected"]

    deliver(a, 2, "TO2")
    expect close(admin(), a.order).text_at("code") == "review_pending"
    team.accept([2])
    expect close(admin(), a.order).text_at("code") == "already_closed"
    expect shipped(a) == ["TS", "TO2"] and change_order_amounts(a) == []
    expect team.agency.invoice("N1", [(2, 0.80)]).text_at("status") == "approved"
  })
}

test "of two take-backs and an invoice at once, just one succeeds" {
  after_manual_a((team, a) => {
    reviewers = [team.reviewer, jobs.add_reviewer("rita", "de")]
    outcomes = simulate(only: [], () => tasks.map_index(3, at => {
      if at == 2 {
        return team.agency.invoice("N1", [(2, 0.80)]).text_at("status")
      }

      reply = take_back(reviewers[at], b_translation)
      if reply.status() == 204 { "taken" } else { reply.text_at("code") }
    }))

    if outcomes.has("approved") {
      expect outcomes == ["already_billed", "already_billed", "approved"] and blockers(a) == []
    } else {
      expect outcomes.sorted() == ["disputed", "not_accepted", "taken"]
      expect blockers(a) == ["b rejected"]
    }
  })
}

test "an order that races a take-back never keeps the translation" {
  after_manual_a((team, _) => {
    manual = jobs.write_manual(team.writer, manual_a)
    (placed, taken) = simulate(
      only: [],
      () => tasks.all(
        () => team.order(manual, "de", team.agency, reuse: true),
        () => take_back(team.reviewer, b_translation),
      ),
    )

    b = Job { manual, order: placed.int_at("id"), agency: team.agency }
    expect taken.status() == 204
    expect blockers(b) == ["b awaiting_delivery"] and totals(b) == "total 0.08, saved 0.06"
  })
}

test "copies that are replaced together each have their own passage's context" {
  after_manual_a((team, _) => {
    written: List<Text> = ["p: Drain it.", "q: {open}", "r: Wait.", "s: Go.", "t: {open}"]
    job = team.start(written, reuse: true)
    _ = take_back(team.reviewer, b_translation)
    expect change_order(job, 1)
      == ["0.16", "q cancelled 0.00", "t cancelled 0.00", "q added 0.08", "t added 0.08"]

    deliver(job, 8, "TQ")
    deliver(job, 9, "TT")
    team.accept([8, 9])
    later = team.start(written, reuse: true)
    expect lines_of(later).filter(line => line.contains("reused"))
      == ["q reused 0.00 accepted TQ", "t reused 0.00 accepted TT"]
  })
}

test "a take-back may have no larger a body than a review" {
  after_manual_a((team, _) => {
    padded = `{"comment":"Wrong valve"}` + " ".repeat(65_536)
    expect team.reviewer.post("/translations/{b_translation}/take-back", padded).status() == 413
  })
}
