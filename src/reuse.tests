import keys
import tasks
import server/scenarios
import ./jobs {
  Job, Team, TestRates, add_german_agency, blockers, change_order, close, comment_on, deliver,
  describe_lines, lines_of, queue, shipped, totals,
}
import ./samples { finish_manual_a, first_rates, open, stop }
import ./scenes { describe, with_server }

with scenarios
with Keys, keys.KeyChecks = scenes.test_keys()

const wait = "Wait for two full minutes."
const drain = "Drain it."

const original: List<Text> = ["a: {stop}", "b: {open}", "c: {wait}"]
const sister: List<Text> = ["a: {stop}", "b: {open}", "c: {drain}", "d: {wait}"]

// Lingua has translated the original manual, on lines 1 to 3. The scene's team orders from Verba.
fn after_original(scene: fn(Team)) {
  with_server(() => {
    (team, verba) = (Team(first_rates), add_german_agency("verba", first_rates))
    verba.set_rates("fr", first_rates)
    job = team.start(original)
    expect totals(job) == "total 2.40, saved 0.00"
    for at, text in ["TS", "TO", "TW"] { deliver(job, at + 1, text) }
    team.accept([1, 2, 3])
    scene(Team { ..team, agency: verba })
  })
}

test "an order reuses accepted translations, and those in a new context are reviewed" {
  after_original(team => {
    job = team.start(sister, reuse: true)
    expect lines_of(job) == [
      "a reused 0.00 accepted TS",
      "b reused 0.00 accepted TO",
      "c new 0.40 ordered null",
      "d reused 0.00 delivered TW",
    ]
    expect queue(team) == ["d TW true"]
    expect totals(job) == "total 0.40, saved 0.24"
    expect team.agency.client.get("/orders/{job.order}").json_at("reuse") == "true"
    expect blockers(job) == ["c awaiting_delivery", "d awaiting_review"]

    deliver(job, 6, "TD")
    expect queue(team) == ["d TW true", "c TD false"]
    team.accept([6, 7])
    expect shipped(job) == ["TS", "TO", "TD", "TW"]

    // TW has now been accepted in that context too.
    expect shipped(team.start(sister, reuse: true)) == ["TS", "TO", "TD", "TW"]
  })
}

test "nothing is reused unless that's asked for, or from another language" {
  after_original(team => {
    job = team.start(sister)
    expect describe_lines(job.order) == [
      "a repeat 0.06 ordered",
      "b repeat 0.08 ordered",
      "c new 0.40 ordered",
      "d repeat 0.10 ordered",
    ]
    expect totals(job) == "total 0.64, saved 0.00"
    expect team.writer.get("/orders/{job.order}").json_at("reuse") == "false"

    french = team.place(job.manual, "fr", team.agency, reuse: true)
    expect totals(french) == "total 2.80, saved 0.00"
  })
}

test "a line that's with the agency never becomes reused" {
  after_original(team => {
    deliver(team.start(sister, reuse: true), 6, "TD")
    job = team.start(["a: {drain}"], reuse: true)
    expect describe_lines(job.order) == ["a repeat 0.04 ordered"]
    team.accept([6])
    expect describe_lines(job.order) == ["a repeat 0.04 ordered"]

    _ = jobs.revise(team.writer, job.manual, ["b: {drain}", "a: {drain}"])
    expect describe_lines(job.order) == ["a repeat 0.04 ordered", "b reused 0.00 delivered"]
  })
}

test "each reused line's saving is rounded by itself, at its order's rates" {
  after_original(team => {
    team.agency.set_rates("de", TestRates { new: 1, similar: 0.5, repeat: 0.005 })
    job = team.start(original, reuse: true)
    team.agency.set_rates("de")
    expect totals(job) == "total 0.00, saved 0.07"
  })
}

test "an agency can't deliver or bill a reused line, and the original is still paid for" {
  after_original(team => {
    job = team.start(sister, reuse: true)
    expect describe(team.agency.deliver(job.order, [4, 6, 7]), "translations", ["outcome"])
      == ["already_accepted", "received", "in_review"]
    team.accept([6])
    _ = team.start(sister, reuse: true)

    disputed = team.agency.invoice("N1", [(4, 0.00), (6, 0.40), (7, 0.10)])
    expect describe(disputed, "lines", ["finding"]) == ["not_ordered", "ok", "not_ordered"]
    expect disputed.text_at("status") == "disputed" and disputed.json_at("payable") == "0.40"
    expect team.agency.invoice("N1", [(6, 0.40)]).text_at("status") == "approved"
  })
}

const renumbered: List<Text> = ["p1: {drain}", "p2: {stop}", "p3: {open}", "p4: {wait}"]

test "renumbering holds up only what's new or in a new context, and can be undone" {
  after_original(team => {
    job = team.start(original, reuse: true)
    expect blockers(job) == [] and shipped(job) == ["TS", "TO", "TW"]

    _ = jobs.revise(team.writer, job.manual, renumbered)
    expect change_order(job, 1) == [
      "0.40", "a kept 0.00", "b kept 0.00", "c kept 0.00",
      "p1 added 0.40", "p2 added 0.00", "p3 added 0.00", "p4 added 0.00",
    ]
    expect blockers(job) == ["p1 awaiting_delivery", "p2 awaiting_review"]
    waiting = team.reviewer.get("/translations/pending").int_at("items.0.id")

    _ = jobs.revise(team.writer, job.manual, original)
    expect change_order(job, 2) == [
      "-0.40", "a restored 0.00", "b restored 0.00", "c restored 0.00",
      "p1 cancelled -0.40", "p2 cancelled 0.00", "p3 kept 0.00", "p4 kept 0.00",
    ]
    expect queue(team) == []
    for verdict in ["accepted", "rejected"] {
      expect jobs.review(team.reviewer, waiting, verdict).status() == 409
    }

    expect team.agency.deliver(job.order, [8]).text_at("translations.0.outcome") == "cancelled"
    expect blockers(job) == [] and totals(job) == "total 0.00, saved 0.42"

    // That wasn't a rejection, so p2 can be reused again.
    _ = jobs.revise(team.writer, job.manual, renumbered)
    expect queue(team) == ["p2 TS true"]
  })
}

const wrong_tense = `{"verdict":"rejected","comment":"Wrong tense"}`

// Orders the sister manual, and rejects its d. Line 8 replaces that.
fn reject_d(team: Team) -> Job {
  job = team.start(sister, reuse: true)
  expect team.reviewer.post("/translations/6/review", wrong_tense).status() == 204
  job
}

test "a rejected reused line is replaced by a repeat, and its passage is never reused again" {
  after_original(team => {
    job = reject_d(team)
    expect change_order(job, 1) == ["0.10", "d cancelled 0.00", "d added 0.10"]
    expect lines_of(job)[3..] == ["d reused 0.00 cancelled TW", "d repeat 0.10 ordered null"]
    expect comment_on(job, 4) == `"Wrong tense"`
    expect totals(job) == "total 0.50, saved 0.14"
    expect blockers(job) == ["c awaiting_delivery", "d awaiting_delivery"] and queue(team) == []

    _ = jobs.revise(team.writer, job.manual, sister[..3])
    expect change_order(job, 2) == ["-0.10", "d cancelled -0.10"]
    _ = jobs.revise(team.writer, job.manual, sister)
    expect describe_lines(job.order)[5..] == ["d repeat 0.10 ordered"]

    // Nor is it on another order, in a context that it was accepted in. Another key is, though.
    _ = close(team.writer, job.order)
    _ = jobs.revise(team.writer, job.manual, ["b: {open}", "d: {wait}", "e: {wait}"])
    next = team.order(job.manual, "de", team.agency, reuse: true).int_at("id")
    expect describe_lines(next) == ["d repeat 0.10 ordered", "e reused 0.00 delivered"]
    expect describe_lines(team.start(["d: {wait}"], reuse: true).order)
      == ["d reused 0.00 delivered"]
  })
}

test "a wholly reused order takes the same context's translation, or else the latest" {
  after_original(team => {
    earlier = reject_d(team)
    deliver(earlier, 8, "TW2")
    expect comment_on(earlier, 4) == "null"
    team.accept([8])

    job = team.start(["x: {open}", "y: {wait}", "z: {wait}"], reuse: true)
    expect lines_of(job)
      == ["x reused 0.00 delivered TO", "y reused 0.00 accepted TW", "z reused 0.00 delivered TW2"]
    expect team.writer.get("/orders/{job.order}").json_at("first_total") == "0.00"
    expect totals(job) == "total 0.00, saved 0.28"
    expect close(team.writer, job.order).status() == 409
    expect describe(team.agency.deliver(job.order, [10, 11]), "translations", ["outcome"])
      == ["already_accepted", "in_review"]

    invoice = team.agency.invoice("N1", [(10, 0.00)])
    expect invoice.text_at("status") == "disputed"
    expect invoice.text_at("lines.0.finding") == "not_ordered"
  })
}

test "a reused line's replacement has the context that its passage has by then" {
  after_original(team => {
    job = team.start(sister, reuse: true)
    _ = jobs.revise(team.writer, job.manual, sister.reversed())
    team.reject([7])
    deliver(job, 8, "TW2")
    team.accept([8])
    expect shipped(team.start(["x: {wait}"], reuse: true)) == ["TW2"]
  })
}

test "if two rejections and an edit race for a reused line, it's replaced at most once" {
  after_original(team => {
    job = team.start(sister, reuse: true)
    reviewers = [team.reviewer, jobs.add_reviewer("rita", "de")]
    statuses = simulate(only: [], () => tasks.map_index(3, at => {
      if at < 2 {
        _ = reviewers[at].get("/translations/pending")
        reviewers[at].post("/translations/6/review", wrong_tense).status()
      } else {
        jobs.revise(team.writer, job.manual, sister[..3]).status()
      }
    }))

    was_rejected = statuses.has(204)
    expect statuses.sorted() == [200, if was_rejected { 204 } else { 409 }, 409]
    var expected: List<Text> = ["d reused 0.00 cancelled"]
    if was_rejected { expected.push("d repeat 0.10 cancelled") }
    expect describe_lines(job.order)[3..] == expected
    expect totals(job) == "total 0.40, saved 0.14" and queue(team) == []
  })
}

test "a regional variant neither reuses its language's translations nor repeats them" {
  with_server(() => {
    team = Team { ..Team(), reviewer: jobs.add_reviewer("paulo", "pt") }
    for language in ["pt", "pt-BR"] { team.agency.set_rates(language, first_rates) }
    manual = finish_manual_a(team, "pt").manual
    brazilian = team.order(manual, "pt-BR", team.agency, reuse: true).int_at("id")
    expect describe_lines(brazilian) == ["a new 0.60 ordered", "b new 0.80 ordered"]
  })
}
