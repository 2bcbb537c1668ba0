// A rejection or a take-back forces a review of its text, and bars reuse from its passage.
import keys
import server/scenarios
import ./jobs {
  Job, Team, blockers, close, deliver, describe_lines, lines_of, shipped, shipped_id, take_back,
  totals,
}
import ./samples { add_second_agency, after_manual_a, b_translation, manual_a, open, stop }
import ./scenes { admin }

with scenarios
with Keys, keys.KeyChecks = scenes.test_keys()

fn rename_b(team: Team, job: Job, key: Str) {
  expect jobs.revise(team.writer, job.manual, ["a: {stop}", "{key}: {open}"]).status() == 200
}

// A's b becomes c, whose copy of TO is taken back. Line 4 replaces that, and the original stands.
fn take_back_renumbered(team: Team, a: Job) {
  rename_b(team, a, "c")
  expect take_back(team.reviewer, shipped_id(a, 1)).status() == 204
}

test "a text that was taken back never skips review there again, even once it's accepted" {
  after_manual_a(reuse: true, (team, a) => {
    take_back_renumbered(team, a)
    b = team.start(manual_a, reuse: true)
    expect lines_of(b) == ["a reused 0.00 accepted TS", "b reused 0.00 delivered TO"]
    expect blockers(b) == ["b awaiting_review"]
    team.accept([6])
    expect shipped(b) == ["TS", "TO"]

    rename_b(team, a, "d")
    expect lines_of(a)[4..] == ["d reused 0.00 delivered TO"]
    expect totals(a) == "total 1.40, saved 0.08"
    expect team.writer.get("/manuals/{a.manual}/translations/de").status() == 409

    // README.md gives this limit.
    rename_b(team, a, "b")
    expect shipped(a) == ["TS", "TO"]
  })
}

test "the correction of a text that was taken back skips review" {
  after_manual_a(reuse: true, (team, a) => {
    take_back_renumbered(team, a)
    deliver(a, 4, "TO2")
    team.accept([4])
    expect shipped(team.start(manual_a, reuse: true)) == ["TS", "TO2"]
  })
}

// Manual B's lines, 3 and 4, have been delivered as TS and TO too.
fn deliver_manual_b(team: Team) -> Job {
  b = team.start(manual_a)
  for at, text in ["TS", "TO"] { deliver(b, at + 3, text) }
  b
}

test "reuse never fills a passage whose agency's translation was taken back" {
  after_manual_a((team, a) => {
    b = deliver_manual_b(team)
    team.accept([3, 4])
    _ = take_back(team.reviewer, b_translation)
    _ = close(admin(), a.order)

    next = team.order(a.manual, "de", add_second_agency(), reuse: true).int_at("id")
    expect describe_lines(next) == ["b repeat 0.08 ordered"]
    expect blockers(a) == ["b awaiting_delivery"] and shipped(b) == ["TS", "TO"]
  })
}

test "reuse never fills a passage whose agency's translation was rejected" {
  after_manual_a((team, a) => {
    b = deliver_manual_b(team)
    team.accept([3])
    team.reject([4])
    _ = close(admin(), b.order)

    next = team.order(b.manual, "de", team.agency, reuse: true).int_at("id")
    expect describe_lines(next) == ["b repeat 0.08 ordered"] and shipped(a) == ["TS", "TO"]
  })
}

test "a rejection in another language makes no difference to reuse" {
  after_manual_a((german, _) => {
    team = Team { ..german, reviewer: jobs.add_reviewer("fleur", "fr") }
    team.agency.set_rates("fr")
    manual = jobs.write_manual(team.writer, manual_a)
    french = team.place(manual, "fr", team.agency)
    deliver(french, 4, "TO")
    team.reject([4])

    expect shipped(team.place(manual, "de", team.agency, reuse: true)) == ["TS", "TO"]
  })
}

test "a copy that went with its acceptance counts as rejected in its own context" {
  after_manual_a((team, _) => {
    job = team.start(["x: {open}"], reuse: true)
    expect lines_of(job) == ["x reused 0.00 delivered TO"]
    _ = take_back(team.reviewer, b_translation)
    expect describe_lines(job.order) == ["x reused 0.00 cancelled", "x repeat 0.08 ordered"]

    deliver(job, 4, "TO")
    team.accept([4])
    later = team.start(["y: {open}"], reuse: true)
    expect lines_of(later) == ["y reused 0.00 delivered TO"]
  })
}

test "a correction that differs only in case is another text, and skips review" {
  after_manual_a((team, a) => {
    _ = take_back(team.reviewer, b_translation)
    deliver(a, 2, "To")
    team.accept([2])
    expect shipped(team.start(manual_a, reuse: true)) == ["TS", "To"]
  })
}
