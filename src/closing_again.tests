// Taking back an acceptance leaves work on a closed order, which can then be closed again.
import keys
import server/scenarios
import ./jobs {
  Job, Team, add_german_agency, change_order, close, deliver, describe_lines, issued, shipped,
  take_back, totals,
}
import ./samples { add_second_agency, after_manual_a, b_translation, manual_a, open, stop }
import ./scenes { admin }

with scenarios
with Keys, keys.KeyChecks = scenes.test_keys()

test "closing an order again frees a passage that its agency hasn't corrected" {
  after_manual_a((team, a) => {
    verba = add_german_agency("verba")
    _ = close(admin(), a.order)
    _ = take_back(team.reviewer, b_translation)
    expect team.order(a.manual, "de", verba).text_at("code") == "nothing_to_order"

    expect close(admin(), a.order).status() == 200
      and change_order(a, 1) == ["-0.80", "b cancelled -0.80"]
    expect describe_lines(team.order(a.manual, "de", verba).int_at("id")) == ["b new 4.00 ordered"]
  })
}

const waiting_passage = "c: Wait for two full minutes."

// Closes A's order, rewrites A and orders it from a second agency. Then TO is taken back.
fn take_back_behind_next_order(team: Team, a: Job, written: [Text], reuse: Bool = false) -> Job {
  _ = close(admin(), a.order)
  _ = jobs.revise(team.writer, a.manual, written)
  next = team.place(a.manual, "de", add_second_agency(), reuse)
  expect take_back(team.reviewer, b_translation).status() == 204
  next
}

test "closing an order again adds its passage to the manual's open order" {
  after_manual_a((team, a) => {
    next = take_back_behind_next_order(team, a, manual_a + [waiting_passage])
    expect totals(next) == "total 2.50, saved 0.00"
    expect issued(close(admin(), a.order)) == ["1 -0.80", "2 2.00"]
    expect describe_lines(next.order) == ["c new 2.50 ordered", "b new 2.00 ordered"]
    expect totals(a) == "total 0.60, saved 0.00" and totals(next) == "total 4.50, saved 0.00"

    for at, text in ["TW", "TO2"] { deliver(next, at + 3, text) }
    team.accept([3, 4])
    expect shipped(a) == ["TS", "TO2", "TW"]

    // The new line has b's context.
    expect shipped(team.start(manual_a, reuse: true)) == ["TS", "TO2"]
  })
}

test "closing an order again adds no passage that the manual has lost" {
  after_manual_a((team, a) => {
    _ = take_back_behind_next_order(team, a, ["a: {stop}", each("b: Drain it.", waiting_passage)])
    expect issued(close(admin(), a.order)) == ["1 -0.80"]
  })
}

test "closing an order again can both reprice the open order and add to it, and reuses nothing" {
  after_manual_a((team, a) => {
    next = take_back_behind_next_order(team, a, manual_a + ["c: Open the blue valve."], reuse: true)
    other = team.start(["x: {open}"])
    deliver(other, 4, "TO2")
    team.accept([4])

    expect issued(close(admin(), a.order)) == ["1 -0.80", "2 1.08", "3 0.32"]
    expect change_order(next, 1) == ["1.08", "c repriced 1.00", "b added 0.08"]
  })
}
