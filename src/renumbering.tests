import keys
import server/scenarios
import ./jobs {
  Team, TestAgency, change_order, close, deliver, describe_lines, issued, revise, totals,
}
import ./samples { add_second_agency, first_rates, manual_a, open, stop }
import ./scenes { describe, with_server }

with scenarios
with Keys, keys.KeyChecks = scenes.test_keys()

const blue = "Open the blue valve."

fn with_two_agencies(scene: fn(Team, TestAgency)) {
  with_server(() => scene(Team(first_rates), add_second_agency()))
}

test "a renumbered passage keeps the full rate, until it's removed" {
  with_two_agencies((team, verba) => {
    (a, other) = (team.start(manual_a), team.start(["x: {open}"], agency: verba))
    deliver(other, 3, "TO")
    team.accept([3])
    _ = close(team.writer, other.order)

    expect issued(revise(team.writer, a.manual, ["a: {stop}", "c: {open}"])) == ["1 0.00"]
    expect change_order(a, 1) == ["0.00", "b cancelled -0.80", "c added 0.80"]
    expect describe_lines(a.order)[2] == "c new 0.80 ordered"
    expect team.agency.deliver(a.order, [2]).text_at("translations.0.outcome") == "cancelled"

    _ = revise(team.writer, a.manual, ["a: {stop}"])
    expect totals(a) == "total 0.60, saved 0.00"
    expect describe_lines(other.order) == ["x new 2.00 accepted"]
  })
}

test "a renumbered passage keeps its discount, and is just as early when that's lost" {
  with_two_agencies((team, verba) => {
    (first, a, other) =
      (team.start(["w: {blue}"]), team.start(manual_a), team.start(["x: {open}"], agency: verba))
    _ = revise(team.writer, a.manual, ["a: {stop}", "c: {open}", "d: {open}"])
    expect describe_lines(a.order)[2..] == ["c similar 0.40 ordered", "d repeat 0.08 ordered"]
    expect totals(a) == "total 1.08, saved 0.00"

    _ = close(team.writer, first.order)
    expect describe_lines(a.order)[2..] == ["c new 0.80 ordered", "d repeat 0.08 ordered"]
    expect describe_lines(other.order) == ["x repeat 0.08 ordered"]
  })
}

test "a renumbered passage loses its discount if the same edit cancels what that rests on" {
  with_two_agencies((team, _) => {
    job = team.start(["w: {blue}", "b: {open}"])
    _ = revise(team.writer, job.manual, ["g: Open the green valve.", "c: {open}"])
    expect change_order(job, 1) == [
      "0.00", "w cancelled -0.80", "b cancelled -0.40",
      "g added 0.40", "c added 0.40", "c repriced 0.40",
    ]
  })
}

test "a repeat is shown the translation of an earlier passage, however often that's renumbered" {
  with_two_agencies((team, verba) => {
    a = team.start(["b: {open}", "z: {open}"])
    other = team.start(["x: {open}"], agency: verba)
    for key in ["c", "d"] {
      _ = revise(team.writer, a.manual, ["{key}: {open}", "z: {open}"])
    }

    _ = revise(team.writer, other.manual, ["y: {open}"])
    deliver(a, 2, "TZ")
    deliver(a, 5, "TO")
    team.accept([2, 5])

    lines = verba.client.get("/orders/{other.order}/lines")
    expect describe(lines, "items", ["key", "earlier_translation"]) == ["x null", "y TO"]
    expect team.agency.client.get("/orders/{a.order}/lines").text_at("items.1.earlier_translation")
      == "TO"
  })
}

test "a renumbered passage that's reused takes no line's place" {
  with_two_agencies((team, verba) => {
    (a, other) = (team.start(manual_a, reuse: true), team.start(["x: {open}"], agency: verba))
    deliver(other, 3, "TO")
    team.accept([3])
    expect issued(revise(team.writer, a.manual, ["a: {stop}", "c: {open}"]))
      == ["1 -0.80", "2 1.92"]
    expect describe_lines(a.order)[2] == "c reused 0.00 delivered"
  })
}

test "several renumbered passages of one wording take its places earliest first, once each" {
  with_two_agencies((team, _) => {
    job = team.start(["a: {open}", "b: {open}"])

    // The earliest line now has the highest id.
    _ = revise(team.writer, job.manual, ["b: {open}", "c: {open}"])
    _ = revise(team.writer, job.manual, ["z: {open}", "y: {open}", "x: {open}"])
    expect change_order(job, 2) == [
      "0.08", "b cancelled -0.08", "c cancelled -0.80",
      "z added 0.80", "y added 0.08", "x added 0.08",
    ]
  })
}

test "a renumbered passage takes its old place only in the languages where it's undelivered" {
  with_two_agencies((team, _) => {
    team.agency.set_rates("fr", first_rates)
    german = team.start(manual_a)
    french = team.place(german.manual, "fr", team.agency)

    deliver(german, 2, "TO")

    _ = revise(team.writer, german.manual, ["a: {stop}", "c: {open}"])
    expect change_order(german, 1) == ["0.08", "b kept 0.00", "c added 0.08"]
    expect change_order(french, 1) == ["0.00", "b cancelled -0.80", "c added 0.80"]
  })
}

test "passages that swap keys keep their prices" {
  with_two_agencies((team, verba) => {
    (a, other) = (team.start(manual_a), team.start(["x: {open}"], agency: verba))
    expect issued(revise(team.writer, a.manual, ["b: {stop}", "a: {open}"])) == ["1 0.00"]
    expect change_order(a, 1)
      == ["0.00", "a cancelled -0.60", "b cancelled -0.80", "b added 0.60", "a added 0.80"]
    expect describe_lines(other.order) == ["x repeat 0.08 ordered"]
  })
}
