import keys
import server/scenarios { Reply }
import ./jobs { change_order, deliver, totals }
import ./scenes { Team, admin, describe, describe_lines, revise, with_server }

with scenarios
with Keys, keys.KeyChecks = scenes.test_keys()

const stop = "Stop the motor."
const open = "Open the red valve."
const blue = "Open the blue valve."
const both: List<Text> = ["a: {stop}", "b: {open}"]

// The two teams differ only in their agency.
fn with_two_agencies(scene: fn(Team, Team)) {
  with_server(() => {
    team = Team()
    _ = admin().put("/agencies/1/rates/de", `{"new":0.20,"similar":0.10,"repeat":0.02}`)
    scene(team, Team { ..team, lingua: jobs.add_dearer_agency() })
  })
}

fn issued(reply: Reply) -> List<Text> { describe(reply, "change_orders", ["order_id", "amount"]) }

test "a renumbered passage keeps the full rate, until it's removed" {
  with_two_agencies((team, dearer) => {
    (a, other) = (team.start(both), dearer.start(["x: {open}"]))
    deliver(dearer, other, 3, "TO")
    team.accept([3])
    _ = team.writer.post("/orders/{other.order}/close", "")

    expect issued(revise(team.writer, a.manual, ["a: {stop}", "c: {open}"])) == ["1 0.00"]
    expect change_order(a, 1) == ["0.00", "b cancelled -0.80", "c added 0.80"]
    expect describe_lines(a.order)[2] == "c new 0.80 ordered"
    expect team.lingua.deliver(a.order, [2]).text_at("translations.0.outcome") == "cancelled"

    _ = revise(team.writer, a.manual, ["a: {stop}"])
    expect totals(a) == "total 0.60, saved 0.00"
    expect describe_lines(other.order) == ["x new 2.00 accepted"]
  })
}

test "a renumbered passage keeps its discount, and is just as early when that's lost" {
  with_two_agencies((team, dearer) => {
    (first, a, other) = (team.start(["w: {blue}"]), team.start(both), dearer.start(["x: {open}"]))
    _ = revise(team.writer, a.manual, ["a: {stop}", "c: {open}", "d: {open}"])
    expect describe_lines(a.order)[2..] == ["c similar 0.40 ordered", "d repeat 0.08 ordered"]
    expect totals(a) == "total 1.08, saved 0.00"

    _ = team.writer.post("/orders/{first.order}/close", "")
    expect describe_lines(a.order)[2..] == ["c new 0.80 ordered", "d repeat 0.08 ordered"]
    expect describe_lines(other.order) == ["x repeat 0.08 ordered"]
  })
}

test "a renumbered passage loses its discount if the same edit cancels what that rests on" {
  with_two_agencies((team, _) => {
    job = team.start(["w: {blue}", "b: {open}"])
    _ = revise(team.writer, job.manual, ["g: Open the green valve.", "c: {open}"])
    expect change_order(job, 1) == [
      "0.00", "w cancelled -0.80", "b cancelled -0.40",
      "g added 0.40", "c added 0.40", "c repriced 0.40",
    ]
  })
}

test "a repeat is shown the translation of an earlier passage, however often that's renumbered" {
  with_two_agencies((team, dearer) => {
    a = team.start(["b: {open}", "z: {open}"])
    other = dearer.start(["x: {open}"])
    for key in ["c", "d"] {
      _ = revise(team.writer, a.manual, ["{key}: {open}", "z: {open}"])
    }

    _ = revise(team.writer, other.manual, ["y: {open}"])
    deliver(team, a, 2, "TZ")
    deliver(team, a, 5, "TO")
    team.accept([2, 5])

    lines = dearer.lingua.client.get("/orders/{other.order}/lines")
    expect describe(lines, "items", ["key", "earlier_translation"]) == ["x null", "y TO"]
    expect team.lingua.client.get("/orders/{a.order}/lines").text_at("items.1.earlier_translation")
      == "TO"
  })
}

test "a renumbered passage that's reused takes no line's place" {
  with_two_agencies((team, dearer) => {
    (a, other) = (team.start(both, reuse: true), dearer.start(["x: {open}"]))
    deliver(dearer, other, 3, "TO")
    team.accept([3])
    expect issued(revise(team.writer, a.manual, ["a: {stop}", "c: {open}"]))
      == ["1 -0.80", "2 1.92"]
    expect describe_lines(a.order)[2] == "c reused 0.00 delivered"
  })
}

test "several renumbered passages of one wording take its places earliest first, once each" {
  with_two_agencies((team, _) => {
    job = team.start(["a: {open}", "b: {open}"])

    // The earliest line now has the highest id.
    _ = revise(team.writer, job.manual, ["b: {open}", "c: {open}"])
    _ = revise(team.writer, job.manual, ["z: {open}", "y: {open}", "x: {open}"])
    expect change_order(job, 2) == [
      "0.08", "b cancelled -0.08", "c cancelled -0.80",
      "z added 0.80", "y added 0.08", "x added 0.08",
    ]
  })
}

test "a renumbered passage takes its old place only in the languages where it's undelivered" {
  with_two_agencies((team, _) => {
    _ = admin().put("/agencies/1/rates/fr", `{"new":0.20,"similar":0.10,"repeat":0.02}`)
    german = team.start(both)
    french = scenes.Job {
      ..german,
      order: team.order(german.manual, "fr", team.lingua).int_at("id"),
    }

    deliver(team, german, 2, "TO")

    _ = revise(team.writer, german.manual, ["a: {stop}", "c: {open}"])
    expect change_order(german, 1) == ["0.08", "b kept 0.00", "c added 0.08"]
    expect change_order(french, 1) == ["0.00", "b cancelled -0.80", "c added 0.80"]
  })
}

test "passages that swap keys keep their prices" {
  with_two_agencies((team, dearer) => {
    (a, other) = (team.start(both), dearer.start(["x: {open}"]))
    expect issued(revise(team.writer, a.manual, ["b: {stop}", "a: {open}"])) == ["1 0.00"]
    expect change_order(a, 1)
      == ["0.00", "a cancelled -0.60", "b cancelled -0.80", "b added 0.60", "a added 0.80"]
    expect describe_lines(other.order) == ["x repeat 0.08 ordered"]
  })
}
