// The rates, texts and manual that the tickets' cases begin with.
import ./jobs { Job, Team, TestAgency, TestRates, add_german_agency, deliver, write_manual }
import ./scenes { with_server }

pub const first_rates = TestRates { new: 0.20, similar: 0.10, repeat: 0.02 }
const second_rates = TestRates { new: 0.50, similar: 0.25, repeat: 0.02 }

pub fn add_second_agency() -> TestAgency { add_german_agency("verba", second_rates) }

pub const stop = "Stop the motor."
pub const open = "Open the red valve."
pub const manual_a: List<Text> = ["a: {stop}", "b: {open}"]

// The id of the translation TO, after `finish_manual_a`.
pub const b_translation = 2

// Orders manual A, and has its lines, 1 and 2, delivered and accepted as TS and TO.
pub fn finish_manual_a(team: Team, language: Str = "de", reuse: Bool = false) -> Job {
  a = team.place(write_manual(team.writer, manual_a), language, team.agency, reuse)
  for at, text in ["TS", "TO"] { deliver(a, at + 1, text) }
  expect team.reviewer.get("/translations/pending").int_at("items.1.id") == b_translation
  team.accept([1, 2])
  a
}

pub fn after_manual_a(reuse: Bool = false, scene: fn(Team, Job)) {
  with_server(() => {
    team = Team(first_rates)
    scene(team, finish_manual_a(team, "de", reuse))
  })
}
