// Runs random jobs on the server and on a plain model, and compares the two after every step.
import keys
import server/scenarios
import ./comparisons { compare }
import ./scenes { with_server }
import ./steps { Mix, Run }

with scenarios
with Keys, keys.KeyChecks = scenes.test_keys()

fn play(seed: Int, mix: Mix) {
  with_server(() => {
    var run = Run(seed, mix)
    for _ in 0..55 {
      run.take_step()
      compare(run)
    }
  })
}

test "the server agrees with a plain model" {
  set_time_limit(120s)
  play(seed: each(0..12), mix: Mix {
    weights: [
      (:edit_manual, 4),
      (:place_order, 2),
      (:close_order, 1),
      (:change_rates, 1),
      (:translate, 6),
    ],
    may_reuse: false,
    invoices_one_in: 2,
  })
}

test "the server agrees with the model when most orders ask for reuse" {
  set_time_limit(120s)
  play(seed: each(12..24), mix: Mix {
    weights: [
      (:renumber_and_undo, 1),
      (:edit_manual, 3),
      (:place_order, 2),
      (:close_order, 1),
      (:change_rates, 1),
      (:translate, 6),
    ],
    may_reuse: true,
    invoices_one_in: 2,
  })
}

test "the server agrees with the model when reviewers take acceptances back" {
  set_time_limit(120s)
  play(seed: each(24..40), mix: Mix {
    weights: [
      (:renumber_and_undo, 1),
      (:edit_manual, 3),
      (:place_order, 2),
      (:close_order, 1),
      (:change_rates, 1),
      (:take_back, 2),
      (:translate, 4),
    ],
    may_reuse: true,
    invoices_one_in: 8,
  })
}

test "the server agrees with the model when the same texts keep coming back" {
  set_time_limit(120s)
  play(seed: each(40..56), mix: Mix {
    weights: [
      (:renumber, 3),
      (:edit_manual, 1),
      (:place_order, 3),
      (:close_order, 3),
      (:take_back, 2),
      (:translate, 4),
    ],
    may_reuse: true,
    is_narrow: true,
    invoices_one_in: 8,
  })
}

test "the server agrees with the model when orders are closed again behind later ones" {
  set_time_limit(120s)
  play(seed: each(56..64), mix: Mix {
    weights: [(:change_hands, 3), (:take_back_and_close_again, 1), (:translate, 4)],
    may_reuse: true,
    is_narrow: true,
    invoices_one_in: 8,
  })
}
