// What an agency charges for a passage.
import json { Json }
import sql { Row }

pub type Money = Decimal(2)
pub type Rate = Decimal(4)

// How a passage compares with those that were ordered earlier in its language. One that's `reused`
// is a repeat that takes an accepted translation, so the agency has nothing to do.
pub type Match = new | similar | repeat | reused
pub Match is Json
pub Match is Row

// Prices for one word. A repeat has to be cheaper, or it would be charged at the full rate again.
pub data Rates { new: Rate, similar: Rate, repeat: Rate }
  where 0 <= repeat <= similar <= new <= 1_000_000 and repeat < new,
    "must have 0 <= repeat <= similar <= new <= 1000000, and repeat < new"

pub Rates is Json

pub Rates is Row {
  new as "new_rate"
  similar as "similar_rate"
  repeat as "repeat_rate"
}

pub type WordCount = Int where 0 <= it <= 1_000_000

fn Rates.rate_for(self, kind: Match) -> Rate {
  match kind {
    :new => @new
    :similar => @similar
    :repeat => @repeat
    :reused => 0
  }
}

// Rounds to the nearest cent, and half a cent up.
pub fn Rates.price(self, kind: Match, words: WordCount) -> Money {
  spec rate = if kind is :new { @new } else if kind is :similar { @similar } else { @repeat }
  claim if kind is :reused {
    result == 0
  } else {
    -50 < result.units * 100 - rate.units * words <= 50
  }

  // No passage costs less than nothing.
  claim result >= 0

  Money.units((@rate_for(kind).units * words + 50) / 100)
}

// A match never makes a passage dearer.
pub proof fn closer_is_cheaper(rates: Rates, words: WordCount) {
  claim rates.price(:repeat, words) <= rates.price(:similar, words) <= rates.price(:new, words)
}

test "a price is rounded once, for the whole passage" {
  rates = Rates { new: 0.2, similar: 0.1249, repeat: 0.0025 }
  expect rates.price(:new, 7) == 1.40
  expect rates.price(:similar, 10) == 1.25
  expect rates.price(:repeat, 1) == 0 and rates.price(:repeat, 2) == 0.01
}
