// Decides the new prices of the lines whose discount was for work that has been cancelled.
import error
import sql { Row }
import ./matching { Comparison, Entry }
import ./rates { Match, Money, Rates, WordCount }

// `rates` are its own order's.
pub data Discounted is Row {
  id: Int,
  rank: Int,
  order_id: Int,
  wording_id: Int,
  kind: Match,
  based_on: Int?,
  price: Money,
  rates: Rates,
}

// A line that's left after the cancellation. One that isn't `discounted` keeps its price.
pub data Remaining { wording_id: Int, text: Str, words: WordCount, discounted: Discounted? }

pub data Repriced { was: Discounted, found: Comparison, price: Money }

// `lines` are in one language, earliest first. Has none for each line that stays as it is.
pub fn reprice<E>(lines: [Remaining], pause: fn() fails E) -> List<Repriced?> {
  claim if succeeds { result.size == lines.size }
  claim if succeeds {
    every at in 0..lines.size {
      if result[at] is some(new) {
        lines[at].discounted == new.was
          and new.price == new.was.rates.price(new.found.kind, lines[at].words)
      }
    }
  }

  // No line that's priced again keeps the repeat rate for a wording that nobody translates before
  // it, or gets the full rate for one that somebody does. A billed line isn't priced again.
  claim if succeeds {
    every at in 0..lines.size {
      if lines[at].discounted is some(was) {
        ((result[at]?.found.kind else was.kind) is :repeat)
          == any earlier in 0..at { lines[earlier].wording_id == lines[at].wording_id }
      }
    }
  }

  // A line that's with an agency never becomes reused, and so unpaid.
  claim if succeeds {
    every at in 0..lines.size {
      if result[at] is some(new) { new.found.kind is not :reused }
    }
  }

  comparisons = matching.compare_in_order(entries_for(lines), pause)
  List.filled_by(lines.size, at => lines[at].priced_as(comparisons[at]))
}

fn entries_for(lines: [Remaining]) -> List<Entry> {
  lines.map(each => Entry {
    wording_id: each.wording_id,
    text: each.text,
    needs_price: each.discounted is not none,
  })
}

fn Remaining.priced_as(self, comparison: Comparison?) -> Repriced? {
  was = try @discounted
  found = comparison else panic("each discounted line needs a price")
  if found.kind == was.kind and found.based_on == was.based_on { return none }
  Repriced { was, found, price: was.rates.price(found.kind, @words) }
}

// This is where several agencies' rates meet. Whatever the other lines' rates and prices are, a
// line is repriced in the same way, so its agency learns nothing of them. That's so however
// the two runs pause. A claim can't make such calls, so this is a function, which nothing calls.
pub fn other_prices_stay_hidden(
  lines: [Remaining],
  others: [Remaining],
  own: Size,
  pause: fn() fails error.Error,
  other_pause: fn() fails error.Error,
) -> Bool {
  require own < lines.size, lines.size == others.size, lines[own] == others[own]
  require every at in 0..lines.size {
    lines[at].wording_id == others[at].wording_id
      and lines[at].text == others[at].text
      and (lines[at].discounted is none) == (others[at].discounted is none)
  }

  claim if succeeds { result }

  reprice(lines, pause)[own] == reprice(others, other_pause)[own]
}
