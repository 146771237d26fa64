// What stands in for a shop's recent days while they say too little. That's the lead's first guess,
// or what the shop sold before them, and it counts as one more sold-out day.
import ./records { Day, OlderDay }
import ./units { Packs }

part proofs/guesses

// The day that stands in, if there is one. If both figures count, it has the larger.
pub fn stand_in(days: [Day], older: [OlderDay], first_guess: Packs) -> Day? {
  claim stand_in_by_rule(days, older, first_guess) == if result is some(day) { [day] } else { [] }

  uses_guess = not is_outgrown(first_guess, days, older)
  uses_older_days = days.all(day => day.is_sold_out())
  sold = match (uses_guess, uses_older_days) {
    (true, true) => max(first_guess, best_since_returns(older))
    (true, false) => first_guess
    (false, true) => best_since_returns(older)
    (false, false) => return none
  }

  Day { sold, reach: sold, returned: 0 }
}

// ## The first guess

pub const days_to_outgrow_guess = 3

// A shop outgrows its first guess once enough days with returns, recent or older, have shown where
// its demand ends. One older day is enough, if it disproves the guess.
fn is_outgrown(guess: Packs, days: [Day], older: [OlderDay]) -> Bool {
  with_returns =
    days.count(day => not day.is_sold_out()) + older.count(day => not day.is_sold_out())
  with_returns >= days_to_outgrow_guess or older.any(day => disproves(day, guess))
}

// Most of the guess was delivered, and most of that came back.
fn disproves(day: OlderDay, guess: Packs) -> Bool {
  day.is_mostly_stale() and 2 * day.dropped() > guess
}

// ## Older days

// The most that was sold from the latest day with returns onward, or on any day if none had some.
fn best_since_returns(older: [OlderDay]) -> Packs {
  claim result == best_by_rule(older)

  var best: Packs = 0
  for at, day in older {
    invariant max(best, best_by_rule(older[at..])) == best_by_rule(older)

    best = max(best, day.sold)
    if not day.is_sold_out() { break }
  }

  best
}

// ## The rule

// It has one day, or none.
pub spec fn stand_in_by_rule(days: [Day], older: [OlderDay], first_guess: Packs) -> [Day] {
  recent_returns = days.count(day => not day.is_sold_out())
  has_outgrown = recent_returns + older.count(day => not day.is_sold_out()) >= days_to_outgrow_guess
    or older.any(day => day.sold < day.returned and first_guess < 2 * (day.sold + day.returned))
  match (has_outgrown, recent_returns > 0) {
    (true, true) => []
    (true, false) => [sold_out_of(best_by_rule(older))]
    (false, true) => [sold_out_of(first_guess)]
    (false, false) => [sold_out_of(max(first_guess, best_by_rule(older)))]
  }
}

spec fn sold_out_of(packs: Packs) -> Day { Day { sold: packs, reach: packs, returned: 0 } }

pub spec fn best_by_rule(older: [OlderDay]) -> Packs {
  claim result == 0 or any day in older { day.sold == result }

  latest = older.first() else return 0
  if latest.is_sold_out() { max(latest.sold, best_by_rule(older[1..])) } else { latest.sold }
}
