// Tries a shop that keeps selling out with more than its record shows.
//
// Such a record only ever shows what was sent, and one pack more is too little to pay for a batch.
// So a run of sell-outs gives a chance to packs beyond it, until a day with returns ends the run.
import ./records { Day }
import ./units { Chance, Packs, certain, max_packs }

// A shop that's sent just enough often sells out twice running.
const shortest_run = 3

// The chance that the run at the end of `days` gives each successive pack.
pub fn chances(days: [Day]) -> List<Chance> {
  claim result.size <= max_packs
  claim every pack in 1..max_packs + 1 {
    chance_by_rule(days, pack) == (result.get(pack - 1) else 0)
  }

  claim every i in 0..result.size {
    every j in i..result.size { result[i] >= result[j] }
  }

  run = latest_run(days)
  if run.size < shortest_run { return [] }

  ceiling = best_with_returns(days)
  amounts = run.map(day => amount_to_try(day, run.size, ceiling))
  prove every pack in 1..max_packs + 1 {
    amounts.count(amount => amount >= pack) == run.count(day => backs(day, run.size, days, pack))
  } by {
    prove every day in run {
      (amount_to_try(day, run.size, ceiling) >= pack) == backs(day, run.size, days, pack)
    }
  }

  backed_by(amounts)
}

// It takes two days to back a pack, so that one huge day brings no trial.
fn backed_by(amounts: [Int]) -> List<Chance> {
  claim result.size <= max_packs
  claim every pack in 1..max_packs + 1 {
    chance_with(amounts.count(amount => amount >= pack)) == (result.get(pack - 1) else 0)
  }

  claim every i in 0..result.size {
    every j in i..result.size { result[i] >= result[j] }
  }

  var found = List<Chance>()
  for pack in 1..max_packs + 1 {
    invariant found.size == pack - 1

    backers = amounts.count(amount => amount >= pack)
    if backers < 2 { break }
    found.push(certain * backers / (backers + 1))
  }

  found
}

// The days since the last one with returns.
fn latest_run(days: [Day]) -> [Day] {
  claim result == run_by_rule(days)

  var from = days.size
  while from > 0 and days[from - 1].is_sold_out() { from -= 1 }

  days[from..]
}

fn best_with_returns(days: [Day]) -> Packs? {
  claim (result is none) == days.all(day => day.is_sold_out())
  claim if result is some(best) {
    days.any(day => not day.is_sold_out() and day.sold == best)
      and days.all(day => day.is_sold_out() or day.sold <= best)
  }

  days.filter(day => not day.is_sold_out()).map(day => day.sold).max()
}

// Each day of the run adds a 24th of what was sold, or a pack if that's more. But a shop is only
// tried as far beyond its sales as those have passed `ceiling`, where its demand was seen to end.
fn amount_to_try(day: Day, run: Size, ceiling: Packs?) -> Int {
  amount = max(day.reach, day.sold + max(day.sold, 24) * min(run, 12) / 24)
  if ceiling is some(sold) { min(amount, 2 * day.sold - sold) } else { amount }
}

// ## The rule

pub spec fn chance_by_rule(days: [Day], pack: Int) -> Int {
  claim 0 <= result < certain

  run = run_by_rule(days)
  if run.size < 3 {
    0
  } else {
    chance_with(run.count(day => backs(day, run.size, days, pack)))
  }
}

spec fn chance_with(backers: Int) -> Int {
  if backers < 2 { 0 } else { certain * backers / (backers + 1) }
}

spec fn run_by_rule(days: [Day]) -> [Day] {
  claim result.size <= days.size and result == days[days.size - result.size..]
  claim result.all(day => day.is_sold_out())
  claim result.size == days.size or not days[days.size - result.size - 1].is_sold_out()

  last = days.last() else return []
  if last.is_sold_out() { run_by_rule(days[..days.size - 1]) + [last] } else { [] }
}

spec fn backs(day: Day, run: Int, days: [Day], pack: Int) -> Bool {
  beyond = pack - day.sold
  (pack <= day.reach or beyond <= min(run, 12) or 24 * beyond <= day.sold * min(run, 12))
    and days.all(other => other.is_sold_out() or beyond <= day.sold - other.sold)
}

pub proof fn trial_is_bounded(days: [Day], pack: Int) {
  require days.size < 3
    or days[days.size - 3..].any(day => not day.is_sold_out())
    or days.all(day => day.reach < pack and day.sold + max(day.sold / 2, 12) < pack)
  claim chance_by_rule(days, pack) == 0
}

// `worse` is the day with returns that the sold-out one replaces, if there is one.
pub proof fn selling_out_never_lowers(
  earlier: [Day],
  worse: [Day],
  sold_out: Day,
  later: [Day],
  pack: Int,
) {
  require sold_out.is_sold_out() and worse.size <= 1 and worse.all(day => not day.is_sold_out())
  claim chance_by_rule(earlier + [sold_out] + later, pack)
    >= chance_by_rule(earlier + worse + later, pack)

  (days, more) = (earlier + worse + later, earlier + [sold_out] + later)
  (run, longer) = (run_by_rule(days), run_by_rule(more))
  run_of_both(earlier + worse, later)
  run_of_both(earlier + [sold_out], later)
  run_of_both(earlier, worse)
  prove longer.size >= run.size
  prove longer.count(day => backs(day, longer.size, more, pack))
    >= run.count(day => backs(day, longer.size, more, pack))
  prove every day in run {
    if backs(day, run.size, days, pack) { backs(day, longer.size, more, pack) }
  }

  prove run.count(day => backs(day, longer.size, more, pack))
    >= run.count(day => backs(day, run.size, days, pack))
}

pub proof fn run_of_both(earlier: [Day], later: [Day]) {
  claim run_by_rule(earlier + later)
    == if later.all(day => day.is_sold_out()) {
      run_by_rule(earlier) + later
    } else {
      run_by_rule(later)
    }

  if not later.is_empty() { run_of_both(earlier, later[..later.size - 1]) }
}
