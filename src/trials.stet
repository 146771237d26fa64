// Tries a shop that keeps selling out with more than its record shows.
//
// Such a record only ever shows what was sent, and one pack more is too little to pay for a batch.
// So a run of sell-outs gives a chance to packs beyond it, until a day with returns ends the run.
import ./records { Day }
import ./units { Chance, Packs, certain, max_packs }

part proofs/trials

// A shop that's sent just enough often sells out twice running.
const shortest_run = 3

// The chance that the run at the end of `days` gives each successive pack.
pub fn chances(days: [Day]) -> List<Chance> {
  claim result.size <= max_packs
  claim every pack in 1..max_packs + 1 {
    chance_by_rule(days, pack) == (result.get(pack - 1) else 0)
  }

  claim every i in 0..result.size {
    every j in i..result.size { result[i] >= result[j] }
  }

  run = latest_run(days)
  if run.size < shortest_run { return [] }

  ceiling = best_with_returns(days)
  amounts = run.map(day => amount_to_try(day, run.size, ceiling))
  prove every pack in 1..max_packs + 1 {
    amounts.count(amount => amount >= pack) == run.count(day => backs(day, run.size, days, pack))
  } by {
    prove every day in run {
      (amount_to_try(day, run.size, ceiling) >= pack) == backs(day, run.size, days, pack)
    }
  }

  backed_by(amounts)
}

// A day backs each pack up to its amount. It takes two to give a pack a chance, so that one huge
// day brings no trial.
fn backed_by(amounts: [Int]) -> List<Chance> {
  claim result.size <= max_packs
  claim every pack in 1..max_packs + 1 {
    chance_with(amounts.count(amount => amount >= pack)) == (result.get(pack - 1) else 0)
  }

  claim every i in 0..result.size {
    every j in i..result.size { result[i] >= result[j] }
  }

  var found = List<Chance>()
  for pack in 1..max_packs + 1 {
    invariant found.size == pack - 1

    backers = amounts.count(amount => amount >= pack)
    if backers < 2 { break }
    found.push(certain * backers / (backers + 1))
  }

  found
}

// The days since the last one with returns.
fn latest_run(days: [Day]) -> [Day] {
  claim result == run_by_rule(days)

  var from = days.size
  while from > 0 and days[from - 1].is_sold_out() { from -= 1 }

  days[from..]
}

fn best_with_returns(days: [Day]) -> Packs? {
  claim (result is none) == days.all(day => day.is_sold_out())
  claim if result is some(best) {
    days.any(day => not day.is_sold_out() and day.sold == best)
      and days.all(day => day.is_sold_out() or day.sold <= best)
  }

  days.filter(day => not day.is_sold_out()).map(day => day.sold).max()
}

// Each day of a run adds one part in this many of what was sold, or a pack if that's more.
const parts_of_sales = 24

// So a trial stops growing at half as much again, or twelve packs more.
const most_steps = 12

// A shop is only tried as far beyond its sales as those have passed `ceiling`, where its demand was
// seen to end.
fn amount_to_try(day: Day, run: Size, ceiling: Packs?) -> Int {
  steps = min(run, most_steps)
  amount = max(day.reach, day.sold + max(day.sold, parts_of_sales) * steps / parts_of_sales)
  if ceiling is some(sold) { min(amount, 2 * day.sold - sold) } else { amount }
}

// ## The rule

pub spec fn chance_by_rule(days: [Day], pack: Int) -> Int {
  claim 0 <= result < certain

  run = run_by_rule(days)
  if run.size < 3 {
    0
  } else {
    chance_with(run.count(day => backs(day, run.size, days, pack)))
  }
}

spec fn chance_with(backers: Int) -> Int {
  if backers < 2 { 0 } else { certain * backers / (backers + 1) }
}

spec fn run_by_rule(days: [Day]) -> [Day] {
  claim result.size <= days.size and result == days[days.size - result.size..]
  claim result.all(day => day.is_sold_out())
  claim result.size == days.size or not days[days.size - result.size - 1].is_sold_out()

  last = days.last() else return []
  if last.is_sold_out() { run_by_rule(days[..days.size - 1]) + [last] } else { [] }
}

spec fn backs(day: Day, run: Int, days: [Day], pack: Int) -> Bool {
  beyond = pack - day.sold
  (pack <= day.reach or beyond <= min(run, 12) or 24 * beyond <= day.sold * min(run, 12))
    and days.all(other => other.is_sold_out() or beyond <= day.sold - other.sold)
}
