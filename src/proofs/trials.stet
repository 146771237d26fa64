// Lemmas about the rule on trials, for the promises in src/demand.stet.
part of trials

pub proof fn trial_is_bounded(days: [Day], pack: Int) {
  require days.size < 3
    or days[days.size - 3..].any(day => not day.is_sold_out())
    or days.all(day => day.reach < pack and day.sold + max(day.sold / 2, 12) < pack)
  claim chance_by_rule(days, pack) == 0
}

// `worse` is the day with returns that the sold-out one replaces, if there is one.
pub proof fn selling_out_never_lowers(
  earlier: [Day],
  worse: [Day],
  sold_out: Day,
  later: [Day],
  pack: Int,
) {
  require sold_out.is_sold_out() and worse.size <= 1 and worse.all(day => not day.is_sold_out())
  claim chance_by_rule(earlier + [sold_out] + later, pack)
    >= chance_by_rule(earlier + worse + later, pack)

  (days, more) = (earlier + worse + later, earlier + [sold_out] + later)
  (run, longer) = (run_by_rule(days), run_by_rule(more))
  run_of_both(earlier + worse, later)
  run_of_both(earlier + [sold_out], later)
  run_of_both(earlier, worse)
  prove longer.size >= run.size
  prove longer.count(day => backs(day, longer.size, more, pack))
    >= run.count(day => backs(day, longer.size, more, pack))
  prove every day in run {
    if backs(day, run.size, days, pack) { backs(day, longer.size, more, pack) }
  }

  prove run.count(day => backs(day, longer.size, more, pack))
    >= run.count(day => backs(day, run.size, days, pack))
}

pub proof fn run_of_both(earlier: [Day], later: [Day]) {
  claim run_by_rule(earlier + later)
    == if later.all(day => day.is_sold_out()) {
      run_by_rule(earlier) + later
    } else {
      run_by_rule(later)
    }

  if not later.is_empty() { run_of_both(earlier, later[..later.size - 1]) }
}
