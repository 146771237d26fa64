// Lemmas about the estimate's rule, for the promises in src/demand.stet.
part of estimate

// ## A sold-out day lowers no chance

// `worse` is the day that the sold-out one replaces, if there is one.
pub proof fn rule_never_lowers(
  earlier: [Day],
  worse: [Day],
  sold_out: Day,
  later: [Day],
  pack: Int,
) {
  require sold_out.is_sold_out()
    and worse.size <= 1
    and worse.all(day => day.reach <= sold_out.sold)
  claim fine_by_rule(earlier + [sold_out] + later, pack)
    >= fine_by_rule(earlier + worse + later, pack)

  (days, more) = (earlier + worse + later, earlier + [sold_out] + later)
  if 0 < pack <= furthest_reach(days) {
    rule_never_lowers(earlier, worse, sold_out, later, pack - 1)

    (chance, more_chance) = (fine_by_rule(days, pack - 1), fine_by_rule(more, pack - 1))
    wanted = days.count(day => day.reach >= pack)
    more_wanted = more.count(day => day.reach >= pack)
    ended = days.count(day => not day.is_sold_out() and day.sold == pack - 1)
    less_ended = more.count(day => not day.is_sold_out() and day.sold == pack - 1)
    prove less_ended <= ended and more_wanted >= wanted
    prove furthest_reach(more) >= furthest_reach(days)
    selling_out_is_never_stale(earlier, worse, sold_out, later, pack)
    scaled_grows(chance, wanted, ended, more_chance, more_wanted, less_ended)
    scaled_grows(
      scaled(chance, wanted, ended),
      furthest_reach(days) + 1 - pack,
      1,
      scaled(more_chance, more_wanted, less_ended),
      furthest_reach(more) + 1 - pack,
      1,
    )
  }
}

pub proof fn larger_guess_never_lowers(smaller: [Day], larger: [Day], days: [Day], pack: Int) {
  require smaller.size <= larger.size <= 1
  require larger.all(day => day.is_sold_out() and smaller.all(other => other.reach <= day.sold))
  claim fine_by_rule(larger + days, pack) >= fine_by_rule(smaller + days, pack)

  if larger.first() is some(guess) { rule_never_lowers([], smaller, guess, days, pack) }
}

proof fn scaled_grows(
  chance: Int,
  kept: Int,
  lost: Int,
  more_chance: Int,
  more_kept: Int,
  less_lost: Int,
) {
  require 0 <= chance <= more_chance and kept <= more_kept and 0 <= less_lost <= lost
  claim 0 <= scaled(chance, kept, lost) <= scaled(more_chance, more_kept, less_lost) <= more_chance
}

proof fn selling_out_is_never_stale(
  earlier: [Day],
  worse: [Day],
  sold_out: Day,
  later: [Day],
  pack: Int,
) {
  require sold_out.is_sold_out()
    and worse.size <= 1
    and worse.all(day => day.reach <= sold_out.sold)
  claim if stale_by_rule(earlier + [sold_out] + later, pack) {
    stale_by_rule(earlier + worse + later, pack)
  }

  if not later.is_empty() {
    selling_out_is_never_stale(earlier, worse, sold_out, later[..later.size - 1], pack)
  }
}

// ## Packs that have no chance, or are certain

pub proof fn stays_stale(earlier: [Day], stale: Day, later: [Day], pack: Int) {
  require stale.returned > stale.sold and stale.sold < pack <= stale.sold + stale.returned
  require later.all(day => day.reach < pack)
  claim stale_by_rule(earlier + [stale] + later, pack)

  if not later.is_empty() { stays_stale(earlier, stale, later[..later.size - 1], pack) }
}

proof fn no_chance_after_none(days: [Day], pack: Int, further: Int) {
  require 1 <= pack <= further and fine_by_rule(days, pack) == 0
  claim fine_by_rule(days, further) == 0

  if further > pack { no_chance_after_none(days, pack, further - 1) }
}

pub proof fn rule_is_certain(days: [Day], pack: Int) {
  require days.any(day => day.sold >= pack)
  require days.all(day => day.is_sold_out() or day.sold >= pack)
  claim fine_by_rule(days, pack) == fine_certain

  if pack > 0 { rule_is_certain(days, pack - 1) }
}
