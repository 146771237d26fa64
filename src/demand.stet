// Makes a shop's forecast from its record, and states what every forecast promises.
//
// Each past day is read as records.stet says. If those say too little, guesses.stet adds one that
// stands in for the rest. estimate.stet turns the days into a chance for each pack, and trials.stet
// raises the chances of a shop that keeps selling out.
import ./estimate
import ./guesses
import ./records { Day, OlderDay }
import ./trials
import ./units { Chance, Packs, Percent, certain, max_packs }

part forecasts, proofs/demand

// `days` are the recent ones, oldest first, and `older` are those before them, latest first. Of
// those, only the latest `days_to_outgrow_guess` with returns are needed, and the best sold-out day
// after them.
pub fn forecast(days: [Day], older: [OlderDay], first_guess: Packs) -> Forecast {
  claim every pack in 1..max_packs + 1 {
    result.chance_of(pack) == max(
      estimate.chance_by_rule(evidence(days, older, first_guess), pack),
      trials.chance_by_rule(days, pack),
    )
  }

  by_record = match guesses.stand_in(days, older, first_guess) {
    some(stand_in) => estimate.chances([stand_in] + days)
    none => estimate.chances(days)
  }

  Forecast { chances: by_record }.or_better(Forecast { chances: trials.chances(days) })
}

spec fn evidence(days: [Day], older: [OlderDay], first_guess: Packs) -> [Day] {
  guesses.stand_in_by_rule(days, older, first_guess) + days
}

// ## Promise: a shop outgrows its first guess

// After three days with returns, whether recent or older, the first guess changes nothing.
pub proof fn outgrown_guess_is_ignored(
  days: [Day],
  older: [OlderDay],
  guess: Packs,
  other_guess: Packs,
  pack: Packs,
) {
  require days.count(day => not day.is_sold_out()) + older.count(day => not day.is_sold_out()) >= 3
    and pack >= 1
  claim forecast(days, older, guess).chance_of(pack)
    == forecast(days, older, other_guess).chance_of(pack)
}

// Such a shop is given no chance of selling a pack that its own record doesn't reach, and nor is
// one whose guess came back mostly stale long ago. Only after three sell-outs running is it tried
// with more, and then with at most half as much again as it sold, or twelve packs more.
pub proof fn record_bounds_the_forecast(
  days: [Day],
  older: [OlderDay],
  first_guess: Packs,
  pack: Packs,
) {
  require days.count(day => not day.is_sold_out()) + older.count(day => not day.is_sold_out()) >= 3
    or older.any(day => day.returned > day.sold and day.sold + day.returned > first_guess / 2)
  require pack >= 1
  require days.all(day => day.reach < pack) and older.all(day => day.sold < pack)
  require days.size < 3
    or days[days.size - 3..].any(day => not day.is_sold_out())
    or days.all(day => day.sold + max(day.sold / 2, 12) < pack)
  claim forecast(days, older, first_guess).chance_of(pack) == 0

  trials.trial_is_bounded(days, pack)
}

// ## Promise: a shop that keeps selling out is tried with more

// After twelve sell-outs running, it's all but sure to be thought to want half as much again, and
// at least twelve packs more. That's so even if it was sent nothing, and with no times recorded.
pub proof fn steady_selling_out_is_not_a_ceiling(
  days: [Day],
  older: [OlderDay],
  first_guess: Packs,
  sold: Packs,
  pack: Packs,
) {
  require days.size == 12 and days.all(day => day.is_sold_out() and day.sold >= sold)
  require 1 <= pack <= sold + max(sold / 2, 12)
  claim forecast(days, older, first_guess).chance_of(pack) > 900_000
}

// ## Promise: what came back mostly stale isn't sent again

// If only one earlier day, or the first guess, spoke for a pack of that delivery, it has no chance
// until the shop's later sales have come at least halfway back to it, or its pace reaches it.
pub proof fn one_day_does_not_bring_back_a_stale_delivery(
  earlier: [Day],
  stale: Day,
  later: [Day],
  older: [OlderDay],
  first_guess: Packs,
  pack: Packs,
) {
  require stale.returned > stale.sold and stale.sold < pack <= stale.sold + stale.returned
  require earlier.count(day => day.reach >= pack) <= if first_guess >= pack { 0 } else { 1 }
  require later.all(day => day.reach < pack and day.sold - stale.sold < pack - day.sold)
  require earlier.size + later.size < 1 << 40
  claim forecast(earlier + [stale] + later, older, first_guess).chance_of(pack) == 0

  stale_pack_has_no_chance(earlier, stale, later, older, first_guess, pack)
}

// ## Promise: selling out never counts against a shop

// Whatever a shop's past, one more sold-out day lowers the chance of no pack, in whichever week it
// falls and however little the shop had to sell.
pub proof fn selling_out_never_lowers(
  earlier: [Day],
  sold_out: Day,
  later: [Day],
  older: [OlderDay],
  first_guess: Packs,
  pack: Packs,
) {
  require sold_out.is_sold_out() and pack >= 1 and earlier.size + later.size < 1 << 40
  claim forecast(earlier + [sold_out] + later, older, first_guess).chance_of(pack)
    >= forecast(earlier + later, older, first_guess).chance_of(pack)

  recent_sell_out_never_lowers(earlier, [], sold_out, later, older, first_guess, pack)
}

// Nor would any pack be likelier to sell if the shop had returned some of that drop.
pub proof fn selling_out_is_no_worse_than_returns(
  earlier: [Day],
  sold_out: Day,
  with_returns: Day,
  later: [Day],
  older: [OlderDay],
  first_guess: Packs,
  pack: Packs,
) {
  require sold_out.is_sold_out()
    and not with_returns.is_sold_out()
    and with_returns.sold < sold_out.sold
  require pack >= 1 and earlier.size + later.size < 1 << 40
  claim forecast(earlier + [sold_out] + later, older, first_guess).chance_of(pack)
    >= forecast(earlier + [with_returns] + later, older, first_guess).chance_of(pack)

  recent_sell_out_never_lowers(earlier, [with_returns], sold_out, later, older, first_guess, pack)
}

// Both of those hold however long ago the day was.
pub proof fn selling_out_long_ago_never_lowers(
  days: [Day],
  later: [OlderDay],
  sold_out: OlderDay,
  earlier: [OlderDay],
  first_guess: Packs,
  pack: Packs,
) {
  require sold_out.is_sold_out() and pack >= 1 and earlier.size + later.size < 1 << 40
  claim forecast(days, later + [sold_out] + earlier, first_guess).chance_of(pack)
    >= forecast(days, later + earlier, first_guess).chance_of(pack)

  older_sell_out_never_lowers(days, later, [], sold_out, earlier, first_guess, pack)
}

pub proof fn selling_out_long_ago_is_no_worse_than_returns(
  days: [Day],
  later: [OlderDay],
  sold_out: OlderDay,
  with_returns: OlderDay,
  earlier: [OlderDay],
  first_guess: Packs,
  pack: Packs,
) {
  require sold_out.is_sold_out()
    and not with_returns.is_sold_out()
    and with_returns.sold < sold_out.sold
  require pack >= 1 and earlier.size + later.size < 1 << 40
  claim forecast(days, later + [sold_out] + earlier, first_guess).chance_of(pack)
    >= forecast(days, later + [with_returns] + earlier, first_guess).chance_of(pack)

  older_sell_out_never_lowers(days, later, [with_returns], sold_out, earlier, first_guess, pack)
}

// A shop that has had no returns since an older day is certain to sell what it sold then.
pub proof fn old_sales_stand_until_returns(
  days: [Day],
  older: [OlderDay],
  at: Size,
  first_guess: Packs,
  pack: Packs,
) {
  require at < older.size and 1 <= pack <= older[at].sold
  require days.all(day => day.is_sold_out()) and older[..at].all(day => day.is_sold_out())
  claim forecast(days, older, first_guess).chance_of(pack) == certain

  estimate.rule_is_certain(evidence(days, older, first_guess), pack)
}

// A pack that has sold is only doubted once a day that had packs left over sold fewer.
pub proof fn only_leftovers_cast_doubt(
  days: [Day],
  older: [OlderDay],
  first_guess: Packs,
  pack: Packs,
) {
  require pack >= 1 and days.any(day => day.sold >= pack)
  require days.all(day => day.is_sold_out() or day.sold >= pack)
  claim forecast(days, older, first_guess).chance_of(pack) == certain

  estimate.rule_is_certain(evidence(days, older, first_guess), pack)
}
