// The steps that prove the promises. A forecast is the better of the estimate and the trial, so
// each lemma here puts together what those modules prove about their own rules.
part of demand

proof fn stale_pack_has_no_chance(
  earlier: [Day],
  stale: Day,
  later: [Day],
  older: [OlderDay],
  first_guess: Packs,
  pack: Packs,
) {
  require stale.returned > stale.sold and stale.sold < pack <= stale.sold + stale.returned
  require earlier.count(day => day.reach >= pack) <= if first_guess >= pack { 0 } else { 1 }
  require later.all(day => day.reach < pack and day.sold - stale.sold < pack - day.sold)
  claim estimate.chance_by_rule(evidence(earlier + [stale] + later, older, first_guess), pack) == 0
  claim trials.chance_by_rule(earlier + [stale] + later, pack) == 0

  days = earlier + [stale] + later
  guess = guesses.stand_in_by_rule(days, older, first_guess)
  estimate.stays_stale(guess + earlier, stale, later, pack)
  prove evidence(days, older, first_guess) == guess + earlier + [stale] + later
  prove (guess + earlier + [stale] + later).count(day => day.reach >= pack) <= 1
  trials.run_of_both(earlier + [stale], later)
}

// `worse` is the day with returns that the sold-out one replaces, if there is one.
proof fn recent_sell_out_never_lowers(
  earlier: [Day],
  worse: [Day],
  sold_out: Day,
  later: [Day],
  older: [OlderDay],
  first_guess: Packs,
  pack: Packs,
) {
  spec days = earlier + [sold_out] + later
  spec worse_days = earlier + worse + later

  require sold_out.is_sold_out() and worse.size <= 1
  require worse.all(day => not day.is_sold_out() and day.sold < sold_out.sold)

  claim estimate.fine_by_rule(evidence(days, older, first_guess), pack)
    >= estimate.fine_by_rule(evidence(worse_days, older, first_guess), pack)
  claim trials.chance_by_rule(days, pack) >= trials.chance_by_rule(worse_days, pack)

  guess = guesses.stand_in_by_rule(days, older, first_guess)
  worse_guess = guesses.stand_in_by_rule(worse_days, older, first_guess)
  estimate.rule_never_lowers(worse_guess + earlier, worse, sold_out, later, pack)
  estimate.larger_guess_never_lowers(worse_guess, guess, days, pack)
  trials.selling_out_never_lowers(earlier, worse, sold_out, later, pack)
}

// The same for an older day, which only the stand-in goes by.
proof fn older_sell_out_never_lowers(
  days: [Day],
  later: [OlderDay],
  worse: [OlderDay],
  sold_out: OlderDay,
  earlier: [OlderDay],
  first_guess: Packs,
  pack: Packs,
) {
  spec older = later + [sold_out] + earlier
  spec worse_older = later + worse + earlier

  require sold_out.is_sold_out() and worse.size <= 1
  require worse.all(day => not day.is_sold_out() and day.sold < sold_out.sold)

  claim estimate.fine_by_rule(evidence(days, older, first_guess), pack)
    >= estimate.fine_by_rule(evidence(days, worse_older, first_guess), pack)

  guesses.best_never_falls(later, worse, sold_out, earlier)
  estimate.larger_guess_never_lowers(
    guesses.stand_in_by_rule(days, worse_older, first_guess),
    guesses.stand_in_by_rule(days, older, first_guess),
    days,
    pack,
  )
}
