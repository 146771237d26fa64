// A lemma about the older days, for the promises in src/demand.stet.
part of guesses

// `worse` is the day that the sold-out one replaces, if there is one.
pub proof fn best_never_falls(
  later: [OlderDay],
  worse: [OlderDay],
  sold_out: OlderDay,
  earlier: [OlderDay],
) {
  require sold_out.is_sold_out() and worse.size <= 1 and worse.all(day => day.sold <= sold_out.sold)
  claim best_by_rule(later + [sold_out] + earlier) >= best_by_rule(later + worse + earlier)

  if not later.is_empty() { best_never_falls(later[1..], worse, sold_out, earlier) }
}
