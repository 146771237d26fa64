import ./samples { DrawnDay }

// So shops whose chances are equal as fractions tie, however different their records are.
test "a chance is its exact fraction, rounded down just once" (drawn: [DrawnDay<30>; 6]) {
  days = drawn.map(each_day => each_day.day())
  (best, furthest) =
    (days.map(day => day.sold).max() else 0, days.map(day => day.reach).max() else 0)
  estimated = chances(days)
  var above = 1, below = 1

  // Only a day that sold nothing is mostly stale here, and it rules out a lone day before it.
  if days.count(day => day.reach > 0) == 1
      and days.find_last_where(day => day.reach > 0) is some(lone) {
    if days[lone + 1..].any(day => not day.is_sold_out()) { above = 0 }
  }

  for pack in 1..=furthest {
    ended = days.count(day => not day.is_sold_out() and day.sold == pack - 1)
    if ended > 0 {
      went_on = days.count(day => day.reach >= pack)
      above *= went_on
      below *= went_on + ended
    }

    (unfaded, span) = if pack > best { (furthest + 1 - pack, furthest - best) } else { (1, 1) }
    expect (estimated.get(pack - 1) else 0) == certain * above * unfaded / (below * span)
  }
}
