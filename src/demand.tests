import ./samples { UpTo, came_back, left_over, ran_out }

fn with_returns(sales: [Packs]) -> List<OlderDay> {
  sales.map(sold => OlderDay { sold, returned: 1 })
}

test "a shop with no past is expected to sell the first guess" {
  expect forecast([], [], 3).chances == [certain, certain, certain]
  expect forecast([], [], 0).chances.is_empty()
}

test "the first guess gives way after three days with packs left over" {
  expect forecast([left_over(2)], [], 4).chances == [certain, certain, 500_000, 500_000]
  expect forecast([left_over(2), left_over(2)], [], 4).chance_of(4) == 333_333
  expect forecast([left_over(2), left_over(2), left_over(2)], [], 4).chances == [certain, certain]
}

test "older days with returns outgrow the guess too, but only stand in if no recent day has any" {
  expect forecast([], with_returns([2, 1]), 4).chances.size == 4
  expect forecast([], with_returns([2, 1, 3]), 4).chances == [certain, certain]
  expect forecast([ran_out(1, "19:00")], with_returns([3, 1, 1]), 9).chances
    == [certain, certain, certain]
  expect forecast([left_over(1)], with_returns([3]), 4).chances.size == 4
  expect forecast([left_over(1)], with_returns([3, 3]), 4).chances == [certain]
}

test "a day that sold out on a short delivery says nothing against larger ones" {
  usual = [left_over(10), left_over(20), left_over(30), left_over(40)]
  expect forecast(usual + [ran_out(2, "08:00")], [], 0) == forecast(usual, [], 0)
  expect forecast(usual + [left_over(2)], [], 0).chance_of(10) == 800_000
}

test "past a shop's best day, the chance fades as far as its pace reaches" {
  chances = forecast([ran_out(4, "13:00")], [], 0).chances
  expect chances[4..] == [certain, 750_000, 500_000, 250_000]
}

test "one slow day doesn't hold back a shop that usually runs out at noon" {
  days = List.filled(7, ran_out(20, "12:00")) + [left_over(20)]
  expect forecast(days, [], 0).chance_of(21) == 875_000
}

test "a mostly stale delivery rules out what only one earlier day or the guess spoke for" {
  (usual, huge) = (ran_out(30, "19:00"), ran_out(300, "19:00"))
  expect forecast([came_back(70, of: 100), usual], [], 100).chances.size == 31
  expect forecast([huge, came_back(271, of: 301), usual], [], 30).chances.size == 31

  // Half isn't most, two days aren't one, and a later day isn't ruled out.
  expect forecast([came_back(50, of: 100), usual], [], 100).chance_of(100) == 500_000
  expect forecast([huge, huge, came_back(271, of: 301)], [], 30).chance_of(301) == 666_666
  expect forecast([came_back(271, of: 301), huge], [], 30).chance_of(301) == 500_000
}

test "an older day drops the guess if most of it was delivered, and most of that came back" {
  expect forecast([], [OlderDay { sold: 25, returned: 26 }], 101).chances.size == 25
  expect forecast([], [OlderDay { sold: 25, returned: 26 }], 102).chances.size == 102
  expect forecast([], [OlderDay { sold: 26, returned: 26 }], 100).chances.size == 100
}

test "with no sold-out day, a pack's chance is the share of days that sold it" (
  sales: List<UpTo<30>>,
) {
  if sales.size < 3 { return }
  estimated = forecast(sales.map(sold => left_over(sold)), [], 50)

  // Only a day that sold nothing is mostly stale here, and it rules out a lone day before it.
  if sales.count(sold => sold > 0) == 1 and sales.last() == 0 {
    expect estimated.chances.is_empty()
    return
  }

  for pack in 1..=31 {
    expect estimated.chance_of(pack) == certain * sales.count(sold => sold >= pack) / sales.size
  }
}

test "a sold-out day leaves no chance lower than a day with returns or no record would" (
  days: List<Day>,
  older: List<OlderDay>,
  sold: UpTo<30>,
  guess: UpTo<30>,
) {
  sold_out = forecast(days + [ran_out(sold, "16:00")], older, guess)
  for other in [forecast(days, older, guess), forecast(days + [left_over(sold)], older, guess)] {
    for at, chance in other.chances { expect sold_out.chance_of(at + 1) >= chance }
  }
}

test "a shop that keeps selling out loses nothing when its last day with returns grows old" (
  sell_outs: List<UpTo<30>>,
  sold: UpTo<30>,
  older_sales: [Packs; 2],
  guess: Packs,
) {
  days = sell_outs.map(packs => ran_out(packs, "16:00"))
  earlier = forecast([left_over(sold)] + days, with_returns(older_sales), guess)
  later = forecast(days, with_returns([sold, older_sales[0], older_sales[1]]), guess)
  for at, chance in earlier.chances { expect later.chance_of(at + 1) >= chance }
}
