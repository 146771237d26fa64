import random
import time
import ./samples { SmallShop, UpTo, shop }

// A sale earns 8 and a stale pack loses 12, so a pack needs better than a 60% chance.
fn usual(packs_per_batch: BatchSize, max_batches: Batches = 100) -> Terms {
  Terms { price: 22, cost: 14, stale_value: 2, packs_per_batch, max_batches }
}

test "a wider margin makes a less likely pack worth baking" {
  shops = [shop(0, [10, 20, 30, 40])]
  expect usual(1).break_even() == 600_001
  expect batches_for(shops, usual(1)) == 20
  expect batches_for(shops, Terms { ..usual(1), price: 30 }) == 30
  expect batches_for(shops, Terms { ..usual(1), price: 15 }) == 10
  expect batches_for(shops, Terms { ..usual(1), stale_value: 14 }) == 40
}

test "a batch that's partly wanted is baked only if it pays" {
  expect batches_for([shop(0, [26, 26, 26])], usual(10)) == 2
  expect batches_for([shop(0, [27, 27, 27])], usual(10)) == 3
}

test "a batch is baked at a loss to fill a standing order" {
  expect batches_for([shop(21, [0, 0, 0])], usual(10)) == 3
}

test "the factory's limit on batches comes before even a standing order" {
  expect batches_for([shop(500, [])], usual(10, max_batches: 4)) == 4
  expect batches_for([shop(500, [])], usual(10, max_batches: 0)) == 0
}

expect batches_for([], usual(10)) == 0

// In millionths of a centavo. It sells the likeliest packs, and the rest go stale.
fn plain_profit(shops: [Need], terms: Terms, batches: Int) -> Int {
  var chances = List<Int>()
  for need in shops {
    for pack in 1..=20 {
      chances.push(if pack <= need.standing { certain } else { need.forecast.chance_of(pack) })
    }
  }

  baked = batches * terms.packs_per_batch
  sold = chances.sorted().reversed().first_items(baked).sum()
  stale = certain * baked - sold
  sold * terms.price.units + stale * terms.stale_value.units - certain * baked * terms.cost.units
}

type Small = Int where 1 <= it <= 12
data SmallTerms { profit: Small, loss: UpTo<8>, packs_per_batch: Small, max_batches: Small }

test "no batch count that fills the standing orders earns more" (
  small_shops: List<SmallShop>,
  small: SmallTerms,
) {
  shops = small_shops.first_items(6).map(small_shop => small_shop.need())
  terms = Terms {
    price: Pesos.units(200 + small.loss + small.profit),
    cost: Pesos.units(200 + small.loss),
    stale_value: 2,
    packs_per_batch: small.packs_per_batch,
    max_batches: small.max_batches,
  }

  chosen = plain_profit(shops, terms, batches_for(shops, terms))
  for batches in 0..=terms.max_batches {
    if batches * terms.packs_per_batch >= shops.sum(need => need.standing) {
      expect plain_profit(shops, terms, batches) <= chosen
    }
  }
}

// Plans each of a shop's Mondays from those before it, and returns the deliveries. Its
// customers want `wanted[week]` packs, evenly from 07:00 to 19:00.
fn deliveries_for(wanted: [Int], first_guess: Packs) -> List<Int> {
  opens = time.TimeOfDay.from_ms_since_midnight(7h.ms())
  hours = demand.Hours { opens, closes: opens.plus(12h) }
  var days = List<demand.Day>(), deliveries = List<Int>()
  for packs in wanted {
    recent = days.last_items(12)
    older = days[..days.size - recent.size].reversed()
      .map(day => demand.OlderDay { sold: day.sold, returned: day.returned })
    need = Need { standing: 0, forecast: demand.forecast(recent, older, first_guess) }
    dropped = packs_wanted([need], usual(1))
    ran_out_at = opens.plus(12h * min(dropped, packs) / packs)
    days.push(demand.observe(dropped, max(dropped - packs, 0), ran_out_at, hours))
    deliveries.push(dropped)
  }

  deliveries
}

// Selling exactly 40 of 40 is a sell-out, so now and then the shop is tried with one more.
test "deliveries find a steady demand from a guess that's far too low or too high" {
  deliveries = deliveries_for(List.filled(30, 40), first_guess: each(0, 10, 40, 200))
  expect deliveries[15..].all(packs => packs == 40 or packs == 41)
}

fn earned(wanted: [Int], deliveries: [Int]) -> Int {
  var pesos = 0
  for week, dropped in deliveries {
    sold = min(dropped, wanted[week])
    pesos += 8 * sold - 12 * (dropped - sold)
  }

  pesos
}

test "a shop with varying demand earns within 5% of the best fixed delivery in hindsight" {
  var rng = random.new(each(1, 2, 3))
  wanted = List.filled_by(150, _ => 25 + rng.below(16) + rng.below(16))
  best = List.filled_by(60, packs => earned(wanted, List.filled(150, packs))).max() else 0
  expect earned(wanted, deliveries_for(wanted, first_guess: 30)) * 100 >= best * 95
}
