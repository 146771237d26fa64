import ./samples { SmallShop, UpTo, shop }

// A sale earns 8 and a stale pack loses 12, so a pack needs better than a 60% chance.
fn usual(packs_per_batch: BatchSize, max_batches: Batches = 100) -> Terms {
  Terms { price: 22, cost: 14, stale_value: 2, packs_per_batch, max_batches }
}

test "a wider margin makes a less likely pack worth baking" {
  shops = [shop(0, [10, 20, 30, 40])]
  expect usual(1).break_even() == 600_001
  expect batches_for(shops, usual(1)) == 20
  expect batches_for(shops, Terms { ..usual(1), price: 30 }) == 30
  expect batches_for(shops, Terms { ..usual(1), price: 15 }) == 10
  expect batches_for(shops, Terms { ..usual(1), stale_value: 14 }) == 40
}

test "a batch that's partly wanted is baked only if it pays" {
  expect batches_for([shop(0, [26, 26, 26])], usual(10)) == 2
  expect batches_for([shop(0, [27, 27, 27])], usual(10)) == 3
}

test "a batch is baked at a loss to fill a standing order" {
  expect batches_for([shop(21, [0, 0, 0])], usual(10)) == 3
}

test "the factory's limit on batches comes before even a standing order" {
  expect batches_for([shop(500, [])], usual(10, max_batches: 4)) == 4
  expect batches_for([shop(500, [])], usual(10, max_batches: 0)) == 0
}

expect batches_for([], usual(10)) == 0

// In millionths of a centavo. It sells the likeliest packs, and the rest go stale.
fn plain_profit(shops: [Need], terms: Terms, batches: Int) -> Int {
  var chances = List<Int>()
  for need in shops {
    for pack in 1..=20 {
      chances.push(if pack <= need.standing { certain } else { need.forecast.chance_of(pack) })
    }
  }

  baked = batches * terms.packs_per_batch
  sold = chances.sorted().reversed().first_items(baked).sum()
  stale = certain * baked - sold
  sold * terms.price.units + stale * terms.stale_value.units - certain * baked * terms.cost.units
}

type Small = Int where 1 <= it <= 12
data SmallTerms { profit: Small, loss: UpTo<8>, packs_per_batch: Small, max_batches: Small }

test "no batch count that fills the standing orders earns more" (
  small_shops: List<SmallShop>,
  small: SmallTerms,
) {
  shops = small_shops.first_items(6).map(small_shop => small_shop.need())
  terms = Terms {
    price: Pesos.units(200 + small.loss + small.profit),
    cost: Pesos.units(200 + small.loss),
    stale_value: 2,
    packs_per_batch: small.packs_per_batch,
    max_batches: small.max_batches,
  }

  chosen = plain_profit(shops, terms, batches_for(shops, terms))
  for batches in 0..=terms.max_batches {
    if batches * terms.packs_per_batch >= shops.sum(need => need.standing) {
      expect plain_profit(shops, terms, batches) <= chosen
    }
  }
}
