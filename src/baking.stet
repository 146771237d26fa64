// Decides how many batches to bake, by weighing the profit on another kilo against the loss on a
// stale one.
import json { Json }
import sql { Row }
import ./division { Need, Supply, divide, sales }
import ./units { Packs, certain }

part proofs/baking

pub type Pesos = Decimal(2)
pub type PackPrice = Pesos where 0 <= it <= 10_000
pub type BatchSize = Int where 1 <= it <= 10_000
pub type Batches = Int where 0 <= it <= 10_000

pub data Terms {
  price: PackPrice,        // What a shop pays for a pack that it sells.
  cost: PackPrice,         // What a pack costs to make.
  stale_value: PackPrice,  // What a stale pack still fetches, as totopos or animal feed.
  packs_per_batch: BatchSize,
  max_batches: Batches,
} where stale_value <= cost < price, "needs stale_value <= cost < price"

pub Terms is Json, Row

// The least chance of selling at which a pack is expected to make money.
pub fn Terms.break_even(self) -> Int {
  claim 1 <= result <= certain
  claim every chance in 0..certain + 1 {
    (chance >= result)
      == (chance * (@price.units - @cost.units)
        > (certain - chance) * (@cost.units - @stale_value.units))
  }

  (margin, loss) = (@price.units - @cost.units, @cost.units - @stale_value.units)
  certain * loss / (margin + loss) + 1
}

// What would be baked if dough came by the pack: the standing orders, and every pack that pays.
pub fn packs_wanted(needs: [Need], terms: Terms) -> Int {
  claim result == needs.sum(need => need.packs_from(terms.break_even()))
  claim result >= needs.sum(need => need.standing) >= 0

  least = terms.break_even()
  needs.sum(need => need.packs_from(least))
}

pub fn batches_for(needs: [Need], terms: Terms) -> Batches {
  claim result <= terms.max_batches

  // Rounding to whole batches never shorts a standing order. Only the factory's limit can.
  claim result == terms.max_batches
    or result * terms.packs_per_batch >= needs.sum(need => need.standing)

  // No whole batch is baked that isn't wanted, and none that's wanted is left out.
  claim (result - 1) * terms.packs_per_batch < packs_wanted(needs, terms)
  claim result == terms.max_batches
    or (result + 1) * terms.packs_per_batch > packs_wanted(needs, terms)

  // Each batch earns no more than the one before, so only the one that's partly wanted is in doubt.
  wanted = packs_wanted(needs, terms)
  whole = wanted / terms.packs_per_batch
  if whole >= terms.max_batches { return terms.max_batches }

  baked = whole * terms.packs_per_batch
  if baked == wanted { return whole }
  if baked < needs.sum(need => need.standing) or another_batch_pays(needs, terms, baked) {
    whole + 1
  } else {
    whole
  }
}

// Every pack of the batch loses its cost less its stale value, and each one that sells makes up the
// difference between that value and the price.
fn another_batch_pays(needs: [Need], terms: Terms, baked: Supply) -> Bool {
  spec more = baked + terms.packs_per_batch
  claim result
    == (profit(needs, terms, more, divide(needs, more))
      > profit(needs, terms, baked, divide(needs, baked)))

  more_sales = expected_sales(needs, baked + terms.packs_per_batch) - expected_sales(needs, baked)
  more_sales * (terms.price - terms.stale_value).units
    > certain * terms.packs_per_batch * (terms.cost - terms.stale_value).units
}

// In millionths of a pack. A standing order is taken to be a certain sale.
fn expected_sales(needs: [Need], supply: Supply) -> Int {
  claim result == sales(needs, divide(needs, supply))

  deliveries = divide(needs, supply)
  var total = 0
  for at, packs in deliveries {
    invariant total == division.sales_at_first(at, needs, deliveries)

    need = needs[at]
    for pack in 1..packs + 1 {
      invariant total == division.sales_at_first(at, needs, deliveries) + need.sales_of(pack - 1)

      total += if pack <= need.standing { certain } else { need.forecast.chance_of(pack) }
    }
  }

  total
}

// ## No other plan would earn more

// What a day is expected to earn, in millionths of a centavo. A pack that isn't sold goes stale,
// whether at a shop or at the factory.
spec fn profit(needs: [Need], terms: Terms, baked: Int, deliveries: [Packs]) -> Int {
  sold = sales(needs, deliveries)
  stale = certain * baked - sold
  sold * terms.price.units + stale * terms.stale_value.units - certain * baked * terms.cost.units
}

// No other count within the factory's limit is expected to earn more, however its packs are handed
// out, unless it shorts standing orders that the factory could fill.
pub proof fn no_plan_earns_more(needs: [Need], terms: Terms, batches: Batches, others: [Packs]) {
  spec size = terms.packs_per_batch
  spec ordered = needs.sum(need => need.standing)

  require batches <= terms.max_batches
  require batches * size >= ordered or terms.max_batches * size < ordered
  require others.size == needs.size and others.sum() <= batches * size

  claim profit(needs, terms, batches * size, others) <= profit(
    needs,
    terms,
    batches_for(needs, terms) * size,
    divide(needs, batches_for(needs, terms) * size),
  )

  wanted = packs_wanted(needs, terms)
  whole = wanted / size
  if whole >= terms.max_batches {
    fewer_earns_less(needs, terms, terms.max_batches * size, batches * size, others)
  } else if batches <= whole {
    fewer_earns_less(needs, terms, whole * size, batches * size, others)
  } else if whole * size == wanted {
    more_earns_less(needs, terms, whole * size, batches * size, others)
  } else {
    more_earns_less(needs, terms, whole * size + size, batches * size, others)
  }
}
