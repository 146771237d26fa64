// Divides the packs that there are among the shops: standing orders first, and then each pack
// where it's likeliest to sell.
import ./demand { Forecast }
import ./units { Packs, certain }

part proofs/division

// One shop on one day. Its forecast counts from the first pack, so it includes the standing order.
pub data Need { standing: Packs, forecast: Forecast }

// The most that can be made in a day is the most batches, of the largest size.
pub type Supply = Int where 0 <= it <= 100_000_000

// Packs are handed out by rank, from the highest down. A pack's rank is its chance of selling,
// except that a standing order's packs rank above even a certain sale.
const standing_rank = certain + 1

// How many of the shop's packs have at least this rank.
pub fn Need.packs_from(self, rank: Int) -> Packs {
  require rank >= 1
  claim if rank > standing_rank { result == 0 } else { result >= @standing }
  claim if rank == standing_rank { result == @standing }
  claim every pack in @standing + 1..result + 1 { @forecast.chance_of(pack) >= rank }
  claim every pack in result + 1..units.max_packs + 2 { @forecast.chance_of(pack) < rank }

  if rank > standing_rank { return 0 }
  max(@standing, @forecast.chances.partition_point(chance => chance >= rank))
}

fn total_from(needs: [Need], rank: Int) -> Int {
  require rank >= 1

  needs.sum(need => need.packs_from(rank))
}

// Returns each shop's delivery. A pack that has no chance anywhere stays at the factory.
pub fn divide(needs: [Need], supply: Supply) -> List<Packs> {
  claim never panics
  claim terminates
  claim result.size == needs.size

  // No pack is promised that wasn't made, and none is held back that a shop might sell.
  claim result.sum() <= supply
  claim if result.sum() < supply {
    every i, need in needs {
      result[i] >= need.standing and need.forecast.chance_of(result[i] + 1) == 0
    }
  }

  // Standing orders are filled if they can be, and nobody gets extra while one is short.
  claim if supply >= needs.sum(need => need.standing) {
    every i, need in needs { result[i] >= need.standing }
  }

  claim if supply <= needs.sum(need => need.standing) {
    every i, need in needs { result[i] <= need.standing }
  }

  // If they can't all be filled, each gets its share of what there is, to within a pack.
  spec ordered = needs.sum(need => need.standing)
  claim if supply < ordered {
    every i, need in needs { is_share(result[i], need.standing, supply, ordered) }
  }

  // An extra pack might sell where it is, and wouldn't be likelier to at any other shop.
  claim every i, need in needs {
    if result[i] > need.standing {
      need.forecast.chance_of(result[i]) > 0 and every j, other in needs {
        need.forecast.chance_of(result[i]) >= other.forecast.chance_of(result[j] + 1)
      }
    }
  }

  // All of a shop's packs that rank above the cutoff are sent, and none that ranks below it.
  claim is_cut_at(needs, supply, result, cutoff(needs, supply))

  rank = cutoff(needs, supply)
  prove total_from(needs, standing_rank) == ordered and total_from(needs, standing_rank + 1) == 0
  prove if supply < ordered { rank == standing_rank }
  if rank == 0 { needs.map(need => need.packs_from(1)) } else { top_up(needs, rank, supply) }
}

// The rank at which the supply runs out, or 0 if there's enough for every pack that might sell.
fn cutoff(needs: [Need], supply: Supply) -> Int {
  claim 0 <= result <= standing_rank and total_from(needs, result + 1) <= supply
  claim result == 0 or supply < total_from(needs, result)

  if total_from(needs, 1) <= supply { return 0 }

  var short = 1, filled = standing_rank + 1
  while filled - short > 1 {
    // There's enough for the packs from one rank up, and too little for those from the other.
    invariant 1 <= short < filled and total_from(needs, filled) <= supply < total_from(needs, short)

    middle = (short + filled) / 2
    if total_from(needs, middle) <= supply { filled = middle } else { short = middle }
  }

  short
}

// Gives each shop its packs that rank above `rank`. Those at that rank are tied, and there aren't
// enough for them all, so each shop gets the same share of its own, to within a pack.
fn top_up(needs: [Need], rank: Int, supply: Supply) -> List<Packs> {
  proved require 1 <= rank <= standing_rank
  proved require total_from(needs, rank + 1) <= supply < total_from(needs, rank)
  claim result.size == needs.size and result.sum() == supply
  claim every i, need in needs {
    need.packs_from(rank + 1) <= result[i] <= need.packs_from(rank)
  }

  spec sure_total = total_from(needs, rank + 1)
  claim every i, need in needs {
    is_share(
      result[i] - need.packs_from(rank + 1),
      need.packs_from(rank) - need.packs_from(rank + 1),
      supply - sure_total,
      total_from(needs, rank) - sure_total,
    )
  }

  above = total_from(needs, rank + 1)
  (left, tied) = (supply - above, total_from(needs, rank) - above)

  // What one shop's share is rounded down by is carried to the next, so no pack is lost.
  var deliveries = List<Packs>(), carried = 0
  spec var shared_out = 0
  spec var tied_so_far = 0
  for at, need in needs {
    invariant deliveries.size == at and 0 <= carried < tied
    invariant shared_out == deliveries.sum() - total_from(needs[..at], rank + 1)
    invariant tied_so_far == total_from(needs[..at], rank) - total_from(needs[..at], rank + 1)
    invariant shared_out * tied + carried == left * tied_so_far
    invariant every i in 0..at {
      needs[i].packs_from(rank + 1) <= deliveries[i] <= needs[i].packs_from(rank)
    }

    invariant every i in 0..at {
      is_share(
        deliveries[i] - needs[i].packs_from(rank + 1),
        needs[i].packs_from(rank) - needs[i].packs_from(rank + 1),
        left,
        tied,
      )
    }

    sure = need.packs_from(rank + 1)
    due = left * (need.packs_from(rank) - sure) + carried
    proof carrying_keeps_share(need.packs_from(rank) - sure, left, tied, carried)
    deliveries.push(sure + due / tied)
    carried = due % tied
    spec shared_out += due / tied
    spec tied_so_far += need.packs_from(rank) - sure
  }

  prove tied_so_far == tied
  proof nothing_is_carried_over(shared_out, left, tied, carried)
  deliveries
}

// Whether `given` is less than a pack away from `wanted` × `supply` / `all_wanted`.
spec fn is_share(given: Int, wanted: Int, supply: Int, all_wanted: Int) -> Bool {
  opaque

  -all_wanted < given * all_wanted - wanted * supply < all_wanted
}

spec fn is_cut_at(needs: [Need], supply: Int, deliveries: [Packs], rank: Int) -> Bool {
  deliveries.size == needs.size
    and 0 <= rank <= standing_rank
    and (rank == 0 or deliveries.sum() == supply)
    and every i, need in needs {
      need.packs_from(rank + 1) <= deliveries[i] <= need.packs_from(max(rank, 1))
    }
}

// ## No other deliveries would sell more

// What a shop is expected to sell of these many packs, in millionths of a pack. A standing order is
// taken to be a certain sale.
pub spec fn Need.sales_of(self, packs: Int) -> Int {
  if packs <= 0 or packs > units.max_packs { return 0 }
  @sales_of(packs - 1) + if packs <= @standing { certain } else { @forecast.chance_of(packs) }
}

// The same for all of the shops together.
pub spec fn sales(needs: [Need], deliveries: [Packs]) -> Int {
  sales_at_first(needs.size, needs, deliveries)
}

pub spec fn sales_at_first(shops: Int, needs: [Need], deliveries: [Packs]) -> Int {
  if shops <= 0 or shops > min(needs.size, deliveries.size) { return 0 }
  sales_at_first(shops - 1, needs, deliveries) + needs[shops - 1].sales_of(deliveries[shops - 1])
}

// However else the packs were handed out, no more of them would be expected to sell.
pub proof fn division_sells_most(needs: [Need], supply: Supply, others: [Packs]) {
  require others.size == needs.size and others.sum() <= supply
  claim sales(needs, others) <= sales(needs, divide(needs, supply))

  cut_sells_most(needs, supply, divide(needs, supply), cutoff(needs, supply), others, supply)
}
