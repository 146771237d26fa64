// Why a division sells most. Every pack that it sends has at least the cutoff's chance of selling,
// and every other pack has at most that. So adding a pack gains at most that chance, and taking one
// away loses at least as much.
part of division

proof fn cut_sells_most(
  needs: [Need],
  supply: Int,
  cut: [Packs],
  rank: Int,
  others: [Packs],
  other_supply: Int,
) {
  require is_cut_at(needs, supply, cut, rank)
  require others.size == needs.size and others.sum() <= other_supply
  claim sales(needs, others) <= sales(needs, cut) + min(rank, certain) * (other_supply - supply)

  gain_at_first(needs.size, needs, supply, cut, rank, others)
}

proof fn gain_at_first(
  shops: Int,
  needs: [Need],
  supply: Int,
  cut: [Packs],
  rank: Int,
  others: [Packs],
) {
  require is_cut_at(needs, supply, cut, rank) and 0 <= shops <= needs.size == others.size
  claim sales_at_first(shops, needs, others) - sales_at_first(shops, needs, cut)
    <= min(rank, certain) * (others[..shops].sum() - cut[..shops].sum())

  if shops > 0 {
    gain_at_first(shops - 1, needs, supply, cut, rank, others)
    gain_at_shop(needs[shops - 1], cut[shops - 1], rank, others[shops - 1])
  }
}

proof fn gain_at_shop(need: Need, packs: Packs, rank: Int, other: Packs) {
  require 0 <= rank <= standing_rank
  require need.packs_from(rank + 1) <= packs <= need.packs_from(max(rank, 1))
  claim need.sales_of(other) - need.sales_of(packs) <= min(rank, certain) * (other - packs)
  decreases (other - packs).abs()

  if other > packs { gain_at_shop(need, packs, rank, other - 1) }
  if other < packs { gain_at_shop(need, packs, rank, other + 1) }
}

// Once there are enough for every pack that has the `least` chance, each further one adds less.
pub proof fn more_gains_little(
  needs: [Need],
  supply: Supply,
  least: Int,
  others: [Packs],
  more: Int,
) {
  require 1 <= least <= certain and needs.sum(need => need.packs_from(least)) <= supply <= more
  require others.size == needs.size and others.sum() <= more
  claim sales(needs, others) <= sales(needs, divide(needs, supply)) + (least - 1) * (more - supply)

  rank = cutoff(needs, supply)
  prove min(rank, certain) == rank and rank <= least - 1
  prove rank * (more - supply) <= (least - 1) * (more - supply)
  cut_sells_most(needs, supply, divide(needs, supply), rank, others, more)
}

// Until then, each one that's taken away loses at least that chance.
pub proof fn fewer_loses_much(
  needs: [Need],
  supply: Supply,
  least: Int,
  others: [Packs],
  fewer: Int,
) {
  require 1 <= least <= certain and fewer <= supply <= needs.sum(need => need.packs_from(least))
  require others.size == needs.size and others.sum() <= fewer
  claim sales(needs, others) <= sales(needs, divide(needs, supply)) - least * (supply - fewer)

  (cut, rank) = (divide(needs, supply), cutoff(needs, supply))
  if rank < least {
    prove every i, need in needs { need.packs_from(least) <= cut[i] }
    prove is_cut_at(needs, supply, cut, least)
  }

  cut_sells_most(needs, supply, cut, max(rank, least), others, fewer)
}

// ## Sharing out tied packs

proof fn carrying_keeps_share(wanted: Int, left: Int, tied: Int, carried: Int) {
  require wanted >= 0 and left >= 0 and 0 <= carried < tied
  claim is_share((left * wanted + carried) / tied, wanted, left, tied)
}

proof fn nothing_is_carried_over(shared_out: Int, left: Int, tied: Int, carried: Int) {
  require 0 <= carried < tied and shared_out * tied + carried == left * tied
  claim shared_out == left
}
