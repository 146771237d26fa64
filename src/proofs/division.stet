// Why a division sells most. Every pack that it sends has at least the cutoff's chance of selling,
// and every other pack has at most that. So adding a pack gains at most that chance, and taking one
// away loses at least as much.
part of division

proof fn cut_sells_most(
  needs: [Need],
  supply: Int,
  cut: [Packs],
  rank: Int,
  others: [Packs],
  other_supply: Int,
) {
  require is_cut_at(needs, supply, cut, rank)
  require others.size == needs.size and others.sum() <= other_supply
  claim sales(needs, others) <= sales(needs, cut) + min(rank, certain) * (other_supply - supply)

  gain_at_first(needs.size, needs, supply, cut, rank, others)
}

proof fn gain_at_first(
  shops: Int,
  needs: [Need],
  supply: Int,
  cut: [Packs],
  rank: Int,
  others: [Packs],
) {
  require is_cut_at(needs, supply, cut, rank) and 0 <= shops <= needs.size == others.size
  claim sales_at_first(shops, needs, others) - sales_at_first(shops, needs, cut)
    <= min(rank, certain) * (others[..shops].sum() - cut[..shops].sum())

  if shops > 0 {
    gain_at_first(shops - 1, needs, supply, cut, rank, others)
    gain_at_shop(needs[shops - 1], cut[shops - 1], rank, others[shops - 1])
  }
}

proof fn gain_at_shop(need: Need, packs: Packs, rank: Int, other: Packs) {
  require 0 <= rank <= standing_rank
  require need.packs_from(rank + 1) <= packs <= need.packs_from(max(rank, 1))
  claim need.sales_of(other) - need.sales_of(packs) <= min(rank, certain) * (other - packs)
  decreases (other - packs).abs()

  if other > packs { gain_at_shop(need, packs, rank, other - 1) }
  if other < packs { gain_at_shop(need, packs, rank, other + 1) }
}
